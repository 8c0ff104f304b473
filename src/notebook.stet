// The naturalist. She writes one note a night, and grows fond of one side. That changes which true
// thing she picks and what she adds to it, but never the facts.
import ./contest { Match, Side }
import ./journey { suppers_shared }
import ./sighting { Scene, Sighting }
import ./town
import ./truth

pub data Note { day: Size, side: Side, sighting: Sighting }

pub type Notebook { pub readonly favourite: Side, pub readonly notes: List<Note> }

// Her feelings go through these stages, three days to each.
pub type Fondness = impartial | leaning | fond | shameless

pub const days_per_stage = 3

pub fn fondness(day: Size) -> Fondness { Fondness.all[day / days_per_stage] }

pub fn write(game: Match) -> Notebook {
  // There's a note for each day, and it happened in that town on that day.
  claim result.notes.size == game.length()
  claim every day, note in result.notes { note.day == day and is_true(note, game) }

  // Once either town has run out, there's no lead to take.
  claim every note in result.notes { not is_hollow_lead(note, game) }

  // She falls for the town that's behind after three days, or for blue if they're level.
  claim (result.favourite == :red)
    == (suppers_shared(game.journey(:red).days, 3) < suppers_shared(game.journey(:blue).days, 3))

  favourite = underdog(game)
  var notes = List<Note>()
  for day in 0..game.length() {
    invariant notes.size == day
    invariant every at, note in notes { note.day == at and is_true(note, game) }

    choices = observations(game, day)
    best = choices.max_by(note => appeal(note, favourite, notes))
      else panic("one town is still walking, and its suppers can be counted")

    // The invariant is slow to prove without this.
    prove best.day == day and is_true(best, game)
    notes.push(best)
  }

  Notebook { favourite, notes }
}

pub spec fn is_true(note: Note, game: Match) -> Bool {
  note.day < game.journey(note.side).days.size
    and scene(game, note.side, note.day).happened(note.sighting)
    and truth.is_fact(note.sighting, scene(game, note.side, note.day))
}

spec fn is_hollow_lead(note: Note, game: Match) -> Bool {
  note.sighting is :took_lead(_, _)
    and (has_run_out(game, note.side, note.day) or has_run_out(game, note.side.rival(), note.day))
}

// Whether a town has run out by the night of this day.
spec fn has_run_out(game: Match, side: Side, day: Int) -> Bool {
  days = game.journey(side).days
  days[..(day + 1).clamp(0, days.size)].any(night => night.hay < 0 or night.run_out is not none)
}

fn observations(game: Match, day: Size) -> List<Note> {
  claim every note in result { note.day == day and is_true(note, game) }
  claim every note in result { not is_hollow_lead(note, game) }

  var notes = List<Note>()
  for side in Side.all {
    if day >= game.journey(side).days.size { continue }
    for sighting in scene(game, side, day).sightings() { notes.push(Note { day, side, sighting }) }
  }

  notes
}

fn scene(game: Match, side: Side, day: Size) -> Scene {
  // It's this town's record, and it ends with this day.
  claim result.season == game.season and result.days == game.journey(side).days[..day + 1]
  claim result.rival_score == suppers_shared(game.journey(side.rival()).days, day + 1)
  claim result.rival_score_before == suppers_shared(game.journey(side.rival()).days, day)
  claim result.rival_ran_out == has_run_out(game, side.rival(), day)

  rival = game.journey(side.rival())
  Scene {
    season: game.season,
    days: game.journey(side).days[..day + 1],
    rival_score: rival.score_after(day + 1),
    rival_score_before: rival.score_after(day),
    rival_ran_out: rival.days.first_items(day + 1).any(night => night.ran_out()),
  }
}

// She falls for whichever town is behind when her impartial days are over.
fn underdog(game: Match) -> Side {
  early_score = Side.all.map(side => game.journey(side).score_after(days_per_stage))
  if early_score[1] < early_score[0] { :red } else { :blue }
}

// A kind of note, how much it catches her eye, and whether it does the town credit.
table Topic    | interest: Int | is_credit: Bool {
  ran_out      | 1000          | false
  waited_again | 21            | true
  took_lead    | 20            | true
  ate_hay      | 19            | false
  waited       | 16            | true
  near_miss    | 15            | false
  reunion      | 15            | true
  arrived      | 15            | true
  rained_off   | 14            | false
  first_supper | 13            | true
  alone        | 12            | false
  bogged       | 12            | false
  strayed      | 11            | false
  streak       | 11            | true
  nobody_alone | 10            | true
  steered_by   | 10            | true
  tally        | 0             | true
}

// The topic, and the residents who are named.
fn about(sighting: Sighting) -> (Topic, List<town.Resident>) {
  match sighting {
    :waited(who, other) => (:waited, [who, other])
    :waited_again(who, other) => (:waited_again, [who, other])
    :steered_by(who, other) => (:steered_by, [who, other])
    :strayed(who, _) => (:strayed, [who])
    :bogged(who, _, _) => (:bogged, [who])
    :arrived(who) => (:arrived, [who])
    :alone(who, _) => (:alone, [who])
    :first_supper(pair) => (:first_supper, [pair.one, pair.other])
    :reunion(pair, _) => (:reunion, [pair.one, pair.other])
    :streak(pair, _) => (:streak, [pair.one, pair.other])
    :near_miss(pair, _) => (:near_miss, [pair.one, pair.other])
    :rained_off(pair) => (:rained_off, [pair.one, pair.other])
    :nobody_alone => (:nobody_alone, [])
    :took_lead(_, _) => (:took_lead, [])
    :ate_hay(_, _) => (:ate_hay, [])
    :ran_out | :short_of_pasture => (:ran_out, [])
    :tally(_) => (:tally, [])
  }
}

fn appeal(note: Note, favourite: Side, written: [Note]) -> Int {
  (topic, cast) = about(note.sighting)
  var score = topic.interest

  // She tires of a topic, of a name and of one town, but not of the bakery and the widower.
  score -= 9 * written.count(earlier => about(earlier.sighting).0 == topic)
  score -= 2 * written.last_items(3)
    .count(earlier => { about(earlier.sighting).1.any(name => cast.has(name)) })
  score -= 3 * written.last_items(2).count(earlier => earlier.side == note.side)
  if cast == [:bakery, :widower] { score += 5 }

  // More and more, she sees the best of one town and the worst of the other.
  bias = Int(fondness(note.day))
  if note.side == favourite { score += bias }
  if (note.side == favourite) == topic.is_credit { score += bias }
  score
}

pub fn Notebook.words(self, note: Note) -> Text {
  fact = "Day {sighting.in_words(note.day + 1)}. {note.sighting.sentence()}"
  stage = fondness(note.day)
  if stage == :impartial { return fact }
  choices = asides(stage, note.side == @favourite, about(note.sighting).0.is_credit)
  "{fact} {choices[note.day % days_per_stage]}"
}

// One for each day of a stage, so she never repeats herself. These are opinions, and have to stay
// so, since nothing checks them against the match.
table asides(stage: Fondness, is_favourite: Bool, is_credit: Bool) -> [Str; days_per_stage] {
  :fond      | true  | true  => ["Well done, them.", "One does warm to them.", "How nice."]
  :fond      | true  | false => ["I blame the terrain.", "Poor things.", "They do try."]
  :fond      | false | true  => ["Rather showy.", "If one likes that sort of thing.", "Hm."]
  :fond      | false | false => ["I say nothing.", "Careless.", "Well, well."]
  :shameless | true  | true  => ["My clever ones!", "Oh, my darlings.", "Science be hanged: hurrah."]
  :shameless | true  | false => ["Courage, my dears.", "I cannot bear it.", "I love them regardless."]
  :shameless | false | true  => ["Luck.", "Vulgar.", "I record this under protest."]
  :shameless | false | false => ["What a pity.", "Serves them right.", "I shall try not to gloat."]
  _          | true  | true  => ["I merely note it.", "Quite pleasing.", "I have no favourites."]
  _          | true  | false => ["It could happen to anyone.", "Unlucky.", "Hardly their fault."]
  _          | false | true  => ["Competent.", "Adequate, I suppose.", "Duly recorded."]
  _          | false | false => ["Noted.", "I draw no conclusions.", "Instructive."]
}

pub fn Notebook.last_word(self, game: Match) -> Text {
  match (game.outcome(@favourite), game.outcome(@favourite.rival())) {
    (:won, _) => "As any impartial observer would have hoped."
    (:drew, _) => "Morally, a win for the {@favourite}."
    (:lost, :won) => "The method is clearly at fault."
    (:lost, _) => "I think I shall take up ferns."
  }
}
