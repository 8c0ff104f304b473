import ./habit { Habit }
import ./league
import ./samples { sample_season }

test "any match gets a true note for each day, and running out is never passed over" (
  seed: u32,
  blue: Habit,
  red: Habit,
  hay: journey.Bales,
) {
  game = contest.play(sample_season(seed), blue, red, each(6, hay))
  book = write(game)
  expect book.notes.map(note => Int(note.day)) == List.filled_by(game.length(), day => day)
  for note in book.notes {
    expect scene(game, note.side, note.day).happened(note.sighting)
    expect book.words(note).contains(note.sighting.sentence())
  }

  for side in Side.all {
    trip = game.journey(side)
    if trip.ran_out() {
      note = book.notes[trip.days.size - 1]
      night = game.journey(note.side).days[note.day]
      stopped_short = night.hay >= 0 and night.dusk().spots.all(spot => spot.x < 1300)
      expect note.sighting
        == if stopped_short { Sighting.short_of_pasture } else { Sighting.ran_out }
    }
  }
}

test "a town that stood still is noted as running out, though it has hay left" {
  game = contest.play(sample_season(1), :middle, :stay, 99)
  expect write(game).notes[11] == Note { day: 11, side: :red, sighting: :short_of_pasture }
  expect scene(game, :blue, 11).rival_ran_out and not scene(game, :blue, 10).rival_ran_out
}

test "a note about the lead gives both towns' real scores" {
  var leads = 0
  for seed in 0..10 {
    game = contest.play(sample_season(u32(seed)), :slowest, :middle)
    for note in write(game).notes {
      :took_lead(score, rival_score) = note.sighting else continue
      totals = [note.side, note.side.rival()].map(side => {
        game.journey(side).days.first_items(note.day + 1).sum(day => day.suppers.size)
      })

      expect totals == [score, rival_score]
      leads += 1
    }
  }

  expect leads > 0
}

test "a town that passes the score of one that has run out isn't said to take the lead" {
  var overtakes = 0
  for seed in 0..40 {
    game = contest.play(sample_season(u32(seed)), :missed, :middle)
    (out, walking) = (game.journey(:blue), game.journey(:red))
    if not out.ran_out() { continue }
    for day in out.days.size - 1..walking.days.size {
      expect not observations(game, day).any(note => note.sighting is :took_lead(_, _))
      was_behind = walking.score_after(day) < out.score_after(day)
      if was_behind and walking.score_after(day + 1) > out.score() { overtakes += 1 }
    }
  }

  expect overtakes > 0
}

test "she falls for the town that's behind after three days, or for blue if they're level" {
  var leads = Set<Int>()
  for seed in 0..4 {
    for (blue, red) in [(Habit.slowest, Habit.middle), (:middle, :slowest), (:middle, :middle)] {
      game = contest.play(sample_season(u32(seed)), blue, red)
      totals = Side.all.map(side => game.journey(side).days[..3].sum(day => day.suppers.size))
      expect write(game).favourite == if totals[0] > totals[1] { Side.red } else { Side.blue }
      leads.add((totals[0] - totals[1]).sign())
    }
  }

  expect leads == Set.of([-1, 0, 1])
}

test "her last word goes by how her favourite did" {
  favourite = each(Side.all)
  book = Notebook { favourite, notes: [] }
  expect book.last_word(match_of(favourite, :middle, :neighbour))
    == "As any impartial observer would have hoped."
  expect book.last_word(match_of(favourite, :neighbour, :middle))
    == "The method is clearly at fault."
  expect book.last_word(match_of(favourite, :middle, :middle))
    == "Morally, a win for the {favourite}."
  expect book.last_word(match_of(favourite, :stay, :stay)) == "I think I shall take up ferns."
}

// In this season, making for the middle beats following a neighbour.
fn match_of(side: Side, mine: Habit, theirs: Habit) -> Match {
  (blue, red) = if side == :blue { (mine, theirs) } else { (theirs, mine) }
  contest.play(sample_season(1), blue, red)
}

test "her remarks take her favourite's part, in good news and bad" {
  favourite = each(Side.all)
  book = Notebook { favourite, notes: [] }
  (day, remarks) = each(
    (3, ["I merely note it.", "It could happen to anyone.", "Competent.", "Noted."]),
    (6, ["Well done, them.", "I blame the terrain.", "Rather showy.", "I say nothing."]),
    (9, ["My clever ones!", "Courage, my dears.", "Luck.", "What a pity."]),
  )

  for at, side in [favourite, favourite.rival()] {
    expect book.words(Note { day, side, sighting: :nobody_alone }).ends_with(remarks[2 * at])
    expect book.words(Note { day, side, sighting: :ran_out }).ends_with(remarks[2 * at + 1])
  }
}

test "she begins with bare facts, and ends with opinions" {
  book = Notebook { favourite: :blue, notes: [] }
  note = Note { day: 0, side: :blue, sighting: :waited_again(:bakery, :widower) }
  expect book.words(note) == "Day one. Bakery waited for the widower again."
  expect book.words(Note { ..note, day: 8 })
    == "Day nine. Bakery waited for the widower again. How nice."
  expect book.words(Note { ..note, day: 10 }).ends_with("Oh, my darlings.")
  expect book.words(Note { ..note, day: 10, side: :red }).ends_with("Vulgar.")
}

test "her notes are varied, and turn more and more to her favourite" {
  var early = 0, late = 0
  for seed in 0..12 {
    book = write(league.closest(league.League(u64(seed)).matches))
    expect Set.of(book.notes.map(note => about(note.sighting).0)).size >= 7
    early += book.notes.first_items(3).count(note => note.side == book.favourite)
    late += book.notes.last_items(3).count(note => note.side == book.favourite)
  }

  expect late > early
}

test "once she's partial, she prefers her favourite's good news and its rival's bad news" {
  pair = town.Friendship(:library, :twins)
  good: List<Sighting> = [
    :waited(:post, :twins),
    :waited_again(:post, :twins),
    :steered_by(:post, :twins),
    :arrived(:post),
    :first_supper(pair),
    :reunion(pair, 3),
    :streak(pair, 3),
    :nobody_alone,
    :took_lead(2, 1),
    :tally(1),
  ]
  bad: List<Sighting> = [
    :strayed(:post, :north),
    :bogged(:post, :marsh, 4),
    :alone(:post, 2),
    :near_miss(pair, 1),
    :rained_off(pair),
    :ate_hay(1, 5),
    :ran_out,
    :short_of_pasture,
  ]

  for sighting in good + bad {
    // How much more it appeals to her on the last day than on the first.
    gains = Side.all.map(side => {
      appeal(Note { day: 11, side, sighting }, :blue, [])
        - appeal(Note { day: 0, side, sighting }, :blue, [])
    })

    expect gains == if good.has(sighting) { [6, 0] } else { [3, 3] }
  }
}

// For the page's tests, which need notes that no match would give.
pub fn filled_with(sighting: Sighting, side: Side) -> Notebook {
  Notebook { favourite: :blue, notes: List.filled_by(12, day => Note { day, side, sighting }) }
}
