// The things that a margin note can say about a day, what makes each true, and its wording.
import ./journey { Day, pasture }
import ./season { Ground, Season, day_count, hours_per_day }
import ./supper
import ./town { Friendship, Resident, Spot, StreetPlan, house_count }
import ./truth

pub type Sighting =
  | waited(who: Resident, other: Resident)
  | waited_again(who: Resident, other: Resident)
  | steered_by(who: Resident, other: Resident)
  | strayed(who: Resident, way: Way)
  | bogged(who: Resident, ground: Ground, hours: Int)
  | arrived(who: Resident)
  | alone(who: Resident, nights: Int)
  | first_supper(pair: Friendship)
  | reunion(pair: Friendship, nights: Int)
  | streak(pair: Friendship, nights: Int)
  | near_miss(pair: Friendship, paces: Int)
  | rained_off(pair: Friendship)
  | nobody_alone
  | took_lead(score: Int, rival_score: Int)
  | ate_hay(bales: Int, left: Int)
  | ran_out
  | short_of_pasture
  | tally(suppers: Int)

pub table Way | sign: Int {
  north       | -1
  south       | 1
}

// One town's days so far, ending with the day that's being described.
pub data Scene {
  season: read Season,
  days: [Day],
  rival_score: Int,
  rival_score_before: Int,
  rival_ran_out: Bool = false,  // tonight or earlier
} where not days.is_empty()

// Every sighting that's true of the scene. There's always one, since the suppers can be counted.
pub fn Scene.sightings(self) -> List<Sighting> {
  claim every sighting in result { @happened(sighting) and truth.is_fact(sighting, self) }
  claim not result.is_empty()

  @guesses().filter(sighting => @happened(sighting))
}

// Lists whatever might have happened, and leaves it to `happened` to say what did.
fn Scene.guesses(self) -> List<Sighting> {
  claim result.size > 0 and result[0] == :tally(@today().suppers.size)

  var all: List<Sighting> = [
    :tally(@today().suppers.size),
    :nobody_alone,
    :ran_out,
    :short_of_pasture,
  ]
  all.push(:took_lead(@days.sum(day => day.suppers.size), @rival_score))
  for bales in 1..=house_count { all.push(:ate_hay(bales, @today().hay)) }
  for who in Resident.all {
    all.extend([:arrived(who), :strayed(who, :north), :strayed(who, :south)])
    for other in Resident.all {
      all.extend([:waited(who, other), :waited_again(who, other), :steered_by(who, other)])
    }

    for ground in [Ground.scree, :clover, :marsh] {
      for hours in 3..=hours_per_day { all.push(:bogged(who, ground, hours)) }
    }

    for nights in 2..=day_count { all.push(:alone(who, nights)) }
  }

  for pair in @season.friendships {
    all.push(:rained_off(pair))
    if @days.size > 2 { all.push(:first_supper(pair)) }
    for nights in 3..=day_count { all.extend([:reunion(pair, nights), :streak(pair, nights)]) }
    for paces in 1..=4 { all.push(:near_miss(pair, paces)) }
  }

  all
}

pub fn Scene.happened(self, sighting: Sighting) -> Bool {
  claim if result { truth.is_fact(sighting, self) }
  claim if sighting == :tally(@today().suppers.size) { result }

  today = @today()
  dusk = today.dusk()
  number = @days.size - 1
  earlier = @days[..number]
  match sighting {
    :waited(who, other) => @has_waited(number, who, other)
    :waited_again(who, other) =>
      @has_waited(number, who, other) and range_has(number, day => @has_waited(day, who, other))
    :steered_by(who, other) => @hours_following(who, other) > hours_per_day / 2
    :strayed(who, way) => @has_strayed(who, way)
    :bogged(who, ground, hours) => hours == @hours_on(ground, who)
    :arrived(who) =>
      in_pasture(dusk) == [who] and earlier.all(day => in_pasture(day.dusk()).is_empty())
    :alone(who, nights) => nights == run_length(@days, day => not has_company(day, who))
    :first_supper(pair) => today.suppers.has(pair) and not earlier.any(day => day.suppers.has(pair))
    :reunion(pair, nights) => today.suppers.has(pair)
      and nights < earlier.size
      and nights == run_length(earlier, day => not day.suppers.has(pair))
    :streak(pair, nights) => nights == run_length(@days, day => day.suppers.has(pair))
    :near_miss(pair, paces) => {
      reach = supper.walking_distance(pair, today.weather)
      @season.friendships.has(pair)
        and paces >= 1
        and is_within(pair, reach + paces, dusk)
        and not is_within(pair, reach + paces - 1, dusk)
    }
    :rained_off(pair) => today.weather == :rain
      and @season.friendships.has(pair)
      and not today.suppers.has(pair)
      and is_within(pair, supper.walking_distance(pair, :fine), dusk)
    :nobody_alone => Resident.all.all(who => has_company(today, who))
    :took_lead(score, rival_score) => score == @days.sum(day => day.suppers.size)
      and rival_score == @rival_score
      and score > rival_score
      and not @days.any(day => day.ran_out())
      and not @rival_ran_out
      and earlier.sum(day => day.suppers.size) < @rival_score_before
    :ate_hay(bales, left) =>
      bales == journey.bales_needed(dusk, number) and left == today.hay and left >= 0
    :ran_out => today.run_out is some(:no_hay | :stood_still)
    :short_of_pasture => today.run_out == :short_of_pasture
    :tally(suppers) => suppers == today.suppers.size
  }
}

fn Scene.today(self) -> read Day { @days[@days.size - 1] }

// Where the houses stood when this hour began.
fn Scene.plan_before(self, day: Int, hour: Int) -> StreetPlan {
  if hour > 0 { return @days[day].hours[hour - 1].plan }
  if day > 0 { @days[day - 1].dusk() } else { @season.start }
}

// Whether `who` spent two hours or more of that day standing still on account of `other`.
fn Scene.has_waited(self, day: Int, who: Resident, other: Resident) -> Bool {
  claim if result { truth.waited(@days[day], who, other) }

  var hours = 0
  for at, hour in @days[day].hours {
    invariant hours <= @days[day].hours[..at].count(done => done.aims[Int(who)] == :wait_for(other))

    stood_still = hour.plan.at(who) == @plan_before(day, at).at(who)
    if stood_still and hour.aims[Int(who)] == :wait_for(other) { hours += 1 }
  }

  hours >= 2
}

// Where a house stood after so many hours of today's walk.
fn Scene.spot(self, who: Resident, hours: Int) -> Spot {
  @plan_before(@days.size - 1, hours).at(who)
}

// The hours in which `who` walked, with `other` to steer by.
fn Scene.hours_following(self, who: Resident, other: Resident) -> Int {
  range_count(hours_per_day, hour => {
    @today().hours[hour].aims[Int(who)] == :follow(other)
      and @spot(who, hour + 1) != @spot(who, hour)
  })
}

// Whether the tortoise pleased itself all morning, went that way in every hour of it, and got a
// good way off its line.
fn Scene.has_strayed(self, who: Resident, way: Way) -> Bool {
  noon = hours_per_day / 2
  for hour in 0..noon {
    drift = @spot(who, hour + 1).y - @spot(who, hour).y
    if @today().hours[hour].aims[Int(who)] is not :wander(_) or drift * way.sign <= 0 {
      return false
    }
  }

  (@spot(who, noon).y - @spot(who, 0).y) * way.sign >= 45
}

// Only whole hours count, and not those in which the tortoise went in or came out.
fn Scene.hours_on(self, ground: Ground, who: Resident) -> Int {
  claim result == truth.hours_in(self, ground, who)

  range_count(hours_per_day, hour => {
    @season.patches.any(patch => {
      patch.ground == ground
        and patch.covers(@spot(who, hour))
        and patch.covers(@spot(who, hour + 1))
    })
  })
}

fn in_pasture(plan: StreetPlan) -> List<Resident> {
  claim every who: Resident { result.has(who) == (plan.at(who).x >= pasture) }

  Resident.all.filter(who => plan.at(who).x >= pasture)
}

fn has_company(day: Day, who: Resident) -> Bool { day.suppers.any(pair => pair.includes(who)) }

fn is_within(pair: Friendship, paces: Int, plan: StreetPlan) -> Bool {
  plan.at(pair.one).is_within(paces, plan.at(pair.other))
}

// For how many days running, up to the last of `days`, the test has held.
fn run_length(days: [Day], holds: fn(Day) -> Bool) -> Int {
  days.size - 1 - (days.find_last_where(day => not holds(day)) else -1)
}

fn range_has(end: Int, holds: fn(Int) -> Bool) -> Bool {
  for at in 0..end {
    if holds(at) { return true }
  }

  false
}

fn range_count(end: Size, holds: fn(Int) -> Bool) -> Int {
  claim result == range_list(0, end).count(holds)

  var count = 0
  for at in 0..end {
    if holds(at) { count += 1 }
  }

  count
}

pub fn Sighting.sentence(self) -> Text {
  match self {
    :waited(who, other) => "{who.subject} waited for {other.called}."
    :waited_again(who, other) => "{who.subject} waited for {other.called} again."
    :steered_by(who, other) => "{who.subject} steered by {other.called} most of the day."
    :strayed(who, way) => "{who.tortoise} had ideas, and took {who.called} {way} all morning."
    :bogged(who, ground, hours) =>
      "{who.subject} spent a good {in_words(hours)} hours in the {ground}."
    :arrived(who) => "{who.subject} slept in the winter pasture before the rest of the town."
    :alone(who, nights) => "No company for {who.called}, {in_words(nights)} nights running."
    :first_supper(pair) => "{both(pair)} had their first supper together."
    :reunion(pair, nights) => "{both(pair)} dined after {in_words(nights)} nights apart."
    :streak(pair, nights) => "{both(pair)} have dined {in_words(nights)} nights running."
    :near_miss(pair, paces) => "{both(pair)} missed supper by {counted(paces, "pace")}."
    :rained_off(pair) => "Only the rain kept {pair.one.called} from {pair.other.called}."
    :nobody_alone => "Nobody in the town ate alone."
    :took_lead(score, rival_score) => "Into the lead, {score} suppers to {rival_score}."
    :ate_hay(bales, left) =>
      "Frost caught {counted(bales, "house")}. Hay left: {counted(left, "bale")}."
    :ran_out => "The grazing has run out."
    :short_of_pasture => "No house is in the pasture, so the grazing has run out."
    :tally(suppers) => "I counted {counted(suppers, "supper")}."
  }
}

fn both(pair: Friendship) -> Text { "{pair.one.subject} and {pair.other.called}" }

fn counted(count: Int, noun: Str) -> Text {
  if count == 1 { "one {noun}" } else { "{in_words(count)} {noun}s" }
}

pub fn in_words(count: Int) -> Text {
  words = "no one two three four five six seven eight nine ten eleven twelve"
  if words.split(' ').get(count) is some(word) { word } else { "{count}" }
}
