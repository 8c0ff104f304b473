// A match between two habits, and who won it.
import ./habit { Habit }
import ./journey { Bales, Journey, reached_pasture, suppers_shared, travel, usual_hay }
import ./season { Season, day_count }

// The sides are named for the pencils that they're drawn in.
pub type Side = blue | red

pub fn Side.rival(self) -> Side {
  claim result != self

  if self == :blue { :red } else { :blue }
}

pub type Match {
  pub readonly season: Season,
  pub readonly hay_store: Bales,
  blue: Journey,
  red: Journey,
}
  // Both towns travelled through the same season with the same hay, and only their habits differ.
  claim @blue == travel(@season, @blue.habit, @hay_store)
  claim @red == travel(@season, @red.habit, @hay_store)
  claim every side: Side {
    if @habit(side) == :stay { @journey(side).ran_out() }
  }

  claim every side: Side {
    @journey(side).ran_out() or reached_pasture(@journey(side).days)
  }

pub fn play(take season: Season, blue: Habit, red: Habit, hay_store: Bales = usual_hay) -> Match {
  claim result.habit(:blue) == blue and result.habit(:red) == red
  claim result.season == old season and result.hay_store == hay_store

  Match {
    blue: travel(season, blue, hay_store),
    red: travel(season, red, hay_store),
    season,
    hay_store,
  }
}

pub fn Match.journey(self, side: Side) -> read Journey {
  if side == :blue { @blue } else { @red }
}

pub fn Match.habit(self, side: Side) -> Habit { @journey(side).habit }

pub fn Match.features(self, habits: [Habit]) -> Bool {
  habits.all(habit => @blue.habit == habit or @red.habit == habit)
}

// The number of days until both towns had finished or run out.
pub fn Match.length(self) -> Size { max(@blue.days.size, @red.days.size) }

pub type Outcome = won | drew | lost

// A town that ran out of grazing loses, even if the other did too.
pub fn Match.outcome(self, side: Side) -> Outcome {
  spec mine = @journey(side)
  spec theirs = @journey(side.rival())
  claim (result == :won)
    == (not mine.ran_out() and (theirs.ran_out() or mine.score() > theirs.score()))
  claim (result == :drew)
    == (not mine.ran_out() and not theirs.ran_out() and mine.score() == theirs.score())

  // Whatever the hay, standing still never earns anything, and nor does stopping short of the
  // pasture.
  claim if @habit(side) == :stay { result == :lost }
  claim if result != :lost { reached_pasture(mine.days) }

  if @journey(side).ran_out() { return :lost }
  if @journey(side.rival()).ran_out() { return :won }
  lead = @lead(side)
  if lead > 0 { :won } else if lead == 0 { :drew } else { :lost }
}

pub fn Match.winner(self) -> Side? {
  claim every side: Side { (result == side) == (@outcome(side) == :won) }
  claim if result is some(side) { not @journey(side).ran_out() and @habit(side) != :stay }
  claim if result is some(side) { reached_pasture(@journey(side).days) }

  Side.all.first_where(side => @outcome(side) == :won)
}

fn Match.lead(self, side: Side) -> Int { @journey(side).score() - @journey(side.rival()).score() }

// How far this was from a dead heat between two towns that both finished. Less is closer.
pub fn Match.gap(self) -> (Int, Int) {
  (Int(@blue.ran_out()) + Int(@red.ran_out()), @lead(:blue).abs())
}

// How far apart the scores stood on each of the first `nights` nights, added up.
pub spec fn gaps_until(game: Match, nights: Int) -> Int {
  range_list(1, nights + 1).sum(night => {
    (
      suppers_shared(game.journey(:blue).days, night)
        - suppers_shared(game.journey(:red).days, night)
    ).abs()
  })
}

// How far apart the scores were, added up over every night.
pub fn Match.running_gap(self) -> Int {
  claim result == gaps_until(self, day_count)

  var total = 0
  for nights in 1..=day_count {
    invariant total == gaps_until(self, nights - 1)

    total += (@blue.score_after(nights) - @red.score_after(nights)).abs()
  }

  total
}

pub fn Match.verdict(self) -> Text {
  side = @winner() else {
    if @blue.ran_out() { return "Both towns run out of grazing, and nobody wins." }
    return "A dead heat, at {@blue.score().with_noun("supper", "suppers")} each."
  }

  loser = @journey(side.rival())
  if loser.ran_out() {
    return "“{@habit(side).title()}” wins, as the other town runs out of grazing."
  }

  suppers = @journey(side).score().with_noun("supper", "suppers")
  "“{@habit(side).title()}” wins, by {suppers} to {loser.score()}."
}
