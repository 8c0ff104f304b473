// What each kind of note tells a reader, for the claims. This is written from the notes' wording,
// and shares only `ground_at` with the check in sighting.stet, so that one slip can't change both.
import ./journey { Day, caught, plan_before, suppers_shared }
import ./sighting { Scene, Sighting }
import ./supper { can_meet }
import ./town { Friendship, Resident, Spot, are_within }

pub spec fn is_fact(sighting: Sighting, scene: Scene) -> Bool {
  days = scene.days
  last = days.size - 1
  today = days[last]
  match sighting {
    :waited(who, other) => waited(today, who, other)
    :waited_again(who, other) => waited(today, who, other)
      and any day in 0..last { waited(days[day], who, other) }
    :steered_by(who, other) => today.hours.count(hour => hour.aims[Int(who)] == :follow(other)) > 4
    :strayed(who, way) => {
      dawn = plan_before(scene.season, days, last).spots[Int(who)]
      noon = today.hours[3].plan.spots[Int(who)]
      (if way == :north { noon.y < dawn.y } else { noon.y > dawn.y })
        and every hour in 0..4 { today.hours[hour].aims[Int(who)] is :wander(_) }
    }
    :bogged(who, ground, hours) => hours
      == today.hours.count(hour => scene.season.ground_at(hour.plan.spots[Int(who)]) == ground)
    :arrived(who) => every day in 0..=last, other: Resident {
      (bed(days[day], other).x >= 1300) == (day == last and other == who)
    }
    :alone(who, nights) => 0 <= nights <= days.size
      and every day in days.size - nights..days.size { not dined(days[day], who) }
    :first_supper(pair) => every day in 0..=last { days[day].suppers.has(pair) == (day == last) }
    :reunion(pair, nights) => 0 <= nights < last and every day in last - nights - 1..=last {
      days[day].suppers.has(pair) == (day == last - nights - 1 or day == last)
    }
    :streak(pair, nights) => 0 <= nights <= days.size
      and every day in days.size - nights..days.size { days[day].suppers.has(pair) }
    :near_miss(pair, paces) => {
      reach = max(pair.one.slippers, pair.other.slippers) * today.weather.slippers / 100
      are_within(reach + paces, bed(today, pair.one), bed(today, pair.other))
        and not are_within(reach + paces - 1, bed(today, pair.one), bed(today, pair.other))
    }
    :rained_off(pair) => today.weather == :rain
      and not today.suppers.has(pair)
      and can_meet(pair, today.hours[7].plan, :fine)
    :nobody_alone => every who: Resident { dined(today, who) }
    :took_lead(score, rival_score) => score == suppers_shared(days, days.size)
      and score > rival_score == scene.rival_score
      and suppers_shared(days, last) < scene.rival_score_before
    :ate_hay(bales, left) => bales == caught(today.hours[7].plan, last) and left == today.hay >= 0
    :ran_out => today.hay < 0
    :tally(suppers) => suppers == today.suppers.size
  }
}

pub spec fn waited(day: Day, who: Resident, other: Resident) -> Bool {
  day.hours.count(hour => hour.aims[Int(who)] == :wait_for(other)) >= 2
}

// Where a house spent the night.
spec fn bed(day: Day, who: Resident) -> Spot { day.hours[7].plan.spots[Int(who)] }

spec fn dined(day: Day, who: Resident) -> Bool {
  any pair in day.suppers { pair.one == who or pair.other == who }
}
