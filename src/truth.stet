// What each kind of note tells a reader, for the claims. This is written from the notes' wording,
// and shares no code with the check in sighting.stet, so that one slip can't change both.
import ./journey { Day, caught, plan_before, suppers_shared }
import ./season { Ground }
import ./sighting { Scene, Sighting }
import ./supper { can_meet }
import ./town { Friendship, Resident, Spot, are_within }

pub spec fn is_fact(sighting: Sighting, scene: Scene) -> Bool {
  days = scene.days
  last = days.size - 1
  today = days[last]
  match sighting {
    :waited(who, other) => waited(today, who, other)
    :waited_again(who, other) => waited(today, who, other)
      and any day in 0..last { waited(days[day], who, other) }
    :steered_by(who, other) => 4 < range_list(0, 8).count(hour => {
      today.hours[hour].aims[Int(who)] == :follow(other)
        and spot_after(scene, who, hour + 1) != spot_after(scene, who, hour)
    })
    :strayed(who, way) => every hour in 0..4 {
      southward = spot_after(scene, who, hour + 1).y - spot_after(scene, who, hour).y
      today.hours[hour].aims[Int(who)] is :wander(_)
        and if way == :north { southward < 0 } else { southward > 0 }
    }
    :bogged(who, ground, hours) => hours == hours_in(scene, ground, who)
    :arrived(who) => every day in 0..=last, other: Resident {
      (bed(days[day], other).x >= 1300) == (day == last and other == who)
    }
    :alone(who, nights) => 0 <= nights <= days.size
      and every day in days.size - nights..days.size { not dined(days[day], who) }
    :first_supper(pair) => every day in 0..=last { days[day].suppers.has(pair) == (day == last) }
    :reunion(pair, nights) => 0 <= nights < last and every day in last - nights - 1..=last {
      days[day].suppers.has(pair) == (day == last - nights - 1 or day == last)
    }
    :streak(pair, nights) => 0 <= nights <= days.size
      and every day in days.size - nights..days.size { days[day].suppers.has(pair) }
    :near_miss(pair, paces) => {
      reach = max(pair.one.slippers, pair.other.slippers) * today.weather.slippers / 100
      scene.season.friendships.has(pair)
        and not can_meet(pair, today.hours[7].plan, today.weather)
        and are_within(reach + paces, bed(today, pair.one), bed(today, pair.other))
        and not are_within(reach + paces - 1, bed(today, pair.one), bed(today, pair.other))
    }
    :rained_off(pair) => today.weather == :rain
      and scene.season.friendships.has(pair)
      and not today.suppers.has(pair)
      and can_meet(pair, today.hours[7].plan, :fine)
    :nobody_alone => every who: Resident { dined(today, who) }
    :took_lead(score, rival_score) => score == suppers_shared(days, days.size)
      and score > rival_score == scene.rival_score
      and suppers_shared(days, last) < scene.rival_score_before
      and not (days.any(day => day.hay < 0 or day.run_out is not none) or scene.rival_ran_out)
    :ate_hay(bales, left) => bales == caught(today.hours[7].plan, last) and left == today.hay >= 0
    :ran_out => today.hay < 0
      or (today.run_out is not none and any who: Resident { bed(today, who).x >= 1300 })
    :short_of_pasture => today.hay >= 0
      and today.run_out is not none
      and every who: Resident { bed(today, who).x < 1300 }
    :tally(suppers) => suppers == today.suppers.size
  }
}

pub spec fn waited(day: Day, who: Resident, other: Resident) -> Bool {
  day.hours.count(hour => hour.aims[Int(who)] == :wait_for(other)) >= 2
}

// Patches are round, so an hour's walk that begins and ends in one never leaves it.
pub spec fn hours_in(scene: Scene, ground: Ground, who: Resident) -> Int {
  range_list(0, 8).count(hour => {
    scene.season.patches.any(patch => {
      patch.ground == ground
        and are_within(patch.radius, patch.middle, spot_after(scene, who, hour))
        and are_within(patch.radius, patch.middle, spot_after(scene, who, hour + 1))
    })
  })
}

// Where a house stood after so many hours of the day that's being described.
spec fn spot_after(scene: Scene, who: Resident, hours: Int) -> Spot {
  last = scene.days.size - 1
  if 0 < hours <= 8 {
    scene.days[last].hours[hours - 1].plan.spots[Int(who)]
  } else {
    plan_before(scene.season, scene.days, last).spots[Int(who)]
  }
}

// Where a house spent the night.
spec fn bed(day: Day, who: Resident) -> Spot { day.hours[7].plan.spots[Int(who)] }

spec fn dined(day: Day, who: Resident) -> Bool {
  any pair in day.suppers { pair.one == who or pair.other == who }
}
