// The natural weather, and what a patch of soil makes of it under its covers.
import random
import ./calendar { Season, season_days, week_days }

pub type Warmth = cold | mild | hot
pub type Water = dry | wet
pub type Light = sunny | shady

// What one patch went through on one day.
pub data Day { warmth: Warmth, water: Water, light: Light }

pub data Weather { air: Warmth, is_raining: Bool }
pub data Covers { has_glass: Bool = false, has_cloth: Bool = false }

// After an unsettled first week, a season keeps its usual air for this many days. Every trigger is
// made to fit in such a stretch.
pub const settled_days = season_days - week_days

data Climate { air: Warmth, snap: Warmth, showers_a_week: Int, longest_shower: Int }

table climate(season: Season) -> Climate {
  :spring => Climate { air: :mild, snap: :cold, showers_a_week: 1, longest_shower: 4 }
  :summer => Climate { air: :hot, snap: :mild, showers_a_week: 1, longest_shower: 1 }
  :autumn => Climate { air: :mild, snap: :hot, showers_a_week: 2, longest_shower: 3 }
  :winter => Climate { air: :cold, snap: :mild, showers_a_week: 1, longest_shower: 3 }
}

// The weather depends on nothing but the garden's number and the day, so a forecast can't be wrong.
pub fn on(garden_number: Int, day: Size) -> Weather {
  claim if day % 28 >= 7 {
    result.air == [Warmth.mild, :hot, :mild, :cold][day / 28 % 4]
  }

  usual = climate(calendar.season_of(day))
  weekday = day % week_days
  var rng = random.stream(garden_number, day / week_days), is_raining = false
  for _ in 0..usual.showers_a_week {
    if is_in_random_run(edit rng, weekday, usual.longest_shower) { is_raining = true }
  }

  is_unsettled = day % season_days < season_days - settled_days
  is_snap = is_unsettled and is_in_random_run(edit rng, weekday, 5)
  Weather { air: if is_snap { usual.snap } else { usual.air }, is_raining }
}

// Picks a run of days within a week, and returns whether it includes this one.
fn is_in_random_run(edit rng: random.Rng, weekday: Int, longest: Int) -> Bool {
  length = rng.between(1, longest)
  start = rng.between(0, week_days - length)
  start <= weekday < start + length
}

table warmth_under(air: Warmth, has_glass: Bool, has_cloth: Bool) -> Warmth {
  :cold | true  | false => :mild
  _     | true  | false => :hot
  :hot  | false | true  => :mild
  _     | false | true  => :cold
  _     | _     | _     => air
}

// Glass warms a patch by a step and keeps all water off. Cloth cools it by a step and shades it.
pub fn Weather.under(self, covers: Covers, is_drizzling: Bool) -> Day {
  claim (result.water is :wet) == ((@is_raining or is_drizzling) and not covers.has_glass)
  claim (result.light is :shady) == covers.has_cloth
  claim Int(result.warmth) == (Int(@air) + steps_warmer(covers)).clamp(0, 2)

  Day {
    warmth: warmth_under(@air, covers.has_glass, covers.has_cloth),
    water: if covers.has_glass or not (@is_raining or is_drizzling) { :dry } else { :wet },
    light: if covers.has_cloth { :shady } else { :sunny },
  }
}

spec fn steps_warmer(covers: Covers) -> Int {
  (if covers.has_glass { 1 } else { 0 }) - (if covers.has_cloth { 1 } else { 0 })
}
