// Days are numbered from 0, which is the first day of spring in the first year.

pub const week_days = 7
pub const season_days = 28
pub const year_days = 112

pub table Season | title: Str {
  spring         | "Spring"
  summer         | "Summer"
  autumn         | "Autumn"
  winter         | "Winter"
}

pub fn season_of(day: Size) -> Season { Season.all[day % year_days / season_days] }

pub fn year_of(day: Size) -> Int { day / year_days + 1 }

pub fn day_of_season(day: Size) -> Int { day % season_days + 1 }

pub fn long_date(day: Size) -> Text {
  "{season_of(day).title} {day_of_season(day)}, year {year_of(day)}"
}

// Every short date in a game's first nine years has the same width, so that they line up.
pub fn short_date(day: Size) -> Text {
  "Y{year_of(day)} {season_of(day).title.first_bytes(3)} {day_of_season(day).zero_pad(2)}"
}

expect long_date(0) == "Spring 1, year 1"
expect long_date(28) == "Summer 1, year 1"
expect long_date(111) == "Winter 28, year 1"
expect short_date(112) == "Y2 Spr 01"
