test "each season keeps its usual air after its first week" (garden_number: Int, year: u8) {
  for index, air in [Warmth.mild, :hot, :mild, :cold] {
    for day in 7..28 {
      expect on(garden_number, Int(year) * 112 + index * 28 + day).air == air
    }
  }
}

test "every week has a rainy day and a dry one" (garden_number: Int, week: u16) {
  rain = List.filled_by(7, day => on(garden_number, Int(week) * 7 + day).is_raining)
  expect rain.has(true) and rain.has(false)
}

test "covers change the day that a patch has" {
  rain = Weather { air: :mild, is_raining: true }
  expect rain.under(Covers {}, false) == Day { warmth: :mild, water: :wet, light: :sunny }
  expect rain.under(Covers { has_glass: true }, true)
    == Day { warmth: :hot, water: :dry, light: :sunny }
  expect rain.under(Covers { has_cloth: true }, false)
    == Day { warmth: :cold, water: :wet, light: :shady }
  expect rain.under(Covers { has_glass: true, has_cloth: true }, false)
    == Day { warmth: :mild, water: :dry, light: :shady }
}

test "drizzle wets a patch on a dry day" {
  fine = Weather { air: :hot, is_raining: false }
  expect fine.under(Covers {}, false).water == :dry and fine.under(Covers {}, true).water == :wet
}
