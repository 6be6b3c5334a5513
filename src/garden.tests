fn living(garden: Garden, kind: Species) -> List<Place> {
  List
    .filled_by(patch_count, place => Place(place))
    .filter(place => garden.patches[place].spot(kind).life is not :empty)
}

fn Garden.drizzle_today(edit self, bed: plot.Bed) {
  var booked = Schedule.new()
  booked.toggle(0, bed)
  @set_schedule(booked)
}

test "a new plot is bare, with seeds of every species in the soil" (number: Int) {
  garden = Garden.new(number)
  expect Species.all.map(kind => living(garden, kind).size) == [7, 7, 5, 5, 5, 3, 3, 3]
  expect not garden.patches.any(patch => patch.spots.any(spot => spot.life is :plant(_)))
}

test "a fourth cover has to come from another patch" {
  cover = each(Cover.all)
  var garden = Garden.new(1)
  for place in 0..3 { expect garden.toggle_cover(place, cover) }
  expect not garden.toggle_cover(3, cover) and garden.spare(cover) == 0
  expect garden.toggle_cover(0, cover) and garden.toggle_cover(3, cover)
  expect garden.patches[..5].map(patch => patch.has(cover)) == [false, true, true, true, false]
}

test "drizzle wets only its own bed, on the day that was booked, and not under glass" {
  var garden = Garden.new(1), booked = Schedule.new()
  dry_day = List
      .filled_by(28, day => garden.forecast(Ahead(day)))
      .find_last_where(sky => not sky.is_raining)
    else panic("it rains every day")
  booked.toggle(Ahead(dry_day), 1)
  garden.set_schedule(booked)
  _ = garden.toggle_cover(6, :glass)
  for _ in 0..=dry_day { garden.pass_day() }
  for place, patch in garden.patches {
    expect (patch.diary[dry_day].water is :wet) == [5, 7, 8, 9].has(place)
  }
}

test "the forecast comes true" (number: Int) {
  var garden = Garden.new(number)
  forecast = List.filled_by(28, day => garden.forecast(Ahead(day)))
  for _ in 0..28 { garden.pass_day() }
  expect garden.patches[0].diary == forecast.map(sky => sky.under(Covers {}, false))
}

test "two weeks of drizzle wake the Puddlewort in that bed" (number: Int) {
  var garden = Garden.new(number)
  place = living(garden, :puddlewort)[0]
  for _ in 0..14 {
    garden.drizzle_today(plot.bed_of(place))
    garden.pass_day()
  }

  expect garden.patches[place].spot(:puddlewort).life is :plant(_)
}
