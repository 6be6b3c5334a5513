fn garden_after_drizzle(days: Int) -> Garden {
  var garden = Garden.new(1)
  for _ in 0..days {
    garden.schedule.toggle(0, 0)
    garden.pass_day()
  }

  garden
}

test "the story has every note once, in order" (number: Int, days: u8) {
  var garden = Garden.new(number)
  for _ in 0..days { garden.pass_day() }
  for kind in Species.all {
    items = about(garden, kind, 0)
    expect items.map(item => item.day).is_sorted()
    for place, patch in garden.patches {
      expect items
          .filter(item => item.places.has(Place(place)))
          .map(item => (item.day, item.happening))
          .sorted_by(((day, happening)) => (day, Int(happening)))
        == patch.spot(kind).notes
          .map(note => (note.day, happening_of(note.event)))
          .sorted_by(((day, happening)) => (day, Int(happening)))
    }
  }
}

test "seeds that sprout together are one item" {
  garden = garden_after_drizzle(14)
  expect about(garden, :puddlewort, 1)[0].text(garden) == "Puddlewort sprouted in A1, A3 and A4."
}

test "a species isn't named before it has sprouted" {
  garden = Garden.new(1)
  expect about(garden, :ember_poppy, 0).map(item => item.text(garden))
    == ["Speckled seed was found in B5, C1 and C3."]
}
