import ./gardener
import ./trigger { Trigger }

fn living(garden: Garden, kind: Species) -> List<Place> {
  garden.places_where(kind, life => life is not :empty)
}

fn Garden.drizzle_today(edit self, bed: plot.Bed) { @schedule.toggle(0, bed) }

test "a new plot is bare, with seeds of every species in the soil" (number: Int) {
  garden = Garden.new(number)
  expect Species.all.map(kind => living(garden, kind).size) == [7, 7, 5, 5, 5, 3, 3, 3]
  expect not garden.patches.any(patch => patch.spots.any(spot => spot.life is :plant(_)))
}

test "a fourth cover has to come from another patch" {
  cover = each(Cover.all)
  var garden = Garden.new(1)
  for place in 0..3 { expect garden.toggle_cover(place, cover) }
  expect not garden.toggle_cover(3, cover) and garden.spare(cover) == 0
  expect garden.toggle_cover(0, cover) and garden.toggle_cover(3, cover)
  expect garden.patches[..5].map(patch => patch.has(cover)) == [false, true, true, true, false]
}

test "drizzle wets only its own bed, on the day that was booked, and not under glass" {
  var garden = Garden.new(1)
  dry_day = List
      .filled_by(28, day => garden.forecast(Ahead(day)))
      .find_last_where(sky => not sky.is_raining)
    else panic("it rains every day")
  garden.schedule.toggle(Ahead(dry_day), 1)
  _ = garden.toggle_cover(6, :glass)
  for _ in 0..=dry_day { garden.pass_day() }
  for place, patch in garden.patches {
    expect (patch.diary[dry_day].water is :wet) == [5, 7, 8, 9].has(place)
  }
}

test "the forecast comes true" (number: Int) {
  var garden = Garden.new(number)
  forecast = List.filled_by(28, day => garden.forecast(Ahead(day)))
  for _ in 0..28 { garden.pass_day() }
  expect garden.patches[0].diary == forecast.map(sky => sky.under(Covers {}, false))
}

test "two weeks of drizzle wake the Puddlewort in that bed" (number: Int) {
  var garden = Garden.new(number)
  place = living(garden, :puddlewort)[0]
  for _ in 0..14 {
    garden.drizzle_today(plot.bed_of(place))
    garden.pass_day()
  }

  expect garden.patches[place].spot(:puddlewort).life is :plant(_)
}

test "only common seeds sprout in three years of neglect" (number: Int) {
  var garden = Garden.new(number)
  for _ in 0..(3 * 112) { garden.pass_day() }
  expect Species.all.all(
    kind => kind is :puddlewort | :button_daisy or not garden.has_sprouted(kind)
  )
}

// The rest of these tests play as a gardener who knows the triggers, and has only a player's tools.

// Waits for a season that suits the trigger, and then plays its spells on this patch.
fn Garden.stage(edit self, place: Place, spells: Trigger) {
  while gardener.plan_for(spells, self) is none { @pass_day() }
  plan = gardener.plan_for(spells, self) else panic("it was waited for")
  for covers in plan {
    gardener.set_covers(edit self, place, covers)
    @drizzle_today(plot.bed_of(place))
    @pass_day()
  }

  gardener.set_covers(edit self, place, Covers {})
}

// Wakes a seed of this species, and returns its place.
fn Garden.wake(edit self, kind: Species) -> Place {
  loop {
    place = living(self, kind).first() else {
      @pass_day()
      continue
    }

    @stage(place, copy @triggers[Int(kind)])
    if @patches[place].spot(kind).life is :plant(_) { return place }
    expect @today < 20 * year_days
  }
}

fn Garden.raise(edit self, kind: Species) -> Place {
  place = @wake(kind)
  while @patches[place].spot(kind).life is :plant(_) {
    @drizzle_today(plot.bed_of(place))
    @pass_day()
  }

  place
}

test "a watered flower reseeds its own patch and one beside it" {
  var garden = Garden.new(1)
  before = living(garden, :ghost_orchid)
  place = garden.raise(:ghost_orchid)
  [gained] = living(garden, :ghost_orchid).filter(now => not before.has(now)) else panic("not one")
  expect plot.Direction.all.any(direction => plot.neighbor(place, direction) == gained)
  expect garden.patches[place].spot(:ghost_orchid).life is :seed(_)
}

fn beside(place: Place) -> List<Place> {
  plot.places.filter(other => (other / 5 - place / 5).abs() + (other % 5 - place % 5).abs() == 1)
}

fn places_noting(garden: Garden, kind: Species, event: spot.Event) -> List<Place> {
  plot.places.filter(place => {
    garden.patches[place].spot(kind).notes.last_items(2).has(Note { day: garden.today, event })
  })
}

test "each plant that reseeds throws one seed, unless there's no room beside it" (number: Int) {
  set_time_limit(120s)
  for day in gardener.watch(number, 2 * 112) {
    garden = day.after.garden
    for kind in Species.all {
      parents = places_noting(garden, kind, :reseeded)
      fallen = places_noting(garden, kind, :arrived(:scattered))
      with_room = parents.filter(parent => {
        beside(parent).any(place => garden.patches[place].spot(kind).life is :empty)
      })

      expect with_room.size <= fallen.size <= parents.size
      expect with_room.all(parent => beside(parent).any(place => fallen.has(place)))
      expect fallen.all(place => beside(place).any(parent => parents.has(parent)))
    }
  }
}

test "a rare flower is established by reseeding in two different years" {
  var garden = Garden.new(1)
  expect not garden.has_sprouted(:ghost_orchid)
  _ = garden.raise(:ghost_orchid)
  expect garden.has_sprouted(:ghost_orchid) and not garden.is_established(:ghost_orchid)
  while garden.today % year_days != 0 { garden.pass_day() }
  _ = garden.raise(:ghost_orchid)
  expect garden.is_established(:ghost_orchid) and not garden.is_restored()
}

test "reseeding on two days of one year doesn't establish a rare flower" {
  var garden = Garden.new(1)
  _ = garden.raise(:ember_poppy)
  expect garden.years_reseeded(:ember_poppy) == 1
  place = garden.wake(:ember_poppy)

  // Glass keeps it growing through the winter, and is lifted every few days to water it.
  while garden.patches[place].spot(:ember_poppy).life is :plant(_) {
    if garden.today % 7 > 0 { _ = garden.toggle_cover(place, :glass) }
    garden.drizzle_today(plot.bed_of(place))
    garden.pass_day()
    gardener.set_covers(edit garden, place, Covers {})
  }

  expect garden.today < 112
    and garden.patches[place].spot(:ember_poppy).has_just_reseeded(garden.today)
  expect garden.years_reseeded(:ember_poppy) == 1 and not garden.is_established(:ember_poppy)
}

test "a bird brings back a lost species on the first day of spring" {
  var garden = Garden.new(1)
  while not garden.is_lost(:thawbell) {
    place = garden.wake(:thawbell)
    _ = garden.toggle_cover(place, :glass)
    for _ in 0..8 { garden.pass_day() }
    gardener.set_covers(edit garden, place, Covers {})
  }

  while garden.today % year_days != 0 {
    expect garden.is_lost(:thawbell)
    garden.pass_day()
  }

  [place] = living(garden, :thawbell) else panic("not one seed")
  expect garden.patches[place].spot(:thawbell).notes.last()
    == spot.Note { day: garden.today, event: :arrived(:bird) }
}

test "any garden can be restored" (number: Int) {
  set_time_limit(120s)
  var garden = Garden.new(number)
  for kind in Species.all {
    while not garden.is_established(kind) { _ = garden.raise(kind) }
  }

  // One may have died out while the others were raised.
  while Species.all.any(kind => garden.is_lost(kind)) and garden.today % 112 != 0 {
    garden.pass_day()
  }

  expect garden.is_restored()
}

test "a garden's moves grow the same garden again" (number: Int, days: u8) {
  set_time_limit(120s)
  var garden = gardener.tended(number, 2 * Int(days))
  var again = Garden.replay(number, garden.moves) else panic("they were all allowed")
  expect (again.number, again.today, again.moves) == (number, garden.today, garden.moves)
  expect again.patches == garden.patches and again.triggers == garden.triggers

  // Seeds will go on falling in the same places.
  expect again.rng.next() == garden.rng.next()
}

test "moves that lay a fourth cover grow no garden" {
  cover = each(Cover.all)
  moves = plot.places[..4].map(place => Move.cover(place, cover))
  expect Garden.replay(1, moves[..3]) is not none and Garden.replay(1, moves) is none
}
