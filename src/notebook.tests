import ./gardener

const cold_wet = Day { warmth: :cold, water: :wet, light: :shady }
const mild_wet = Day { warmth: :mild, water: :wet, light: :sunny }
const mild_dry = Day { warmth: :mild, water: :dry, light: :sunny }
const hot_dry = Day { warmth: :hot, water: :dry, light: :shady }

fn record_of(before: List<Day>) -> Record { Record { day: 50, place: 0, before } }

test "records are lined up at their ends" {
  compared = [
    record_of([mild_dry, mild_wet, cold_wet, mild_dry, mild_dry]),
    record_of([hot_dry, cold_wet, hot_dry, hot_dry]),
  ]
  expect stretches(shared(compared)) == [
    Stretch { condition: Condition { warmth: :cold, water: :wet, light: :shady }, days: 1 },
    Stretch { condition: Condition { water: :dry }, days: 2 },
  ]
}

test "there may be nothing to compare, or nothing in common" {
  expect shared([]).is_empty()
  expect stretches(shared([record_of([cold_wet]), record_of([mild_dry])])).is_empty()
}

type Move = glass(Place) | cloth(Place) | drizzle(plot.Bed, days: u8) | wait(days: u8)

test "the records match what an onlooker saw" (number: Int, moves: List<Move>) {
  var garden = Garden.new(number), days_seen = List.filled(patch_count, List<Day>())
  var sproutings = List<(Species, Place, Size)>()
  for move in moves.first_items(30) {
    var days = 0
    match move {
      :glass(place) => _ = garden.toggle_cover(place, :glass)
      :cloth(place) => _ = garden.toggle_cover(place, :cloth)
      :drizzle(bed, count) => for _ in 0..(count % 16) { _ = garden.schedule.book_next(bed) }
      :wait(count) => days = Int(count) % 32
    }

    for _ in 0..days {
      for place in plot.places { days_seen[place].push(garden.outlook(place)) }
      seeds = Species.all.map(kind => garden.places_where(kind, life => life is :seed(_)))
      garden.pass_day()
      for index, kind in Species.all {
        for place in garden.places_where(kind, life => life is :plant(_)) {
          if seeds[index].has(place) { sproutings.push((kind, place, garden.today)) }
        }
      }
    }
  }

  for kind in Species.all {
    found = records(garden, kind, :sprouted)
    expect found.map(record => (record.place, record.day)).sorted()
      == sproutings.filter(seen => seen.0 == kind).map(seen => (seen.1, seen.2)).sorted()
    for record in found {
      expect 3 <= record.before.size <= 21
      expect record.before == days_seen[record.place][..record.day].last_items(record.before.size)
    }
  }
}

test "a few years of sproutings narrow down to Puddlewort's trigger" {
  var garden = Garden.new(1)
  for day in 0..(6 * 112) {
    if day % 19 == 0 { _ = garden.toggle_cover(0, :cloth) }
    if day % 11 < 7 { garden.schedule.toggle(0, 0) }
    garden.pass_day()
  }

  [only] =
    stretches(shared(records(garden, :puddlewort, :sprouted))).last_items(1) else panic("none")
  expect only.condition == Condition { warmth: :mild, water: :wet } and 3 <= only.days <= 5
}

test "each swelling, splitting and sprouting has a record, back to when its seed fell" {
  number = each(1..=3)
  var seen = List<(Species, Milestone, Record)>()

  // The days that each seed in the soil has been through.
  var buried = Map<(Species, Place), List<Day>>()
  for day in gardener.watch(number, 4 * 112) {
    (was, garden) = (day.before.garden, day.after.garden)
    for kind in Species.all {
      for place in was.places_where(kind, life => life is :seed(_)) {
        edit days = buried.get_or_insert((kind, place), [])
        days.push(was.outlook(place))
        record = Record { day: garden.today, place, before: days.last_items(21) }
        done = garden.spells_done(place, kind)
        if garden.patches[place].spot(kind).life is :plant(_) {
          seen.push((kind, :sprouted, record))
          days.clear()
        } else if done > was.spells_done(place, kind) {
          seen.push((kind, if done == 1 { :swelled } else { :split }, record))
        }
      }
    }
  }

  garden = gardener.tended(number, 4 * 112)
  for milestone in Milestone.all {
    expect seen.any(sight => sight.1 == milestone)
    for kind in Species.all {
      expect records(garden, kind, milestone)
        == seen
          .filter(sight => sight.0 == kind and sight.1 == milestone)
          .map(sight => sight.2)
          .sorted_by(record => -record.day)
    }
  }

  expect seen.any(sight => sight.2.before.size < min(sight.2.day, 21))
}

test "stretches retell the days, from the first that has something in common" (choices: List<u8>) {
  conditions = [Condition {}, Condition { water: :dry }, Condition { warmth: :hot, water: :dry }]
  days = choices.map(choice => conditions[choice % 3])
  joined = stretches(days)
  retold = joined.flat_map(stretch => List.filled(stretch.days, stretch.condition))
  expect days == List.filled(days.size - retold.size, Condition {}) + retold
  expect retold.first() != Condition {}
  for at in 1..joined.size { expect joined[at - 1].condition != joined[at].condition }
}
