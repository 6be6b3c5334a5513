import ./trigger { Condition, Spell }

const cold_wet = Day { warmth: :cold, water: :wet, light: :sunny }
const mild_wet = Day { warmth: :mild, water: :wet, light: :sunny }
const hot_dry = Day { warmth: :hot, water: :dry, light: :sunny }

const cold_then_hot: Trigger = [
  Spell { condition: Condition { warmth: :cold }, days: 3 },
  Spell { condition: Condition { warmth: :hot }, days: 2 },
]

// Sows a seed on the day `sown`, and returns its spot after all of these runs of days.
fn spot_after(runs: [(Size, Day)], sown: Size = 0) -> Spot {
  var spot = Spot.new(), diary = List<Day>()
  for (count, day) in runs {
    for _ in 0..count {
      if diary.size == sown { spot.sow(:inherited, sown) }
      diary.push(day)
      _ = spot.pass_day(cold_then_hot, diary)
    }
  }

  spot
}

fn story(spot: Spot) -> List<(Size, Event)> { spot.notes.map(note => (note.day, note.event)) }

test "a seed stirs, sprouts, blooms and reseeds" {
  spot = spot_after([(4, cold_wet), (2, hot_dry), (20, mild_wet)])
  expect story(spot) == [
    (0, :arrived(:inherited)),
    (3, :stirred(0, :swelled)),
    (6, :sprouted(0)),
    (14, :bloomed),
    (26, :reseeded),
  ]
  expect spot.life is :seed(Seed { sown: 26, .. })
}

test "days from before a seed fell don't count" {
  expect spot_after([(4, cold_wet), (2, hot_dry)], sown: 1).life is :plant(_)
  expect spot_after([(4, cold_wet), (2, hot_dry)], sown: 2).life is :seed(_)
}

test "a plant wilts on its eighth dry day in a row, and leaves no seed" {
  expect spot_after([(3, cold_wet), (2 + 7, hot_dry), (1, mild_wet), (7, hot_dry)]).life
    is :plant(_)
  spot = spot_after([(3, cold_wet), (2 + 8, hot_dry)])
  expect spot.life is :empty and spot.notes.last() == Note { day: 13, event: :wilted }
}

test "a plant that runs dry on the day that it would reseed wilts" {
  spot = spot_after([(3, cold_wet), (2, hot_dry), (12, mild_wet), (8, hot_dry)])
  expect spot.life is :empty and spot.notes.last() == Note { day: 25, event: :wilted }
}

test "a plant waits out the cold" {
  expect spot_after([(3, cold_wet), (2, hot_dry), (1, mild_wet), (50, cold_wet)]).life
    == :plant(Plant { growth: 1 })
}

test "a seed that falls on a taken spot is lost, and isn't noted" {
  var spot = spot_after([(2, cold_wet)])
  spot.sow(:scattered, 2)
  expect spot == spot_after([(2, cold_wet)])
}

test "a split seed isn't noted as swelling when its last spell repeats its first" {
  spells: Trigger = [cold_then_hot[0], cold_then_hot[1], Spell { ..cold_then_hot[0], days: 5 }]
  var spot = Spot.new(), diary = List<Day>()
  spot.sow(:inherited, 0)
  for day in List.filled(3, cold_wet) + List.filled(2, hot_dry) + List.filled(5, cold_wet) {
    diary.push(day)
    _ = spot.pass_day(spells, diary)
  }

  expect story(spot)[1..]
    == [(3, :stirred(0, :swelled)), (5, :stirred(0, :split)), (10, :sprouted(0))]
}
