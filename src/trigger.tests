const cold_wet = Day { warmth: :cold, water: :wet, light: :shady }
const cold_dry = Day { warmth: :cold, water: :dry, light: :sunny }
const mild_wet = Day { warmth: :mild, water: :wet, light: :sunny }
const hot_dry = Day { warmth: :hot, water: :dry, light: :sunny }

const thaw: Trigger = [
  Spell { condition: Condition { warmth: :cold, water: :wet }, days: 5 },
  Spell { condition: Condition { water: :dry }, days: 14 },
]

fn progress_after(trigger: Trigger, runs: [(Size, Day)]) -> Progress {
  var progress = Progress.new()
  for (count, day) in runs {
    for _ in 0..count { progress = progress.after(trigger, day) }
  }

  progress
}

fn wakes(trigger: Trigger, runs: [(Size, Day)]) -> Bool {
  progress_after(trigger, runs).has_finished(trigger, trigger.size)
}

test "a cold wet spell followed by two dry weeks" {
  expect wakes(thaw, [(5, cold_wet), (14, hot_dry)])
  expect wakes(thaw, [(9, cold_wet), (7, hot_dry), (7, cold_dry)])
}

test "a day short isn't enough" {
  expect not wakes(thaw, [(4, cold_wet), (14, hot_dry)])
  expect not wakes(thaw, [(5, cold_wet), (13, hot_dry)])
  expect not wakes(thaw, [])
}

test "the order matters" { expect not wakes(thaw, [(14, hot_dry), (5, cold_wet)]) }

test "a day that doesn't fit starts the seed over" {
  expect not wakes(thaw, [(5, cold_wet), (1, mild_wet), (14, hot_dry)])
  expect not wakes(thaw, [(5, cold_wet), (7, hot_dry), (1, cold_wet), (14, hot_dry)])
  expect wakes(thaw, [(5, cold_wet), (7, hot_dry), (5, cold_wet), (14, hot_dry)])
}

test "a day that suits two spells counts for only one" {
  cold_then_wet: Trigger = [
    Spell { condition: Condition { warmth: :cold }, days: 2 },
    Spell { condition: Condition { water: :wet }, days: 2 },
  ]
  expect not wakes(cold_then_wet, [(3, cold_wet)])
  expect wakes(cold_then_wet, [(4, cold_wet)])
  expect wakes(cold_then_wet, [(3, cold_wet), (1, mild_wet)])
}

test "a spell stays done for as long as the seed is on its way" {
  expect progress_after(thaw, [(4, cold_wet)]).spells_done(thaw) == 0
  expect progress_after(thaw, [(5, cold_wet)]).spells_done(thaw) == 1
  expect progress_after(thaw, [(5, cold_wet), (9, hot_dry)]).spells_done(thaw) == 1
  expect progress_after(thaw, [(5, cold_wet), (9, hot_dry), (1, mild_wet)]).spells_done(thaw) == 0
}

test "a seed with three spells splits after the second, and shrinks back as far as it has to" {
  spells: Trigger = [thaw[0], Spell { ..thaw[1], days: 2 }, Spell { ..thaw[0], days: 7 }]
  split: List<(Size, Day)> = [(5, cold_wet), (2, hot_dry)]
  expect progress_after(spells, split).spells_done(spells) == 2
  expect progress_after(spells, split + [(6, cold_wet)]).spells_done(spells) == 2
  expect progress_after(spells, split + [(4, cold_wet), (1, hot_dry)]).spells_done(spells) == 0

  // Five days of the last spell are also the whole of the first.
  expect progress_after(spells, split + [(5, cold_wet), (1, hot_dry)]).spells_done(spells) == 1
}
