import ./gardener { triggers_of }

// Plays the spells on one patch, in the real weather of a season's last three weeks.
fn wakes_when_staged(spells: Trigger, garden_number: Int, season: Size) -> Bool {
  var progress = trigger.Progress.new(), day = season * 28 + 7
  for spell in spells {
    for _ in 0..spell.days {
      sky = weather.on(garden_number, day)
      covers = covers_for(spell.condition, sky.air) else return false
      progress = progress.after(spells, sky.under(covers, true))
      day += 1
    }
  }

  progress.has_finished(spells, spells.size)
}

expect Species.all.size == species_count

test "every species can be woken in every year" (garden_number: Int, year: u8) {
  for spells in triggers_of(garden_number) {
    expect [0, 1, 2, 3].any(
      season => wakes_when_staged(spells, garden_number, Int(year) * 4 + season)
    )
  }
}

test "each species has a trigger of its own, with its number of spells" (garden_number: Int) {
  triggers = triggers_of(garden_number)
  for index, kind in Species.all {
    expect triggers[index].size == kind.spell_count
    expect triggers.count(other => other == triggers[index]) == 1
  }
}

test "Puddlewort waits for a mild wet spell" (garden_number: Int) {
  expect triggers_of(garden_number)[0][0].condition == Condition { warmth: :mild, water: :wet }
}

// Otherwise no record could show where one spell ends and the next begins.
test "no day suits two spells in a row" (garden_number: Int, day: Day) {
  for spells in triggers_of(garden_number) {
    suited = spells.map(spell => spell.condition.allows(day))
    for index in 1..spells.size { expect not (suited[index - 1] and suited[index]) }
  }
}

test "Thawbell waits for a cold wet spell and then two dry weeks" (garden_number: Int) {
  spells = triggers_of(garden_number)[Int(Species.thawbell)]
  expect spells[0].condition == Condition { warmth: :cold, water: :wet }
  expect spells[1] == Spell { condition: Condition { water: :dry }, days: 14 }
}

test "a garden's number decides its triggers" {
  expect triggers_of(1) == triggers_of(1) and triggers_of(1) != triggers_of(2)
}
