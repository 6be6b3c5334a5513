// The kinds of seed in the soil, and the triggers that they're dealt at the start of a game.
import random
import ./calendar { year_days }
import ./trigger { Condition, Spell, SpellDays, Trigger }
import ./weather { Covers, Day, Warmth, Weather }

// A species is established once it has reseeded in that many different years.
pub table Rarity | first_seeds: Size | years_to_establish: Int {
  common         | 7                 | 1
  scarce         | 5                 | 1
  rare           | 3                 | 2
}

// Until a species has sprouted, the gardener knows it only by how its seed looks.
pub table Species | title: Str     | seed: Str  | rarity: Rarity | spell_count: Size {
  puddlewort      | "Puddlewort"   | "Round"    | :common        | 1
  button_daisy    | "Button daisy" | "Flat"     | :common        | 1
  thawbell        | "Thawbell"     | "Striped"  | :scarce        | 2
  foxlantern      | "Foxlantern"   | "Hooked"   | :scarce        | 2
  mistflax        | "Mistflax"     | "Winged"   | :scarce        | 2
  ember_poppy     | "Ember poppy"  | "Speckled" | :rare          | 2
  moon_thistle    | "Moon thistle" | "Silver"   | :rare          | 3
  ghost_orchid    | "Ghost orchid" | "Tiny"     | :rare          | 3
}

pub const species_count = 8

// Each species' trigger, in the order of `Species.all`.
pub type Triggers = List<Trigger> where it.size == species_count

// These days would wake none of the scarce or rare species.
pub spec fn need_a_gardener(triggers: [Trigger], days: [Day]) -> Bool {
  triggers.size <= species_count and every index in 0..triggers.size {
    Species.all[index].rarity is :common or trigger.sleeps_through(triggers[index], days)
  }
}

// The spells take three weeks at most, and there's one air in which covers and drizzle can give
// each of them. Every air is some season's for three weeks of each year (see `weather.on`).
pub spec fn fits_a_season(spells: [Spell]) -> Bool {
  spells.sum(spell => Int(spell.days)) <= 21 and any air: Warmth {
    every spell in spells {
      any covers: Covers { always_give(covers, spell.condition, air) }
    }
  }
}

// With drizzle, these covers give a patch the condition whether it rains or not.
spec fn always_give(covers: Covers, condition: Condition, air: Warmth) -> Bool {
  every is_raining: Bool {
    trigger.suits(condition, Weather { air, is_raining }.under(covers, true))
  }
}

pub fn deal_triggers(edit rng: random.Rng, garden_number: Int) -> Triggers {
  claim need_a_gardener(result, untended_days(garden_number))
  claim every spells in result { fits_a_season(spells) }

  untended = untended_days(garden_number)
  var dealt = List<Trigger>()
  for kind in Species.all {
    loop {
      proposed = propose(edit rng, kind)
      if is_good_puzzle(proposed, kind, dealt, untended) {
        dealt.push(proposed)
        break
      }
    }
  }

  dealt
}

// Puddlewort is a first lesson, which drizzle alone can wake, and the old gardener's letter gives
// the shape of Thawbell's trigger. The others may be anything.
fn propose(edit rng: random.Rng, kind: Species) -> Trigger {
  match kind {
    :puddlewort => [random_spell(edit rng, Condition { warmth: :mild, water: :wet })]
    :thawbell => [
      random_spell(edit rng, Condition { warmth: :cold, water: :wet }),
      Spell { condition: Condition { water: :dry }, days: 14 },
    ]
    else => {
      var spells = List<Spell>()
      for _ in 0..kind.spell_count {
        condition = random_condition(edit rng)
        spells.push(random_spell(edit rng, condition))
      }

      spells
    }
  }
}

// Returns a condition on two of the three parts of a day.
fn random_condition(edit rng: random.Rng) -> Condition {
  warmth = Warmth.all[rng.below(3)]
  water = weather.Water.all[rng.below(2)]
  light = weather.Light.all[rng.below(2)]
  match rng.below(4) {
    0 => Condition { warmth, light }
    1 => Condition { water, light }
    else => Condition { warmth, water }
  }
}

// A wet spell is shorter, since the other beds go thirsty while it has the machine.
fn random_spell(edit rng: random.Rng, condition: Condition) -> Spell {
  days = if condition.water == :wet { rng.between(3, 5) } else { rng.between(4, 7) }
  Spell { condition, days: SpellDays(days) }
}

fn is_good_puzzle(proposed: Trigger, kind: Species, others: [Trigger], untended: [Day]) -> Bool {
  can_be_staged(proposed)
    and has_distinct_spells(proposed)
    and not others.any(other => conditions(other) == conditions(proposed))
    and (kind.rarity is :common or trigger.days_to_wake(proposed, untended) is none)
}

fn conditions(spells: Trigger) -> List<Condition> { spells.map(spell => spell.condition) }

// Returns whether covers and drizzle can make this history within one season, however it rains.
fn can_be_staged(spells: Trigger) -> Bool {
  claim if result { fits_a_season(spells) }

  spells.sum(spell => Int(spell.days)) <= weather.settled_days
    and Warmth.all.any(air => spells.all(spell => covers_for(spell.condition, air) is not none))
}

// Returns covers that, with drizzle, give a patch this condition in that air.
pub fn covers_for(condition: Condition, air: Warmth) -> Covers? {
  claim if result is some(covers) { always_give(covers, condition, air) }

  for has_glass in [false, true] {
    for has_cloth in [false, true] {
      covers = Covers { has_glass, has_cloth }
      day = Weather { air, is_raining: false }.under(covers, true)
      if condition.allows(day) { return covers }
    }
  }

  none
}

// If one kind of day suited two spells in a row, no record could show where the first one ends.
fn has_distinct_spells(spells: Trigger) -> Bool {
  every index in 1..spells.size {
    spells[index - 1].condition.rules_out(spells[index].condition)
  }
}

// Returns the first three years of a patch that's never covered or drizzled on.
pub fn untended_days(garden_number: Int) -> List<Day> {
  claim result.size == 3 * 112
  claim every day in 0..result.size {
    result[day] == weather.on(garden_number, day).under(Covers {}, false)
  }

  List.filled_by(3 * year_days, day => weather.on(garden_number, day).under(Covers {}, false))
}
