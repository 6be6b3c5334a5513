import ./gardener
import ./trigger { Condition, Spell, SpellDays }

fn mild_and_wet(days: SpellDays) -> Trigger {
  [Spell { condition: Condition { warmth: :mild, water: :wet }, days }]
}

// Drizzles on bed A until its three Puddlewort seeds sprout.
fn first_sprouting() -> Garden {
  var garden = Garden.new(1)
  while not garden.has_sprouted(:puddlewort) {
    garden.schedule.toggle(0, 0)
    garden.pass_day()
  }

  garden
}

test "of the guesses with the right condition, only one length fits" {
  garden = first_sprouting()
  verdicts = List.filled_by(14, at => judge(mild_and_wet(SpellDays(at + 1)), garden, :puddlewort))
  right = verdicts.find_where(verdict => verdict.latest_objection is none) else panic("none fits")
  expect verdicts[right] == Verdict { sproutings: 3, explained: 3 }
  expect verdicts[..right].all(
    verdict => verdict.latest_objection?.mistake == :expected_a_sprouting
  )
  expect verdicts[right + 1..].all(
    verdict => verdict == Verdict {
      sproutings: 3,
      latest_objection: Objection { day: garden.today, place: 0, mistake: :missed_a_sprouting },
    }
  )
}

test "a seed that stayed asleep counts against a guess" {
  verdict = judge(mild_and_wet(1), first_sprouting(), :ghost_orchid)
  expect verdict.sproutings == 0 and verdict.latest_objection?.mistake == :expected_a_sprouting
}

test "the real trigger always fits the records" (
  number: Int,
  moves: List<(Place, garden.Cover, u8)>,
) {
  var played = Garden.new(number)
  for (place, cover, days) in moves.first_items(30) {
    _ = played.toggle_cover(place, cover)
    for _ in 0..(days % 8) { _ = played.schedule.book_next(plot.bed_of(place)) }
    for _ in 0..(days % 23) { played.pass_day() }
  }

  triggers = gardener.triggers_of(number)
  for index, kind in Species.all {
    verdict = judge(triggers[index], played, kind)
    expect verdict.latest_objection is none and verdict.explained == verdict.sproutings
  }
}

// Tries every length for the last spell, where the game keeps a running count.
fn ends_with(spells: [Spell], days: [Day]) -> Bool {
  last = spells.last() else return true
  for start in reverse 0..days.size {
    if not last.condition.allows(days[start]) { break }
    if days.size - start >= last.days and ends_with(spells[..spells.size - 1], days[..start]) {
      return true
    }
  }

  false
}

// Replays each patch a morning at a time. A seed is counted against a guess once at most.
fn plain_verdict(spells: Trigger, played: Garden, kind: Species) -> Verdict {
  var verdict = Verdict {}
  for place, patch in played.patches {
    var sown: Size? = none
    for day in 0..=played.today {
      events = patch.spot(kind).notes.filter(note => note.day == day).map(note => note.event)
      has_sprouted = events.any(event => event is :sprouted(_))
      if has_sprouted { verdict.sproutings += 1 }
      if sown is some(first) and (has_sprouted or ends_with(spells, patch.diary[first..day])) {
        sown = none
        if has_sprouted and ends_with(spells, patch.diary[first..day]) {
          verdict.explained += 1
        } else if day > (verdict.latest_objection?.day else 0) {
          mistake: Mistake = if has_sprouted { :missed_a_sprouting } else { :expected_a_sprouting }
          verdict.latest_objection = Objection { day, place, mistake }
        }
      }

      if events.any(event => event is :arrived(_) | :reseeded) { sown = day }
    }
  }

  Verdict {
    ..verdict,
    latest_objection: verdict.latest_objection else plain_stirring_objection(spells, played, kind),
  }
}

// Returns 1 if these days would leave a seed swollen, 2 if split, and 0 if asleep.
fn plain_stage(spells: Trigger, days: [Day]) -> Size {
  for done in reverse 1..spells.size {
    for end in reverse 1..=days.size {
      if ends_with(spells[..done], days[..end]) { return done }
      if not spells[done].condition.allows(days[end - 1]) { break }
    }
  }

  0
}

fn plain_stir(stage: Size) -> Stir {
  if stage == 1 { :swelled } else { :split }
}

// Goes back a morning at a time, from A1 to C5, to the first seed that the guess is wrong about.
fn plain_stirring_objection(spells: Trigger, played: Garden, kind: Species) -> Objection? {
  for day in reverse 1..=played.today {
    for place, patch in played.patches {
      notes = patch.spot(kind).notes
      fell =
        notes.last_where(note => note.day < day and note.event is not :stirred(_, _)) else continue
      if fell.event is not :arrived(_) | :reseeded { continue }

      was = plain_stage(spells, patch.diary[fell.day..day - 1])
      now = plain_stage(spells, patch.diary[fell.day..day])
      if notes.first_where(note => note.day == day)?.event is some(:stirred(_, stir)) {
        if now <= was or plain_stir(now) != stir {
          return Objection { day, place, mistake: :missed_a_stirring(stir) }
        }
      } else if now > was {
        return Objection { day, place, mistake: :expected_a_stirring(plain_stir(now)) }
      }
    }
  }

  none
}

test "a verdict agrees with a plain replay of the diaries" (number: Int, wild_guess: Trigger) {
  set_time_limit(120s)
  played = gardener.tended(number, 2 * 112)
  for index, real in gardener.triggers_of(number) {
    kind = Species.all[index]
    hasty: Trigger = real.map(spell => Spell { ..spell, days: spell.days - 1 })
    for spells in [real, hasty, [real[0]], wild_guess] {
      expect judge(spells, played, kind) == plain_verdict(spells, played, kind)
    }
  }
}

// Returns the guesses that cut one of the spells in two. They'd wake a seed on just the same days.
fn recut(spells: Trigger) -> List<Trigger> {
  var guesses = List<Trigger>()
  for at, spell in spells {
    for days in 1..spell.days {
      halves = [Spell { ..spell, days }, Spell { ..spell, days: spell.days - days }]
      if Trigger.of(spells[..at] + halves + spells[at + 1..]) is some(cut) { guesses.push(cut) }
    }
  }

  guesses
}

test "so does one on a guess that's right about sprouting" (number: Int, days: u8, wild: Spell) {
  set_time_limit(120s)
  played = gardener.tended(number, Int(days))
  unlikely = Spell { condition: Condition { warmth: :hot, water: :wet, light: :shady }, days: 14 }
  for index, real in gardener.triggers_of(number) {
    kind = Species.all[index]
    sleepers: List<Trigger> = [[unlikely], [real[0], unlikely], [wild, real[0], unlikely]]
    for spells in recut(real) + sleepers {
      expect judge(spells, played, kind) == plain_verdict(spells, played, kind)
    }
  }
}
