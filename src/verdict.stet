// How a guess stands up to the records. It's judged by what happened and never by the real trigger,
// so a wrong guess can fit until an experiment shows it up.
import ./garden { Garden }
import ./plot { Place }
import ./species { Species }
import ./spot { Note, Spot }
import ./trigger { Stir, Trigger }
import ./weather { Day }

pub type Mistake =
  | expected_a_sprouting
  | missed_a_sprouting
  | expected_a_stirring(Stir)
  | missed_a_stirring(Stir)

pub data Objection { day: Size, place: Place, mistake: Mistake }

// `explained` counts the sproutings that the guess predicts to the day.
pub data Verdict { sproutings: Size = 0, explained: Size = 0, latest_objection: Objection? = none }

// The days that one seed lay in the soil.
data Burial { sown: Size, end: Size, has_sprouted: Bool }

fn burials(spot: Spot, today: Size) -> List<Burial> {
  claim every burial: Burial {
    result.has(burial)
      == if burial.has_sprouted {
        spot.notes.has(Note { day: burial.end, event: :sprouted(burial.sown) })
      } else {
        spot.life is :seed(seed) and seed.sown == burial.sown and burial.end == today
      }
  }

  var found = List<Burial>()
  for note in spot.notes {
    if note.event is :sprouted(sown) {
      found.push(Burial { sown, end: note.day, has_sprouted: true })
    }
  }

  if spot.life is :seed(seed) {
    found.push(Burial { sown: seed.sown, end: today, has_sprouted: false })
  }

  found
}

// With these spells, the seed would have sprouted just when it did, or would still be asleep.
spec fn Burial.fits(self, spells: Trigger, diary: [Day]) -> Bool {
  @sown <= @end <= diary.size
    and if @has_sprouted {
      @sown < @end
        and trigger.has_met(spells, diary[@sown..@end])
        and trigger.sleeps_through(spells, diary[@sown..@end - 1])
    } else {
      trigger.sleeps_through(spells, diary[@sown..@end])
    }
}

// With these spells, the seed would have swelled or split as the note says.
spec fn Burial.would_stir(self, note: Note, spells: Trigger, diary: [Day]) -> Bool {
  note.event is :stirred(sown, stir)
    and sown == @sown < note.day <= @end <= diary.size
    and trigger.has_just_stirred(stir, spells, diary[@sown..note.day])
}

// With these spells, a spot's seeds would have swelled and split on just the mornings they did.
spec fn stir_as_noted(buried: [Burial], notes: [Note], spells: Trigger, diary: [Day]) -> Bool {
  every note: Note {
    (note.event is :stirred(_, _) and notes.has(note))
      == any burial in buried { burial.would_stir(note, spells, diary) }
  }
}

pub fn judge(spells: Trigger, garden: Garden, kind: Species) -> Verdict {
  // There's no objection exactly when the guess is right about each seed that there has been.
  claim (result.latest_objection is none) == every patch in garden.patches {
    seeds = burials(patch.spot(kind), garden.today)
    every burial in seeds { burial.fits(spells, patch.diary) }
      and stir_as_noted(seeds, patch.spot(kind).notes, spells, patch.diary)
  }

  var findings = Findings {}
  findings.weigh(:sproutings, spells, garden, kind)

  // An objection about a sprouting is told before any about a stirring, however late.
  if findings.objections.is_empty() { findings.weigh(:stirrings, spells, garden, kind) }
  Verdict {
    sproutings: findings.sproutings,
    explained: findings.explained,
    latest_objection: findings.objections.max_by(objection => objection.day),
  }
}

type Evidence = sproutings | stirrings

data Findings { sproutings: Size = 0, explained: Size = 0, objections: List<Objection> = [] }

// Adds what this evidence says of the spells, from A1 to C5.
fn Findings.weigh(edit self, evidence: Evidence, spells: Trigger, garden: Garden, kind: Species) {
  claim @objections.is_empty()
    == ((old @objections).is_empty() and every patch in garden.patches {
      evidence.bears_out(spells, patch.spot(kind), patch.diary, garden.today)
    })

  for place, patch in garden.patches {
    buried = burials(patch.spot(kind), garden.today)
    match evidence {
      :sproutings => @add_sproutings(buried, spells, patch.diary, place)
      :stirrings => @add_stirrings(buried, patch.spot(kind).notes, spells, patch.diary, place)
    }
  }
}

spec fn Evidence.bears_out(self, spells: Trigger, spot: Spot, diary: [Day], today: Size) -> Bool {
  seeds = burials(spot, today)
  match self {
    :sproutings => every burial in seeds { burial.fits(spells, diary) }
    :stirrings => stir_as_noted(seeds, spot.notes, spells, diary)
  }
}

// Counts one patch's sproutings, and objects to each that the spells miss or wrongly expect.
fn Findings.add_sproutings(
  edit self,
  buried: [Burial],
  spells: Trigger,
  diary: [Day],
  place: Place,
) {
  claim @objections.is_empty()
    == ((old @objections).is_empty() and every burial in buried { burial.fits(spells, diary) })

  for burial in buried {
    if burial.has_sprouted { @sproutings += 1 }
    predicted =
      trigger.days_to_wake(spells, diary[burial.sown..burial.end]).map(days => burial.sown + days)

    // A guess is right about a seed when it predicts the very day, or none for one still asleep.
    prove burial.fits(spells, diary)
      == if burial.has_sprouted { predicted == burial.end } else { predicted is none }
    if burial.has_sprouted and predicted == burial.end {
      @explained += 1
    } else if predicted is some(day) {
      @objections.push(Objection { day, place, mistake: :expected_a_sprouting })
    } else if burial.has_sprouted {
      @objections.push(Objection { day: burial.end, place, mistake: :missed_a_sprouting })
    }
  }
}

// Objects to the stirrings in one patch that the spells miss, and then those they wrongly expect.
fn Findings.add_stirrings(
  edit self,
  buried: [Burial],
  notes: [Note],
  spells: Trigger,
  diary: [Day],
  place: Place,
) {
  claim @objections.is_empty()
    == ((old @objections).is_empty() and stir_as_noted(buried, notes, spells, diary))

  seen = Set.of(notes)
  expected = expected_stirrings(buried, spells, diary)
  missed = notes.filter_map(note => {
    :stirred(_, stir) = note.event else return none
    if expected.has(note) { return none }
    Objection { day: note.day, place, mistake: :missed_a_stirring(stir) }
  })

  unfounded = expected.keys().filter_map(note => {
    :stirred(_, stir) = note.event else return none
    if seen.has(note) { return none }
    Objection { day: note.day, place, mistake: :expected_a_stirring(stir) }
  })

  @objections.append(missed + unfounded)
}

// Returns the notes of swelling and splitting that these seeds would have with these spells.
fn expected_stirrings(buried: [Burial], spells: Trigger, diary: [Day]) -> Set<Note> {
  claim every note: Note {
    result.has(note) == any burial in buried { burial.would_stir(note, spells, diary) }
  }

  var expected = Set<Note>()
  for at, burial in buried {
    invariant every note: Note {
      expected.has(note) == any done in buried[..at] { done.would_stir(note, spells, diary) }
    }

    spec earlier = expected
    stirrings = trigger.stirrings(spells, diary[..burial.end], burial.sown)
    for count, stirring in stirrings {
      invariant every note: Note {
        expected.has(note)
          == (earlier.has(note)
            or (note.event is :stirred(sown, stir)
              and sown == burial.sown
              and stirrings[..count].has(trigger.Stirring { day: note.day, stir })))
      }

      expected.add(Note { day: stirring.day, event: :stirred(burial.sown, stirring.stir) })
    }
  }

  expected
}
