// What the claims say of a spot: how its notes, its life and its patch's diary have to agree.
part of spot

// The diary bears out each note, and what's here now is what the notes and the diary lead to.
pub spec fn Spot.agrees_with(self, spells: Trigger, diary: [Day]) -> Bool {
  are_borne_out(@notes, spells, diary) and is_reached(@life, stage_after(@notes), spells, diary)
}

// What a reader of the notes would expect to find in the spot, and since which morning.
spec type Stage = vacant | buried(Int) | growing(Int)

spec fn stage_after(notes: [Note]) -> Stage {
  last = notes.last() else return :vacant
  match last.event {
    :arrived(_) | :reseeded => :buried(last.day)
    :sprouted(_) => :growing(last.day)
    :wilted => :vacant
    :stirred(_, _) | :bloomed => stage_after(notes[..notes.size - 1])
  }
}

spec fn is_reached(life: Life, stage: Stage, spells: Trigger, diary: [Day]) -> Bool {
  match (life, stage) {
    (:empty, :vacant) => true
    (:seed(seed), :buried(since)) =>
      seed.sown == since <= diary.size and seed.progress.follows(spells, diary[since..])
    (:plant(plant), :growing(since)) =>
      0 <= since <= diary.size and plant.has_grown_through(diary[since..])
    else => false
  }
}

// The numbers in these rules are the README's, and are written out so that they check the code's.
spec fn Plant.has_grown_through(self, days: [Day]) -> Bool {
  @growth == growing_days(days) < 20
    and @dry_days < 8
    and ends_dry(days, @dry_days)
    and not ends_dry(days, @dry_days + 1)
}

spec fn growing_days(days: [Day]) -> Int { days.count(day => day.warmth is not :cold) }

spec fn ends_dry(days: [Day], count: Int) -> Bool {
  0 <= count <= days.size and every at in (days.size - count)..days.size { days[at].water is :dry }
}

// The last of these days brought a plant's growth to `count`, and didn't kill it.
spec fn has_just_grown_to(count: Int, days: [Day]) -> Bool {
  days.last() is some(last)
    and last.warmth is not :cold
    and growing_days(days) == count
    and not ends_dry(days, 8)
}

spec fn are_borne_out(notes: [Note], spells: Trigger, diary: [Day]) -> Bool {
  last = notes.last() else return true
  earlier = notes[..notes.size - 1]
  last.day <= diary.size
    and could_follow(last.event, stage_after(earlier), spells, diary[..last.day])
    and are_borne_out(earlier, spells, diary[..last.day])
}

// The event is right for a spot at this stage, on the morning after these days.
spec fn could_follow(event: Event, stage: Stage, spells: Trigger, days: [Day]) -> Bool {
  match stage {
    :vacant => event is :arrived(origin) and may_arrive(origin, days.size)
    :buried(since) => 0 <= since <= days.size and match event {
      :stirred(sown, stir) => {
        done = stir.spells_done()
        sown == since and done < spells.size and has_met(spells[..done], days[since..])
      }
      :sprouted(sown) => sown == since and has_met(spells, days[since..])
      else => false
    }
    :growing(since) => 0 <= since <= days.size and match event {
      :bloomed => has_just_grown_to(8, days[since..])
      :reseeded => has_just_grown_to(20, days[since..])
      :wilted => ends_dry(days[since..], 8)
      else => false
    }
  }
}

pub spec fn may_arrive(origin: Origin, day: Int) -> Bool {
  match origin {
    :inherited => day == 0
    :scattered => day > 0
    :bird => day > 0 and day % 112 == 0
  }
}

// Over the diary's last day, a seed sprouts if its trigger is met, and otherwise goes on waiting.
// Nothing else becomes a plant, and a new seed counts no day from before it fell.
pub spec fn sprouts_by_the_rule(before: Life, after: Life, spells: Trigger, diary: [Day]) -> Bool {
  match before {
    :empty => after is not :plant(_) and is_new_if_seed(after, diary.size)
    :plant(_) => is_new_if_seed(after, diary.size)
    :seed(seed) => seed.sown <= diary.size
      and if has_met(spells, diary[seed.sown..]) {
        after is :plant(_)
      } else {
        after is :seed(same) and same.sown == seed.sown
      }
  }
}

pub spec fn is_new_if_seed(life: Life, today: Int) -> Bool {
  not (life is :seed(seed) and seed.sown != today)
}

pub spec fn Spot.continues(self, earlier: Spot) -> Bool {
  earlier.notes.size <= @notes.size and @notes[..earlier.notes.size] == earlier.notes
}

// The notes have gained just what an onlooker saw overnight, under today's date. That ends with an
// arrival if the spot was left empty, and a new seed fell on it.
pub spec fn Spot.has_noted_the_day(self, earlier: Spot, spells: Trigger, today: Int) -> Bool {
  if not @continues(earlier) { return false }
  fresh = @notes[earlier.notes.size..]
  fresh.all(note => note.day == today)
    and if fresh.last()?.event is some(:arrived(_)) {
      @life is :seed(_) and tell_of(fresh[..fresh.size - 1], earlier.life, :empty, spells)
    } else {
      tell_of(fresh, earlier.life, @life, spells)
    }
}

spec fn tell_of(notes: [Note], before: Life, after: Life, spells: Trigger) -> Bool {
  notes.size <= 1 and describes(notes.first()?.event, before, after, spells)
}

// The spot was empty, and has gained a seed and a note of where that came from.
pub spec fn Spot.has_been_sown(self, earlier: Spot, today: Int) -> Bool {
  earlier.life is :empty
    and @life is :seed(seed)
    and seed.sown == today
    and @notes.last() is some(note)
    and note.day == today
    and note.event is :arrived(_)
    and @notes == earlier.notes + [note]
}

spec fn describes(event: Event?, before: Life, after: Life, spells: Trigger) -> Bool {
  match (before, after) {
    (:seed(seed), :plant(_)) => event == some(:sprouted(seed.sown))
    (:seed(was), :seed(now)) => {
      done = now.progress.spells_done(spells)
      if done > was.progress.spells_done(spells) {
        event is some(:stirred(sown, stir)) and sown == was.sown and stir.spells_done() == done
      } else {
        event is none
      }
    }
    (:plant(was), :plant(now)) => if was.growth < 8 <= now.growth {
      event == some(:bloomed)
    } else {
      event is none
    }
    (:plant(_), :seed(_)) => event == some(:reseeded)
    (:plant(_), :empty) => event == some(:wilted)
    else => event is none and before == after
  }
}

// Wherever a sprouting stands in the notes, the patch's days up to then end with the spells.
pub proof fn sprouting_followed_its_spells(spot: Spot, note: Note, spells: Trigger, diary: [Day]) {
  require spot.agrees_with(spells, diary) and spot.notes.has(note) and note.event is :sprouted(_)
  claim note.day <= diary.size and has_met(spells, diary[..note.day])

  is_borne_out(spot.notes, note, spells, diary)
  if note.event is :sprouted(sown) {
    trigger.earlier_days_do_no_harm(spells, diary[..note.day], sown)
  }
}

proof fn is_borne_out(notes: [Note], note: Note, spells: Trigger, diary: [Day]) {
  require are_borne_out(notes, spells, diary) and notes.has(note)
  claim if note.event is :sprouted(sown) {
    sown <= note.day <= diary.size and has_met(spells, diary[sown..note.day])
  }

  last = notes[notes.size - 1]
  if last != note {
    is_borne_out(notes[..notes.size - 1], note, spells, diary[..last.day])
  }
}
