// The history that a seed waits for, and how far along it a seed has come.
import ./weather { Day, Light, Warmth, Water }

pub const max_spells = 3
pub const max_spell_days = 14

// A part that's none doesn't matter.
pub data Condition { warmth: Warmth? = none, water: Water? = none, light: Light? = none }

pub type SpellDays = Int where 1 <= it <= max_spell_days
pub data Spell { condition: Condition, days: SpellDays }
pub type Trigger = List<Spell> where 1 <= it.size <= max_spells

// How a seed shows that it's on its way.
pub type Stir = swelled | split

pub table stir_after(spells_done: Size) -> Stir? {
  0    => none
  1    => :swelled
  else => :split
}

// Claims write these numbers out, so that they check the code's.
pub spec fn Stir.spells_done(self) -> Int {
  match self {
    :swelled => 1
    :split => 2
  }
}

pub fn Condition.allows(self, day: Day) -> Bool {
  (@warmth is none or @warmth == some(day.warmth))
    and (@water is none or @water == some(day.water))
    and (@light is none or @light == some(day.light))
}

// Returns true if no day could suit both.
pub fn Condition.rules_out(self, other: Condition) -> Bool {
  (@warmth is not none and other.warmth is not none and @warmth != other.warmth)
    or (@water is not none and other.water is not none and @water != other.water)
    or (@light is not none and other.light is not none and @light != other.light)
}

// The rule for sprouting. These days end with the spells, in order and with nothing between them,
// and each spell lasted at least its number of days.
pub spec fn has_met(spells: [Spell], days: [Day]) -> Bool {
  last = spells.last() else return true
  any start in 0..=(days.size - last.days) {
    lasts_from(last.condition, days, start) and has_met(spells[..spells.size - 1], days[..start])
  }
}

spec fn lasts_from(condition: Condition, days: [Day], start: Int) -> Bool {
  0 <= start and every at in start..days.size { suits(condition, days[at]) }
}

pub spec fn suits(condition: Condition, day: Day) -> Bool {
  not (condition.warmth is some(warmth) and warmth != day.warmth)
    and not (condition.water is some(water) and water != day.water)
    and not (condition.light is some(light) and light != day.light)
}

// After these days, `done` of the spells are behind a seed, and no more.
pub spec fn has_done(done: Int, spells: [Spell], days: [Day]) -> Bool {
  0 <= done < spells.size
    and is_past(done, spells, days)
    and every more in (done + 1)..spells.size { not is_past(more, spells, days) }
}

// The last of these days put more spells behind a seed, so that it stirred in this way.
pub spec fn has_just_stirred(stir: Stir, spells: [Spell], days: [Day]) -> Bool {
  days.size > 0
    and has_done(stir.spells_done(), spells, days)
    and any fewer in 0..stir.spells_done() { has_done(fewer, spells, days[..days.size - 1]) }
}

// The first `count` spells were met, and every day since then has suited the next one.
spec fn is_past(count: Int, spells: [Spell], days: [Day]) -> Bool {
  any start in 0..=days.size { began_at(spells, count, days, start) }
}

// For each spell, the number of days that it has held since the spells before it were complete.
// Several can be under way at once, since a day may suit more than one.
pub type Progress { held: [Size; max_spells] = [0; max_spells] }

// The progress is right for a seed that has been through exactly these days.
pub spec fn Progress.follows(self, trigger: Trigger, days: [Day]) -> Bool {
  every index in 0..trigger.size { is_longest_hold(@held[index], trigger, index, days) }
}

spec fn is_longest_hold(held: Int, spells: [Spell], index: Int, days: [Day]) -> Bool {
  0 <= held <= days.size
    and (held == 0 or began_at(spells, index, days, days.size - held))
    and every start in 0..(days.size - held) { not began_at(spells, index, days, start) }
}

// The spell at this index has held since `start`, when those before it had just been met.
spec fn began_at(spells: [Spell], index: Int, days: [Day], start: Int) -> Bool {
  0 <= index < spells.size
    and 0 <= start <= days.size
    and lasts_from(spells[index].condition, days, start)
    and has_met(spells[..index], days[..start])
}

pub fn Progress.new() -> Progress {
  claim every trigger: Trigger { result.follows(trigger, []) }

  Progress {}
}

// Returns whether the first `count` spells have been met as of the latest day.
pub fn Progress.has_finished(self, trigger: Trigger, count: Size) -> Bool {
  require count <= trigger.size

  count == 0 or @held[count - 1] >= trigger[count - 1].days
}

pub fn Progress.after(self, trigger: Trigger, day: Day) -> Progress {
  var next = Progress {}
  for index in 0..trigger.size { next.held[index] = @held_after(trigger, index, day) }

  next
}

fn Progress.held_after(self, trigger: Trigger, index: Size, day: Day) -> Size {
  may_hold = @held[index] > 0 or @has_finished(trigger, index)
  if may_hold and trigger[index].condition.allows(day) { @held[index] + 1 } else { 0 }
}

// Returns how many spells are behind a seed that's still on its way.
pub fn Progress.spells_done(self, trigger: Trigger) -> Size {
  for count in reverse 1..trigger.size {
    if @has_finished(trigger, count) or @held[count] > 0 { return count }
  }

  0
}

// A seed stirs when it gains a spell, and not when it shrinks back to fewer.
pub fn Progress.stir_since(self, earlier: Progress, trigger: Trigger) -> Stir? {
  done = @spells_done(trigger)
  if done > earlier.spells_done(trigger) { stir_after(done) } else { none }
}

// Returns after how many of these days a seed with this trigger would sprout.
pub fn days_to_wake(spells: Trigger, days: [Day]) -> Size? {
  claim match result {
    some(count) => 1 <= count <= days.size
      and has_met(spells, days[..count])
      and sleeps_through(spells, days[..count - 1])
    none => sleeps_through(spells, days)
  }

  var progress = Progress.new()
  for at, day in days {
    invariant progress.follows(spells, days[..at]) and sleeps_through(spells, days[..at])

    // The running counts still stand for all of the days so far, once this one is added.
    proof keeps_following(progress, spells, days[..at], day)
    progress = progress.after(spells, day)
    if progress.has_finished(spells, spells.size) { return at + 1 }
  }

  none
}

// A swelling or a splitting, and the morning when it's seen.
pub data Stirring { day: Size, stir: Stir }

// Returns when a seed with this trigger would swell or split, if it stayed buried from `sown` on.
pub fn stirrings(spells: Trigger, diary: [Day], sown: Size) -> List<Stirring> {
  require sown <= diary.size
  claim every stirring: Stirring {
    result.has(stirring)
      == (sown < stirring.day <= diary.size
        and has_just_stirred(stirring.stir, spells, diary[sown..stirring.day]))
  }

  var progress = Progress.new(), found = List<Stirring>()
  for at in sown..diary.size {
    // The running counts stand for the days so far, so they give the spells done on each morning.
    invariant progress.follows(spells, diary[sown..at])

    proof counts_spells_done(progress, spells, diary[sown..at])
    proof keeps_following(progress, spells, diary[sown..at], diary[at])
    before = progress
    progress = progress.after(spells, diary[at])

    if progress.stir_since(before, spells) is some(stir) {
      found.push(Stirring { day: at + 1, stir })
    }
  }

  found
}

// The spells aren't met on any of these days.
pub spec fn sleeps_through(spells: [Spell], days: [Day]) -> Bool {
  every count in 1..=days.size { not has_met(spells, days[..count]) }
}

// A seed that fell later can't wake before one that was there all along.
pub proof fn earlier_days_do_no_harm(spells: [Spell], days: [Day], sown: Int) {
  require 0 <= sown <= days.size and has_met(spells, days[sown..])
  claim has_met(spells, days)

  if spells.last() is some(last) {
    first = spells[..spells.size - 1]
    prove every start in 0..=(days.size - sown - last.days) {
      if lasts_from(last.condition, days[sown..], start) and has_met(first, days[sown..][..start]) {
        lasts_from(last.condition, days, sown + start) and has_met(first, days[..sown + start])
      }
    } by {
      earlier_days_do_no_harm(first, days[..sown + start], sown)
    }
  }
}

pub proof fn finished_means_met(progress: Progress, trigger: Trigger, count: Size, days: [Day]) {
  require count <= trigger.size and progress.follows(trigger, days)
  claim progress.has_finished(trigger, count) == has_met(trigger[..count], days)
}

pub proof fn counts_spells_done(progress: Progress, trigger: Trigger, days: [Day]) {
  require progress.follows(trigger, days)
  claim has_done(progress.spells_done(trigger), trigger, days)

  prove every count in 0..trigger.size {
    is_past(count, trigger, days)
      == (progress.has_finished(trigger, count) or progress.held[count] > 0)
  }
}

pub proof fn keeps_following(progress: Progress, trigger: Trigger, days: [Day], day: Day) {
  require progress.follows(trigger, days)
  claim progress.after(trigger, day).follows(trigger, days + [day])

  prove every index in 0..trigger.size {
    is_longest_hold(progress.after(trigger, day).held[index], trigger, index, days + [day])
  } by {
    finished_means_met(progress, trigger, index, days)
    prove every start in 0..=days.size {
      began_at(trigger, index, days + [day], start)
        == (began_at(trigger, index, days, start) and suits(trigger[index].condition, day))
    }
  }
}
