// One species' place in one patch: the seed or plant that's there, and all that has happened to it.
//
// A patch's `diary` lists the days that it has had, so the diary's size is today's number.
part spot_rules

import ./trigger { Progress, Stir, Trigger, has_met }
import ./weather { Day }

// A plant grows on each day that isn't cold.
pub const days_to_bloom = 8
pub const days_to_reseed = 20
pub const dry_days_to_wilt = 8

// A plant droops for its last few dry days.
pub const thirsty_days = 3

pub type Life = empty | seed(Seed) | plant(Plant)

// `sown` is the first day that counts toward its trigger.
pub data Seed { sown: Size, progress: Progress }
pub data Plant { growth: Size = 0, dry_days: Size = 0 }

pub type Origin = inherited | scattered | bird

pub type Event =
  | arrived(Origin)
  | stirred(sown: Size, stir: Stir)
  | sprouted(sown: Size)
  | bloomed
  | wilted
  | reseeded

// `day` is the morning when it was seen, so what led to it is in the days before that.
pub data Note { day: Size, event: Event }

pub type Spot { pub readonly life: Life = :empty, pub readonly notes: List<Note> = [] }

pub fn Spot.new() -> Spot { Spot {} }

// Puts a seed here, unless the spot is taken.
pub fn Spot.sow(edit self, origin: Origin, today: Size) {
  claim if old @life is :empty {
    @life is :seed(seed)
      and seed.sown == today
      and @notes == old @notes + [Note { day: today, event: :arrived(origin) }]
  } else {
    self == old self
  }

  if @life is not :empty { return }
  @life = :seed(Seed { sown: today, progress: Progress.new() })
  @notes.push(Note { day: today, event: :arrived(origin) })
}

// Lives through the last day in the diary, and returns what came of it.
pub fn Spot.pass_day(edit self, spells: Trigger, diary: [Day]) -> Event? {
  require diary.size > 0
  proved require @agrees_with(spells, diary[..diary.size - 1])

  claim @agrees_with(spells, diary)
  claim sprouts_by_the_rule(old @life, @life, spells, diary)
  claim describes(result, old @life, @life, spells)
  claim @notes == match result {
    some(event) => old @notes + [Note { day: diary.size, event }]
    none => old @notes
  }

  (life, event) = match @life {
    :empty => return none
    :seed(seed) => seed.after(spells, diary)
    :plant(plant) => plant.after(diary[diary.size - 1], diary.size)
  }

  @life = life
  if event is some(seen) { @notes.push(Note { day: diary.size, event: seen }) }
  event
}

fn Seed.after(self, spells: Trigger, diary: [Day]) -> (Life, Event?) {
  require @sown < diary.size
  proved require @progress.follows(spells, diary[@sown..diary.size - 1])

  claim sprouts_by_the_rule(:seed(self), result.0, spells, diary)
  claim describes(result.1, :seed(self), result.0, spells)
  claim if result.0 is :seed(next) { next.progress.follows(spells, diary[@sown..]) }
  claim if result.0 is :plant(plant) { plant == Plant {} }
  claim if result.1 is some(event) { could_follow(event, :buried(@sown), spells, diary) }

  day = diary[diary.size - 1]
  progress = @progress.after(spells, day)

  // The running counts still stand for the whole diary, so they say whether the spells are met.
  proof trigger.keeps_following(@progress, spells, diary[@sown..diary.size - 1], day)
  proof trigger.finished_means_met(progress, spells, spells.size, diary[@sown..])
  if progress.has_finished(spells, spells.size) { return (:plant(Plant {}), :sprouted(@sown)) }

  life: Life = :seed(Seed { sown: @sown, progress })
  (
    life,
    if progress.stir_since(@progress, spells) is some(stir) { :stirred(@sown, stir) } else { none },
  )
}

// A plant that reseeds leaves a seed in its own place.
fn Plant.after(self, day: Day, tomorrow: Size) -> (Life, Event?) {
  dry_days = if day.water is :dry { @dry_days + 1 } else { 0 }
  if dry_days >= dry_days_to_wilt { return (:empty, :wilted) }

  growth = if day.warmth is :cold { @growth } else { @growth + 1 }
  if growth >= days_to_reseed {
    return (:seed(Seed { sown: tomorrow, progress: Progress.new() }), :reseeded)
  }

  has_bloomed = @growth < days_to_bloom <= growth
  (:plant(Plant { growth, dry_days }), if has_bloomed { :bloomed } else { none })
}

// Returns whether it would wilt, before it has reseeded, if it had these days from today on.
pub fn Plant.would_wilt(self, days: [Day], today: Size) -> Bool {
  var plant = self
  for at, day in days {
    (life, event) = plant.after(day, today + at + 1)
    :plant(grown) = life else return event == :wilted
    plant = grown
  }

  false
}

pub fn Spot.has_just_reseeded(self, today: Size) -> Bool {
  @notes.last() == Note { day: today, event: :reseeded }
}

pub fn Plant.is_in_bloom(self) -> Bool {
  claim result == (@growth >= 8)

  @growth >= days_to_bloom
}

// Returns how many more dry days in a row would kill it.
pub fn Plant.days_of_water(self) -> Int { dry_days_to_wilt - @dry_days }

pub fn Plant.is_thirsty(self) -> Bool { @days_of_water() <= thirsty_days }
