// The whole garden, and the passing of a day in it.
import random
import ./calendar { year_days }
import ./plot { Place, patch_count }
import ./schedule { Ahead, Schedule }
import ./species { Species, Triggers, species_count }
import ./spot { Origin, Spot }
import ./weather { Covers, Day, Weather }

pub const covers_of_each_kind = 3

pub type Cover = glass | cloth

// `diary` has every day that the patch has had, and `spots` is in the order of `Species.all`.
pub data Patch { covers: Covers, diary: List<Day>, spots: [Spot; species_count] }

pub type Garden {
  pub readonly number: Int,
  pub readonly today: Size,
  pub readonly patches: [Patch; patch_count],
  pub readonly schedule: Schedule,
  // This is private so that nothing on the screen can give a trigger away.
  triggers: Triggers,
  rng: random.Rng,
}

pub fn Garden.new(number: Int) -> Garden {
  var rng = random.new(number)
  triggers = species.deal_triggers(edit rng, number)
  bare = Patch { covers: Covers {}, diary: [], spots: [Spot.new(); species_count] }
  var garden = Garden {
    number,
    today: 0,
    patches: [bare; patch_count],
    schedule: Schedule.new(),
    triggers,
    rng,
  }

  places = List.filled_by(patch_count, place => Place(place))
  for kind in Species.all {
    for place in garden.rng.sample(places, kind.rarity.first_seeds) {
      garden.sow(place, kind, :inherited)
    }
  }

  garden
}

pub fn Patch.spot(self, kind: Species) -> read Spot { @spots[Int(kind)] }

pub fn Garden.forecast(self, day: Ahead) -> Weather { weather.on(@number, @today + day) }

// Returns the day that a patch is about to have, if nothing is changed.
pub fn Garden.outlook(self, place: Place) -> Day {
  @forecast(0).under(@patches[place].covers, @schedule.beds[0] == plot.bed_of(place))
}

pub fn Garden.set_schedule(edit self, schedule: Schedule) { @schedule = schedule }

fn Patch.has(self, cover: Cover) -> Bool {
  match cover {
    :glass => @covers.has_glass
    :cloth => @covers.has_cloth
  }
}

pub fn Garden.spare(self, cover: Cover) -> Int {
  covers_of_each_kind - @patches.count(patch => patch.has(cover))
}

// Lifts the cover if it's there, and otherwise lays one. Returns false if there's none to spare.
pub fn Garden.toggle_cover(edit self, place: Place, cover: Cover) -> Bool {
  is_laying = not @patches[place].has(cover)
  if is_laying and @spare(cover) == 0 { return false }
  match cover {
    :glass => @patches[place].covers.has_glass = is_laying
    :cloth => @patches[place].covers.has_cloth = is_laying
  }

  true
}

pub fn Garden.pass_day(edit self) {
  for place in 0..patch_count {
    day = @outlook(place)
    @patches[place].pass_day(@triggers, day)
  }

  @today += 1
  @schedule.pass_day()
  @spread_seeds()
}

// A plant that has just reseeded also throws a seed onto a patch beside it. Each spring, a bird
// brings back any species that has died out.
fn Garden.spread_seeds(edit self) {
  for kind in Species.all {
    for place in 0..patch_count {
      if @patches[place].spot(kind).has_just_reseeded(@today) { @scatter(place, kind) }
    }

    if @today % year_days == 0 and @is_lost(kind) {
      place = @rng.below(patch_count)
      @sow(place, kind, :bird)
    }
  }
}

fn Garden.scatter(edit self, from: Place, kind: Species) {
  free = plot.Direction.all
    .filter_map(direction => plot.neighbor(from, direction))
    .filter(place => @patches[place].spot(kind).life is :empty)
  if @rng.choice(free) is some(place) { @sow(place, kind, :scattered) }
}

fn Patch.pass_day(edit self, triggers: Triggers, day: Day) {
  @diary.push(day)
  for index in 0..species_count { _ = @spots[index].pass_day(triggers[index], @diary) }
}

fn Garden.sow(edit self, place: Place, kind: Species, origin: Origin) {
  @patches[place].spots[Int(kind)].sow(origin, @today)
}

pub fn Garden.is_lost(self, kind: Species) -> Bool {
  @patches.all(patch => patch.spot(kind).life is :empty)
}

pub fn Garden.has_sprouted(self, kind: Species) -> Bool {
  @patches.any(patch => patch.spot(kind).notes.any(note => note.event is :sprouted(_)))
}

// Returns in how many different years this species has reseeded.
pub fn Garden.years_reseeded(self, kind: Species) -> Size {
  var years = Set<Int>()
  for patch in @patches {
    for note in patch.spot(kind).notes {
      if note.event is :reseeded { years.add(calendar.year_of(note.day)) }
    }
  }

  years.size
}

pub fn Garden.is_established(self, kind: Species) -> Bool {
  @years_reseeded(kind) >= kind.rarity.years_to_establish
}

pub fn Garden.is_restored(self) -> Bool { Species.all.all(kind => @is_established(kind)) }
