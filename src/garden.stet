// The whole garden, and the passing of a day in it.
import random
import ./calendar { year_days }
import ./plot { Bed, Place, patch_count }
import ./schedule { Ahead, Schedule, days_ahead }
import ./species { Species, Triggers, species_count }
import ./spot { Life, Note, Origin, Spot }
import ./trigger
import ./weather { Covers, Day, Warmth, Weather }

pub const covers_of_each_kind = 3

pub type Cover = glass | cloth

// What the player did: laid or lifted a cover, or let a day pass with drizzle on this bed.
pub type Move = cover(Place, Cover) | day(Bed?)

// `diary` has every day that the patch has had, and `spots` is in the order of `Species.all`.
pub data Patch { covers: Covers, diary: List<Day>, spots: [Spot; species_count] }

pub type Garden {
  pub readonly number: Int,
  pub readonly today: Size,
  pub readonly patches: [Patch; patch_count],
  pub schedule: Schedule,
  // All but the schedule follows from these and the number, so they're what a save holds.
  pub readonly moves: List<Move>,
  // This is private so that nothing on the screen can give a trigger away.
  triggers: Triggers,
  rng: random.Rng,
}
  // Each patch's own diary bears out its notes, and leads to the seeds and plants that it has now.
  claim every patch in @patches { patch.diary.size == @today and patch.agrees_with(@triggers) }

  claim @patches.count(patch => patch.covers.has_glass) <= 3
  claim @patches.count(patch => patch.covers.has_cloth) <= 3

  // Each species can be woken with covers and drizzle, and the scarce and rare ones need them.
  claim every spells in @triggers { species.fits_a_season(spells) }
  claim species.need_a_gardener(@triggers, species.untended_days(@number))

  // A species never changes its trigger.
  claim every method { @triggers == old @triggers and @number == old @number }

  // Nothing in a diary or the notes is ever rewritten.
  claim every method {
    every place in 0..patch_count { @patches[place].continues((old @patches)[place]) }
  }

spec fn Patch.agrees_with(self, triggers: Triggers) -> Bool {
  every index in 0..species_count { @spots[index].agrees_with(triggers[index], @diary) }
}

spec fn Patch.continues(self, earlier: Patch) -> Bool {
  earlier.diary.size <= @diary.size
    and @diary[..earlier.diary.size] == earlier.diary
    and every index in 0..species_count { @spots[index].continues(earlier.spots[index]) }
}

spec fn Patch.sprouts_by_the_rule(self, earlier: Patch, triggers: Triggers) -> Bool {
  every index in 0..species_count {
    spot.sprouts_by_the_rule(earlier.spots[index].life, @spots[index].life, triggers[index], @diary)
  }
}

spec fn Patch.has_noted_the_day(self, earlier: Patch, triggers: Triggers) -> Bool {
  every index in 0..species_count {
    @spots[index].has_noted_the_day(earlier.spots[index], triggers[index], @diary.size)
  }
}

// Nothing has changed, but for new seeds in empty spots.
spec fn Patch.has_only_gained_seeds(self, earlier: Patch) -> Bool {
  @covers == earlier.covers and @diary == earlier.diary and every index in 0..species_count {
    @spots[index].continues(earlier.spots[index])
      and (@spots[index] == earlier.spots[index]
        or @spots[index].has_been_sown(earlier.spots[index], @diary.size))
  }
}

spec fn Garden.has_only_gained_seeds(self, earlier: Garden) -> Bool {
  @today == earlier.today and @schedule == earlier.schedule and every place in 0..patch_count {
    @patches[place].has_only_gained_seeds(earlier.patches[place])
  }
}

pub spec fn Garden.is_present(self, kind: Species) -> Bool {
  any patch in @patches { patch.spots[Int(kind)].life is not :empty }
}

// A seed falls only beside a plant that has just reseeded, and the bird brings only what's lost.
spec fn Garden.has_a_source(self, place: Place, kind: Species, origin: Origin) -> Bool {
  match origin {
    :inherited => true
    :scattered => any from in 0..patch_count {
      plot.are_side_by_side(from, place)
        and @patches[from].spots[Int(kind)].notes.last() == Note { day: @today, event: :reseeded }
    }
    :bird => not @is_present(kind)
  }
}

// No scarce or rare seed sprouts on an untouched patch in the first three years.
pub proof fn only_common_seeds_wake_alone(garden: Garden, place: Place, kind: Species, note: Note) {
  require garden.patches[place].spots[Int(kind)].notes.has(note) and note.event is :sprouted(_)
  require note.day <= 3 * 112 and note.day <= garden.patches[place].diary.size
  require garden.patches[place].diary[..note.day]
    == species.untended_days(garden.number)[..note.day]
  claim kind.rarity is :common

  patch = garden.patches[place]
  spot.sprouting_followed_its_spells(
    patch.spots[Int(kind)],
    note,
    garden.triggers[Int(kind)],
    patch.diary,
  )
}

pub fn Garden.new(number: Int) -> Garden {
  var rng = random.new(number)
  triggers = species.deal_triggers(edit rng, number)
  bare = Patch { covers: Covers {}, diary: [], spots: [Spot.new(); species_count] }
  var garden = Garden {
    number,
    today: 0,
    patches: [bare; patch_count],
    schedule: Schedule.new(),
    moves: [],
    triggers,
    rng,
  }

  for kind in Species.all {
    for place in garden.rng.sample(plot.places, kind.rarity.first_seeds) {
      garden.sow(place, kind, :inherited)
    }
  }

  garden
}

// Grows a garden again, with nothing booked. Returns none if the moves need a fourth cover.
pub fn Garden.replay(number: Int, moves: [Move]) -> Garden? {
  claim if result is some(garden) { garden.number == number and garden.moves == moves }

  var garden = Garden.new(number)
  for at, move in moves {
    invariant garden.number == number and garden.moves == moves[..at]
    invariant every booked in garden.schedule.beds { booked is none }

    match move {
      :cover(place, cover) => if not garden.toggle_cover(place, cover) { return none }
      :day(drizzle) => {
        if drizzle is some(bed) { garden.schedule.toggle(0, bed) }
        garden.pass_day()
      }
    }
  }

  garden
}

pub fn Patch.spot(self, kind: Species) -> read Spot { @spots[Int(kind)] }

pub fn Garden.forecast(self, day: Ahead) -> Weather {
  // The garden has the weather that its triggers were dealt for: each season's settled weeks, in
  // which they can be staged, and the untended days that wake no scarce or rare seed.
  claim if (@today + day) % 28 >= 7 {
    result.air == [Warmth.mild, :hot, :mild, :cold][(@today + day) / 28 % 4]
  }

  claim if @today + day < 3 * 112 {
    result.under(Covers {}, false) == species.untended_days(@number)[@today + day]
  }

  weather.on(@number, @today + day)
}

// Returns a day that a patch is going to have, if nothing is changed.
pub fn Garden.outlook(self, place: Place, day: Ahead = 0) -> Day {
  @forecast(day).under(@patches[place].covers, @schedule.beds[day] == plot.bed_of(place))
}

// Returns whether a plant that drizzle could reach in this bed would have wilted by that morning.
pub fn Garden.is_too_late(self, bed: Bed, drizzle: Ahead) -> Bool {
  plot.places.any(place => {
    patch = @patches[place]
    if plot.bed_of(place) != bed or patch.covers.has_glass { return false }
    days = List.filled_by(drizzle, day => @outlook(place, day))
    patch.spots.any(here => here.life is :plant(plant) and plant.would_wilt(days, @today))
  })
}

fn Patch.has(self, cover: Cover) -> Bool {
  match cover {
    :glass => @covers.has_glass
    :cloth => @covers.has_cloth
  }
}

pub fn Garden.spare(self, cover: Cover) -> Int {
  covers_of_each_kind - @patches.count(patch => patch.has(cover))
}

// Lifts the cover if it's there, and otherwise lays one. Returns false if there's none to spare.
pub fn Garden.toggle_cover(edit self, place: Place, cover: Cover) -> Bool {
  claim every at in 0..patch_count {
    @patches[at] == Patch { ..(old @patches)[at], covers: @patches[at].covers }
  }

  // Only a fourth is refused, and no other cover moves.
  claim result
    == ((old @patches)[place].has(cover) or (old @patches).count(patch => patch.has(cover)) < 3)
  claim every at in 0..patch_count {
    (was, now) = ((old @patches)[at].covers, @patches[at].covers)
    is_moved = result and at == place
    (now.has_glass != was.has_glass) == (is_moved and cover is :glass)
      and (now.has_cloth != was.has_cloth) == (is_moved and cover is :cloth)
  }

  claim @today == old @today and @schedule == old @schedule
  claim @moves == if result { old @moves + [Move.cover(place, cover)] } else { old @moves }

  is_laying = not @patches[place].has(cover)
  if is_laying and @spare(cover) == 0 { return false }
  match cover {
    :glass => @patches[place].covers.has_glass = is_laying
    :cloth => @patches[place].covers.has_cloth = is_laying
  }

  @moves.push(:cover(place, cover))
  true
}

pub fn Garden.pass_day(edit self) {
  // Each patch has the forecast's weather, under its own covers and with its bed's drizzle.
  claim every place in 0..patch_count {
    @patches[place].diary
      == (old @patches)[place].diary + [
        (old self).forecast(0)
          .under((old @patches)[place].covers, (old @schedule).beds[0] == place / 5),
      ]
  }

  claim every place in 0..patch_count {
    @patches[place].sprouts_by_the_rule((old @patches)[place], @triggers)
  }

  // All that happens to a seed or a plant is noted, once, and nothing else is.
  claim every place in 0..patch_count {
    @patches[place].has_noted_the_day((old @patches)[place], @triggers)
  }

  // No species is lost for good.
  claim if @today % 112 == 0 {
    every kind: Species { @is_present(kind) }
  }

  claim every day in 1..days_ahead { @schedule.beds[day - 1] == (old @schedule).beds[day] }
  claim @schedule.beds[days_ahead - 1] is none
  claim every place in 0..patch_count { @patches[place].covers == (old @patches)[place].covers }

  // The forecast for each later day stays as it was, until that day comes.
  claim every day in 1..days_ahead { @forecast(day - 1) == (old self).forecast(day) }

  claim @today == old @today + 1
  claim @moves == old @moves + [Move.day((old @schedule).beds[0])]

  days = List.filled_by(patch_count, place => @outlook(place))
  for place in 0..patch_count {
    invariant every done in 0..place {
      @patches[done].has_lived_through(days[done], (old @patches)[done], @triggers)
    }

    @patches[place].pass_day(@triggers, days[place])
  }

  @today += 1
  @moves.push(:day(@schedule.beds[0]))
  @schedule.pass_day()
  @spread_seeds()
}

// A plant that has just reseeded also throws a seed onto a patch beside it. Each spring, a bird
// brings back any species that has died out.
fn Garden.spread_seeds(edit self) {
  proved require @today > 0
  claim @has_only_gained_seeds(old self)
  claim if @today % 112 == 0 {
    every kind: Species { @is_present(kind) }
  }

  for index, kind in Species.all {
    for place in 0..patch_count {
      invariant if @today % 112 == 0 {
        every done in 0..index { @is_present(Species.all[done]) }
      }

      if @patches[place].spot(kind).has_just_reseeded(@today) { @scatter(place, kind) }
    }

    if @today % year_days == 0 and @is_lost(kind) {
      place = @rng.below(patch_count)
      @sow(place, kind, :bird)
    }

    // Stating this for one species at a time keeps the proof's search short.
    prove if @today % 112 == 0 { @is_present(kind) }
  }
}

fn Garden.scatter(edit self, from: Place, kind: Species) {
  proved require @today > 0 and @patches[from].spots[Int(kind)].has_just_reseeded(@today)
  claim @has_only_gained_seeds(old self)

  free = plot.Direction.all
    .filter_map(direction => plot.neighbor(from, direction))
    .filter(place => @patches[place].spot(kind).life is :empty)
  if @rng.choice(free) is some(place) { @sow(place, kind, :scattered) }
}

spec fn Patch.has_lived_through(self, day: Day, earlier: Patch, triggers: Triggers) -> Bool {
  @diary == earlier.diary + [day]
    and @covers == earlier.covers
    and @agrees_with(triggers)
    and @continues(earlier)
    and @sprouts_by_the_rule(earlier, triggers)
    and @has_noted_the_day(earlier, triggers)
}

fn Patch.pass_day(edit self, triggers: Triggers, day: Day) {
  proved require @agrees_with(triggers)
  claim @has_lived_through(day, old self, triggers)

  @diary.push(day)
  for index in 0..species_count { _ = @spots[index].pass_day(triggers[index], @diary) }
}

fn Garden.sow(edit self, place: Place, kind: Species, origin: Origin) {
  proved require spot.may_arrive(origin, @today) and @has_a_source(place, kind, origin)
  claim @has_only_gained_seeds(old self)
  claim @is_present(kind)

  @patches[place].spots[Int(kind)].sow(origin, @today)
}

// Returns none unless there's a seed here that's now swollen or split.
pub fn Garden.stir(self, place: Place, kind: Species) -> trigger.Stir? {
  claim (result?.spells_done() else 0) == @spells_done(place, kind)

  trigger.stir_after(@spells_done(place, kind))
}

// A seed shows how many of its spells are behind it, by swelling and then splitting.
pub fn Garden.spells_done(self, place: Place, kind: Species) -> Size {
  claim match @patches[place].spots[Int(kind)].life {
    :seed(seed) =>
      trigger.has_done(result, @triggers[Int(kind)], @patches[place].diary[seed.sown..])
    else => result == 0
  }

  :seed(seed) = @patches[place].spot(kind).life else return 0
  proof trigger.counts_spells_done(
    seed.progress,
    @triggers[Int(kind)],
    @patches[place].diary[seed.sown..],
  )
  seed.progress.spells_done(@triggers[Int(kind)])
}

pub fn Garden.places_where(self, kind: Species, is_wanted: fn(Life) -> Bool) -> List<Place> {
  plot.places.filter(place => is_wanted(@patches[place].spot(kind).life))
}

pub fn Garden.is_lost(self, kind: Species) -> Bool {
  @patches.all(patch => patch.spot(kind).life is :empty)
}

pub fn Garden.has_sprouted(self, kind: Species) -> Bool {
  @patches.any(patch => patch.spot(kind).notes.any(note => note.event is :sprouted(_)))
}

// Returns in how many different years this species has reseeded.
pub fn Garden.years_reseeded(self, kind: Species) -> Size {
  claim (result >= 1) == any year: Int { @has_reseeded_in(year, kind) }
  claim (result >= 2) == @has_reseeded_in_two_years(kind)

  years = @reseeding_years(kind)
  spec listed = years.keys()

  // The first two years in the set are the ones that the claims ask for.
  prove if years.size >= 1 { @has_reseeded_in(listed[0], kind) }
  prove if years.size >= 2 { listed[0] != listed[1] and @has_reseeded_in(listed[1], kind) }
  years.size
}

fn Garden.reseeding_years(self, kind: Species) -> Set<Int> {
  claim every year: Int { result.has(year) == @has_reseeded_in(year, kind) }

  var years = Set<Int>()
  for patch in @patches {
    for note in patch.spot(kind).notes {
      if note.event is :reseeded { years.add(calendar.year_of(note.day)) }
    }
  }

  years
}

spec fn Garden.has_reseeded_in(self, year: Int, kind: Species) -> Bool {
  any patch in @patches {
    any note in patch.spots[Int(kind)].notes {
      note.event is :reseeded and note.day / 112 + 1 == year
    }
  }
}

spec fn Garden.has_reseeded_in_two_years(self, kind: Species) -> Bool {
  any year: Int {
    any other: Int {
      year != other and @has_reseeded_in(year, kind) and @has_reseeded_in(other, kind)
    }
  }
}

pub fn Garden.is_established(self, kind: Species) -> Bool {
  claim result
    == if kind.rarity is :rare {
      @has_reseeded_in_two_years(kind)
    } else {
      any year: Int { @has_reseeded_in(year, kind) }
    }

  @years_reseeded(kind) >= kind.rarity.years_to_establish
}

pub fn Garden.is_restored(self) -> Bool {
  claim result == every kind: Species { @is_established(kind) and @is_present(kind) }

  Species.all.all(kind => @is_established(kind) and not @is_lost(kind))
}
