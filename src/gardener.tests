// A gardener for other tests to watch. Random moves hardly ever wake a rare seed, so this one knows
// the triggers and stages one each season. It's careless too, so that seeds shrink and plants wilt.
import random
import ./app { App }
import ./garden { Cover, Garden }
import ./plot { Place }
import ./species { Species, Triggers }
import ./trigger { Trigger }
import ./weather { Covers }

// Returns the triggers that the garden with this number is dealt.
pub fn triggers_of(garden_number: Int) -> Triggers {
  var rng = random.new(garden_number)
  species.deal_triggers(edit rng, garden_number)
}

// Returns each day's covers, from today on, that give a drizzled patch these spells. Returns none
// unless a season's settled weeks begin today, and their air suits.
pub fn plan_for(spells: Trigger, garden: Garden) -> List<Covers>? {
  if garden.today % 28 != 7 { return none }
  var plan = List<Covers>()
  for spell in spells {
    plan.grow_by(spell.days, try species.covers_for(spell.condition, garden.forecast(0).air))
  }

  plan
}

// It goes out of its way to wake this species and parch it, so that the bird has work to do.
const weed: Species = :ember_poppy

pub type Gardener {
  garden_number: Int,
  triggers: Triggers,
  rng: random.Rng,
  plays_to_win: Bool,
  // The patch that's being looked after, and the covers that it's to have on each coming day.
  pub readonly favorite: Place = 0,
  plan: List<Covers> = [],
}

// One who plays to win works only on the species that aren't established, so the rest may die out.
pub fn Gardener.new(garden_number: Int, plays_to_win: Bool = false) -> Gardener {
  rng = random.stream(garden_number, 1 << 40)
  Gardener { garden_number, triggers: triggers_of(garden_number), rng, plays_to_win }
}

// Does a morning's work, with only a player's tools.
fn Gardener.tend(edit self, edit garden: Garden) {
  if garden.today % 28 == 7 { @choose_plan(garden) }
  if not @plays_to_win and @rng.below(10) == 0 {
    _ = garden.toggle_cover(Place(@rng.below(15)), Cover.all[@rng.below(2)])
  }

  is_staging = not @plan.is_empty()
  has_weed = not @plays_to_win and garden.patches[@favorite].spot(weed).life is :plant(_)
  covers = if is_staging { @plan.remove(0) } else { Covers { has_glass: has_weed } }
  set_covers(edit garden, @favorite, covers)
  if @plays_to_win and not is_staging and not @has_plant_to_raise(garden) { return }
  bed = if is_staging or @rng.below(3) > 0 { plot.bed_of(@favorite) } else { @rng.below(3) }
  if garden.schedule.beds[0] != bed { garden.schedule.toggle(0, bed) }
}

fn Gardener.has_plant_to_raise(self, garden: Garden) -> Bool {
  Species.all.any(kind => {
    garden.patches[@favorite].spot(kind).life is :plant(_) and not garden.is_established(kind)
  })
}

fn Gardener.choose_plan(edit self, garden: Garden) {
  possible = Species.all.filter(kind => {
    plan_for(@triggers[Int(kind)], garden) is not none
      and not (@plays_to_win and garden.is_established(kind))
  })

  is_weeding = possible.has(weed) and garden.today < 2 * 112
  kind = if is_weeding { weed } else { @rng.choice(possible) else return }
  @favorite = @rng.choice(garden.places_where(kind, life => life is :seed(_))) else return
  @plan = plan_for(@triggers[Int(kind)], garden) else panic("it was checked")
  if @rng.below(5) == 0 { @plan.truncate(@plan.size - 2) }
}

// Takes covers from other patches if there are none to spare.
pub fn set_covers(edit garden: Garden, place: Place, wanted: Covers) {
  for cover in Cover.all {
    if includes(garden.patches[place].covers, cover) == includes(wanted, cover) { continue }
    if garden.toggle_cover(place, cover) { continue }
    donor = garden.patches.find_where(patch => includes(patch.covers, cover)) else panic("none out")
    expect garden.toggle_cover(donor, cover) and garden.toggle_cover(place, cover)
  }
}

table includes(covers: Covers, cover: Cover) -> Bool {
  _ | :glass => covers.has_glass
  _ | :cloth => covers.has_cloth
}

// Does a morning's work and lets the day pass. Returns whether `w` would stop there.
pub fn Gardener.spend_day(edit self, edit app: App) -> Bool {
  @tend(edit app.garden)
  app.pass_day()
}

// Returns a new game after this many days of that care.
pub fn Gardener.play(edit self, days: Size) -> App {
  var app = App.new(@garden_number)
  for _ in 0..days { _ = @spend_day(edit app) }
  app
}

pub fn tended(garden_number: Int, days: Size) -> Garden {
  var gardener = Gardener.new(garden_number)
  gardener.play(days).garden
}

// The game once a morning's work was done, and on the next morning. `stops` says whether `w` would
// stop there, and `favorite` is the patch that was looked after.
pub data TendedDay { before: App, after: App, stops: Bool, favorite: Place }

pub type Watch { gardener: Gardener, app: App, days: Size }

// Yields each of a new game's first days, for a test to loop over.
pub fn watch(garden_number: Int, days: Size, plays_to_win: Bool = false) -> Watch {
  Watch { gardener: Gardener.new(garden_number, plays_to_win), app: App.new(garden_number), days }
}

pub Watch is Iterator {
  fn next(edit self) -> TendedDay? {
    if @app.garden.today == @days { return none }
    @gardener.tend(edit @app.garden)
    before = copy @app
    stops = @app.pass_day()
    TendedDay { before, after: @app, stops, favorite: @gardener.favorite }
  }
}

// A watch that yielded nothing would let every test that loops over it pass.
test "a watch yields each day once" {
  expect watch(1, 3).map(day => (day.before.garden.today, day.after.garden.today))
    == [(0, 1), (1, 2), (2, 3)]
}
