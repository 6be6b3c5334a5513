import ./gardener
import ./headlines { tell }
import ./plot
import ./words

fn garden_after_drizzle(days: Int) -> Garden {
  var garden = Garden.new(1)
  for _ in 0..days {
    garden.schedule.toggle(0, 0)
    garden.pass_day()
  }

  garden
}

test "the story has every note once, in order" (number: Int, days: u8) {
  var garden = Garden.new(number)
  for _ in 0..days { garden.pass_day() }
  for kind in Species.all {
    items = about(garden, kind, 0)
    expect items.map(item => item.day).is_sorted()
    for place, patch in garden.patches {
      expect items
          .filter(item => item.places.has(Place(place)))
          .map(item => (item.day, item.happening))
          .sorted_by(((day, happening)) => (day, Int(happening)))
        == patch.spot(kind).notes
          .map(note => (note.day, happening_of(note.event)))
          .sorted_by(((day, happening)) => (day, Int(happening)))
    }
  }
}

test "seeds that sprout together are one item" {
  garden = garden_after_drizzle(14)
  expect tell(about(garden, :puddlewort, 1)[0], garden) == "Puddlewort sprouted in A1, A3 and A4."
}

test "a species isn't named before it has sprouted" {
  garden = Garden.new(1)
  expect about(garden, :ember_poppy, 0).map(item => tell(item, garden))
    == ["Speckled seed was found in B5, C1 and C3."]
}

// Returns what an onlooker would say of one patch overnight, who can't see the notes.
fn seen_overnight(was: Garden, now: Garden, kind: Species, place: Place) -> List<Text> {
  seed = if now.has_sprouted(kind) { "{kind.title} seed" } else { "{kind.seed} seed" }

  // A thrown seed has a parent, so only the bird's is alone in the garden.
  is_alone = now.places_where(kind, life => life is not :empty).size == 1
  arrival = if is_alone { "{seed} was dropped by a bird on" } else { "{seed} fell on" }
  is_dry = was.outlook(place).water is :dry
  match (was.patches[place].spot(kind).life, now.patches[place].spot(kind).life) {
    (:empty, :seed(_)) => [arrival]
    (:seed(_), :seed(_)) if now.spells_done(place, kind) > was.spells_done(place, kind) => [
      if now.spells_done(place, kind) == 1 { "{seed} swelled in" } else { "{seed} split in" },
    ]
    (:seed(_), :plant(_)) => ["{kind.title} sprouted in"]
    (:plant(bud), :plant(flower)) if flower.is_in_bloom() and not bud.is_in_bloom() => [
      "{kind.title} bloomed in",
    ]
    (:plant(_), :empty) => ["{kind.title} wilted in"]
    (:plant(plant), :seed(_)) if is_dry and plant.dry_days == 7 => [
      "{kind.title} wilted in",
      arrival,
    ]
    (:plant(_), :seed(_)) => ["{kind.title} reseeded in"]
    else => []
  }
}

test "each morning's news says what an onlooker saw" {
  var all_told = ""
  for number in 1..=3 {
    for day in gardener.watch(number, 4 * 112) {
      (was, garden) = (day.before.garden, day.after.garden)
      var seen = Map<Text, List<Place>>()
      for kind in Species.all {
        for place in plot.places {
          for sight in seen_overnight(was, garden, kind, place) {
            seen.get_or_insert(sight, []).push(place)
          }
        }
      }

      told = this_morning(garden).map(item => tell(item, garden))
      expect told.sorted()
        == seen.map((sight, places) => "{sight} {words.places(places)}.").sorted()
      all_told.add(told.join(" "))
    }
  }

  for word in ["fell", "bird", "swelled", "split", "sprouted", "bloomed", "wilted", "reseeded"] {
    expect all_told.contains(word)
  }
}

test "a seed that falls where a plant has just wilted comes after the wilting" {
  garden = gardener.tended(2, 419)
  expect about(garden, :puddlewort, 419).map(item => tell(item, garden)) == [
    "Puddlewort wilted in A1.",
    "Puddlewort reseeded in A2 A3 B3 C4 C5.",
    "Puddlewort seed fell on A1.",
  ]
}

// What a reader of the story takes a spot to hold.
type Belief = nothing | seed | plant

// Returns none if that couldn't happen to what the reader believes is there.
table belief_after(happening: Happening, before: Belief) -> Belief? {
  :inherited or :scattered or :brought | :nothing => :seed
  :swelled or :split                   | :seed    => :seed
  :sprouted                            | :seed    => :plant
  :bloomed                             | :plant   => :plant
  :reseeded                            | :plant   => :seed
  :wilted                              | :plant   => :nothing
  _                                    | _        => none
}

// Each item follows from those before it, and together they lead to the garden as it is now.
fn check_story(garden: Garden, kind: Species) {
  story = about(garden, kind, 0)
  var beliefs = List.filled(15, Belief.nothing)
  for at, item in story {
    if item.happening is :brought { expect beliefs.all(belief => belief is :nothing) }
    if item.happening is :scattered {
      expect story[..at].any(earlier => earlier.day == item.day and earlier.happening is :reseeded)
    }

    for place in item.places {
      beliefs[place] = belief_after(item.happening, beliefs[place]) else panic("{item} can't be")
    }
  }

  expect beliefs == garden.patches.map(patch => match patch.spot(kind).life {
    :empty => Belief.nothing
    :seed(_) => :seed
    :plant(_) => :plant
  })
}

test "a story could have happened in the order that it's told" (number: Int) {
  set_time_limit(120s)
  garden = gardener.tended(number, 4 * 112)
  for kind in Species.all { check_story(garden, kind) }
}
