// A morning's headlines: their words, which of them get room, and the order in which they're told.
import ./garden { Garden }
import ./news { Happening, Item }
import ./species { Species }
import ./spot { thirsty_days }
import ./words

pub const headline_count = 3

// The most urgent headlines get room, and those are then told by their turn, the lowest first.
pub table Topic | urgency: Int | turn: Int {
  growth        | 1            | 1
  new_seed      | 1            | 2
  thirst        | 4            | 3
  established   | 2            | 4
  died_out      | 3            | 5
}

pub data Headline { day: Size, topic: Topic, text: Text, is_important: Bool = true }

// Returns all of this morning's headlines, the most urgent last. Those of the `items` keep their
// order. `unfinished` has the species that weren't established yesterday, and `living` those that
// were alive then.
pub fn this_morning(
  garden: Garden,
  items: [Item],
  unfinished: [Species],
  living: [Species],
) -> List<Headline> {
  day = garden.today
  var morning = items.map(item => Headline {
    day,
    topic: if item.is_new_seed() { :new_seed } else { :growth },
    text: tell(item, garden),
    is_important: item.is_important(garden),
  })

  established = unfinished.filter(kind => garden.is_established(kind))
  for kind in established {
    morning.push(Headline { day, topic: :established, text: "{kind.title} is established!" })
  }

  // With the eighth species, earlier losses are told again, since the ending waits for them.
  is_eighth = not established.is_empty() and established.size == unfinished.size
  for kind in Species.all.filter(kind => garden.is_lost(kind) and (living.has(kind) or is_eighth)) {
    text = "{kind.title} has died out. A bird will bring a seed in spring."
    morning.push(Headline { day, topic: :died_out, text })
  }

  for text in Species.all.filter_map(kind => thirst_warning(garden, kind)) {
    morning.push(Headline { day, topic: :thirst, text })
  }

  morning.sort_by(headline => headline.topic.urgency)
  morning
}

// Returns those of a morning's headlines that there's room for, in the order in which they're told.
pub fn to_show(morning: [Headline]) -> List<Headline> {
  morning.last_items(headline_count).sorted_by(headline => headline.topic.turn)
}

// The notebook's story tells an item in the same words.
pub fn tell(item: Item, garden: Garden) -> Text {
  is_plant = item.happening is :bloomed | :wilted | :reseeded | :sprouted
  subject = if is_plant { copy item.kind.title } else { words.seed_name(garden, item.kind) }
  "{subject} {verb(item.happening)} {words.places(item.places)}."
}

table verb(happening: Happening) -> Str {
  :inherited => "was found in"
  :scattered => "fell on"
  :bloomed   => "bloomed in"
  :swelled   => "swelled in"
  :split     => "split in"
  :brought   => "was dropped by a bird on"
  :wilted    => "wilted in"
  :reseeded  => "reseeded in"
  :sprouted  => "sprouted in"
}

// A species that needs care gets a warning on the morning when a plant of it begins to droop.
fn thirst_warning(garden: Garden, kind: Species) -> Text? {
  thirsty = garden.places_where(kind, life => {
    life is :plant(plant) and plant.days_of_water() == thirsty_days
  })

  if thirsty.is_empty() or can_be_left_alone(garden, kind) { return none }
  "{kind.title} needs water within {thirsty_days} days in {words.places(thirsty)}."
}

// A seed outlasts any drought, so an established species that has one can lose its plants.
fn can_be_left_alone(garden: Garden, kind: Species) -> Bool {
  garden.patches.any(patch => patch.spot(kind).life is :seed(_)) and garden.is_established(kind)
}
