// The garden's notes, gathered into one item for each thing that a species did on a day.
// headlines.stet puts them into words.
import ./garden { Garden }
import ./plot { Place }
import ./species { Species }
import ./spot { Event }

// These are in order of importance, with the least first.
pub type Happening =
  | inherited
  | scattered
  | bloomed
  | swelled
  | split
  | brought
  | wilted
  | reseeded
  | sprouted

pub table happening_of(event: Event) -> Happening {
  :arrived(:inherited)  => :inherited
  :arrived(:scattered)  => :scattered
  :arrived(:bird)       => :brought
  :stirred(_, :swelled) => :swelled
  :stirred(_, :split)   => :split
  :sprouted(_)          => :sprouted
  :bloomed              => :bloomed
  :wilted               => :wilted
  :reseeded             => :reseeded
}

pub data Item { day: Size, kind: Species, happening: Happening, places: List<Place> }

// New seeds come last on their morning, after the reseeding that threw them or the wilting that
// made room.
pub fn Item.is_new_seed(self) -> Bool { @happening is :scattered | :brought }

// Sorts items into the order in which they happened.
fn in_order(items: [Item]) -> List<Item> { items.sorted_by(item => (item.day, item.is_new_seed())) }

// Returns what this species has done since the day `first`, oldest first.
pub fn about(garden: Garden, kind: Species, first: Size) -> List<Item> {
  var places = Map<(Size, Happening), List<Place>>()
  for place, patch in garden.patches {
    notes = patch.spot(kind).notes
    for note in notes[notes.partition_point(earlier => earlier.day < first)..] {
      places.get_or_insert((note.day, happening_of(note.event)), []).push(place)
    }
  }

  items =
    places.map(((day, happening), where_seen) => Item { day, kind, happening, places: where_seen })
  in_order(items.sorted_by(item => Int(item.happening)))
}

// Returns this morning's items, with the most important last.
pub fn this_morning(garden: Garden) -> List<Item> {
  Species.all
    .flat_map(kind => about(garden, kind, garden.today))
    .sorted_by(item => (item.is_important(garden), Int(item.happening), Int(item.kind)))
}

// The player has no more to work out about an established species.
pub fn Item.is_clue(self, garden: Garden) -> Bool {
  @happening is :swelled | :split | :brought | :wilted | :reseeded | :sprouted
    and not garden.is_established(@kind)
}

pub fn Item.is_important(self, garden: Garden) -> Bool {
  @happening is :brought or @is_clue(garden)
}
