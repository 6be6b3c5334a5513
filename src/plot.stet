// The shape of the plot: three beds, lettered from the top, of five patches each.

pub const bed_count = 3
pub const bed_length = 5
pub const patch_count = bed_count * bed_length

pub type Bed = Size where it < bed_count

// Patches are numbered along each bed in turn.
pub type Place = Size where it < patch_count

pub const places: List<Place> = List.filled_by(patch_count, place => Place(place))

pub type Direction = up | down | left | right

pub fn bed_of(place: Place) -> Bed { place / bed_length }

pub fn bed_name(bed: Bed) -> Str { ["A", "B", "C"][bed] }

pub fn name(place: Place) -> Text { "{bed_name(bed_of(place))}{place % bed_length + 1}" }

pub spec fn are_side_by_side(one: Int, other: Int) -> Bool {
  (one / 5 - other / 5).abs() + (one % 5 - other % 5).abs() == 1
}

// Returns none at the edge of the plot.
pub fn neighbor(place: Place, direction: Direction) -> Place? {
  claim if result is some(other) { are_side_by_side(place, other) }

  match direction {
    :up => Place.of(place - bed_length)
    :down => Place.of(place + bed_length)
    :left => if place % bed_length > 0 { place - 1 } else { none }
    :right => if place % bed_length < bed_length - 1 { place + 1 } else { none }
  }
}

expect name(0) == "A1" and name(7) == "B3" and name(14) == "C5"
expect Direction.all.filter_map(direction => neighbor(5, direction)) == [0, 10, 6]
expect Direction.all.filter_map(direction => neighbor(4, direction)) == [9, 3]
