// How things are put into words, for every screen.
import ./garden { Garden }
import ./plot { Place }
import ./species { Species }
import ./weather { Day }

pub fn name(garden: Garden, kind: Species) -> Text {
  if garden.has_sprouted(kind) { kind.title } else { "{kind.seed} seed" }
}

pub fn seed_name(garden: Garden, kind: Species) -> Text {
  "{if garden.has_sprouted(kind) { kind.title } else { kind.seed }} seed"
}

// More than a line's worth are just counted.
pub fn places(all: [Place]) -> Text {
  if all.size > 7 { "{all.size} patches" } else { listed(all.map(place => plot.name(place))) }
}

// Joins them as in "A1, A2 and B4".
pub fn listed(items: [Text]) -> Text {
  if items.size <= 1 { return items.join("") }
  "{items[..items.size - 1].join(", ")} and {items[items.size - 1]}"
}

pub fn day(had: Day) -> Text { "{had.warmth.name}, {had.water.name} and {had.light.name}" }

expect listed([]) == "" and listed(["A1"]) == "A1" and listed(["A1", "A2", "B4"]) == "A1, A2 and B4"
