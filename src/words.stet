// How things are put into words, for every screen.
import ./garden { Garden }
import ./notebook { Stretch }
import ./plot { Place }
import ./species { Species }
import ./trigger { Condition }
import ./weather { Day }

pub fn name(garden: Garden, kind: Species) -> Text {
  if garden.has_sprouted(kind) { kind.title } else { "{kind.seed} seed" }
}

pub fn seed_name(garden: Garden, kind: Species) -> Text {
  "{if garden.has_sprouted(kind) { kind.title } else { kind.seed }} seed"
}

// A long list is packed or counted, so that the line it's on still fits the screen.
pub fn places(all: [Place]) -> Text {
  names = all.map(place => plot.name(place))
  match names.size {
    0..=4 => listed(names)
    5..=8 => names.join(" ")
    else => "{names.size} patches"
  }
}

expect places(plot.places[..each(0..=15)]).size <= 23
expect places([0, 6, 7, 13, 14]) == "A1 B2 B3 C4 C5" and places(plot.places[..9]) == "9 patches"

// Joins them as in "A1, A2 and B4".
pub fn listed(items: [Text]) -> Text {
  if items.size <= 1 { return items.join("") }
  "{items[..items.size - 1].join(", ")} and {items[items.size - 1]}"
}

pub fn day(had: Day) -> Text { "{had.warmth.name}, {had.water.name} and {had.light.name}" }

fn condition(wanted: Condition) -> Text {
  parts = [wanted.warmth?.name, wanted.water?.name, wanted.light?.name].filter_map(
    part => part.map(word => copy word)
  )
  if parts.is_empty() { "of anything" } else { listed(parts) }
}

pub fn run_of_days(days: Int, had: Condition) -> Text {
  "{days.with_noun("day", "days")} {condition(had)}"
}

// The strips show the rest, so this tells only of the last few stretches.
pub fn summary(stretches: [Stretch]) -> Text {
  if stretches.is_empty() { return "These have no day in common." }
  told = stretches.last_items(3)
  parts = told.map(stretch => run_of_days(stretch.days, stretch.condition))
  "All {if told.size < stretches.size { "ended with" } else { "came after" }} {parts.join(", then ")}."
}

expect summary([
  Stretch { condition: Condition { warmth: :cold, water: :wet }, days: 5 },
  Stretch { condition: Condition {}, days: 1 },
  Stretch { condition: Condition { water: :dry }, days: 14 },
]) == "All came after 5 days cold and wet, then 1 day of anything, then 14 days dry."

expect summary([]) == "These have no day in common."

expect summary([1, 2, 3, 4].map(days => Stretch {
  condition: Condition { light: :shady },
  days: Size(days),
})) == "All ended with 2 days shady, then 3 days shady, then 4 days shady."

expect listed([]) == "" and listed(["A1"]) == "A1" and listed(["A1", "A2", "B4"]) == "A1, A2 and B4"
