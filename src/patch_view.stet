// The panel beside the plot, about the patch under the cursor.
import extra/tui { Frame, Style }
import ./garden { Garden }
import ./page
import ./plot { Place }
import ./plot_view
import ./species { Species }
import ./spot { Plant }
import ./trigger { Stir }
import ./weather { Covers }
import ./words

const left = 50
const top = 1
const recent_days = 21

pub fn draw(edit frame: Frame, garden: Garden, place: Place) {
  patch = garden.patches[place]
  page.put_line(edit frame, left, top, [
    ("Patch {plot.name(place)}", page.accent),
    (covers_text(patch.covers), page.plain),
  ])
  page.put_line(edit frame, left, top + 1, [
    ("today   ", page.faint),
    (words.day(garden.outlook(place)), page.plain),
  ])

  for down, label in ["warmth", "water", "light"] {
    frame.put(left, top + 2 + down, label, page.faint)
  }

  for across, day in patch.diary.last_items(recent_days) {
    for down, mark in page.day_marks(day) {
      page.put_mark(edit frame, left + 8 + across, top + 2 + down, mark)
    }
  }

  // A gap is left above the list, unless all of the species are here.
  present = Species.all.filter(kind => patch.spot(kind).life is not :empty)
  first_row = if present.size < Species.all.size { top + 6 } else { top + 5 }
  for down, kind in present {
    draw_occupant(edit frame, first_row + down, garden, place, kind)
  }
}

table covers_text(covers: Covers) -> Str {
  Covers { has_glass: true, has_cloth: true } => ", glass and cloth"
  Covers { has_glass: true, .. }              => ", under glass"
  Covers { has_cloth: true, .. }              => ", under cloth"
  else                                        => ", open to the sky"
}

fn draw_occupant(edit frame: Frame, row: Int, garden: Garden, place: Place, kind: Species) {
  flower = page.flower(kind)
  frame.put(left + 2, row, words.name(garden, kind), page.plain)
  if garden.patches[place].spot(kind).life is :plant(plant) {
    glyph = if plant.is_in_bloom() { "{flower.glyph}" } else { copy plot_view.stem_glyph(plant) }
    frame.put(left, row, glyph, page.ink(flower.color))
    frame.put(
      left + 16,
      row,
      plant_text(plant),
      if plant.is_thirsty() { page.alarm } else { page.plain },
    )
  } else {
    stir = garden.stir(place, kind)
    frame.put(left, row, plot_view.seed_glyph(stir), page.ink(flower.color))
    frame.put(left + 16, row, seed_text(stir), if stir is none { page.faint } else { page.accent })
  }
}

table seed_text(stir: Stir?) -> Str {
  none     => "asleep"
  :swelled => "swollen"
  :split   => "split"
}

fn plant_text(plant: Plant) -> Text {
  if plant.is_thirsty() { return "wilts in {plant.days_of_water()}d" }
  if plant.is_in_bloom() { return "seeds in {spot.days_to_reseed - plant.growth}d" }
  "blooms in {spot.days_to_bloom - plant.growth}d"
}
