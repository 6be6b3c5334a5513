// The picture of the plot. A patch is four rows high: its cover, flowers, stems and soil.
import extra/tui { Frame, Style }
import ./garden { Garden }
import ./page
import ./plot { Place }
import ./species { Species, species_count }
import ./spot { Plant }
import ./weather { Covers }

const left = 3
const top = 2
const patch_rows = 4

// Each species has a column in each patch.
const patch_columns = species_count

pub fn draw(edit frame: Frame, garden: Garden, cursor: Place, cursor_style: Style) {
  for along in 0..plot.bed_length {
    frame.put(corner(along).0 + 3, top - 1, "{along + 1}", page.faint)
  }

  for bed in 0..plot.bed_count {
    frame.put(0, top + bed * patch_rows + 2, plot.bed_name(bed), page.faint)
  }

  for place in 0..plot.patch_count { draw_patch(edit frame, garden, place) }
  (column, row) = corner(cursor)
  for down, (before, after) in [("┏", "┓"), ("┃", "┃"), ("┃", "┃"), ("┗", "┛")] {
    frame.put(column - 1, row + down, before, cursor_style)
    frame.put(column + patch_columns, row + down, after, cursor_style)
  }
}

fn corner(place: Place) -> (Int, Int) {
  (left + place % plot.bed_length * (patch_columns + 1), top + plot.bed_of(place) * patch_rows)
}

// Returns the three rows above the soil, their color and their background.
table above_soil(covers: Covers, is_wet: Bool) -> ([Str; 3], u8, u8) {
  Covers { has_glass: true, has_cloth: true } | _ => (["╭▒▒▒▒▒▒╮", "        ", "        "], 123, 17)
  Covers { has_glass: true, .. } | _              => (["╭──────╮", "        ", "        "], 123, 23)
  Covers { has_cloth: true, .. } | true           => (["▒▒▒▒▒▒▒▒", " '   '  ", "   '   '"], 103, 232)
  Covers { has_cloth: true, .. } | _              => (["▒▒▒▒▒▒▒▒", "        ", "        "], 103, 232)
  _                              | true           => (["'  '  ' ", " '   '  ", "   '   '"], 68, 234)
  _                              | _              => (["        ", "        ", "        "], 234, 234)
}

fn draw_patch(edit frame: Frame, garden: Garden, place: Place) {
  (column, row) = corner(place)
  patch = garden.patches[place]
  is_wet = garden.outlook(place).water is :wet
  (lines, color, air) = above_soil(patch.covers, is_wet)
  for down, line in lines { frame.put(column, row + down, line, on(air, color)) }

  soil: u8 = if is_wet { 58 } else { 94 }
  frame.put(column, row + 3, "_".repeat(patch_columns), on(soil, soil))
  for index, kind in Species.all {
    // The columns are shuffled from patch to patch, so that flowers don't stand in lines.
    at = column + (index * 3 + place * 5) % patch_columns
    flower = page.flower(kind)
    match patch.spot(kind).life {
      :empty => {}
      :seed(_) => {
        glyph = seed_glyph(garden.spells_done(place, kind))
        frame.put(at, row + 3, glyph, on(soil, flower.color))
      }
      :plant(plant) => {
        stem = on(air, if plant.is_thirsty() { 179 } else { 77 })
        frame.put(at, row + 2, stem_glyph(plant), stem)
        if plant.is_in_bloom() {
          frame.put(at, row + 1, "{flower.glyph}", on(air, flower.color))
        }
      }
    }
  }
}

fn on(background: u8, color: u8) -> Style {
  Style { color: :numbered(color), background: :numbered(background) }
}

pub table seed_glyph(spells_done: Size) -> Str {
  0    => "•"
  1    => "o"
  else => "Ø"
}

pub fn stem_glyph(plant: Plant) -> Str {
  if plant.is_thirsty() {
    "ʃ"
  } else if plant.is_in_bloom() {
    "│"
  } else if plant.growth < 4 {
    "v"
  } else {
    "Y"
  }
}
