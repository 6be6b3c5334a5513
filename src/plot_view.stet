// The picture of the plot. A patch is four rows high: its cover, flowers, stems and soil.
import extra/tui { Color, Frame, Style }
import ./garden { Garden }
import ./page
import ./plot { Place }
import ./species { Species, species_count }
import ./spot { Plant }
import ./trigger { Stir }
import ./weather { Covers, Warmth, Water }

const left = 3
const top = 2
const patch_rows = 4

// Each species has a column in each patch.
const patch_columns = species_count

pub fn draw(edit frame: Frame, garden: Garden, cursor: Place, cursor_style: Style) {
  for along in 0..plot.bed_length {
    frame.put(corner(along).0 + 3, top - 1, "{along + 1}", page.faint)
  }

  for bed in 0..plot.bed_count {
    frame.put(0, top + bed * patch_rows + 2, plot.bed_name(bed), page.faint)
  }

  for place in 0..plot.patch_count { draw_patch(edit frame, garden, place) }
  (column, row) = corner(cursor)
  for down, (before, after) in [("┏", "┓"), ("┃", "┃"), ("┃", "┃"), ("┗", "┛")] {
    frame.put(column - 1, row + down, before, cursor_style)
    frame.put(column + patch_columns, row + down, after, cursor_style)
  }
}

fn corner(place: Place) -> (Int, Int) {
  (left + place % plot.bed_length * (patch_columns + 1), top + plot.bed_of(place) * patch_rows)
}

const dry_soil: Color = :rgb(125, 90, 48)
const wet_soil: Color = :rgb(72, 50, 34)

// Returns the cover's picture and color, and the color of the air below it.
table roof(covers: Covers) -> (Str, u8, Color) {
  Covers { has_glass: true, has_cloth: true } => ("╭▒▒▒▒▒▒╮", 123, :rgb(10, 44, 52))
  Covers { has_glass: true, .. }              => ("╭──────╮", 123, :rgb(20, 76, 84))
  Covers { has_cloth: true, .. }              => ("▒▒▒▒▒▒▒▒", 103, :numbered(232))
  else                                        => ("", 0, page.paper)
}

// Returns three rows of rain, frost or haze, and their color.
table sky(water: Water, warmth: Warmth) -> ([Str; 3], u8) {
  :wet | :cold => (["'  *  ' ", " '   '  ", "*  '   '"], 110)
  :wet | _     => (["'  '  ' ", " '   '  ", "   '   '"], 68)
  :dry | :cold => (["  .    .", ".    .  ", "   .    "], 110)
  :dry | :hot  => (["        ", " ~    ~ ", "   ~    "], 131)
  :dry | :mild => (["        ", "        ", "        "], 0)
}

fn draw_patch(edit frame: Frame, garden: Garden, place: Place) {
  (column, row) = corner(place)
  patch = garden.patches[place]
  today = garden.outlook(place)
  (cover, cover_color, air) = roof(patch.covers)
  (lines, sky_color) = sky(today.water, today.warmth)
  for down, line in lines { frame.put(column, row + down, line, on(air, sky_color)) }
  frame.put(column, row, cover, on(air, cover_color))

  // The soil is drawn with a glyph as well, for a terminal that shows no colors.
  soil = if today.water is :wet { wet_soil } else { dry_soil }
  frame.put(column, row + 3, "_".repeat(patch_columns), Style { color: soil, background: soil })

  // Leaves go first, so that they can't hide another plant's stem.
  for kind in Species.all {
    if patch.spot(kind).life is :plant(plant) and plant.is_in_bloom() {
      across = offset(place, kind)
      if across > 0 {
        frame.put(column + across - 1, row + 2, "\\", stem_style(plant, air))
      }

      if across < patch_columns - 1 {
        frame.put(column + across + 1, row + 2, "/", stem_style(plant, air))
      }
    }
  }

  for kind in Species.all {
    at = column + offset(place, kind)
    flower = page.flower(kind)
    match patch.spot(kind).life {
      :empty => {}
      :seed(_) =>
        frame.put(at, row + 3, seed_glyph(garden.stir(place, kind)), on(soil, flower.color))
      :plant(plant) => {
        frame.put(at, row + 2, stem_glyph(plant), stem_style(plant, air))
        if plant.is_in_bloom() {
          frame.put(at, row + 1, "{flower.glyph}", on(air, flower.color))
        }
      }
    }
  }
}

// The columns are shuffled from patch to patch, so that flowers don't stand in lines.
fn offset(place: Place, kind: Species) -> Int { (Int(kind) * 3 + place * 5) % patch_columns }

fn stem_style(plant: Plant, air: Color) -> Style {
  on(air, if plant.is_thirsty() { 179 } else { 77 })
}

fn on(background: Color, color: u8) -> Style { Style { color: :numbered(color), background } }

pub table seed_glyph(stir: Stir?) -> Str {
  none     => "•"
  :swelled => "o"
  :split   => "Ø"
}

pub fn stem_glyph(plant: Plant) -> Str {
  if plant.is_thirsty() {
    "ʃ"
  } else if plant.is_in_bloom() {
    "│"
  } else if plant.growth < 4 {
    "v"
  } else {
    "Y"
  }
}
