// Reads a screen back as a player would. The marks are written out here, so that a slip in the
// game's own tables shows.
import extra/tui { Frame }
import ./weather { Day, Light, Warmth, Water }

pub type Sheet { pub readonly text: Text, rows: List<List<Char>> }

pub fn Sheet.drawn_by(draw: fn(edit Frame)) -> Sheet {
  var frame = Frame.new((80, 24))
  draw(edit frame)
  text = frame.text()
  Sheet { text, rows: text.lines().map(line => line.char_list()) }
}

// Returns `width` cells, without the blanks at their end.
pub fn Sheet.at(self, column: Size, row: Size, width: Size = 80) -> Text {
  var cells = ""
  if @rows.get(row) is some(line) {
    for cell in line[min(column, line.size)..].first_items(width) { cells.push_char(cell) }
  }

  cells.trim_end()
}

pub table warmth_glyph(warmth: Warmth?) -> Str {
  :cold => "c"
  :mild => "m"
  :hot  => "H"
  none  => "·"
}

pub table water_glyph(water: Water?) -> Str {
  :dry => "-"
  :wet => "≈"
  none => "·"
}

pub table light_glyph(light: Light?) -> Str {
  :sunny => "*"
  :shady => "▒"
  none   => "·"
}

// Returns the warmth, the water and the light of these days, each as a row of marks.
pub fn strips(days: [Day]) -> List<Text> {
  [
    days.map(day => warmth_glyph(day.warmth)).join(""),
    days.map(day => water_glyph(day.water)).join(""),
    days.map(day => light_glyph(day.light)).join(""),
  ]
}
