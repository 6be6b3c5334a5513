// What every screen draws with. Each mark has its own glyph, so nothing depends on color alone.
import extra/tui { Color, Frame, Style }
import ./species { Species }
import ./trigger { Condition }
import ./weather { Day, Light, Warmth, Water }

pub const columns = 80
pub const rows = 24

pub fn is_too_small(size: (Int, Int)) -> Bool { size.0 < columns or size.1 < rows }

pub const paper: Color = :numbered(234)

pub fn ink(color: u8) -> Style { Style { color: :numbered(color), background: paper } }

pub const plain = ink(252)
pub const faint = ink(245)
pub const heading = Style { ..ink(230), bold: true }
pub const accent = Style { ..ink(221), bold: true }
pub const alarm = Style { ..ink(209), bold: true }

pub fn clear(edit frame: Frame) {
  blank = " ".repeat(frame.columns)
  for row in 0..frame.rows { frame.put(0, row, blank, plain) }
}

// Draws the pieces one after another.
pub fn put_line(edit frame: Frame, column: Int, row: Int, pieces: [(Str, Style)]) {
  var at = column
  for (text, style) in pieces {
    frame.put(at, row, text, style)
    at += text.char_count()
  }
}

pub fn put_wrapped(edit frame: Frame, column: Int, row: Int, width: Size, text: Str, style: Style) {
  for down, line in tui.wrap([tui.Run { text, style }], width) {
    frame.put_row(column, row + down, line)
  }
}

pub fn put_centered(edit frame: Frame, row: Int, text: Str, style: Style) {
  frame.put((columns - tui.display_width(text)) / 2, row, text, style)
}

pub fn put_lines(edit frame: Frame, column: Int, row: Int, text: Str) {
  for down, line in text.lines() { frame.put(column, row + down, line, plain) }
}

// Lists keys, and what they do, along the bottom.
pub fn put_keys(edit frame: Frame, keys: [(Str, Str)]) {
  var at = 1
  for (key, action) in keys {
    put_line(edit frame, at, rows - 1, [(key, accent), (" ", plain), (action, faint)])
    at += key.char_count() + action.char_count() + 3
  }
}

pub data Mark { glyph: Char, color: u8 }

pub const blank_mark = Mark { glyph: '·', color: 241 }

pub fn put_mark(edit frame: Frame, column: Int, row: Int, mark: Mark) {
  frame.put(column, row, "{mark.glyph}", ink(mark.color))
}

pub table flower(kind: Species) -> Mark {
  :puddlewort   => Mark { glyph: '✽', color: 227 }
  :button_daisy => Mark { glyph: '❁', color: 231 }
  :thawbell     => Mark { glyph: '✾', color: 123 }
  :foxlantern   => Mark { glyph: '❃', color: 214 }
  :mistflax     => Mark { glyph: '✻', color: 111 }
  :ember_poppy  => Mark { glyph: '✿', color: 203 }
  :moon_thistle => Mark { glyph: '✺', color: 177 }
  :ghost_orchid => Mark { glyph: '❀', color: 218 }
}

pub table warmth_mark(warmth: Warmth) -> Mark {
  :cold => Mark { glyph: 'c', color: 159 }
  :mild => Mark { glyph: 'm', color: 114 }
  :hot  => Mark { glyph: 'H', color: 209 }
}

pub table water_mark(water: Water) -> Mark {
  :dry => Mark { glyph: '-', color: 180 }
  :wet => Mark { glyph: '≈', color: 75 }
}

pub table light_mark(light: Light) -> Mark {
  :sunny => Mark { glyph: '*', color: 221 }
  :shady => Mark { glyph: '▒', color: 103 }
}

pub fn day_marks(day: Day) -> [Mark; 3] {
  [warmth_mark(day.warmth), water_mark(day.water), light_mark(day.light)]
}

pub fn condition_marks(condition: Condition) -> [Mark; 3] {
  [
    condition.warmth.map(warmth => warmth_mark(warmth)) else blank_mark,
    condition.water.map(water => water_mark(water)) else blank_mark,
    condition.light.map(light => light_mark(light)) else blank_mark,
  ]
}
