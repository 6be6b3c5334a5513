// The pages of plain words: the letter that explains the game, and the ending.
import extra/tui { Frame }
import ./calendar
import ./garden { Garden }
import ./page
import ./species { Species }

const letter = """
  The plot is yours, and so is the machine. Only DRIZZLE works, and only on
  one bed a day. Glass makes a patch a step warmer and keeps all water off.
  Shade cloth makes it a step cooler and shady. You can use both at once.

  Eight kinds of seed are down there. Each waits for one to three spells of
  weather on its own patch, in order and with no gap. The striped ones want
  a cold wet spell, then two dry weeks. I never worked out the others, but
  a seed swells (o) after its first spell and splits (Ø) after its second,
  and it shrinks again on the first day that doesn't suit it.

  Plants rest in the cold, and eight dry days in a row kill them. See every
  kind through to seed, and the three rare ones in two different years. The
  work is done when, after that, all eight are alive as seeds or plants.
  """

const keys: List<(Text, Text)> = [
  ("arrows", "choose a patch (or h j k l)"),
  ("g s", "lay or lift glass, shade"),
  ("d", "drizzle on the next free day"),
  ("tab", "pick exact days for d"),
  ("x", "cancel this bed's drizzle"),
  ("space", "let a day pass"),
  ("w", "wait a week, or for news"),
  ("u", "take back the last space or w"),
  ("n", "open the notebook"),
  ("?", "read this again"),
  ("q", "quit"),
]

pub fn draw_letter(edit frame: Frame, garden: Garden) {
  page.put_line(edit frame, 3, 1, [
    ("The Drizzle Machine", page.heading),
    ("   from the last keeper of garden {garden.number}", page.faint),
  ])
  page.put_lines(edit frame, 3, 3, letter)
  for index, (key, action) in keys {
    (column, row) = if index < 5 { (3, 17 + index) } else { (43, 17 + index - 5) }
    frame.put(column, row, key, page.accent)
    frame.put(column + 7, row, action, page.faint)
  }

  page.put_keys(edit frame, [("enter", "go to the garden")])
}

pub fn draw_ending(edit frame: Frame, garden: Garden) {
  for index, kind in Species.all {
    column = 8 + 9 * index
    head = 6 + index % 3
    flower = page.flower(kind)
    frame.put(column - 1, head, "{flower.glyph} {flower.glyph}", page.ink(flower.color))
    page.put_mark(edit frame, column, head - 1, flower)
    frame.put(column - 1, head + 1, "\\│/", page.ink(77))
    for row in (head + 2)..12 { frame.put(column, row, "│", page.ink(77)) }
  }

  frame.put(3, 12, "▀".repeat(page.columns - 6), page.ink(94))
  page.put_centered(edit frame, 14, "The garden is awake.", page.heading)
  page.put_centered(edit frame, 16, "All eight flowers are seeding themselves again.", page.plain)
  page.put_centered(
    edit frame,
    17,
    "It took {garden.today} days, until {calendar.long_date(garden.today)}.",
    page.plain,
  )
  page.put_keys(edit frame, [("enter", "keep gardening"), ("q", "quit")])
}
