// The pages of plain words: the letter that explains the game, the ending, and two questions.
import extra/tui { Frame }
import ./app { App, Saving }
import ./calendar
import ./garden { Garden }
import ./page
import ./species { Species }

const letter = """
  The plot is yours, and so is the machine. Only DRIZZLE works, and only on
  one bed a day. Glass makes a patch a step warmer and keeps all water off.
  Shade cloth makes it a step cooler and shady. You can use both at once.

  Eight kinds of seed are down there. Each waits for one to three spells of
  weather on its own patch, in order and with no gap. The striped ones want
  a cold wet spell, then two dry weeks. I never worked out the others, but
  a seed swells (o) after its first spell and splits (Ø) after its second,
  and it shrinks again on the first day that doesn't suit it.

  Plants rest in the cold, and eight dry days in a row kill them. See every
  kind through to seed, and the three rare ones in two different years. The
  work is done when, after that, all eight are alive as seeds or plants.
  """

const keys: List<(Text, Text)> = [
  ("arrows", "choose a patch (or h j k l)"),
  ("g s", "lay or lift glass, shade"),
  ("d", "drizzle on the next free day"),
  ("tab", "pick exact days for d"),
  ("x", "cancel this bed's drizzle"),
  ("space", "let a day pass"),
  ("w", "wait a week, or for news"),
  ("u", "take back the last space or w"),
  ("n", "open the notebook"),
  ("?", "read this again"),
  ("q", "quit"),
]

pub fn draw_letter(edit frame: Frame, garden: Garden) {
  page.put_line(edit frame, 3, 1, [
    ("The Drizzle Machine", page.heading),
    ("   from the last keeper of garden {garden.number}", page.faint),
  ])
  for down, line in letter.lines() { frame.put(3, 3 + down, line, page.plain) }
  for index, (key, action) in keys {
    (column, row) = if index < 5 { (3, 17 + index) } else { (43, 17 + index - 5) }
    frame.put(column, row, key, page.accent)
    frame.put(column + 7, row, action, page.faint)
  }

  page.put_keys(edit frame, [("enter", "go to the garden")])
}

pub fn draw_ending(edit frame: Frame, garden: Garden) {
  for index, kind in Species.all {
    column = 8 + 9 * index
    head = 6 + index % 3
    flower = page.flower(kind)
    frame.put(column - 1, head, "{flower.glyph} {flower.glyph}", page.ink(flower.color))
    page.put_mark(edit frame, column, head - 1, flower)
    frame.put(column - 1, head + 1, "\\│/", page.ink(77))
    for row in (head + 2)..12 { frame.put(column, row, "│", page.ink(77)) }
  }

  frame.put(3, 12, "▀".repeat(page.columns - 6), page.ink(94))
  put_centered(edit frame, 14, "The garden is awake.", page.heading)
  put_centered(edit frame, 16, "All eight flowers are seeding themselves again.", page.plain)
  put_centered(
    edit frame,
    17,
    "It took {garden.today} days, until {calendar.long_date(garden.today)}.",
    page.plain,
  )
  page.put_keys(edit frame, [("enter", "keep gardening"), ("q", "quit")])
}

pub fn draw_start_over(edit frame: Frame, garden: Garden) {
  question = "Start garden {garden.number} over? It's at {calendar.long_date(garden.today)}."
  put_centered(edit frame, 10, question, page.heading)
  page.put_keys(edit frame, [("y", "start over"), ("any other key", "keep it")])
}

pub table whether_saved(saving: Saving) -> Str {
  :done => "It's saved."
  else  => "It isn't saved."
}

pub fn draw_farewell(edit frame: Frame, app: App) {
  put_centered(edit frame, 10, "Leave the garden? {whether_saved(app.saving)}", page.heading)
  style = if app.saving is :done { page.faint } else { page.plain }
  text = about_the_save(app.saving, app.garden.number)
  for down, line in tui.wrap([tui.Run { text, style }], page.columns - 6).first_items(10) {
    put_centered(edit frame, 12 + down, line.map(run => run.text).join("").trim_end(), style)
  }

  page.put_keys(edit frame, [("y", "leave"), ("any other key", "stay")])
}

fn about_the_save(saving: Saving, number: Int) -> Text {
  match saving {
    :due => ""
    :done => "--garden {number} opens it again."
    :displaced => """
      {number}.garden isn't the save that this game left.
      Stay, move that file away, and press q again to save.
      """
    :failed(reason) => reason
  }
}

fn put_centered(edit frame: Frame, row: Int, text: Str, style: tui.Style) {
  frame.put((page.columns - tui.display_width(text)) / 2, row, text, style)
}
