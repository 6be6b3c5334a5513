// The main screen.
import extra/tui { Frame }
import ./app { App }
import ./calendar
import ./garden { Garden }
import ./headlines { Headline, headline_count }
import ./page
import ./patch_view
import ./plot_view
import ./schedule_view
import ./species { Species }

const headlines_top = page.rows - 1 - headline_count

pub fn draw(edit frame: Frame, app: App) {
  if app.saving is :failed(_) {
    frame.put(1, 0, "NOT SAVED", page.alarm)
  } else {
    frame.put(1, 0, "The Drizzle Machine", page.heading)
  }

  frame.put(23, 0, calendar.long_date(app.garden.today), page.plain)
  cursor_style = if app.schedule_cursor is none { page.accent } else { page.faint }
  plot_view.draw(edit frame, app.garden, app.cursor, cursor_style)
  patch_view.draw(edit frame, app.garden, app.cursor)
  schedule_view.draw(edit frame, app.garden, app.bed(), app.schedule_cursor)
  draw_tally(edit frame, app.garden)
  draw_headlines(edit frame, app)
  if app.left_out > 0 { draw_left_out(edit frame, app) }
  page.put_keys(edit frame, [
    ("g", "glass×{app.garden.spare(:glass)}"),
    ("s", "shade×{app.garden.spare(:cloth)}"),
    ("d", "drizzle"),
    ("tab", if app.schedule_cursor is none { "plan" } else { "plot" }),
    ("space", "day"),
    ("w", "week"),
    ("n", "notes"),
    ("?", "help"),
  ])
}

fn draw_tally(edit frame: Frame, garden: Garden) {
  established = Species.all.filter(kind => garden.is_established(kind))
  frame.put(47, 0, "established {established.size}/{Species.all.size}", page.faint)
  for index, kind in Species.all {
    mark = tally_mark(kind, established.has(kind), garden.is_lost(kind))
    page.put_mark(edit frame, 64 + 2 * index, 0, mark)
  }
}

table tally_mark(kind: Species, is_established: Bool, is_lost: Bool) -> page.Mark {
  _ | false | _     => page.blank_mark
  _ | true  | false => page.flower(kind)
  _ | true  | true  => page.Mark { ..page.flower(kind), glyph: '×' }
}

fn draw_headlines(edit frame: Frame, app: App) {
  if not app.message.is_empty() {
    return frame.put(1, headlines_top + 1, app.message, page.alarm)
  }

  for down, headline in app.headlines {
    is_fresh = headline.is_important and headline.day == app.garden.today
    page.put_line(edit frame, 1, headlines_top + down, [
      (calendar.short_date(headline.day), page.faint),
      (" {headline.text}", if is_fresh { page.heading } else { page.faint }),
    ])
  }
}

// The count goes at the right of the lowest headline that leaves it room. If none does, it goes in
// the blank above the schedule's legend.
fn draw_left_out(edit frame: Frame, app: App) {
  text = "+{app.left_out} more"
  column = page.columns - text.size
  beside = app.headlines.find_last_where(headline => end_column(headline) < column)
  row = if beside is some(down) { headlines_top + down } else { schedule_view.top }
  frame.put(column, row, text, page.accent)
}

fn end_column(headline: Headline) -> Int {
  1 + "{calendar.short_date(headline.day)} {headline.text}".char_count()
}
