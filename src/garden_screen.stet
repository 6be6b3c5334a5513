// The main screen.
import extra/tui { Frame }
import ./app { App }
import ./calendar
import ./page
import ./patch_view
import ./plot_view
import ./schedule_view

pub fn draw(edit frame: Frame, app: App) {
  page.put_line(edit frame, 1, 0, [
    ("The Drizzle Machine   ", page.heading),
    (calendar.long_date(app.garden.today), page.plain),
  ])
  cursor_style = if app.schedule_cursor is none { page.accent } else { page.faint }
  plot_view.draw(edit frame, app.garden, app.cursor, cursor_style)
  patch_view.draw(edit frame, app.garden, app.cursor)
  schedule_view.draw(edit frame, app.garden, app.bed(), app.schedule_cursor)
  frame.put(1, page.rows - 2, app.refusal, page.alarm)
  page.put_keys(edit frame, [
    ("g", "glass ×{app.garden.spare(:glass)}"),
    ("s", "shade ×{app.garden.spare(:cloth)}"),
    ("d", "drizzle"),
    ("tab", if app.schedule_cursor is none { "plan" } else { "plot" }),
    ("space", "day"),
  ])
}
