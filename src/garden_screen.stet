// The main screen.
import extra/tui { Frame }
import ./app { App }
import ./calendar
import ./page
import ./plot_view

pub fn draw(edit frame: Frame, app: App) {
  page.put_line(edit frame, 1, 0, [
    ("The Drizzle Machine   ", page.heading),
    (calendar.long_date(app.garden.today), page.plain),
  ])
  plot_view.draw(edit frame, app.garden, app.cursor, page.accent)
  frame.put(1, page.rows - 2, app.refusal, page.alarm)
  page.put_keys(edit frame, [
    ("g", "glass ×{app.garden.spare(:glass)}"),
    ("s", "shade ×{app.garden.spare(:cloth)}"),
    ("space", "day"),
  ])
}
