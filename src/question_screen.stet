// The questions about starting over and about leaving, each of which fills the screen.
import extra/tui { Frame }
import ./app { App }
import ./calendar
import ./garden { Garden }
import ./page
import ./saving { Saving }

pub fn draw_start_over(edit frame: Frame, garden: Garden) {
  question = "Start garden {garden.number} over? It's at {calendar.long_date(garden.today)}."
  page.put_centered(edit frame, 10, question, page.heading)
  page.put_keys(edit frame, [("y", "start over"), ("any other key", "keep it")])
}

pub fn draw_leave(edit frame: Frame, app: App) {
  // A player can still leave from a terminal that's too small to play on.
  if page.is_too_small((frame.columns, frame.rows)) {
    brief = "Leave the garden?\n{whether_saved(app.saving)}\nPress y to leave."
    return page.put_lines(edit frame, 0, 0, brief)
  }

  page.put_centered(edit frame, 10, "Leave the garden? {whether_saved(app.saving)}", page.heading)
  style = if app.saving is :done { page.faint } else { page.plain }
  text = about_the_save(app.saving, app.garden.number)
  for down, line in tui.wrap([tui.Run { text, style }], page.columns - 6).first_items(10) {
    page.put_centered(edit frame, 12 + down, line.map(run => run.text).join("").trim_end(), style)
  }

  page.put_keys(edit frame, [("y", "leave"), ("any other key", "stay")])
}

table whether_saved(saving: Saving) -> Str {
  :done => "It's saved."
  else  => "It isn't saved."
}

fn about_the_save(saving: Saving, number: Int) -> Text {
  match saving {
    :due => ""
    :done => "--garden {number} opens it again."
    :failed(trouble) if trouble.has_file_in_the_way() => """
      {number}.garden isn't the save that this game left.
      Stay, move that file away, and press q again to save.
      """
    :failed(trouble) => "{trouble}"
  }
}
