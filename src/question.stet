// The questions about leaving and about starting over: which is in front, and what an answer does.
// question_screen.stet draws them.
//
// Starting over loses a garden, so a key answers that question only once the player has seen it.
// `take_typed_ahead` drops what was typed before the first frame, `watch_start_over` notes when the
// question reaches the terminal, and until then `answer_start_over` does nothing.
import tasks
import extra/term_ui as ui
import ./app { App }
import ./page

// What's drawn, and gets the keys. Each of these covers those after it.
pub type Front = leave_question | too_small | start_over_question | screen

pub fn front(app: App, size: (Int, Int)) -> Front {
  if app.leave_question is not :closed { return :leave_question }
  if page.is_too_small(size) { return :too_small }
  if app.start_over_question is not :closed { return :start_over_question }
  :screen
}

// Returns true if the player leaves.
pub fn answer_leave(edit app: App, is_yes: Bool, size: (Int, Int)) -> Bool {
  if is_yes { return true }
  if app.leave_question is :asked_at_full_size and not page.is_too_small(size) {
    app.screen = :garden
  }

  app.leave_question = :closed
  false
}

pub fn answer_start_over(edit app: App, is_yes: Bool) {
  if app.start_over_question is not :seen { return }
  if is_yes { app = App.new(app.garden.number) } else { app.start_over_question = :closed }
}

// Takes the keys that are waiting, if the first frame will ask about starting over. If input has
// ended or failed, term_ui will find that too.
pub fn take_typed_ahead(app: App, size: (Int, Int)) -> List<u8> {
  if front(app, size) is not :start_over_question { return [] }

  var typed = List<u8>()
  while tasks.limit_waits(10ms, () => Stdin.read(4096)) is :ok(keys) { typed.extend(keys) }
  typed
}

// Keys that arrive together are handled with no frame between them. Even the shortest timer waits
// for a frame, so it tells when the question has reached the terminal.
pub fn watch_start_over(edit app: App, drawn_size: (Int, Int)) {
  if app.start_over_question is :closed { return }
  if front(app, drawn_size) is not :start_over_question {
    app.start_over_question = :unseen
  } else if ui.after("start over", 1us) {
    app.start_over_question = :seen
  }
}
