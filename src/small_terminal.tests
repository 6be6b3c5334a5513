// Keys on a terminal that's too small for the garden. main.tests has those that need a real main.
import ./app { App, Screen }
import ./keyboard { Game, keys_of, shows }

test "keys do nothing behind the message that the terminal is too small" {
  var game = Game.new(App.new(1))
  before = game.press("\r")
  expect game.press("  gdwln", (79, 24)).contains("The garden needs")
  expect game.press("") == before
  expect shows(before, ["Spring 1, year 1", "Patch B3", "glass×3"])
  expect game.app.garden.schedule.beds.all(bed => bed is none)
}

test "q asks its question on a terminal that's too small for the garden" {
  var game = Game.new(App.new(1))
  expect game.press("q", (79, 24)).contains("Leave the garden?")
}

test "on a small terminal one q asks, and a player who stays is still writing their guess" {
  var game = Game.new(App.new(1))
  before = game.press("\rne")
  expect before.contains(">first")
  expect game.press("q", (80, 23)).contains("Leave the garden?")
  expect game.press(" ", (80, 23)).contains("The garden needs")
  expect game.press("") == before and game.app.garden.today == 0
  _ = game.press("qy", (80, 23))
  expect game.has_quit()
}

test "on a small terminal, keys only ask and answer the question, whatever was open" (
  start: Screen,
  earlier: List<u8>,
  unseen: List<u8>,
  columns: u8,
  rows: u8,
) {
  set_time_limit(120s)
  small = if rows < 24 { (Int(columns), Int(rows)) } else { (Int(columns) % 80, Int(rows)) }
  var game = Game.new(App { ..App.new(1), screen: start, message: "No." })
  var before = game.press(keys_of(earlier.first_items(20)).join(""))
  if before.contains("Leave the garden?") { before = game.press(" ") }

  was = copy game.app
  var is_asking = false
  for key in keys_of(unseen.first_items(20)) + [" "] {
    screen = game.press(key, small)
    is_asking = key == "q" and not is_asking
    if small.0 >= 17 and small.1 >= 1 { expect screen.contains("Leave the garden?") == is_asking }
  }

  expect game.press("") == before
  now = game.app
  expect now.garden.patches == was.garden.patches and now.garden.schedule == was.garden.schedule
  expect (now.cursor, now.bookmark, now.guesses) == (was.cursor, was.bookmark, was.guesses)
}

test "staying closes a page only if the question was both asked and answered at full size" {
  (asked, answered) = (each(79, 80), each(79, 80))
  open = each(Screen.letter, :ending)
  var game = Game.new(App { ..App.new(1), screen: open })
  _ = game.press("q", (asked, 24))
  expect game.press("", (answered, 24)).contains("Leave the garden?")
  expect not game.press(" ", (answered, 24)).contains("Leave the garden?")
  expect game.app.screen == if asked == 80 and answered == 80 { :garden } else { open }
}
