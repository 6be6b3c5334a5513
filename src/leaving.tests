// The question about leaving, and what it says of the save.
import io
import server/scenarios { remove_file }
import ./app { App }
import ./keyboard { Game, keys_of, played, savings, shows }
import ./player { Mishap, Player, beneath_question, listed, on_a_machine, path_of, save_of, suffer }

test "q asks first, and any key but y goes back to the garden" {
  expect played(1, "q").screen().contains("Leave the garden?")
  expect played(1, "q ").screen().contains("Spring 1, year 1")
}

test "u answers the question about leaving as any other key does" {
  var game = played(7, "2")
  expect game.press("qu").contains("Spring 3, year 1")
  expect game.press("u").contains("Spring 2, year 1")
}

// The question needs 17 columns.
test "only a y to the question on the screen quits" (columns: u8, rows: u8, choices: List<u8>) {
  set_time_limit(120s)
  size = (17 + Int(columns) % 100, 3 + Int(rows) % 40)
  var game = Game.new(App.new(1)), is_asking = false
  for key in keys_of(choices.first_items(30), among: "qqqy\rne?") {
    screen = game.press(key, size)
    expect game.has_quit() == (is_asking and key == "y")
    if game.has_quit() { return }
    is_asking = shows(screen, ["Leave the garden?", "It isn't saved."])
  }
}

test "the question says that the garden is saved only after a save that worked" {
  saving = each(savings)
  size = each((80, 24), (17, 3))
  var game = Game.new(App { ..played(1).app, leave_question: :asked_at_full_size, saving })
  screen = game.press("", size)
  expect screen.contains("It's saved.") == (saving is :done)
  expect screen.contains("It isn't saved.") == (saving is not :done)
  expect screen.contains("--garden 1 opens it again.") == (saving is :done and size.0 == 80)
  expect screen.contains("1.garden isn't") == (saving is :failed(:displaced(_)) and size.0 == 80)
  expect screen.contains("the disk is full") == (saving is :failed(:disk(_)) and size.0 == 80)
}

const rescue: List<Text> = [
  "7.garden isn't the save that this game left.",
  "Stay, move that file away, and press q again to save.",
]

test "the question says how to rescue a garden whose save was damaged or replaced" with scenarios {
  on_a_machine(() => {
    game = Player.new("--garden 7")
    _ = game.press("\r   ")
    if each(true, false) {
      suffer(:overwritten(save_of(7)[..20]))
    } else {
      remove_file("state/drizzle/7.lock")
      Player.new("--garden 7").leave()
    }

    other = save_of(7)
    question = game.press("   q")
    expect question.contains("Leave the garden? It isn't saved.")
    expect beneath_question(question) == rescue and save_of(7) == other

    _ = game.press("\r")
    remove_file(path_of(7))
    expect beneath_question(game.press("q")) == ["--garden 7 opens it again."]
    expect game.screen().contains("Leave the garden? It's saved.")
    game.process.type_text("y")
    expect game.exit_code() == 0 and listed() == ["7  Spring 7, year 1  established 0/8"]
  })
}

test "whatever stops a save, the player is told while they can still stay" (mishap: Mishap)
    with scenarios {
  set_time_limit(300s)
  on_a_machine(() => {
    game = Player.new("--garden 7")
    _ = game.press("\r ")
    suffer(mishap)
    told = beneath_question(game.press(" q"))
    if mishap is :overwritten(_) | :forbidden | :linked | :made_a_folder {
      expect told == rescue
      _ = game.press("\r")
      scenarios.main_host().run_function(() => io.rename("state/drizzle/7.garden", "state/away"))
      game.leave()
      expect listed() == ["7  Spring 3, year 1  established 0/8"]
    } else {
      game.process.type_text("y")
      expect game.exit_code() == 1
      expect game.process.stderr().trim() == "drizzle: garden 7 isn't saved: {told.join(" ")}"
    }
  })
}
