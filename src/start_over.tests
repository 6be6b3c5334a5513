// The question that --start-over asks of a good save. bad_saves.tests has the other saves.
import server/scenarios { remove_file }
import ./app { App }
import ./keyboard { Game, played }
import ./player { Player, listed, on_a_machine, path_of, play, save_of, spring_day, suffer }
import ./save

// A game that has a step, a guess and a win to lose, under the question about starting over.
fn asked_to_start_over() -> Game {
  var game =
    Game.new(App { ..played(7, "dg3ne1\rn").app, is_won: true, start_over_question: :unseen })
  expect game.press("").contains("Start garden 7 over? It's at Spring 4, year 1.")
  game
}

test "y leaves nothing of the old game" {
  var game = asked_to_start_over()
  expect game.press("y").contains("The plot is yours")
  expect save.encode(game.app, 0) == save.encode(App.new(7), 0)
}

test "any other key only closes the question about starting over" {
  var game = asked_to_start_over()
  var unasked = Game.new(App { ..game.app, start_over_question: :closed })
  key = each("q", " ", "w", "u", "d", "g", "n", "?", "Y", "\r", "\x1b[A", "\x19", "\x1b[Z")
  expect game.press("{key}y") == unasked.press("") and not game.has_quit()
  expect save.encode(game.app, 0) == save.encode(unasked.app, 0)
}

test "the question about starting over waits behind a small terminal and the one about leaving" {
  var game = asked_to_start_over()
  expect game.press("y \x19", (40, 10)).contains("The garden needs")
  expect game.press("y").contains("Start garden 7 over?")
  expect game.press("q", (40, 10)).contains("Leave the garden?")
  expect game.press("").contains("Leave the garden?")
  expect game.press(" y").contains("Start garden 7 over?")
  expect game.press("y").contains("The plot is yours")
}

const start_over_question = "Start garden 7 over? It's at Summer 13, year 1."

test "--start-over asks before it replaces a good save" with scenarios {
  on_a_machine(() => {
    play(7, 40)
    first = Player.new("--garden 7 --start-over")
    question = first.screen()
    first.process.type_text("\x03")
    expect first.exit_code() == 130 and listed() == ["7  Summer 13, year 1  established 0/8"]
    expect question.contains(start_over_question)
    expect question.lines()[23].trim() == "y start over  any other key keep it"

    second = Player.new("--garden 7 --start-over")
    expect second.press(" ").contains("The Drizzle Machine   Summer 13, year 1")
    second.leave()

    third = Player.new("--garden 7 --start-over")
    expect third.press("y").contains("The plot is yours")
    expect listed() == ["7  Spring 1, year 1  established 0/8"]
    expect third.press("\ru").contains("There's no day to take back.")
  })
}

test "the question outlasts Ctrl-L and Ctrl-Z, and its garden counts as saved last" with scenarios {
  on_a_machine(() => {
    play(7, 3)
    play(8, 1)
    lines: List<Text> = [
      "8  Spring 2, year 1  established 0/8",
      "7  Spring 4, year 1  established 0/8",
    ]
    expect listed() == lines

    game = Player.new("--garden 7 --start-over")
    question = game.screen()
    expect question.contains("Start garden 7 over? It's at Spring 4, year 1.")
    expect game.press("\x0c") == question
    expect game.press("\x1a") != question
    game.process.signal(:cont)
    expect game.press("") == question and listed() == lines.reversed()
    expect game.press("\x1b").contains("The Drizzle Machine   Spring 4, year 1")
  })
}

test "y doesn't start over on a small terminal, and a damaged save gets no question"
    with scenarios {
  on_a_machine(() => {
    play(7, 40)
    small = Player.launch("--garden 7 --start-over")
    small.process.resize(40, 10)
    expect small.press("").contains("The garden needs")
    small.process.type_text("yqy")
    expect small.exit_code() == 0 and listed() == ["7  Summer 13, year 1  established 0/8"]

    if each(true, false) { suffer(:overwritten(save_of(7)[..20])) } else { remove_file(path_of(7)) }

    expect Player.new("--garden 7 --start-over").screen().contains("The plot is yours")
  })
}

test "of the keys typed before the question appears, only Ctrl-C acts" with scenarios {
  on_a_machine(() => {
    play(7, 40)
    hasty = Player.launch("--garden 7 --start-over")
    expect hasty.press("y".repeat(5000)).contains(start_over_question)
    hasty.process.signal(:kill)

    sorry = Player.launch("--garden 7 --start-over")
    while not sorry.process.terminal_output().contains("\x1b[?1049h") { scenarios.wait(1ms) }
    expect not sorry.press("y\x03").contains(start_over_question) and sorry.exit_code() == 130
    expect listed() == ["7  Summer 13, year 1  established 0/8"]
  })
}

// None of these passes a day. Each is typed in one go, with no look at the screen between its keys.
const bursts: List<Text> = ["y", "y", "q", "Y", "\r", "xy", "", ""]

test "a saved garden is lost only to a y that's pressed with the question on the screen" (
  starts_over: Bool,
  turns: List<(u8, Bool)>,
) with scenarios {
  set_time_limit(300s)
  on_a_machine(() => {
    play(7, 2)
    arguments = if starts_over { "--garden 7 --start-over" } else { "--garden 7" }
    game = Player.launch(arguments)

    // The first turn comes before the program has drawn anything.
    var screen = "", day = 3, was_small = false
    for (choice, is_small) in turns.first_items(6) {
      keys = bursts[choice % bursts.size]
      if screen.contains("Start garden 7 over?") and keys == "y" and not is_small { day = 1 }
      if is_small != was_small {
        game.process.resize(if is_small { 40 } else { 80 }, 24)
      }

      (screen, was_small) = (game.press(keys), is_small)
      expect listed().map(line => spring_day(line)) == [day]
      if game.process.exit_code() is not none { break }
    }
  })
}

test "whatever fails, --start-over leaves the old save or the new one" with scenarios {
  set_time_limit(300s)
  on_a_machine(() => {
    play(7, 1)
    simulate(() => {
      game = Player.new("--garden 7 --start-over")
      _ = game.press("y")
      game.process.signal(:kill)
    })

    scenarios.power_loss()
    expect listed().map(line => spring_day(line)) is [1] | [2]
  })
}
