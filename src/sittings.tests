// Leaving a garden and coming back, and which garden opens.
import unix
import server/scenarios { read_file_bytes, run_command, write_file }
import ./app { App }
import ./gardener
import ./keyboard { Game, keys_of, played, shows }
import ./player { Player, listed, on_a_machine, path_of, play, save_of }
import ./save

test "a save is due when days pass, and when q asks" {
  (keys, columns) = each((" ", 80), ("w", 80), ("q", 80), ("?q", 80), ("q", 79))
  var game = Game.new(App { ..played(1).app, saving: :done })
  expect not game.press("gdnq").is_blank() and game.app.saving is :done
  expect not game.press(keys, (columns, 24)).is_blank() and game.app.saving is :due
}

test "a garden comes back as it was left at Ctrl-C" with scenarios {
  on_a_machine(() => {
    first = Player.new("--garden 7")
    before = first.press("\r{"d".repeat(14)}gls     ")
    _ = first.press("n3e11\x03")
    expect first.exit_code() == 130

    second = Player.new("")
    screen = second.screen()
    expect screen == before and screen.contains("Spring 6, year 1")
    expect screen.contains("Patch B4, under cloth") and screen.contains("glass×2")
    expect screen.contains("drizzle B{" ≈".repeat(9)} ·")
    expect screen.lines()[20..23].join("").trim().ends_with("Striped seed swelled in B1 and B5.")
    page = second.press("n")
    expect shows(page, ["Striped seed", "[swelled 3]", "first 1 day mild"])
    expect second.press("nq").contains("--garden 7 opens it again.")
    _ = second.press(" ")
    second.leave()
  })
}

test "a kill loses no day that was shown" with scenarios {
  on_a_machine(() => {
    first = Player.new("--garden 154")
    before = first.press("\r{" ".repeat(11)}")
    first.process.signal(:kill)
    expect before.contains("Spring 12, year 1") and before.contains("+1 more")
    expect Player.new("--garden 154").screen() == before
  })
}

test "a signal or the question keeps what was done that morning" with scenarios {
  on_a_machine(() => {
    (keys, signal) = each(("", unix.SignalKind.term), ("", :hup), ("q", :kill))
    first = Player.new("--garden 7")
    before = first.press("\r gkd")
    _ = first.press(keys)
    first.process.signal(signal)
    expect first.exit_code() is not none and Player.new("--garden 7").screen() == before
  })
}

test "a run with no terminal saves nothing" with scenarios {
  on_a_machine(() => {
    expect run_command("--garden 7").exit_code == 1 and read_file_bytes(path_of(7)) is none
    play(7, 3)
    kept = save_of(7)
    expect run_command("--garden 7 --start-over").exit_code == 1 and save_of(7) == kept
  })
}

test "a step that's taken back is saved at once" with scenarios {
  on_a_machine(() => {
    game = Player.new("--garden 2")
    third = game.press("\r{" ".repeat(30)}")
    expect third.contains("Summer 3, year 1") and third.contains("established 1/8")
    second = game.press("u")
    expect second.contains("Summer 2, year 1") and second.contains("established 0/8")
    expect listed() == ["2  Summer 2, year 1  established 0/8"]
    expect game.press(" ") == third
    expect third.contains("Puddlewort seed fell on A2 A3 A4 B2 C4.")
    expect third.contains("Puddlewort is established!")
    game.leave()
  })
}

test "a step can be taken back in a later sitting, but only once" with scenarios {
  on_a_machine(() => {
    first = Player.new("--garden 7")
    before = first.press("\r{"d".repeat(14)}wg")
    after = first.press("w")
    _ = first.press("xs")
    first.leave()

    second = Player.new("--garden 7")
    expect second.press("u") == before
    second.process.signal(:kill)

    third = Player.new("--garden 7")
    expect third.screen() == before and third.press("u").contains("There's no day to take back.")
    expect third.press("w") == after
  })
}

test "the same keys play the same game, in one sitting or many" (
  number: Int,
  days: u8,
  sittings: List<List<u8>>,
) {
  set_time_limit(120s)
  start = App { garden: gardener.tended(number, Int(days)), screen: :garden }
  var once = Game.new(start), often = Game.new(start)
  for choices in sittings.first_items(4) {
    for key in keys_of(choices.first_items(20)) { expect often.press(key) == once.press(key) }
    often.app = save.decode(save.encode(often.app, 0), number) else panic("it was refused")

    // The player who stays only goes back to the plot.
    (once.app.screen, once.app.leave_question, once.app.pencil) = (:garden, :closed, none)
    (once.app.schedule_cursor, once.app.message) = (none, "")
    for key in ["", "n", "n"] { expect often.press(key) == once.press(key) }
    expect often.app.garden.patches == once.app.garden.patches
      and often.app.guesses == once.app.guesses
  }
}

test "the garden that was saved last is listed first, and opens with no option" with scenarios {
  on_a_machine(() => {
    expect listed() == []
    play(2, 96)
    play(154, 11)
    for name in ["07.garden", "kew.garden", "3.garden.bak"] {
      write_file("state/drizzle/{name}", "")
    }

    lines: List<Text> = [
      "154  Spring 12, year 1  established 0/8",
      "2  Winter 13, year 1  established 1/8",
    ]
    expect listed() == lines
    kept = save_of(154)

    Player.new("--garden 2").leave()
    expect listed() == lines.reversed()
    last = Player.new("")
    expect last.screen().contains("Winter 13, year 1")
    last.leave()

    third = Player.new("--new")
    expect third.screen().contains("The plot is yours")
    third.leave()
    expect listed().size == 3 and listed()[1..] == lines.reversed()

    again = Player.new("--garden 2 --start-over")
    expect again.press("y").contains("The plot is yours")
    expect again.press("\r").contains("Spring 1, year 1")
    again.leave()
    expect save_of(154) == kept
  })
}

test "gardens 7 and -7 each have their own save and lock" with scenarios {
  on_a_machine(() => {
    play(7, 3)
    negative = Player.new("--garden -7")
    expect negative.screen().contains("from the last keeper of garden -7")
    _ = negative.press("\r     ")
    positive = Player.new("--garden 7")
    expect positive.screen().contains("Spring 4, year 1")
    positive.leave()
    negative.leave()

    expect [7, -7].all(number => read_file_bytes(path_of(number)) is not none)
    expect listed()
      == ["-7  Spring 6, year 1  established 0/8", "7  Spring 4, year 1  established 0/8"]
  })
}

test "other mixes of the options are usage errors, and save nothing" with scenarios {
  on_a_machine(() => {
    arguments = each(
      "--start-over",
      "--new --garden 7",
      "--list --new",
      "--list --garden 7",
      "--new --start-over",
      "--list --start-over",
    )
    expect run_command(arguments, has_terminal: true).exit_code == 2 and listed() == []
  })
}
