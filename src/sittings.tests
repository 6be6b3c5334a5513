// These tests play the real main in a scene, where its runs share a simulated disk.
import unix
import server/scenarios { read_file_bytes, remove_file, run_command, start_command, write_file }
import ./keyboard { shows }
import ./player {
  Mishap, Player, listed, on_a_machine, path_of, play, refusal, remove_folder, save_of, spring_day,
  suffer,
}

test "a garden comes back as it was left at Ctrl-C" with scenarios {
  on_a_machine(() => {
    first = Player.new("--garden 7")
    before = first.press("\r{"d".repeat(14)}gls     ")
    _ = first.press("n3e11\x03")
    expect first.exit_code() == 130

    second = Player.new("")
    screen = second.screen()
    expect screen == before and screen.contains("Spring 6, year 1")
    expect screen.contains("Patch B4, under cloth") and screen.contains("glass×2")
    expect screen.contains("drizzle B{" ≈".repeat(9)} ·")
    expect screen.lines()[20..23].join("").trim().ends_with("Striped seed swelled in B1 and B5.")
    page = second.press("n")
    expect shows(page, ["Striped seed", "[swelled 3]", "first 1 day mild"])
    expect second.press("nq").contains("--garden 7 opens it again.")
    _ = second.press(" ")
    second.leave()
  })
}

test "a kill loses no day that was shown" with scenarios {
  on_a_machine(() => {
    first = Player.new("--garden 154")
    before = first.press("\r{" ".repeat(11)}")
    first.process.signal(:kill)
    expect before.contains("Spring 12, year 1") and before.contains("+1 more")
    expect Player.new("--garden 154").screen() == before
  })
}

test "a step that's taken back is saved at once" with scenarios {
  on_a_machine(() => {
    game = Player.new("--garden 2")
    third = game.press("\r{" ".repeat(30)}")
    expect third.contains("Summer 3, year 1") and third.contains("established 1/8")
    second = game.press("u")
    expect second.contains("Summer 2, year 1") and second.contains("established 0/8")
    expect listed() == ["2  Summer 2, year 1  established 0/8"]
    expect game.press(" ") == third
    expect third.contains("Puddlewort seed fell on A2 A3 A4 B2 C4.")
    expect third.contains("Puddlewort is established!")
    game.leave()
  })
}

test "a step can be taken back in a later sitting, but only once" with scenarios {
  on_a_machine(() => {
    first = Player.new("--garden 7")
    before = first.press("\r{"d".repeat(14)}wg")
    after = first.press("w")
    _ = first.press("xs")
    first.leave()

    second = Player.new("--garden 7")
    expect second.press("u") == before
    second.process.signal(:kill)

    third = Player.new("--garden 7")
    expect third.screen() == before and third.press("u").contains("There's no day to take back.")
    expect third.press("w") == after
  })
}

test "a signal or the question keeps what was done that morning" with scenarios {
  on_a_machine(() => {
    (keys, signal) = each(("", unix.SignalKind.term), ("", :hup), ("q", :kill))
    first = Player.new("--garden 7")
    before = first.press("\r gkd")
    _ = first.press(keys)
    first.process.signal(signal)
    expect first.exit_code() is not none and Player.new("--garden 7").screen() == before
  })
}

test "a damaged save is refused, and left as it is until --start-over" with scenarios {
  on_a_machine(() => {
    play(2, 96)
    whole = save_of(2)
    write_file(path_of(3), whole)
    expect refusal("--garden 3").contains("3.garden") and save_of(3) == whole
    remove_file(path_of(3))

    var changed = copy whole
    changed[whole.size / 2] = changed[whole.size / 2] ^ 1
    for damaged in [whole[..0], whole[..whole.size - 1], whole[..whole.size / 2], changed[..]] {
      write_file(path_of(2), damaged)
      for message in [refusal("--garden 2"), refusal("")] {
        expect message.contains("2.garden") and message.contains("--start-over")
      }

      expect listed() == ["2  damaged"] and save_of(2) == damaged
      Player.new("--garden 2 --start-over").leave()
      expect listed() == ["2  Spring 1, year 1  established 0/8"]
    }
  })
}

test "play goes on while saving fails, and says so until a save works" with scenarios {
  on_a_machine(() => {
    suffer(:folder_blocked)
    first = Player.new("--garden 7")
    expect first.press("\r").contains("NOT SAVED")
    question = first.press("q")
    expect question.contains("Leave the garden? It isn't saved.") and not question.contains("again")
    _ = first.press("y")
    expect first.exit_code() == 1 and first.process.stderr().contains("garden 7 isn't saved: ")

    second = Player.new("--garden 7")
    expect second.press("\r  ").contains("NOT SAVED")
    remove_folder()
    expect second.press(" ").contains("The Drizzle Machine   Spring 4, year 1")
    expect listed() == ["7  Spring 4, year 1  established 0/8"]
    second.leave()
  })
}

test "a save that fails at Ctrl-C or a signal is reported, and ends the same way" with scenarios {
  on_a_machine(() => {
    is_signal = each(false, true)
    for is_saving in [true, false] {
      game = Player.new("--garden 7")
      if not is_saving { suffer(:folder_blocked) }
      if is_signal { game.process.signal(:term) } else { game.process.type_text("\x03") }
      expect game.exit_code() == if is_signal { 143 } else { 130 }
      expect game.process.stderr().contains("garden 7 isn't saved: ") == not is_saving
    }
  })
}

test "another game's save that turns up during play is never replaced" with scenarios {
  on_a_machine(() => {
    play(7, each(0, 1, 2, 5))
    other = save_of(7)
    suffer(:folder_blocked)
    game = Player.new(each("--garden 7", "--garden 7 --start-over"))
    _ = game.press("\r ")
    remove_folder()
    write_file(path_of(7), other)
    expect game.press(" ").contains("NOT SAVED")
    expect game.press("q").contains("It isn't saved.")
    _ = game.press("y")
    expect game.exit_code() == 1 and save_of(7) == other
  })
}

test "a run with no terminal saves nothing" with scenarios {
  on_a_machine(() => {
    expect run_command("--garden 7").exit_code == 1 and read_file_bytes(path_of(7)) is none
    play(7, 3)
    kept = save_of(7)
    expect run_command("--garden 7 --start-over").exit_code == 1 and save_of(7) == kept
  })
}

test "a garden that's open is refused until it's left, and others aren't" with scenarios {
  on_a_machine(() => {
    first = Player.new("--garden 7")
    _ = first.press("\r  ")
    kept = save_of(7)
    arguments = each("--garden 7", "--garden 7 --start-over", "")
    expect refusal(arguments).contains("garden 7 is already open")
    expect listed() == ["7  Spring 3, year 1  established 0/8"] and save_of(7) == kept
    play(8, 1)
    first.leave()
    expect Player.new("--garden 7").screen().contains("Spring 3, year 1")
  })
}

test "of several runs that start at once, one gets the garden" with scenarios {
  on_a_machine(() => {
    runs = simulate(only: [], () => {
      started = List.filled_by(3, _ => start_command("--garden 7", has_terminal: true))
      scenarios.wait(1m)
      started
    })

    playing = runs.filter(process => process.exit_code() is none)
    expect playing.size == 1 and runs.count(run => run.stderr().contains("already open")) == 2
    Player { process: playing[0] }.leave()
  })
}

test "a folder that's removed during play is made again, with its lock" with scenarios {
  on_a_machine(() => {
    game = Player.new("--garden 7")
    remove_folder()
    expect game.press("\r ").contains("The Drizzle Machine   Spring 2")
    expect refusal("--garden 7").contains("already open")
    game.leave()
  })
}

test "a game that has lost its lock leaves the next one's play alone" with scenarios {
  on_a_machine(() => {
    first = Player.new("--garden 7")
    remove_file("state/drizzle/7.lock")
    second = Player.new("--garden 7")
    expect first.press("\r ").contains("NOT SAVED")
    _ = second.press("ne1\rn")
    second.leave()
    kept = save_of(7)
    expect first.press(" ").contains("NOT SAVED")
    _ = first.press("\x03")
    expect first.exit_code() == 130 and first.process.stderr().contains("isn't saved")
    expect save_of(7) == kept
  })
}

test "the garden that was saved last is listed first, and opens with no option" with scenarios {
  on_a_machine(() => {
    expect listed() == []
    play(2, 96)
    play(154, 11)
    for name in ["07.garden", "kew.garden", "3.garden.bak"] {
      write_file("state/drizzle/{name}", "")
    }

    lines: List<Text> = [
      "154  Spring 12, year 1  established 0/8",
      "2  Winter 13, year 1  established 1/8",
    ]
    expect listed() == lines
    kept = save_of(154)

    Player.new("--garden 2").leave()
    expect listed() == lines.reversed()
    last = Player.new("")
    expect last.screen().contains("Winter 13, year 1")
    last.leave()

    third = Player.new("--new")
    expect third.screen().contains("The plot is yours")
    third.leave()
    expect listed().size == 3 and listed()[1..] == lines.reversed()

    again = Player.new("--garden 2 --start-over")
    expect again.press("y").contains("The plot is yours")
    expect again.press("\r").contains("Spring 1, year 1")
    again.leave()
    expect save_of(154) == kept
  })
}

test "other mixes of the options are usage errors, and save nothing" with scenarios {
  on_a_machine(() => {
    arguments = each(
      "--start-over",
      "--new --garden 7",
      "--list --new",
      "--list --garden 7",
      "--new --start-over",
      "--list --start-over",
    )
    expect run_command(arguments, has_terminal: true).exit_code == 2 and listed() == []
  })
}

test "a save that can't be read is refused, until --start-over" with scenarios {
  on_a_machine(() => {
    play(7, 1)
    play(8, 1)
    kept = save_of(8)
    suffer(each(Mishap.forbidden, :linked, :made_a_folder))
    message = refusal("--garden 7")
    expect message.contains("7.garden") and message.contains("--start-over")
    expect listed().has("7  damaged")
    Player.new("--garden 7 --start-over").leave()
    expect listed()[0] == "7  Spring 1, year 1  established 0/8" and save_of(8) == kept
  })
}

test "whatever fails, a save is whole and has each day that was shown as saved" with scenarios {
  set_time_limit(300s)
  on_a_machine(() => {
    play(7, 1)
    (screens, question) = simulate(() => {
      game = Player.new("--garden 7")
      seen = (List.filled_by(2, _ => game.press(" ")), game.press("kq"))
      game.process.signal(:kill)
      seen
    })

    scenarios.power_loss()
    reopened = Player.new("--garden 7").screen()
    is_promised = question.contains("It's saved.")
    expect 2 <= spring_day(reopened) <= 4 and (reopened.contains("Patch A3") or not is_promised)

    // A panic undoes its key, so this goes by the days that were shown, and not by the keys.
    for screen in screens.filter(screen => is_promised or not screen.contains("NOT SAVED")) {
      expect spring_day(screen) <= spring_day(reopened)
    }
  })
}

test "after any passing fault, the game can save again" with scenarios {
  set_time_limit(300s)
  on_a_machine(() => {
    game = Player.new("--garden 7")
    simulate(() => _ = game.press("\r "))
    if game.exit_code() is none {
      expect game.press(" ").contains("The Drizzle Machine")
      game.leave()
    }
  })
}

test "a save works again after the disk has failed or been full" with scenarios {
  set_time_limit(300s)
  on_a_machine(() => {
    game = Player.new("--garden 7")
    _ = game.press("\r")
    changes = each(0..8)
    scenarios.set_disk_fault(each(scenarios.DiskFault.full, :error_after(changes)), optional: true)
    expect game.press("    ").contains("NOT SAVED")
    scenarios.set_disk_fault(:ok)
    expect game.press(" ").contains("The Drizzle Machine")
    expect listed() == ["7  Spring 6, year 1  established 0/8"]
    game.leave()
  })
}
