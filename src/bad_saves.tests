// Saves that can't be opened, and saves that fail.
import server/scenarios { remove_file, write_file }
import ./app { App }
import ./keyboard { Game, played, savings, shows }
import ./main
import ./player {
  Mishap, Player, beneath_question, listed, on_a_machine, path_of, play, refusal, remove_folder,
  save_of, spring_day, suffer,
}

test "a damaged save is refused, and left as it is until --start-over" with scenarios {
  on_a_machine(() => {
    play(2, 96)
    whole = save_of(2)
    write_file(path_of(3), whole)
    expect refusal("--garden 3").contains("3.garden") and save_of(3) == whole
    remove_file(path_of(3))

    var changed = copy whole
    changed[whole.size / 2] = changed[whole.size / 2] ^ 1
    for damaged in [whole[..0], whole[..whole.size - 1], whole[..whole.size / 2], changed[..]] {
      write_file(path_of(2), damaged)
      for message in [refusal("--garden 2"), refusal("")] {
        expect message.contains("2.garden") and message.contains("--start-over")
      }

      expect listed() == ["2  damaged"] and save_of(2) == damaged
      Player.new("--garden 2 --start-over").leave()
      expect listed() == ["2  Spring 1, year 1  established 0/8"]
    }
  })
}

test "a save that can't be read is refused, until --start-over" with scenarios {
  on_a_machine(() => {
    play(7, 1)
    play(8, 1)
    kept = save_of(8)
    suffer(each(Mishap.forbidden, :linked, :made_a_folder))
    message = refusal("--garden 7")
    expect message.contains("7.garden") and message.contains("--start-over")
    expect listed().has("7  damaged")
    Player.new("--garden 7 --start-over").leave()
    expect listed()[0] == "7  Spring 1, year 1  established 0/8" and save_of(8) == kept
  })
}

test "--start-over doesn't replace a folder that has a file in it" with scenarios {
  on_a_machine(() => {
    inside = "{path_of(7)}/seeds.txt"
    write_file(inside, "poppy")
    game = Player.new("--garden 7 --start-over")
    expect game.screen().contains("The plot is yours")
    expect shows(game.press("\r "), ["NOT SAVED", "Spring 2, year 1"])
    question = game.press("q")
    reason = beneath_question(question).join(" ")
    expect question.contains("It isn't saved.")
    expect reason.contains("7.garden") and reason.ends_with("it's a folder")
    game.process.type_text("y")
    expect game.exit_code() == 1
    expect scenarios.read_file(inside) == "poppy" and listed() == ["7  damaged"]
  })
}

test "NOT SAVED takes the title's place after a save that failed" {
  var game =
    Game.new(App { ..played(1).app, saving: each(savings.filter(saving => saving is :failed(_))) })
  expect game.press("gd").starts_with(" NOT SAVED             Spring 1, year 1")
  game.app.saving = :done
  expect game.screen().starts_with(" The Drizzle Machine   Spring 1, year 1")
}

test "play goes on while saving fails, and says so until a save works" with scenarios {
  on_a_machine(() => {
    suffer(:folder_blocked)
    first = Player.new("--garden 7")
    expect first.press("\r").contains("NOT SAVED")
    question = first.press("q")
    expect question.contains("Leave the garden? It isn't saved.") and not question.contains("again")
    _ = first.press("y")
    expect first.exit_code() == 1 and first.process.stderr().contains("garden 7 isn't saved: ")

    second = Player.new("--garden 7")
    expect second.press("\r  ").contains("NOT SAVED")
    remove_folder()
    expect second.press(" ").contains("The Drizzle Machine   Spring 4, year 1")
    expect listed() == ["7  Spring 4, year 1  established 0/8"]
    second.leave()
  })
}

test "with neither variable set, a garden is played without a save" with scenarios {
  scenarios.run(main.main, autostart: false, () => {
    reason = "neither XDG_STATE_HOME nor HOME is set"
    expect listed() == []
    game = Player.new("--garden 7")
    expect shows(game.press("\r "), ["NOT SAVED", "Spring 2, year 1"])
    question = game.press("q")
    expect question.lines()[10].trim() == "Leave the garden? It isn't saved."
    expect beneath_question(question) == [reason]
    game.process.type_text("y")
    expect game.exit_code() == 1
    expect game.process.stderr().trim() == "drizzle: garden 7 isn't saved: {reason}"
  })
}

test "a save that fails at Ctrl-C or a signal is reported, and ends the same way" with scenarios {
  on_a_machine(() => {
    is_signal = each(false, true)
    for is_saving in [true, false] {
      game = Player.new("--garden 7")
      if not is_saving { suffer(:folder_blocked) }
      if is_signal { game.process.signal(:term) } else { game.process.type_text("\x03") }
      expect game.exit_code() == if is_signal { 143 } else { 130 }
      expect game.process.stderr().contains("garden 7 isn't saved: ") == not is_saving
    }
  })
}

test "another game's save that turns up during play is never replaced" with scenarios {
  on_a_machine(() => {
    play(7, each(0, 1, 2, 5))
    other = save_of(7)
    suffer(:folder_blocked)
    game = Player.new(each("--garden 7", "--garden 7 --start-over"))
    _ = game.press("\r ")
    remove_folder()
    write_file(path_of(7), other)
    expect game.press(" ").contains("NOT SAVED")
    expect game.press("q").contains("It isn't saved.")
    _ = game.press("y")
    expect game.exit_code() == 1 and save_of(7) == other
  })
}

test "a save works again after the disk has failed or been full" with scenarios {
  set_time_limit(300s)
  on_a_machine(() => {
    game = Player.new("--garden 7")
    _ = game.press("\r")
    changes = each(0..8)
    scenarios.set_disk_fault(each(scenarios.DiskFault.full, :error_after(changes)), optional: true)
    expect game.press("    ").contains("NOT SAVED")
    scenarios.set_disk_fault(:ok)
    expect game.press(" ").contains("The Drizzle Machine")
    expect listed() == ["7  Spring 6, year 1  established 0/8"]
    game.leave()
  })
}

test "whatever fails, a save is whole and has each day that was shown as saved" with scenarios {
  set_time_limit(300s)
  on_a_machine(() => {
    play(7, 1)
    (screens, question) = simulate(() => {
      game = Player.new("--garden 7")
      seen = (List.filled_by(2, _ => game.press(" ")), game.press("kq"))
      game.process.signal(:kill)
      seen
    })

    scenarios.power_loss()
    reopened = Player.new("--garden 7").screen()
    is_promised = question.contains("It's saved.")
    expect 2 <= spring_day(reopened) <= 4 and (reopened.contains("Patch A3") or not is_promised)

    // A panic undoes its key, so this goes by the days that were shown, and not by the keys.
    for screen in screens.filter(screen => is_promised or not screen.contains("NOT SAVED")) {
      expect spring_day(screen) <= spring_day(reopened)
    }
  })
}

test "after any passing fault, the game can save again" with scenarios {
  set_time_limit(300s)
  on_a_machine(() => {
    game = Player.new("--garden 7")
    simulate(() => _ = game.press("\r "))
    if game.exit_code() is none {
      expect game.press(" ").contains("The Drizzle Machine")
      game.leave()
    }
  })
}
