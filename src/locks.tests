// Runs that want the same garden at once.
import server/scenarios { remove_file, start_command }
import ./player { Player, listed, on_a_machine, play, refusal, remove_folder, save_of }

test "a garden that's open is refused until it's left, and others aren't" with scenarios {
  on_a_machine(() => {
    first = Player.new("--garden 7")
    _ = first.press("\r  ")
    kept = save_of(7)
    arguments = each("--garden 7", "--garden 7 --start-over", "")
    expect refusal(arguments).contains("garden 7 is already open")
    expect listed() == ["7  Spring 3, year 1  established 0/8"] and save_of(7) == kept
    play(8, 1)
    first.leave()
    expect Player.new("--garden 7").screen().contains("Spring 3, year 1")
  })
}

test "of several runs that start at once, one gets the garden" with scenarios {
  on_a_machine(() => {
    runs = simulate(only: [], () => {
      started = List.filled_by(3, _ => start_command("--garden 7", has_terminal: true))
      scenarios.wait(1m)
      started
    })

    playing = runs.filter(process => process.exit_code() is none)
    expect playing.size == 1 and runs.count(run => run.stderr().contains("already open")) == 2
    Player { process: playing[0] }.leave()
  })
}

test "a folder that's removed during play is made again, with its lock" with scenarios {
  on_a_machine(() => {
    game = Player.new("--garden 7")
    remove_folder()
    expect game.press("\r ").contains("The Drizzle Machine   Spring 2")
    expect refusal("--garden 7").contains("already open")
    game.leave()
  })
}

test "a game that has lost its lock leaves the next one's play alone" with scenarios {
  on_a_machine(() => {
    first = Player.new("--garden 7")
    remove_file("state/drizzle/7.lock")
    second = Player.new("--garden 7")
    expect first.press("\r ").contains("NOT SAVED")
    _ = second.press("ne1\rn")
    second.leave()
    kept = save_of(7)
    expect first.press(" ").contains("NOT SAVED")
    _ = first.press("\x03")
    expect first.exit_code() == 130 and first.process.stderr().contains("isn't saved")
    expect save_of(7) == kept
  })
}
