// Plays the real main for other tests, in a scene where its runs share a simulated disk.
import file_details
import io
import extra/tui
import server/scenarios {
  HostProcess, read_file_bytes, remove_file, run_command, start_command, write_file,
}
import ./main

pub fn on_a_machine(scene: fn()) {
  scenarios.run(main.main, autostart: false, settings: ["XDG_STATE_HOME=state"], scene)
}

pub type Player { pub process: HostProcess }

// Starts the game on a terminal of its own, and returns before it has drawn anything.
pub fn Player.launch(arguments: Str) -> Player {
  Player { process: start_command(arguments, has_terminal: true) }
}

// Starts the game, and waits for its first screen.
pub fn Player.new(arguments: Str) -> Player {
  player = Player.launch(arguments)
  scenarios.wait(1s)
  player
}

pub fn Player.screen(self) -> Text {
  var pane = tui.Pane.new(80, 24, 0)
  _ = pane.push(@process.terminal_output().bytes)
  pane.frame(0).text()
}

// Types the keys, and returns the screen.
pub fn Player.press(self, keys: Str) -> Text {
  @process.type_text(keys)
  scenarios.wait(1s)
  @screen()
}

pub fn Player.exit_code(self) -> Int? { @process.wait_for_exit(10s) }

pub fn Player.leave(self) {
  expect @press("q").contains("Leave the garden? It's saved.")
  @process.type_text("y")
  expect @exit_code() == 0
}

// Opens a garden, passes some days and leaves.
pub fn play(number: Int, days: Size) {
  player = Player.new("--garden {number}")
  _ = player.press("\r{" ".repeat(days)}")
  player.leave()
}

// Returns what a run that's refused prints.
pub fn refusal(arguments: Str) -> Text {
  process = start_command(arguments, has_terminal: true)
  expect process.wait_for_exit(10s) == 1
  process.stderr()
}

pub fn listed() -> List<Text> {
  run = run_command("--list")
  expect run.exit_code == 0 and run.stderr == ""
  run.stdout.lines().map(line => copy line)
}

// Returns the day of spring that a screen or a line of the list shows, or 0 if it shows none.
pub fn spring_day(text: Str) -> Int {
  List.filled_by(28, day => day + 1).first_where(day => text.contains("Spring {day}, year 1"))
    else 0
}

// Returns the lines between the question about leaving and its keys.
pub fn beneath_question(screen: Str) -> List<Text> {
  screen.lines()[11..23].filter(line => not line.is_blank()).map(line => copy line.trim())
}

pub fn path_of(number: Int) -> Text { "state/drizzle/{number}.garden" }

pub fn save_of(number: Int) -> List<u8> {
  read_file_bytes(path_of(number)) else panic("there's no save")
}

// Removes the folder of saves, or whatever is in its place.
pub fn remove_folder() {
  scenarios.main_host().run_function(() => io.remove_tree("state/drizzle"))
}

// What can befall garden 7. The first four put something else in its save's place.
pub type Mishap =
  | overwritten(List<u8>)
  | forbidden
  | linked
  | made_a_folder
  | folder_blocked
  | lock_taken
  | disk_full
  | disk_broken

pub fn suffer(mishap: Mishap) {
  host = scenarios.main_host()
  path: Path = "state/drizzle/7.garden"
  match mishap {
    :overwritten(contents) => write_file(path_of(7), contents)
    :forbidden => host.run_function(() => file_details.chmod(path, 0))
    :linked => host.run_function(() => {
      io.remove(path)
      file_details.make_symlink("8.garden", path)
    })
    :made_a_folder => host.run_function(() => {
      io.remove(path)
      io.make_folders(path)
    })
    :folder_blocked => {
      remove_folder()
      write_file("state/drizzle", "in the way")
    }
    :lock_taken => {
      remove_file("state/drizzle/7.lock")
      _ = Player.new("--garden 7")
    }
    :disk_full => scenarios.set_disk_fault(:full)
    :disk_broken => scenarios.set_disk_fault(:error_after(0))
  }
}
