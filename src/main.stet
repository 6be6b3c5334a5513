// drizzle [--garden N [--start-over] | --new | --list]
//
// Runs the game on the terminal until the player quits.
import cli
import io
import screen_io { ScreenIo }
import terminal
import extra/term_ui as ui
import ./app { App }
import ./question
import ./shelf
import ./slot { Slot }
import ./view

// Wakes a garden's buried seeds with a machine that makes only drizzle.
//
// A garden is saved as you play, as N.garden in $XDG_STATE_HOME/drizzle, or else in
// $HOME/.local/state/drizzle. With no option, the one that was saved last opens, or a new one if
// there's none. If saving fails, play goes on, and the screen says NOT SAVED.
data Options {
  garden: Int?,      // open the garden with this number, or start it if it has no save
  start_over: Bool,  // with --garden, start it afresh, asking first if it's saved
  new: Bool,         // start a garden whose number has no save
  list: Bool,        // list the saves, the last saved first
}
  where [garden is not none, new, list].count(is_given => is_given) <= 1,
    "give only one of --garden, --new and --list",
    garden is not none or not start_over, "--start-over needs --garden N"

Options is cli.Cli { garden as "--garden N" }

// A new garden's number is short enough to remember.
const new_garden_numbers = 1_000_000

// How long the program has to finish after a signal such as SIGTERM.
const time_to_stop = 5s

const ctrl_c: u8 = 3

claim never uses files except [files.read, slot.open, Slot.save]

type Sitting { app: App, slot: Slot }

// Takes over the terminal, runs the view until it ends, and then puts the terminal back.
fn run_on_screen(edit sitting: Sitting) -> ui.Ending {
  (ending, received) = terminal.full_screen(time_to_stop, screen => with ScreenIo = screen.io() {
    play(edit sitting, screen)
  })

  // If a signal stopped the program, it exits by that signal once main has returned.
  if received is some(signal) { Signals.exit_with_signal(signal) }
  ending
}

// Nothing is saved outside this, so a run with no terminal changes no save.
fn play(edit sitting: Sitting, screen: terminal.Screen) -> ui.Ending {
  sitting.slot.save(edit sitting.app)
  if question.take_typed_ahead(sitting.app, screen.size()).has(ctrl_c) { return :interrupted }

  options = ui.Options { uses_mouse: false, uses_alt: false }
  ending = ui.run(
    edit sitting,
    options,
    (edit draft, edit provider) => with ui.View = edit provider {
      view.show(edit draft.app, screen.size())
      if draft.app.saving is :due { draft.slot.save(edit draft.app) }
    },
  )

  // A player who quits has just been told how the question's save went.
  if ending is :interrupted { sitting.slot.save(edit sitting.app) }
  ending
}

fn print_saves(folder: Path) {
  claim never uses files except [files.read]

  numbers = shelf.numbers(folder) catch e { return Log.line("drizzle: can't list the saves: {e}") }
  for number in numbers { Console.print(shelf.summary(folder, number)) }
}

fn choose_garden(options: Options, folder: Path?) -> Int {
  if options.garden is some(number) { return number }
  saved = shelf.numbers(folder)
  if not options.new and saved.first() is some(last_saved) { return last_saved }
  first_free(Random.below(new_garden_numbers), saved)
}

fn first_free(start: Int, taken: [Int]) -> Int {
  claim not taken.has(result)

  var number = start
  while taken.has(number) { number += 1 }
  number
}

pub fn main() -> u8 {
  options = cli.read<Options>("drizzle") catch e { return cli.report(e) }
  folder = shelf.folder()
  if options.list {
    if folder is some(place) { print_saves(place) }
    return 0
  }

  number = choose_garden(options, folder) catch e {
    return io.report(1, "drizzle: can't list the saves: {e}")
  }

  (app, opened) = slot.open(folder, number, options.start_over) catch e {
    return io.report(1, "drizzle: {e}")
  }

  var sitting = Sitting { app, slot: opened }
  ending = run_on_screen(edit sitting) catch e {
    return io.report(1, "drizzle: can't use the terminal: {e}")
  }

  saving = sitting.app.saving
  if saving is :failed(trouble) { Log.line("drizzle: garden {number} isn't saved: {trouble}") }
  match ending {
    :quit => if saving is :done { 0 } else { 1 }
    :interrupted => 130  // as a shell reports Ctrl-C
  }
}
