// drizzle [--garden N]
//
// Runs the game on the terminal until the player quits.
import cli
import io
import screen_io { ScreenIo }
import terminal
import extra/term_ui as ui
import ./app { App }
import ./shelf
import ./slot { Slot }
import ./view

// Wakes a garden's buried seeds with a machine that makes only drizzle.
data Options {
  garden: Int?,  // play the garden with this number, in place of a new one
}

Options is cli.Cli { garden as "--garden N" }

// A new garden's number is short enough to remember.
const new_garden_numbers = 1_000_000

// How long the program has to finish after a signal such as SIGTERM.
const time_to_stop = 5s

type Sitting { app: App, slot: Slot }

// Takes over the terminal, runs the view until it ends, and then puts the terminal back.
fn run_on_screen(edit sitting: Sitting) -> ui.Ending {
  (ending, received) = terminal.full_screen(time_to_stop, screen => with ScreenIo = screen.io() {
    play(edit sitting, screen)
  })

  // If a signal stopped the program, it exits by that signal once main has returned.
  if received is some(signal) { Signals.exit_with_signal(signal) }
  ending
}

// Nothing is saved outside this, so a run with no terminal changes no save.
fn play(edit sitting: Sitting, screen: terminal.Screen) -> ui.Ending {
  sitting.slot.save(edit sitting.app)
  options = ui.Options { uses_mouse: false, uses_alt: false }
  ending = ui.run(
    edit sitting,
    options,
    (edit draft, edit provider) => with ui.View = edit provider {
      view.show(edit draft.app, screen.size())
      if draft.app.saving is :due { draft.slot.save(edit draft.app) }
    },
  )

  // A player who quits has just been told how the question's save went.
  if ending is :interrupted { sitting.slot.save(edit sitting.app) }
  ending
}

pub fn main() -> u8 {
  options = cli.read<Options>("drizzle") catch e { return cli.report(e) }
  number = options.garden else Random.below(new_garden_numbers)
  folder = shelf.folder()
  (app, opened) = slot.open(folder, number) catch e { return io.report(1, "drizzle: {e}") }
  var sitting = Sitting { app, slot: opened }
  ending = run_on_screen(edit sitting) catch e {
    return io.report(1, "drizzle: can't use the terminal: {e}")
  }

  trouble = sitting.slot.trouble
  if trouble is some(reason) { Log.line("drizzle: garden {number} isn't saved: {reason}") }
  match ending {
    :quit => if trouble is none { 0 } else { 1 }
    :interrupted => 130  // as a shell reports Ctrl-C
  }
}
