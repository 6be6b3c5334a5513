// Plays the game by its keys for other tests, with no terminal and no saves.
import io
import extra/term_ui as ui
import ./app { App }
import ./saving { Saving }
import ./view

pub type Game { pub app: App, session: ui.Session }

pub fn Game.new(take app: App) -> Game { Game { app, session: ui.Session.new((80, 24)) } }

// Returns the screen after these keys. They come straight after any resize, with no frame between.
pub fn Game.press(edit self, keys: Str, size: (Int, Int) = (80, 24)) -> Text {
  @session.advance(1ms)
  @session.resize(size)
  @session.send_keys(keys, uses_alt: false)
  frame =
    @session.render((edit provider) => with ui.View = edit provider { view.show(edit @app, size) })
  frame.text()
}

// Returns the game as it now looks at full size.
pub fn Game.screen(self) -> Text {
  var onlooker = Game.new(@app)
  onlooker.press("")
}

pub fn Game.has_quit(self) -> Bool { @session.has_quit() }

// Starts this garden, leaves the letter and plays the keys, in which a number stands for that many
// presses of Space.
pub fn played(number: Int, script: Str = "") -> Game {
  var game = Game.new(App.new(number)), keys = "\r", days = 0
  for key in script.chars {
    if key.to_digit(10) is some(digit) {
      days = days * 10 + digit
    } else if key != '\n' {
      keys.add("{" ".repeat(replace(edit days, 0))}{key}")
    }
  }

  _ = game.press(keys + " ".repeat(days))
  game
}

pub const two_weeks_booked = "dddddddddddddd"

// In garden 17, these establish the eighth species while Puddlewort has died out.
pub const eight_without_puddlewort = """
  9jd1d1d1hhsd1d4g3d4gs3kd9kd3d2g7gjjd1d1d1d67kkd1d3d1d2jlllsd1d1d3gs14g100
  jg7gkks6s7d111s5d1d1d1d2s15jjhs6s21kkhsd1d1d3g5gs5d74jjd3kkd1d1d3hg5gsd2d1s72
  lllsd6gs5s4gs24jjhs1d1d1d1d1g5gs11d16d3d1d1lg5gsd2d1hglshs6s5s4gs5d15
  """

// One of each way that a save can stand.
pub const savings: List<Saving> = [
  :due,
  :done,
  :failed(:displaced("1.garden")),
  :failed(:disk(io.error("1.garden", :full))),
]

const every_key = "hjklgsdx\t wwwuunne123456789?\r\x1bq"

// Turns generated numbers into keys.
pub fn keys_of(choices: [u8], among: Str = every_key) -> List<Text> {
  choices.map(choice => "{Char(among[choice % among.size])}")
}

pub fn shows(screen: Str, parts: [Str]) -> Bool { parts.all(part => screen.contains(part)) }

// Returns the three rows of headlines.
pub fn headlines_on(screen: Str) -> List<Text> {
  screen.lines()[20..23].map(line => copy line.trim())
}
