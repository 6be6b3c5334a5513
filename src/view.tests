// A Session runs the view with no terminal.

import ./app { Bookmark, Saving, Screen, Section }
import ./garden
import ./gardener
import ./guess { Guess }
import ./plot
import ./save
import ./weather
import ./species
import ./trigger

fn render(edit app: App, keys: Str, size: (Int, Int) = (80, 24)) -> Text {
  var session = ui.Session.new(size)
  session.send_keys(keys, uses_alt: false)
  session.render((edit provider) => with ui.View = edit provider { show(edit app, size) }).text()
}

fn new_game() -> App { App { ..App.new(1), screen: :garden } }

fn screen_after(keys: Str) -> Text {
  var app = new_game()
  render(edit app, keys)
}

fn app_after(keys: Str) -> App {
  var app = new_game()
  _ = render(edit app, keys)
  app
}

test "Space passes a day" {
  expect screen_after("").contains("Spring 1, year 1")
  expect screen_after("  ").contains("Spring 3, year 1")
}

test "the cursor moves by arrows or letters, and stops at the edge" {
  expect app_after("\x1b[A\x1b[D").cursor == 1
  expect app_after("jjjllll").cursor == 14
}

test "covers are drawn where they're laid, and counted" {
  screen = screen_after("glsggglgs")
  expect screen.contains("╭──────╮ ╭▒▒▒▒▒▒╮┏╭▒▒▒▒▒▒╮┓")
  expect screen.contains("glass×0") and screen.contains("shade×1")
}

test "a cover that isn't in the shed is refused, until the next key" {
  expect screen_after("glglgkg").contains("There's no glass to spare")
  expect not screen_after("glglgkgh").contains("to spare")
}

test "a screen of any size can be drawn" (columns: u8, rows: u8) {
  var app = new_game()
  screen = render(edit app, "", (Int(columns), Int(rows)))
  expect screen.contains("Spring") == (columns >= 80 and rows >= 24)
}

test "d books the next free day for the cursor's bed, and x cancels that bed's days" {
  expect screen_after("ddkd").contains("drizzle A · · ≈ ·")
  expect screen_after("ddkd").contains("drizzle B ≈ ≈ · ·")
  expect app_after("ddkdjx").garden.schedule.beds[..3] == [none, none, some(0)]
  expect screen_after("d".repeat(29)).contains("fully booked")
}

test "in the schedule, d books or frees the day under the cursor" {
  expect screen_after("\tlldddhhd").contains("drizzle B · · ≈ ·[≈]·")
  expect app_after("\thjd").garden.schedule.beds[0] == 2
  expect app_after("\t{"l".repeat(40)}").schedule_cursor == 27
}

test "bookings come closer as the days pass" {
  expect screen_after("\tlld\t ").contains("drizzle B · ≈ ·")
}

test "the panel shows the patch's day, its recent days and its seeds" {
  screen = screen_after("g  gsd")
  expect screen.contains("Patch B3, under cloth") and screen.contains("today   cold, wet and shady")
  expect screen.contains("water   --") and screen.contains("light   **")
  expect screen.contains("seed") and screen.contains("asleep")
}

test "w passes a week, but stops for a sprouting" {
  var app = new_game()
  _ = render(edit app, "k{"d".repeat(14)}")
  while not app.garden.has_sprouted(:puddlewort) {
    before = app.garden.today
    _ = render(edit app, "w")
    expect app.garden.today == before + 7 or app.headlines.last()?.is_important == true
  }

  expect app.headlines.any(line => line.day == app.garden.today and line.text.contains("sprouted"))
  expect render(edit app, "").contains("Puddlewort sprouted in A1, A3 and A4.")
}

test "waiting stops with a warning before a plant dies of thirst" {
  var app = new_game()
  _ = render(edit app, "k{"d".repeat(14)}")
  while not app.garden.has_sprouted(:puddlewort) { _ = render(edit app, "w") }
  sprouted = app.garden.today
  _ = render(edit app, "lg")
  while app.garden.today < sprouted + 5 { _ = render(edit app, "w") }
  expect app.garden.today == sprouted + 5
  expect render(edit app, "").contains("Puddlewort needs water within 3 days in A4.")
}

test "a species that's established is announced, and counted" {
  var app = new_game()
  while not app.garden.is_established(:puddlewort) { _ = render(edit app, "dddddddw") }
  screen = render(edit app, "")
  expect screen.contains("Puddlewort is established!") and screen.contains("established 1/8  ✽ ·")
}

test "the notebook opens at the latest clue, and shows the days before it" {
  var app = new_game()
  _ = render(edit app, "k{"d".repeat(14)}")
  while not app.garden.has_sprouted(:puddlewort) { _ = render(edit app, " ") }
  screen = render(edit app, "n")
  expect screen.contains("Puddlewort, common") and screen.contains("[sprouted 3]")
  days = app.garden.today
  expect screen.lines().any(line => line.contains("×3") and line.contains(" {"≈".repeat(days)} "))
  expect screen.contains("One record proves little")
  expect render(edit app, "\t\t\t").contains("Puddlewort sprouted in A1, A3 and A4.")
  expect render(edit app, "n").contains("The Drizzle Machine")
}

test "the notebook says where an unknown seed lies, and no more" {
  screen = screen_after("n6")
  expect screen.contains("Speckled seed, rare") and screen.contains("Buried in B5, C1 and C3.")
  expect screen.contains("None of these seeds has sprouted yet") and not screen.contains("poppy")
  expect app_after("nh").bookmark.kind == :ghost_orchid
}

test "a long section scrolls, as far as its last line" {
  var app = new_game()
  while app.garden.today < 400 { _ = render(edit app, "dddddddw") }
  _ = render(edit app, "n1")
  while app.bookmark.section is not :story { _ = render(edit app, "\t") }
  expect not render(edit app, "k").contains("was found")
  expect render(edit app, "j".repeat(200)).contains("Y1 Spr 01 Puddlewort seed was found")
}

test "a guess is kept on its species' page, and judged as it's written" {
  var app = new_game()
  _ = render(edit app, "k{"d".repeat(14)}")
  while not app.garden.has_sprouted(:puddlewort) { _ = render(edit app, " ") }
  screen = render(edit app, "ne1122")
  expect screen.contains(">first 1 day mild and wet") and screen.contains("It was met in")
  expect "llll".chars.any(
    key => render(edit app, "{key}").contains("It fits the records: 3 sprout")
  )
  expect render(edit app, "l").contains("It wasn't met in A1")
  expect render(edit app, "\r2").contains("Press e to write one")
  expect render(edit app, "1").contains("days mild and wet")
  expect render(edit app, "ex\r").contains("Press e to write one")
}

test "a guess that nothing has tried is called untested" {
  screen = screen_after("n3e122lllj2l")
  expect screen.contains("first 4 days cold and wet") and screen.contains(">then  2 days dry")
  expect screen.contains("Untested")
}

test "the game opens with the letter, and ? brings it back" {
  var app = App.new(42)
  expect render(edit app, " ").contains("the last keeper of garden 42")
  expect render(edit app, "\r").contains("Spring 1, year 1")
  expect render(edit app, "?").contains("a cold wet spell, then two dry weeks")
  expect render(edit app, "").contains("all eight are alive")
}

test "q asks first, and any key but y goes back to the garden" {
  expect screen_after("q").contains("Leave the garden?")
  expect screen_after("q ").contains("Spring 1, year 1")
}

// Returns the keys that lay these covers on a bare patch, or lift them again.
fn cover_keys(covers: weather.Covers) -> Text {
  "{if covers.has_glass { "g" } else { "" }}{if covers.has_cloth { "s" } else { "" }}"
}

// Plays one attempt at waking this species and watering it until it seeds.
fn raise_by_keys(edit app: App, kind: species.Species, spells: trigger.Trigger) {
  seeds = app.garden.places_where(kind, life => life is :seed(_))
  (some(place), some(plan)) = (seeds.first(), gardener.plan_for(spells, app.garden)) else {
    _ = render(edit app, " ")
    return
  }

  var keys = "kkhhhh{"j".repeat(place / 5)}{"l".repeat(place % 5)}"
  for covers in plan { keys.add("{cover_keys(covers)}d {cover_keys(covers)}") }
  _ = render(edit app, keys)
  while app.screen is :garden and app.garden.patches[place].spot(kind).life is :plant(_) {
    _ = render(edit app, "d ")
  }
}

test "a whole game can be won from the keyboard, and goes on after its ending" {
  set_time_limit(120s)
  var app = new_game()
  triggers = gardener.triggers_of(1)
  for index, kind in species.Species.all {
    while not app.garden.is_established(kind) {
      expect app.screen is :garden and app.garden.today < 2000
      raise_by_keys(edit app, kind, triggers[index])
    }
  }

  expect render(edit app, " w").contains("It took {app.garden.today} days")
  expect render(edit app, "\rwww").contains("established 8/8")
}

const every_key = "hjklgsdx\t wwwuunne123456789?\r\x1bq"

test "no keys break a screen" (number: Int, choices: List<u8>) {
  set_time_limit(120s)
  var app = App.new(number)
  _ = render(edit app, "\r")
  for choice in choices {
    expect not render(edit app, "{Char(every_key[choice % every_key.size])}").is_blank()
  }
}

test "turning to a species opens a section that has something in it" {
  var app = new_game()
  app.cursor = app.garden.places_where(:thawbell, life => life is :seed(_))[0]
  _ = render(edit app, "s{"d ".repeat(7)}")
  expect render(edit app, "n3").contains("[swelled")
  expect render(edit app, "8").contains("[sprouted 0]")
}

test "scrolling comes back up a line at a time, and another page starts at its top" {
  var app = App { garden: gardener.tended(1, 4 * 112), screen: :notebook }
  _ = render(edit app, "1\t\t\tjjjk")
  expect app.bookmark.scroll == 2 and render(edit app, "").contains("lines 3 to 10 of")
  _ = render(edit app, each("\t", "l", "8"))
  expect app.bookmark.scroll == 0
}

test "only u rewrites the past, and only Space and w move time on" (
  number: Int,
  choices: List<u8>,
) {
  set_time_limit(120s)
  var app = App { garden: gardener.tended(number, 112), screen: :garden }
  var before_step: garden.Garden? = none
  for choice in choices.first_items(60) {
    key = Char(every_key[choice % every_key.size])
    is_in_garden = app.screen is :garden and app.farewell is none
    var was = copy app.garden
    if is_in_garden and key is ' ' | 'w' { before_step = was }
    if is_in_garden and key == 'u' and before_step.take() is some(earlier) { was = earlier }
    _ = render(edit app, "{key}")
    days = app.garden.today - was.today
    expect match key {
      ' ' if is_in_garden => days == 1
      'w' if is_in_garden => 1 <= days <= 7
      else => days == 0
    }

    // The garden is the same one, left to itself for those days.
    var expected = copy was
    for _ in 0..days { expected.pass_day() }
    expect app.garden.number == number
    if is_in_garden and key is 'g' | 's' {
      _ = expected.toggle_cover(app.cursor, if key == 'g' { :glass } else { :cloth })
    }

    expect app.garden.patches == expected.patches
    expect (is_in_garden and key is 'd' | 'x') or app.garden.schedule == expected.schedule
  }
}

test "the letter gives the whole of a long garden number" {
  var app = App.new(1234567890123456789)
  expect render(edit app, "").contains("garden 1234567890123456789")
}

// A frame clips what doesn't fit, so this draws on a larger one and looks at the margins.
fn check_fits(app: App) {
  var sheet = Frame.new((120, 40))
  draw_screen(edit sheet, app)
  for row, line in sheet.text().lines() {
    expect line.trim_end().char_count() <= if row < 24 { 80 } else { 0 }
  }
}

test "nothing runs off the edge of a screen" (number: Int, days: u8, written: Guess) {
  set_time_limit(120s)
  var keeper = gardener.Gardener.new(number)
  var app = keeper.play(days)
  (app.guesses, app.cursor) = ([written; 8], keeper.favorite)
  for screen in Screen.all { check_fits(App { ..app, screen }) }
  check_fits(App { ..app, farewell: :at_full_size })
  for kind in species.Species.all {
    for section in Section.all {
      check_fits(App { ..app, screen: :notebook, bookmark: Bookmark { kind, section }, pencil: 0 })
    }
  }
}

const savings: List<Saving> = [:due, :done, :displaced, :failed("the disk is full")]

test "every screen has room for the longest garden numbers" {
  app = App.new(each(Int.min_value(), Int.max_value()))
  for screen in Screen.all { check_fits(App { ..app, screen }) }
  check_fits(App { ..app, start_over: :shown })
  for saving in savings { check_fits(App { ..app, farewell: :at_full_size, saving }) }
}

test "q asks its question on a terminal that's too small for the garden" {
  var app = App.new(1)
  expect render(edit app, "q", (79, 24)).contains("Leave the garden?")
}

// The question needs 17 columns.
test "only a y to the question on the screen quits" (columns: u8, rows: u8, choices: List<u8>) {
  set_time_limit(120s)
  size = (17 + Int(columns) % 100, 3 + Int(rows) % 40)
  var app = App.new(1), session = ui.Session.new(size)
  var is_asking = false
  for choice in choices.first_items(30) {
    key = Char("qqqy\rne?"[choice % 8])
    session.send_keys("{key}", uses_alt: false)
    screen =
      session.render((edit provider) => with ui.View = edit provider { show(edit app, size) })
    expect session.has_quit() == (is_asking and key == 'y')
    if session.has_quit() { return }
    is_asking = ["Leave the garden?", "It isn't saved."].all(words => screen.text().contains(words))
  }
}

// Starts this garden and plays the keys, in which a number stands for that many presses of Space.
fn played(number: Int, script: Str) -> App {
  var app = App.new(number), keys = "\r", days = 0
  for key in script.chars {
    if key.to_digit(10) is some(digit) {
      days = days * 10 + digit
    } else if key != '\n' {
      keys.add("{" ".repeat(replace(edit days, 0))}{key}")
    }
  }

  _ = render(edit app, keys + " ".repeat(days))
  app
}

// In garden 17, these establish the eighth species while Puddlewort has died out.
const eight_without_puddlewort = """
  9jd1d1d1hhsd1d4g3d4gs3kd9kd3d2g7gjjd1d1d1d67kkd1d3d1d2jlllsd1d1d3gs14g100
  jg7gkks6s7d111s5d1d1d1d2s15jjhs6s21kkhsd1d1d3g5gs5d74jjd3kkd1d1d3hg5gsd2d1s72
  lllsd6gs5s4gs24jjhs1d1d1d1d1g5gs11d16d3d1d1lg5gsd2d1hglshs6s5s4gs5d15
  """

test "the ending waits for a species that has died out, and doesn't come again" {
  set_time_limit(120s)
  var app = played(17, eight_without_puddlewort)
  screen = render(edit app, "")
  expect screen.contains("Autumn 1, year 7") and screen.contains("established 8/8  × ❁")
  expect render(edit app, " ".repeat(55)).contains("The Drizzle Machine   Winter 28, year 7")
  expect render(edit app, " ").contains("It took 784 days, until Spring 1, year 8.")

  expect render(edit app, "\r{" ".repeat(107)}").contains("Winter 24, year 8")
  expect app.garden.is_lost(:puddlewort)
  expect render(edit app, " ".repeat(5)).contains("Y9 Spr 01 Puddlewort seed was dropped by a bird")
}

// Returns the three rows of headlines.
fn headlines_on(screen: Str) -> List<Text> { screen.lines()[20..23].map(line => copy line.trim()) }

test "a fourth important headline is counted, until the next day passes" {
  var app = played(154, "11")
  screen = render(edit app, "")
  for row, told in ["Silver seed swelled", "Puddlewort sprouted", "Button daisy sprouted"] {
    expect headlines_on(screen)[row].starts_with("Y1 Spr 12 {told}")
  }

  expect screen.contains("+1 more")
  refused = render(edit app, "nnglglgkg")
  expect refused.contains("Lift one from another patch first.") and refused.contains("+1 more")
  expect not render(edit app, " ").contains("more")
}

const puddlewort_died_out = "Puddlewort has died out. A bird will bring a seed in spring."

test "w stops before an established species dies out, when it does, and when it's back" {
  var app = played(2, "96")
  expect headlines_on(render(edit app, "w"))[2]
    == "Y1 Win 16 Puddlewort needs water within 3 days in 12 patches."
  screen = render(edit app, "w")
  expect screen.contains("Winter 19, year 1") and screen.contains("established 1/8  × ·")
  expect headlines_on(screen)[1..]
    == ["Y1 Win 19 Puddlewort wilted in 12 patches.", "Y1 Win 19 {puddlewort_died_out}"]

  while app.garden.today < 112 { _ = render(edit app, "w") }
  spring = render(edit app, "")
  expect spring.contains("Spring 1, year 2") and spring.contains("established 1/8  ✽ ·")
}

test "the warning comes in time to save a species" {
  var app = played(2, "96wdw")
  screen = render(edit app, "")
  expect screen.contains("Winter 23, year 1") and not screen.contains("died out")
  living = app.garden.places_where(:puddlewort, life => life is :plant(_))
  expect living.map(place => place / 5) == [1, 1, 1, 1]
}

test "an established species that has a seed left gets no warning" {
  var app = played(2, "56g40"), watching = copy app
  expect render(edit app, "").contains("Winter 13, year 1")
  expect render(edit app, "w").contains("Winter 20, year 1")
  for _ in 0..7 {
    screen = render(edit watching, " ")
    expect not screen.contains("Puddlewort needs water") and not screen.contains("died out")
  }

  expect render(edit app, "").contains("Puddlewort wilted in 11 patches.")
}

test "when the eighth species is established, the headlines say what the ending waits for" {
  set_time_limit(120s)
  var app = played(17, eight_without_puddlewort)
  screen = render(edit app, "")
  expect not screen.contains("more")
    and headlines_on(screen) == [
      "Y7 Aut 01 Ghost orchid reseeded in C3.",
      "Y7 Aut 01 Ghost orchid is established!",
      "Y7 Aut 01 {puddlewort_died_out}",
    ]

  // The news goes on after the ending.
  later = render(edit app, "{" ".repeat(56)}\r{" ".repeat(107)}")
  expect headlines_on(later)[2] == "Y8 Win 24 {puddlewort_died_out}"
}

// A game on a terminal whose size can change.
type Sitting { app: App, session: ui.Session }

fn Sitting.new(take app: App) -> Sitting { Sitting { app, session: ui.Session.new((80, 24)) } }

// The keys come straight after the resize, with no frame between.
fn Sitting.press(edit self, keys: Str, size: (Int, Int) = (80, 24)) -> Text {
  @session.advance(1ms)
  @session.resize(size)
  @session.send_keys(keys, uses_alt: false)
  @session.render((edit provider) => with ui.View = edit provider { show(edit @app, size) }).text()
}

test "keys do nothing behind the message that the terminal is too small" {
  var sitting = Sitting.new(App.new(1))
  before = sitting.press("\r")
  expect sitting.press("  gdwln", (79, 24)).contains("The garden needs")
  expect sitting.press("") == before
  expect ["Spring 1, year 1", "Patch B3", "glass×3"].all(words => before.contains(words))
  expect sitting.app.garden.schedule.beds.all(bed => bed is none)
}

test "on a small terminal one q asks, and a player who stays is still writing their guess" {
  var sitting = Sitting.new(App.new(1))
  before = sitting.press("\rne")
  expect before.contains(">first")
  expect sitting.press("q", (80, 23)).contains("Leave the garden?")
  expect sitting.press(" ", (80, 23)).contains("The garden needs")
  expect sitting.press("") == before and sitting.app.garden.today == 0
  _ = sitting.press("qy", (80, 23))
  expect sitting.session.has_quit()
}

fn keys_of(choices: [u8]) -> List<Text> {
  choices.first_items(20).map(choice => "{Char(every_key[choice % every_key.size])}")
}

test "on a small terminal, keys only ask and answer the question, whatever was open" (
  start: Screen,
  earlier: List<u8>,
  unseen: List<u8>,
  columns: u8,
  rows: u8,
) {
  set_time_limit(120s)
  small = if rows < 24 { (Int(columns), Int(rows)) } else { (Int(columns) % 80, Int(rows)) }
  var sitting = Sitting.new(App { ..App.new(1), screen: start, refusal: "No." })
  var before = sitting.press(keys_of(earlier).join(""))
  if before.contains("Leave the garden?") { before = sitting.press(" ") }

  was = copy sitting.app
  var is_asking = false
  for key in keys_of(unseen) + [" "] {
    screen = sitting.press(key, small)
    is_asking = key == "q" and not is_asking
    if small.0 >= 17 and small.1 >= 1 { expect screen.contains("Leave the garden?") == is_asking }
  }

  expect sitting.press("") == before
  now = sitting.app
  expect now.garden.patches == was.garden.patches and now.garden.schedule == was.garden.schedule
  expect (now.cursor, now.bookmark, now.guesses) == (was.cursor, was.bookmark, was.guesses)
}

test "staying closes a page only if the question was both asked and answered at full size" {
  (asked, answered) = (each(79, 80), each(79, 80))
  open = each(Screen.letter, :ending)
  var sitting = Sitting.new(App { ..App.new(1), screen: open })
  _ = sitting.press("q", (asked, 24))
  expect sitting.press("", (answered, 24)).contains("Leave the garden?")
  expect not sitting.press(" ", (answered, 24)).contains("Leave the garden?")
  expect sitting.app.screen == if asked == 80 and answered == 80 { :garden } else { open }
}

test "the same keys play the same game, in one sitting or many" (
  number: Int,
  days: u8,
  sittings: List<List<u8>>,
) {
  set_time_limit(120s)
  var once = App { garden: gardener.tended(number, Int(days)), screen: :garden }, often = copy once
  for choices in sittings.first_items(4) {
    for key in keys_of(choices) { expect render(edit often, key) == render(edit once, key) }
    often = save.decode(save.encode(often, 0), number) else panic("it was refused")

    // The player who stays only goes back to the plot.
    (once.screen, once.farewell, once.pencil) = (:garden, none, none)
    (once.schedule_cursor, once.refusal) = (none, "")
    for key in ["", "n", "n"] { expect render(edit often, key) == render(edit once, key) }
    expect often.garden.patches == once.garden.patches and often.guesses == once.guesses
  }
}

test "the question says that the garden is saved only after a save that worked" {
  saving = each(savings)
  size = each((80, 24), (17, 3))
  var app = App { ..new_game(), farewell: :at_full_size, saving }
  screen = render(edit app, "", size)
  expect screen.contains("It's saved.") == (saving is :done)
  expect screen.contains("It isn't saved.") == (saving is not :done)
  expect screen.contains("--garden 1 opens it again.") == (saving is :done and size.0 == 80)
  expect screen.contains("1.garden isn't") == (saving is :displaced and size.0 == 80)
  expect screen.contains("the disk is full") == (saving is :failed(_) and size.0 == 80)
}

test "a long reason is wrapped, and then cut above the keys" {
  (letter_of_path, count) = (each("#", "庭"), each(100, 4000))
  reason = "/{letter_of_path.repeat(count)}: it's full"
  var app = App { ..new_game(), farewell: :at_full_size, saving: :failed(reason) }
  check_fits(app)
  screen = render(edit app, "")
  expect (screen.count(letter_of_path) == count and screen.contains("full")) == (count == 100)
  expect screen.lines()[22..].map(line => line.trim()) == ["", "y leave  any other key stay"]
}

test "NOT SAVED takes the title's place after a save that failed" {
  var app = App { ..new_game(), saving: each(Saving.displaced, :failed("")) }
  expect render(edit app, "gd").starts_with(" NOT SAVED             Spring 1, year 1")
  app.saving = :done
  expect render(edit app, "").starts_with(" The Drizzle Machine   Spring 1, year 1")
}

test "a save is due when days pass, and when q asks" {
  (keys, columns) = each((" ", 80), ("w", 80), ("q", 80), ("?q", 80), ("q", 79))
  var app = App { ..new_game(), saving: :done }
  expect not render(edit app, "gdnq").is_blank() and app.saving is :done
  expect not render(edit app, keys, (columns, 24)).is_blank() and app.saving is :due
}

const no_day = "There's no day to take back."

fn shows(screen: Str, parts: [Str]) -> Bool { parts.all(part => screen.contains(part)) }

fn last_headline(screen: Str) -> Text {
  headlines_on(screen).last_where(line => not line.is_empty()) else panic("there's none")
}

test "before any day has passed, u only says so" {
  var app = played(7, "g")
  app.saving = :done
  screen = render(edit app, "u")
  expect headlines_on(screen) == ["", no_day, ""] and app.saving is :done
  expect shows(screen, ["Spring 1, year 1", "Patch B3, under glass"])
}

const two_weeks_booked = "dddddddddddddd"

test "u takes back one Space, and no more until another day has passed" {
  var app = played(7, "{two_weeks_booked}gls5")
  sixth = render(edit app, "")
  fifth = render(edit app, "u")
  expect sixth.contains("Spring 6, year 1")
  expect shows(fifth, ["Spring 5, year 1", "drizzle B{" ≈".repeat(10)} ·"])
  expect headlines_on(fifth).count(line => not line.is_empty()) == 2
  expect last_headline(fifth).ends_with("Silver seed swelled in B4.")
  expect shows(render(edit app, "u"), [no_day, "Spring 5, year 1"])
  expect render(edit app, " ") == sixth
  expect render(edit app, "u") == fifth
}

test "u takes back later covers and bookings, but not a guess or the cursor" {
  var app = played(7, "{two_weeks_booked}gls5")
  screen = render(edit app, "xskgn3e11\rnu")
  expect shows(screen, ["Spring 5, year 1", "Patch A4, open to the sky"])
  expect screen.contains("drizzle B{" ≈".repeat(10)} ·")
  expect plot.places.filter(place => app.garden.patches[place].covers.has_glass) == [7]
  expect plot.places.filter(place => app.garden.patches[place].covers.has_cloth) == [8]
  expect shows(render(edit app, "n3"), ["[swelled 1]", "1 day mild"])
}

test "u takes back the notebook's records, names and page" {
  var app = played(7, "{two_weeks_booked}ww")
  expect shows(render(edit app, ""), ["Spring 8, year 1", "Button daisy sprouted"])
  expect render(edit app, "nun").contains("Spring 8, year 1")
  expect render(edit app, "u").contains("Spring 6, year 1")
  expect shows(render(edit app, "n"), ["Striped seed", "[swelled 3]"])
  expect shows(render(edit app, "2"), ["Flat seed", "[sprouted 0]"])
}

test "u takes back all the days of a w, so that they can be played another way" {
  var app = played(7, "{two_weeks_booked}wwwwww")
  thirsty = render(edit app, "")
  expect thirsty.contains("Spring 24, year 1") and thirsty.count("needs water") == 2
  earlier = render(edit app, "u")
  expect earlier.contains("Spring 20, year 1")
  expect last_headline(earlier).ends_with("Button daisy bloomed in B2 and B5.")
  watered = render(edit app, "dw")
  expect watered.contains("Spring 27, year 1")
  expect last_headline(watered).ends_with("Puddlewort bloomed in B2 and B5.")
}

test "u brings back the count of headlines" {
  var app = played(154, "12")
  later = render(edit app, "")
  expect later.contains("Spring 13, year 1") and not later.contains("more")
  screen = render(edit app, "u")
  expect shows(screen, ["Spring 12, year 1", "+1 more"])
  expect headlines_on(screen).all(line => line.starts_with("Y1 Spr 12"))
}

test "u does nothing on other screens, or on a small terminal" {
  (keys, size) = each(("?", (80, 24)), ("n", (80, 24)), ("ne", (80, 24)), ("", (79, 24)))
  var app = played(7, "2")
  before = render(edit app, keys, size)
  expect render(edit app, "u", size) == before and app.garden.today == 2
}

test "u answers the question about leaving as any other key does" {
  var app = played(7, "2")
  expect render(edit app, "qu").contains("Spring 3, year 1")
  expect render(edit app, "u").contains("Spring 2, year 1")
}

test "the letter lists u, and the line of keys beneath the garden doesn't" {
  var app = App.new(7)
  letter_lines = render(edit app, "").lines().map(line => copy line.trim())
  expect letter_lines[19].ends_with("u      take back the last space or w")
  expect letter_lines[22..] == ["q      quit", "enter go to the garden"]
  expect render(edit app, "\r ").lines()[23].trim()
    == "g glass×3  s shade×3  d drizzle  tab plan  space day  w week  n notes  ? help"
}

test "the winning step can be taken back, but the ending doesn't come again" {
  set_time_limit(120s)
  (days, key) = each((55, " "), (53, "w"))
  var app = played(17, eight_without_puddlewort)
  before = render(edit app, " ".repeat(days))
  ending = render(edit app, key)
  expect ending.contains("It took 784 days") and render(edit app, "u") == ending
  won = render(edit app, "\r")
  expect render(edit app, "u") == before and app.is_won
  expect render(edit app, key) == won
}

// Returns these keys, chosen at random.
fn chosen_from(keys: Str, choices: [u8]) -> Text {
  choices.first_items(20).map(choice => "{Char(keys[choice % keys.size])}").join("")
}

test "after u, the garden plays on as if the step had never been taken" (
  number: Int,
  days: u8,
  is_week: Bool,
  in_garden: List<u8>,
  in_notebook: List<u8>,
  in_guess: List<u8>,
  afterward: List<u8>,
) {
  set_time_limit(120s)
  var keeper = gardener.Gardener.new(number)
  var steady = App { ..keeper.play(days), screen: :garden }
  var slipped = copy steady
  _ = render(
    edit slipped,
    "{if is_week { "w" } else { " " }}{chosen_from("hjklgsdx\t", in_garden)}",
  )
  _ = render(edit slipped, "n{chosen_from("hjkl\t", in_notebook)}")
  _ = render(edit slipped, "e{chosen_from("hjkl123", in_guess)}\rn")

  // These are all that stay as they are.
  (steady.cursor, steady.schedule_cursor) = (slipped.cursor, slipped.schedule_cursor)
  steady.guesses = slipped.guesses
  expect render(edit slipped, "u") == render(edit steady, "")
  expect slipped.guesses == steady.guesses and slipped.bookmark == steady.bookmark
  for key in ["n", "n"] + keys_of(afterward) {
    expect render(edit slipped, key) == render(edit steady, key)
  }

  // Another year shows that the same seeds fall.
  var twin = copy keeper
  for _ in 0..112 {
    expect twin.spend_day(edit slipped) == keeper.spend_day(edit steady)
  }

  expect slipped.garden.patches == steady.garden.patches
}

// A game that has a step, a guess and a win to lose, under the question about starting over.
fn offered_a_fresh_start() -> Sitting {
  var sitting = Sitting.new(App { ..played(7, "dg3ne1\rn"), is_won: true, start_over: :hidden })
  expect sitting.press("").contains("Start garden 7 over? It's at Spring 4, year 1.")
  sitting
}

test "y leaves nothing of the old game" {
  var sitting = offered_a_fresh_start()
  expect sitting.press("y").contains("The plot is yours")
  expect save.encode(sitting.app, 0) == save.encode(App.new(7), 0)
}

test "any other key only closes the question about starting over" {
  var sitting = offered_a_fresh_start(), unasked = App { ..sitting.app, start_over: none }
  key = each("q", " ", "w", "u", "d", "g", "n", "?", "Y", "\r", "\x1b[A", "\x19", "\x1b[Z")
  expect sitting.press("{key}y") == render(edit unasked, "") and not sitting.session.has_quit()
  expect save.encode(sitting.app, 0) == save.encode(unasked, 0)
}

test "the question about starting over waits behind a small terminal and the one about leaving" {
  var sitting = offered_a_fresh_start()
  expect sitting.press("y \x19", (40, 10)).contains("The garden needs")
  expect sitting.press("y").contains("Start garden 7 over?")
  expect sitting.press("q", (40, 10)).contains("Leave the garden?")
  expect sitting.press("").contains("Leave the garden?")
  expect sitting.press(" y").contains("Start garden 7 over?")
  expect sitting.press("y").contains("The plot is yours")
}

// The keys that write each condition in a guess.
const cold = "1"
const cold_and_wet = "122"
const dry = "2"

fn verdict_on_thawbell(take app: App, spells: [(Size, Str)]) -> Text {
  keys = spells.map(((days, condition)) => "{condition}{"l".repeat(days - 1)}").join("j")
  render(edit app, "n3e{keys}")
    .lines()[19..23]
    .map(line => copy line.pad_end(42)[42..].trim())
    .join(" ")
    .trim()
}

const swelled_in_b1 = "The seed in B1 swelled on Y1 Spr 06, but this guess says it wouldn't."

test "a swelling counts against a guess before anything has sprouted" {
  app = played(7, "{two_weeks_booked}5")
  expect verdict_on_thawbell(app, [(4, cold_and_wet), (14, dry)]) == swelled_in_b1
  expect verdict_on_thawbell(app, [(3, cold_and_wet), (14, dry)])
    == "Untested: none of these seeds has had that history yet."

  // By this guess it would have split that morning, but what really happened is told first.
  expect verdict_on_thawbell(app, [(2, cold_and_wet), (1, cold_and_wet), (14, dry)])
    == swelled_in_b1
}

test "a guess that explains a sprouting has to explain the swellings and splittings too" {
  app = played(7, "{two_weeks_booked}5lg14")
  expect verdict_on_thawbell(app, [(14, dry)]) == swelled_in_b1
  expect verdict_on_thawbell(app, [(3, cold), (14, dry)])
    == "The seed in A3 didn't swell on Y1 Spr 06, but this guess says it would."
  expect verdict_on_thawbell(app, [(3, cold_and_wet), (7, dry), (7, dry)])
    == "The seed in B4 didn't split on Y1 Spr 13, but this guess says it would."
  expect verdict_on_thawbell(app, [(3, cold_and_wet), (14, dry)])
    == "It fits the records: 1 sprouting, and no false alarms."
}

const too_late = "That's too late for a plant in this bed. Tab picks an earlier day."

test "d says so when the next free day is too late for a thirsty plant" {
  var app = played(16, "{two_weeks_booked}k{two_weeks_booked}jwwwww")
  expect shows(render(edit app, ""), ["Spring 24", "needs water within 3 days in B1, B2 and B5."])
  expect headlines_on(render(edit app, "d")) == ["", too_late, ""]
  expect app.garden.schedule.beds[5] == 1

  var unheeded = copy app
  expect render(edit unheeded, "   ").contains("Y1 Spr 27 Puddlewort wilted in B1, B2 and B5.")

  for day in [0, 6] {
    expect not render(edit app, "\td").contains(too_late) and app.garden.schedule.beds[day] == 1
  }

  _ = render(edit app, "   ")
  expect [5, 6, 9].all(place => app.garden.patches[place].spot(:puddlewort).life is :plant(_))
}

test "the notebook's first advice is to try drizzle, and not to count on a swelling" {
  var app = played(7, "n")
  expect render(edit app, each("", "8")).lines()[7..9].map(line => line.trim()) == [
    "None of these seeds has sprouted yet.",
    "Try drizzle or other covers on their patches. Not every seed swells first.",
  ]
}
