import ./app { Bookmark, Saving, Screen, Section }
import ./garden { Garden }
import ./gardener { Gardener }
import ./guess { Guess }
import ./keyboard {
  Game, eight_without_puddlewort, headlines_on, keys_of, played, shows, two_weeks_booked,
}
import ./save
import ./species { Species }
import ./trigger { Trigger }
import ./weather { Covers }

test "a screen of any size can be drawn" (columns: u8, rows: u8) {
  var game = played(1)
  screen = game.press("", (Int(columns), Int(rows)))
  expect screen.contains("Spring") == (columns >= 80 and rows >= 24)
}

test "waiting stops with a warning before a plant dies of thirst" {
  var game = played(1, "k{two_weeks_booked}")
  while not game.app.garden.has_sprouted(:puddlewort) { _ = game.press("w") }
  sprouted = game.app.garden.today
  _ = game.press("lg")
  while game.app.garden.today < sprouted + 5 { _ = game.press("w") }
  expect game.app.garden.today == sprouted + 5
  expect game.screen().contains("Puddlewort needs water within 3 days in A4.")
}

test "a species that's established is announced, and counted" {
  var game = played(1)
  while not game.app.garden.is_established(:puddlewort) { _ = game.press("dddddddw") }
  expect shows(game.screen(), ["Puddlewort is established!", "established 1/8  ✽ ·"])
}

test "the game opens with the letter, and ? brings it back" {
  var game = Game.new(App.new(42))
  expect game.press(" ").contains("the last keeper of garden 42")
  expect game.press("\r").contains("Spring 1, year 1")
  expect game.press("?").contains("a cold wet spell, then two dry weeks")
  expect game.screen().contains("all eight are alive")
}

test "q asks first, and any key but y goes back to the garden" {
  expect played(1, "q").screen().contains("Leave the garden?")
  expect played(1, "q ").screen().contains("Spring 1, year 1")
}

// Returns the keys that lay these covers on a bare patch, or lift them again.
fn cover_keys(covers: Covers) -> Text {
  "{if covers.has_glass { "g" } else { "" }}{if covers.has_cloth { "s" } else { "" }}"
}

// Plays one attempt at waking this species and watering it until it seeds.
fn raise_by_keys(edit game: Game, kind: Species, spells: Trigger) {
  seeds = game.app.garden.places_where(kind, life => life is :seed(_))
  (some(place), some(plan)) = (seeds.first(), gardener.plan_for(spells, game.app.garden)) else {
    _ = game.press(" ")
    return
  }

  var keys = "kkhhhh{"j".repeat(place / 5)}{"l".repeat(place % 5)}"
  for covers in plan { keys.add("{cover_keys(covers)}d {cover_keys(covers)}") }
  _ = game.press(keys)
  while game.app.screen is :garden and game.app.garden.patches[place].spot(kind).life is :plant(_) {
    _ = game.press("d ")
  }
}

test "a whole game can be won from the keyboard, and goes on after its ending" {
  set_time_limit(120s)
  var game = played(1)
  triggers = gardener.triggers_of(1)
  for index, kind in Species.all {
    while not game.app.garden.is_established(kind) {
      expect game.app.screen is :garden and game.app.garden.today < 2000
      raise_by_keys(edit game, kind, triggers[index])
    }
  }

  expect game.press(" w").contains("It took {game.app.garden.today} days")
  expect game.press("\rwww").contains("established 8/8")
}

test "no keys break a screen" (number: Int, choices: List<u8>) {
  set_time_limit(120s)
  var game = played(number)
  for key in keys_of(choices) { expect not game.press(key).is_blank() }
}

test "only u rewrites the past, and only Space and w move time on" (
  number: Int,
  choices: List<u8>,
) {
  set_time_limit(120s)
  var game = Game.new(App { garden: gardener.tended(number, 112), screen: :garden })
  var before_step: Garden? = none
  for key in keys_of(choices.first_items(60)) {
    is_in_garden = game.app.screen is :garden and game.app.farewell is none
    var was = copy game.app.garden
    if is_in_garden and key is " " | "w" { before_step = was }
    if is_in_garden and key == "u" and before_step.take() is some(earlier) { was = earlier }
    _ = game.press(key)
    days = game.app.garden.today - was.today
    expect match key {
      " " if is_in_garden => days == 1
      "w" if is_in_garden => 1 <= days <= 7
      else => days == 0
    }

    // The garden is the same one, left to itself for those days.
    var expected = copy was
    for _ in 0..days { expected.pass_day() }
    expect game.app.garden.number == number
    if is_in_garden and key is "g" | "s" {
      _ = expected.toggle_cover(game.app.cursor, if key == "g" { :glass } else { :cloth })
    }

    expect game.app.garden.patches == expected.patches
    expect (is_in_garden and key is "d" | "x") or game.app.garden.schedule == expected.schedule
  }
}

test "the letter gives the whole of a long garden number" {
  var game = Game.new(App.new(1234567890123456789))
  expect game.screen().contains("garden 1234567890123456789")
}

// A frame clips what doesn't fit, so this draws on a larger one and looks at the margins.
fn check_fits(app: App) {
  var sheet = Frame.new((120, 40))
  draw_screen(edit sheet, app)
  for row, line in sheet.text().lines() {
    expect line.trim_end().char_count() <= if row < 24 { 80 } else { 0 }
  }
}

test "nothing runs off the edge of a screen" (number: Int, days: u8, written: Guess) {
  set_time_limit(120s)
  var keeper = Gardener.new(number)
  var app = keeper.play(days)
  (app.guesses, app.cursor) = ([written; 8], keeper.favorite)
  for screen in Screen.all { check_fits(App { ..app, screen }) }
  check_fits(App { ..app, farewell: :at_full_size })
  for kind in Species.all {
    for section in Section.all {
      check_fits(App { ..app, screen: :notebook, bookmark: Bookmark { kind, section }, pencil: 0 })
    }
  }
}

const savings: List<Saving> = [:due, :done, :displaced, :failed("the disk is full")]

test "every screen has room for the longest garden numbers" {
  app = App.new(each(Int.min_value(), Int.max_value()))
  for screen in Screen.all { check_fits(App { ..app, screen }) }
  check_fits(App { ..app, start_over: :shown })
  for saving in savings { check_fits(App { ..app, farewell: :at_full_size, saving }) }
}

test "q asks its question on a terminal that's too small for the garden" {
  var game = Game.new(App.new(1))
  expect game.press("q", (79, 24)).contains("Leave the garden?")
}

// The question needs 17 columns.
test "only a y to the question on the screen quits" (columns: u8, rows: u8, choices: List<u8>) {
  set_time_limit(120s)
  size = (17 + Int(columns) % 100, 3 + Int(rows) % 40)
  var game = Game.new(App.new(1)), is_asking = false
  for key in keys_of(choices.first_items(30), among: "qqqy\rne?") {
    screen = game.press(key, size)
    expect game.has_quit() == (is_asking and key == "y")
    if game.has_quit() { return }
    is_asking = shows(screen, ["Leave the garden?", "It isn't saved."])
  }
}

test "the ending waits for a species that has died out, and doesn't come again" {
  set_time_limit(120s)
  var game = played(17, eight_without_puddlewort)
  expect shows(game.screen(), ["Autumn 1, year 7", "established 8/8  × ❁"])
  expect game.press(" ".repeat(55)).contains("The Drizzle Machine   Winter 28, year 7")
  expect game.press(" ").contains("It took 784 days, until Spring 1, year 8.")

  expect game.press("\r{" ".repeat(107)}").contains("Winter 24, year 8")
  expect game.app.garden.is_lost(:puddlewort)
  expect game.press(" ".repeat(5)).contains("Y9 Spr 01 Puddlewort seed was dropped by a bird")
}

test "a fourth important headline is counted, until the next day passes" {
  var game = played(154, "11")
  screen = game.screen()
  for row, told in ["Silver seed swelled", "Puddlewort sprouted", "Button daisy sprouted"] {
    expect headlines_on(screen)[row].starts_with("Y1 Spr 12 {told}")
  }

  expect screen.contains("+1 more")
  refused = game.press("nnglglgkg")
  expect shows(refused, ["Lift one from another patch first.", "+1 more"])
  expect not game.press(" ").contains("more")
}

const puddlewort_died_out = "Puddlewort has died out. A bird will bring a seed in spring."

test "w stops before an established species dies out, when it does, and when it's back" {
  var game = played(2, "96")
  expect headlines_on(game.press("w"))[2]
    == "Y1 Win 16 Puddlewort needs water within 3 days in 12 patches."
  screen = game.press("w")
  expect shows(screen, ["Winter 19, year 1", "established 1/8  × ·"])
  expect headlines_on(screen)[1..]
    == ["Y1 Win 19 Puddlewort wilted in 12 patches.", "Y1 Win 19 {puddlewort_died_out}"]

  while game.app.garden.today < 112 { _ = game.press("w") }
  spring = game.screen()
  expect shows(spring, ["Spring 1, year 2", "established 1/8  ✽ ·"])
}

test "the warning comes in time to save a species" {
  var game = played(2, "96wdw")
  screen = game.screen()
  expect screen.contains("Winter 23, year 1") and not screen.contains("died out")
  living = game.app.garden.places_where(:puddlewort, life => life is :plant(_))
  expect living.map(place => place / 5) == [1, 1, 1, 1]
}

test "an established species that has a seed left gets no warning" {
  var game = played(2, "56g40"), watching = Game.new(game.app)
  expect game.screen().contains("Winter 13, year 1")
  expect game.press("w").contains("Winter 20, year 1")
  for _ in 0..7 {
    screen = watching.press(" ")
    expect not screen.contains("Puddlewort needs water") and not screen.contains("died out")
  }

  expect game.screen().contains("Puddlewort wilted in 11 patches.")
}

test "when the eighth species is established, the headlines say what the ending waits for" {
  set_time_limit(120s)
  var game = played(17, eight_without_puddlewort)
  screen = game.screen()
  expect not screen.contains("more")
    and headlines_on(screen) == [
      "Y7 Aut 01 Ghost orchid reseeded in C3.",
      "Y7 Aut 01 Ghost orchid is established!",
      "Y7 Aut 01 {puddlewort_died_out}",
    ]

  // The news goes on after the ending.
  later = game.press("{" ".repeat(56)}\r{" ".repeat(107)}")
  expect headlines_on(later)[2] == "Y8 Win 24 {puddlewort_died_out}"
}

test "keys do nothing behind the message that the terminal is too small" {
  var game = Game.new(App.new(1))
  before = game.press("\r")
  expect game.press("  gdwln", (79, 24)).contains("The garden needs")
  expect game.press("") == before
  expect shows(before, ["Spring 1, year 1", "Patch B3", "glass×3"])
  expect game.app.garden.schedule.beds.all(bed => bed is none)
}

test "on a small terminal one q asks, and a player who stays is still writing their guess" {
  var game = Game.new(App.new(1))
  before = game.press("\rne")
  expect before.contains(">first")
  expect game.press("q", (80, 23)).contains("Leave the garden?")
  expect game.press(" ", (80, 23)).contains("The garden needs")
  expect game.press("") == before and game.app.garden.today == 0
  _ = game.press("qy", (80, 23))
  expect game.has_quit()
}

test "on a small terminal, keys only ask and answer the question, whatever was open" (
  start: Screen,
  earlier: List<u8>,
  unseen: List<u8>,
  columns: u8,
  rows: u8,
) {
  set_time_limit(120s)
  small = if rows < 24 { (Int(columns), Int(rows)) } else { (Int(columns) % 80, Int(rows)) }
  var game = Game.new(App { ..App.new(1), screen: start, refusal: "No." })
  var before = game.press(keys_of(earlier.first_items(20)).join(""))
  if before.contains("Leave the garden?") { before = game.press(" ") }

  was = copy game.app
  var is_asking = false
  for key in keys_of(unseen.first_items(20)) + [" "] {
    screen = game.press(key, small)
    is_asking = key == "q" and not is_asking
    if small.0 >= 17 and small.1 >= 1 { expect screen.contains("Leave the garden?") == is_asking }
  }

  expect game.press("") == before
  now = game.app
  expect now.garden.patches == was.garden.patches and now.garden.schedule == was.garden.schedule
  expect (now.cursor, now.bookmark, now.guesses) == (was.cursor, was.bookmark, was.guesses)
}

test "staying closes a page only if the question was both asked and answered at full size" {
  (asked, answered) = (each(79, 80), each(79, 80))
  open = each(Screen.letter, :ending)
  var game = Game.new(App { ..App.new(1), screen: open })
  _ = game.press("q", (asked, 24))
  expect game.press("", (answered, 24)).contains("Leave the garden?")
  expect not game.press(" ", (answered, 24)).contains("Leave the garden?")
  expect game.app.screen == if asked == 80 and answered == 80 { :garden } else { open }
}

test "the same keys play the same game, in one sitting or many" (
  number: Int,
  days: u8,
  sittings: List<List<u8>>,
) {
  set_time_limit(120s)
  start = App { garden: gardener.tended(number, Int(days)), screen: :garden }
  var once = Game.new(start), often = Game.new(start)
  for choices in sittings.first_items(4) {
    for key in keys_of(choices.first_items(20)) { expect often.press(key) == once.press(key) }
    often.app = save.decode(save.encode(often.app, 0), number) else panic("it was refused")

    // The player who stays only goes back to the plot.
    (once.app.screen, once.app.farewell, once.app.pencil) = (:garden, none, none)
    (once.app.schedule_cursor, once.app.refusal) = (none, "")
    for key in ["", "n", "n"] { expect often.press(key) == once.press(key) }
    expect often.app.garden.patches == once.app.garden.patches
      and often.app.guesses == once.app.guesses
  }
}

test "the question says that the garden is saved only after a save that worked" {
  saving = each(savings)
  size = each((80, 24), (17, 3))
  var game = Game.new(App { ..played(1).app, farewell: :at_full_size, saving })
  screen = game.press("", size)
  expect screen.contains("It's saved.") == (saving is :done)
  expect screen.contains("It isn't saved.") == (saving is not :done)
  expect screen.contains("--garden 1 opens it again.") == (saving is :done and size.0 == 80)
  expect screen.contains("1.garden isn't") == (saving is :displaced and size.0 == 80)
  expect screen.contains("the disk is full") == (saving is :failed(_) and size.0 == 80)
}

test "a long reason is wrapped, and then cut above the keys" {
  (letter_of_path, count) = (each("#", "庭"), each(100, 4000))
  reason = "/{letter_of_path.repeat(count)}: it's full"
  var game = Game.new(App { ..played(1).app, farewell: :at_full_size, saving: :failed(reason) })
  check_fits(game.app)
  screen = game.screen()
  expect (screen.count(letter_of_path) == count and screen.contains("full")) == (count == 100)
  expect screen.lines()[22..].map(line => line.trim()) == ["", "y leave  any other key stay"]
}

test "NOT SAVED takes the title's place after a save that failed" {
  var game = Game.new(App { ..played(1).app, saving: each(Saving.displaced, :failed("")) })
  expect game.press("gd").starts_with(" NOT SAVED             Spring 1, year 1")
  game.app.saving = :done
  expect game.screen().starts_with(" The Drizzle Machine   Spring 1, year 1")
}

test "a save is due when days pass, and when q asks" {
  (keys, columns) = each((" ", 80), ("w", 80), ("q", 80), ("?q", 80), ("q", 79))
  var game = Game.new(App { ..played(1).app, saving: :done })
  expect not game.press("gdnq").is_blank() and game.app.saving is :done
  expect not game.press(keys, (columns, 24)).is_blank() and game.app.saving is :due
}

const no_day = "There's no day to take back."

fn last_headline(screen: Str) -> Text {
  headlines_on(screen).last_where(line => not line.is_empty()) else panic("there's none")
}

test "before any day has passed, u only says so" {
  var game = played(7, "g")
  game.app.saving = :done
  screen = game.press("u")
  expect headlines_on(screen) == ["", no_day, ""] and game.app.saving is :done
  expect shows(screen, ["Spring 1, year 1", "Patch B3, under glass"])
}

test "u takes back one Space, and no more until another day has passed" {
  var game = played(7, "{two_weeks_booked}gls5")
  sixth = game.screen()
  fifth = game.press("u")
  expect sixth.contains("Spring 6, year 1")
  expect shows(fifth, ["Spring 5, year 1", "drizzle B{" ≈".repeat(10)} ·"])
  expect headlines_on(fifth).count(line => not line.is_empty()) == 2
  expect last_headline(fifth).ends_with("Silver seed swelled in B4.")
  expect shows(game.press("u"), [no_day, "Spring 5, year 1"])
  expect game.press(" ") == sixth
  expect game.press("u") == fifth
}

test "u takes back later covers and bookings, but not a guess or the cursor" {
  var game = played(7, "{two_weeks_booked}gls5")
  screen = game.press("xskgn3e11\rnu")
  expect shows(screen, ["Spring 5, year 1", "Patch A4, open to the sky"])
  expect screen.contains("drizzle B{" ≈".repeat(10)} ·")
  expect plot.places.filter(place => game.app.garden.patches[place].covers.has_glass) == [7]
  expect plot.places.filter(place => game.app.garden.patches[place].covers.has_cloth) == [8]
  expect shows(game.press("n3"), ["[swelled 1]", "1 day mild"])
}

test "u takes back the notebook's records, names and page" {
  var game = played(7, "{two_weeks_booked}ww")
  expect shows(game.screen(), ["Spring 8, year 1", "Button daisy sprouted"])
  expect game.press("nun").contains("Spring 8, year 1")
  expect game.press("u").contains("Spring 6, year 1")
  expect shows(game.press("n"), ["Striped seed", "[swelled 3]"])
  expect shows(game.press("2"), ["Flat seed", "[sprouted 0]"])
}

test "u takes back all the days of a w, so that they can be played another way" {
  var game = played(7, "{two_weeks_booked}wwwwww")
  thirsty = game.screen()
  expect thirsty.contains("Spring 24, year 1") and thirsty.count("needs water") == 2
  earlier = game.press("u")
  expect earlier.contains("Spring 20, year 1")
  expect last_headline(earlier).ends_with("Button daisy bloomed in B2 and B5.")
  watered = game.press("dw")
  expect watered.contains("Spring 27, year 1")
  expect last_headline(watered).ends_with("Puddlewort bloomed in B2 and B5.")
}

test "u brings back the count of headlines" {
  var game = played(154, "12")
  later = game.screen()
  expect later.contains("Spring 13, year 1") and not later.contains("more")
  screen = game.press("u")
  expect shows(screen, ["Spring 12, year 1", "+1 more"])
  expect headlines_on(screen).all(line => line.starts_with("Y1 Spr 12"))
}

test "u does nothing on other screens, or on a small terminal" {
  (keys, size) = each(("?", (80, 24)), ("n", (80, 24)), ("ne", (80, 24)), ("", (79, 24)))
  var game = played(7, "2")
  before = game.press(keys, size)
  expect game.press("u", size) == before and game.app.garden.today == 2
}

test "u answers the question about leaving as any other key does" {
  var game = played(7, "2")
  expect game.press("qu").contains("Spring 3, year 1")
  expect game.press("u").contains("Spring 2, year 1")
}

test "the letter lists u, and the line of keys beneath the garden doesn't" {
  var game = Game.new(App.new(7))
  letter_lines = game.screen().lines().map(line => copy line.trim())
  expect letter_lines[19].ends_with("u      take back the last space or w")
  expect letter_lines[22..] == ["q      quit", "enter go to the garden"]
  expect game.press("\r ").lines()[23].trim()
    == "g glass×3  s shade×3  d drizzle  tab plan  space day  w week  n notes  ? help"
}

test "the winning step can be taken back, but the ending doesn't come again" {
  set_time_limit(120s)
  (days, key) = each((55, " "), (53, "w"))
  var game = played(17, eight_without_puddlewort)
  before = game.press(" ".repeat(days))
  ending = game.press(key)
  expect ending.contains("It took 784 days") and game.press("u") == ending
  won = game.press("\r")
  expect game.press("u") == before and game.app.is_won
  expect game.press(key) == won
}

test "after u, the garden plays on as if the step had never been taken" (
  number: Int,
  days: u8,
  is_week: Bool,
  in_garden: List<u8>,
  in_notebook: List<u8>,
  in_guess: List<u8>,
  afterward: List<u8>,
) {
  set_time_limit(120s)
  var keeper = Gardener.new(number)
  start = App { ..keeper.play(days), screen: :garden }
  var steady = Game.new(start), slipped = Game.new(start)
  _ = slipped.press(if is_week { "w" } else { " " })
  _ = slipped.press(keys_of(in_garden.first_items(20), among: "hjklgsdx\t").join(""))
  _ = slipped.press("n{keys_of(in_notebook.first_items(20), among: "hjkl\t").join("")}")
  _ = slipped.press("e{keys_of(in_guess.first_items(20), among: "hjkl123").join("")}\rn")

  // These are all that stay as they are.
  (steady.app.cursor, steady.app.schedule_cursor) =
    (slipped.app.cursor, slipped.app.schedule_cursor)
  steady.app.guesses = slipped.app.guesses
  expect slipped.press("u") == steady.press("")
  expect slipped.app.guesses == steady.app.guesses and slipped.app.bookmark == steady.app.bookmark
  for key in ["n", "n"] + keys_of(afterward.first_items(20)) {
    expect slipped.press(key) == steady.press(key)
  }

  // Another year shows that the same seeds fall.
  var twin = copy keeper
  for _ in 0..112 {
    expect twin.spend_day(edit slipped.app) == keeper.spend_day(edit steady.app)
  }

  expect slipped.app.garden.patches == steady.app.garden.patches
}

// A game that has a step, a guess and a win to lose, under the question about starting over.
fn offered_a_fresh_start() -> Game {
  var game = Game.new(App { ..played(7, "dg3ne1\rn").app, is_won: true, start_over: :hidden })
  expect game.press("").contains("Start garden 7 over? It's at Spring 4, year 1.")
  game
}

test "y leaves nothing of the old game" {
  var game = offered_a_fresh_start()
  expect game.press("y").contains("The plot is yours")
  expect save.encode(game.app, 0) == save.encode(App.new(7), 0)
}

test "any other key only closes the question about starting over" {
  var game = offered_a_fresh_start(), unasked = Game.new(App { ..game.app, start_over: none })
  key = each("q", " ", "w", "u", "d", "g", "n", "?", "Y", "\r", "\x1b[A", "\x19", "\x1b[Z")
  expect game.press("{key}y") == unasked.press("") and not game.has_quit()
  expect save.encode(game.app, 0) == save.encode(unasked.app, 0)
}

test "the question about starting over waits behind a small terminal and the one about leaving" {
  var game = offered_a_fresh_start()
  expect game.press("y \x19", (40, 10)).contains("The garden needs")
  expect game.press("y").contains("Start garden 7 over?")
  expect game.press("q", (40, 10)).contains("Leave the garden?")
  expect game.press("").contains("Leave the garden?")
  expect game.press(" y").contains("Start garden 7 over?")
  expect game.press("y").contains("The plot is yours")
}
