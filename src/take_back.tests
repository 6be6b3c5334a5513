// Taking a step back with u.
import ./app { App }
import ./gardener { Gardener }
import ./keyboard {
  Game, eight_without_puddlewort, headlines_on, keys_of, played, shows, two_weeks_booked,
}
import ./plot

const no_day = "There's no day to take back."

fn last_headline(screen: Str) -> Text {
  headlines_on(screen).last_where(line => not line.is_empty()) else panic("there's none")
}

test "before any day has passed, u only says so" {
  var game = played(7, "g")
  game.app.saving = :done
  screen = game.press("u")
  expect headlines_on(screen) == ["", no_day, ""] and game.app.saving is :done
  expect shows(screen, ["Spring 1, year 1", "Patch B3, under glass"])
}

test "u takes back one Space, and no more until another day has passed" {
  var game = played(7, "{two_weeks_booked}gls5")
  sixth = game.screen()
  fifth = game.press("u")
  expect sixth.contains("Spring 6, year 1")
  expect shows(fifth, ["Spring 5, year 1", "drizzle B{" ≈".repeat(10)} ·"])
  expect headlines_on(fifth).count(line => not line.is_empty()) == 2
  expect last_headline(fifth).ends_with("Silver seed swelled in B4.")
  expect shows(game.press("u"), [no_day, "Spring 5, year 1"])
  expect game.press(" ") == sixth
  expect game.press("u") == fifth
}

test "u takes back later covers and bookings, but not a guess or the cursor" {
  var game = played(7, "{two_weeks_booked}gls5")
  screen = game.press("xskgn3e11\rnu")
  expect shows(screen, ["Spring 5, year 1", "Patch A4, open to the sky"])
  expect screen.contains("drizzle B{" ≈".repeat(10)} ·")
  expect plot.places.filter(place => game.app.garden.patches[place].covers.has_glass) == [7]
  expect plot.places.filter(place => game.app.garden.patches[place].covers.has_cloth) == [8]
  expect shows(game.press("n3"), ["[swelled 1]", "1 day mild"])
}

test "u takes back the notebook's records, names and page" {
  var game = played(7, "{two_weeks_booked}ww")
  expect shows(game.screen(), ["Spring 8, year 1", "Button daisy sprouted"])
  expect game.press("nun").contains("Spring 8, year 1")
  expect game.press("u").contains("Spring 6, year 1")
  expect shows(game.press("n"), ["Striped seed", "[swelled 3]"])
  expect shows(game.press("2"), ["Flat seed", "[sprouted 0]"])
}

test "u takes back all the days of a w, so that they can be played another way" {
  var game = played(7, "{two_weeks_booked}wwwwww")
  thirsty = game.screen()
  expect thirsty.contains("Spring 24, year 1") and thirsty.count("needs water") == 2
  earlier = game.press("u")
  expect earlier.contains("Spring 20, year 1")
  expect last_headline(earlier).ends_with("Button daisy bloomed in B2 and B5.")
  watered = game.press("dw")
  expect watered.contains("Spring 27, year 1")
  expect last_headline(watered).ends_with("Puddlewort bloomed in B2 and B5.")
}

test "u brings back the count of headlines" {
  var game = played(154, "12")
  later = game.screen()
  expect later.contains("Spring 13, year 1") and not later.contains("more")
  screen = game.press("u")
  expect shows(screen, ["Spring 12, year 1", "+1 more"])
  expect headlines_on(screen).all(line => line.starts_with("Y1 Spr 12"))
}

test "u does nothing on other screens, or on a small terminal" {
  (keys, size) = each(("?", (80, 24)), ("n", (80, 24)), ("ne", (80, 24)), ("", (79, 24)))
  var game = played(7, "2")
  before = game.press(keys, size)
  expect game.press("u", size) == before and game.app.garden.today == 2
}

test "the winning step can be taken back, but the ending doesn't come again" {
  set_time_limit(120s)
  (days, key) = each((55, " "), (53, "w"))
  var game = played(17, eight_without_puddlewort)
  before = game.press(" ".repeat(days))
  ending = game.press(key)
  expect ending.contains("It took 784 days") and game.press("u") == ending
  won = game.press("\r")
  expect game.press("u") == before and game.app.is_won
  expect game.press(key) == won
}

test "after u, the garden plays on as if the step had never been taken" (
  number: Int,
  days: u8,
  is_week: Bool,
  in_garden: List<u8>,
  in_notebook: List<u8>,
  in_guess: List<u8>,
  afterward: List<u8>,
) {
  set_time_limit(120s)
  var keeper = Gardener.new(number)
  start = App { ..keeper.play(days), screen: :garden }
  var steady = Game.new(start), slipped = Game.new(start)
  _ = slipped.press(if is_week { "w" } else { " " })
  _ = slipped.press(keys_of(in_garden.first_items(20), among: "hjklgsdx\t").join(""))
  _ = slipped.press("n{keys_of(in_notebook.first_items(20), among: "hjkl\t").join("")}")
  _ = slipped.press("e{keys_of(in_guess.first_items(20), among: "hjkl123").join("")}\rn")

  // These are all that stay as they are.
  (steady.app.cursor, steady.app.schedule_cursor) =
    (slipped.app.cursor, slipped.app.schedule_cursor)
  steady.app.guesses = slipped.app.guesses
  expect slipped.press("u") == steady.press("")
  expect slipped.app.guesses == steady.app.guesses and slipped.app.bookmark == steady.app.bookmark
  for key in ["n", "n"] + keys_of(afterward.first_items(20)) {
    expect slipped.press(key) == steady.press(key)
  }

  // Another year shows that the same seeds fall.
  var twin = copy keeper
  for _ in 0..112 {
    expect twin.spend_day(edit slipped.app) == keeper.spend_day(edit steady.app)
  }

  expect slipped.app.garden.patches == steady.app.garden.patches
}
