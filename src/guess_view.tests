// Writing a guess by its keys, and reading its verdict.
import ./app { App }
import ./keyboard { Game, played, shows, two_weeks_booked }

// The keys that write each condition in a guess.
const cold = "1"
const cold_and_wet = "122"
const dry = "2"

fn verdict_on_thawbell(take app: App, spells: [(Size, Str)]) -> Text {
  keys = spells.map(((days, condition)) => "{condition}{"l".repeat(days - 1)}").join("j")
  var game = Game.new(app)
  game.press("n3e{keys}")
    .lines()[19..23]
    .map(line => copy line.pad_end(42)[42..].trim())
    .join(" ")
    .trim()
}

const swelled_in_b1 = "The seed in B1 swelled on Y1 Spr 06, but this guess says it wouldn't."

test "a guess is kept on its species' page, and judged as it's written" {
  var game = played(1, "k{two_weeks_booked}")
  while not game.app.garden.has_sprouted(:puddlewort) { _ = game.press(" ") }
  screen = game.press("ne1122")
  expect shows(screen, [">first 1 day mild and wet", "It was met in"])
  expect "llll".chars.any(key => game.press("{key}").contains("It fits the records: 3 sprout"))
  expect game.press("l").contains("It wasn't met in A1")
  expect game.press("\r2").contains("Press e to write one")
  expect game.press("1").contains("days mild and wet")
  expect game.press("ex\r").contains("Press e to write one")
}

test "a guess that nothing has tried is called untested" {
  var game = played(1)
  screen = game.press("n3e122lllj2l")
  expect shows(screen, ["first 4 days cold and wet", ">then  2 days dry"])
  expect screen.contains("Untested")
}

test "a swelling counts against a guess before anything has sprouted" {
  app = played(7, "{two_weeks_booked}5").app
  expect verdict_on_thawbell(app, [(4, cold_and_wet), (14, dry)]) == swelled_in_b1
  expect verdict_on_thawbell(app, [(3, cold_and_wet), (14, dry)])
    == "Untested: none of these seeds has had that history yet."

  // By this guess it would have split that morning, but what really happened is told first.
  expect verdict_on_thawbell(app, [(2, cold_and_wet), (1, cold_and_wet), (14, dry)])
    == swelled_in_b1
}

test "a guess that explains a sprouting has to explain the swellings and splittings too" {
  app = played(7, "{two_weeks_booked}5lg14").app
  expect verdict_on_thawbell(app, [(14, dry)]) == swelled_in_b1
  expect verdict_on_thawbell(app, [(3, cold), (14, dry)])
    == "The seed in A3 didn't swell on Y1 Spr 06, but this guess says it would."
  expect verdict_on_thawbell(app, [(3, cold_and_wet), (7, dry), (7, dry)])
    == "The seed in B4 didn't split on Y1 Spr 13, but this guess says it would."
  expect verdict_on_thawbell(app, [(3, cold_and_wet), (14, dry)])
    == "It fits the records: 1 sprouting, and no false alarms."
}
