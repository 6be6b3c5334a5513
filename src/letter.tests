import ./app { App }
import ./gardener
import ./keyboard { Game, eight_without_puddlewort, played, shows }
import ./trigger { Trigger }
import ./weather { Covers }

// Returns the keys that lay these covers on a bare patch, or lift them again.
fn cover_keys(covers: Covers) -> Text {
  "{if covers.has_glass { "g" } else { "" }}{if covers.has_cloth { "s" } else { "" }}"
}

// Plays one attempt at waking this species and watering it until it seeds.
fn raise_by_keys(edit game: Game, kind: Species, spells: Trigger) {
  seeds = game.app.garden.places_where(kind, life => life is :seed(_))
  (some(place), some(plan)) = (seeds.first(), gardener.plan_for(spells, game.app.garden)) else {
    _ = game.press(" ")
    return
  }

  var keys = "kkhhhh{"j".repeat(place / 5)}{"l".repeat(place % 5)}"
  for covers in plan { keys.add("{cover_keys(covers)}d {cover_keys(covers)}") }
  _ = game.press(keys)
  while game.app.screen is :garden and game.app.garden.patches[place].spot(kind).life is :plant(_) {
    _ = game.press("d ")
  }
}

test "the game opens with the letter, and ? brings it back" {
  var game = Game.new(App.new(42))
  expect game.press(" ").contains("the last keeper of garden 42")
  expect game.press("\r").contains("Spring 1, year 1")
  expect game.press("?").contains("a cold wet spell, then two dry weeks")
  expect game.screen().contains("all eight are alive")
}

test "the letter gives the whole of a long garden number" {
  var game = Game.new(App.new(1234567890123456789))
  expect game.screen().contains("garden 1234567890123456789")
}

test "the letter lists u, and the line of keys beneath the garden doesn't" {
  var game = Game.new(App.new(7))
  letter_lines = game.screen().lines().map(line => copy line.trim())
  expect letter_lines[19].ends_with("u      take back the last space or w")
  expect letter_lines[22..] == ["q      quit", "enter go to the garden"]
  expect game.press("\r ").lines()[23].trim()
    == "g glass×3  s shade×3  d drizzle  tab plan  space day  w week  n notes  ? help"
}

test "a whole game can be won from the keyboard, and goes on after its ending" {
  set_time_limit(120s)
  var game = played(1)
  triggers = gardener.triggers_of(1)
  for index, kind in Species.all {
    while not game.app.garden.is_established(kind) {
      expect game.app.screen is :garden and game.app.garden.today < 2000
      raise_by_keys(edit game, kind, triggers[index])
    }
  }

  expect game.press(" w").contains("It took {game.app.garden.today} days")
  expect game.press("\rwww").contains("established 8/8")
}

test "the ending waits for a species that has died out, and doesn't come again" {
  set_time_limit(120s)
  var game = played(17, eight_without_puddlewort)
  expect shows(game.screen(), ["Autumn 1, year 7", "established 8/8  × ❁"])
  expect game.press(" ".repeat(55)).contains("The Drizzle Machine   Winter 28, year 7")
  expect game.press(" ").contains("It took 784 days, until Spring 1, year 8.")

  expect game.press("\r{" ".repeat(107)}").contains("Winter 24, year 8")
  expect game.app.garden.is_lost(:puddlewort)
  expect game.press(" ".repeat(5)).contains("Y9 Spr 01 Puddlewort seed was dropped by a bird")
}
