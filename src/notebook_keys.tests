// Opening the notebook, and turning its pages.
import ./app { App }
import ./gardener
import ./keyboard { Game, played, shows, two_weeks_booked }

test "the notebook opens at the latest clue, and shows the days before it" {
  var game = played(1, "k{two_weeks_booked}")
  while not game.app.garden.has_sprouted(:puddlewort) { _ = game.press(" ") }
  screen = game.press("n")
  expect shows(screen, ["Puddlewort, common", "[sprouted 3]"])
  days = game.app.garden.today
  expect screen.lines().any(line => line.contains("×3") and line.contains(" {"≈".repeat(days)} "))
  expect screen.contains("One record proves little")
  expect game.press("\t\t\t").contains("Puddlewort sprouted in A1, A3 and A4.")
  expect game.press("n").contains("The Drizzle Machine")
}

test "the notebook says where an unknown seed lies, and no more" {
  var game = played(1)
  screen = game.press("n6")
  expect shows(screen, ["Speckled seed, rare", "Buried in B5, C1 and C3."])
  expect screen.contains("None of these seeds has sprouted yet") and not screen.contains("poppy")
  expect played(1, "nh").app.bookmark.kind == :ghost_orchid
}

test "the notebook's first advice is to try drizzle, and not to count on a swelling" {
  var game = played(7, "n")
  expect game.press(each("", "8")).lines()[7..9].map(line => line.trim()) == [
    "None of these seeds has sprouted yet.",
    "Try drizzle or other covers on their patches. Not every seed swells first.",
  ]
}

test "turning to a species opens a section that has something in it" {
  var game = played(1)
  game.app.cursor = game.app.garden.places_where(:thawbell, life => life is :seed(_))[0]
  _ = game.press("s{"d ".repeat(7)}")
  expect game.press("n3").contains("[swelled")
  expect game.press("8").contains("[sprouted 0]")
}

test "a long section scrolls, as far as its last line" {
  var game = played(1)
  while game.app.garden.today < 400 { _ = game.press("dddddddw") }
  _ = game.press("n1")
  while game.app.bookmark.section is not :story { _ = game.press("\t") }
  expect not game.press("k").contains("was found")
  expect game.press("j".repeat(200)).contains("Y1 Spr 01 Puddlewort seed was found")
}

test "scrolling comes back up a line at a time, and another page starts at its top" {
  var game = Game.new(App { garden: gardener.tended(1, 4 * 112), screen: :notebook })
  _ = game.press("1\t\t\tjjjk")
  expect game.app.bookmark.scroll == 2 and game.screen().contains("lines 3 to 10 of")
  _ = game.press(each("\t", "l", "8"))
  expect game.app.bookmark.scroll == 0
}
