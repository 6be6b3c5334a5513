// Headlines as a player sees them. app.tests compares years of them with a plain model.
import ./keyboard { Game, eight_without_puddlewort, headlines_on, played, shows, two_weeks_booked }

const puddlewort_died_out = "Puddlewort has died out. A bird will bring a seed in spring."

test "a fourth important headline is counted, until the next day passes" {
  var game = played(154, "11")
  screen = game.screen()
  for row, told in ["Silver seed swelled", "Puddlewort sprouted", "Button daisy sprouted"] {
    expect headlines_on(screen)[row].starts_with("Y1 Spr 12 {told}")
  }

  expect screen.contains("+1 more")
  refused = game.press("nnglglgkg")
  expect shows(refused, ["Lift one from another patch first.", "+1 more"])
  expect not game.press(" ").contains("more")
}

test "a species that's established is announced, and counted" {
  var game = played(1)
  while not game.app.garden.is_established(:puddlewort) { _ = game.press("dddddddw") }
  expect shows(game.screen(), ["Puddlewort is established!", "established 1/8  ✽ ·"])
}

test "waiting stops with a warning before a plant dies of thirst" {
  var game = played(1, "k{two_weeks_booked}")
  while not game.app.garden.has_sprouted(:puddlewort) { _ = game.press("w") }
  sprouted = game.app.garden.today
  _ = game.press("lg")
  while game.app.garden.today < sprouted + 5 { _ = game.press("w") }
  expect game.app.garden.today == sprouted + 5
  expect game.screen().contains("Puddlewort needs water within 3 days in A4.")
}

test "the warning comes in time to save a species" {
  var game = played(2, "96wdw")
  screen = game.screen()
  expect screen.contains("Winter 23, year 1") and not screen.contains("died out")
  living = game.app.garden.places_where(:puddlewort, life => life is :plant(_))
  expect living.map(place => place / 5) == [1, 1, 1, 1]
}

test "an established species that has a seed left gets no warning" {
  var game = played(2, "56g40"), watching = Game.new(game.app)
  expect game.screen().contains("Winter 13, year 1")
  expect game.press("w").contains("Winter 20, year 1")
  for _ in 0..7 {
    screen = watching.press(" ")
    expect not screen.contains("Puddlewort needs water") and not screen.contains("died out")
  }

  expect game.screen().contains("Puddlewort wilted in 11 patches.")
}

test "w stops before an established species dies out, when it does, and when it's back" {
  var game = played(2, "96")
  expect headlines_on(game.press("w"))[2]
    == "Y1 Win 16 Puddlewort needs water within 3 days in 12 patches."
  screen = game.press("w")
  expect shows(screen, ["Winter 19, year 1", "established 1/8  × ·"])
  expect headlines_on(screen)[1..]
    == ["Y1 Win 19 Puddlewort wilted in 12 patches.", "Y1 Win 19 {puddlewort_died_out}"]

  while game.app.garden.today < 112 { _ = game.press("w") }
  spring = game.screen()
  expect shows(spring, ["Spring 1, year 2", "established 1/8  ✽ ·"])
}

test "when the eighth species is established, the headlines say what the ending waits for" {
  set_time_limit(120s)
  var game = played(17, eight_without_puddlewort)
  screen = game.screen()
  expect not screen.contains("more")
    and headlines_on(screen) == [
      "Y7 Aut 01 Ghost orchid reseeded in C3.",
      "Y7 Aut 01 Ghost orchid is established!",
      "Y7 Aut 01 {puddlewort_died_out}",
    ]

  // The news goes on after the ending.
  later = game.press("{" ".repeat(56)}\r{" ".repeat(107)}")
  expect headlines_on(later)[2] == "Y8 Win 24 {puddlewort_died_out}"
}
