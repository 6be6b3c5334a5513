// What the keys do on the garden's screen. take_back.tests has u.
import server/scenarios
import ./keyboard { Game, headlines_on, played, shows, two_weeks_booked }
import ./player { Player, listed, on_a_machine }

test "the cursor moves by arrows or letters, and stops at the edge" {
  expect played(1, "\x1b[A\x1b[D").app.cursor == 1
  expect played(1, "jjjllll").app.cursor == 14
}

test "the panel shows the patch's day, its recent days and its seeds" {
  screen = played(1, "g  gsd").screen()
  expect shows(screen, ["Patch B3, under cloth", "today   cold, wet and shady"])
  expect shows(screen, ["water   --", "light   **"])
  expect shows(screen, ["seed", "asleep"])
}

test "covers are drawn where they're laid, and counted" {
  screen = played(1, "glsggglgs").screen()
  expect screen.contains("╭──────╮ ╭▒▒▒▒▒▒╮┏╭▒▒▒▒▒▒╮┓")
  expect shows(screen, ["glass×0", "shade×1"])
}

test "a cover that isn't in the shed is refused, until the next key" {
  expect played(1, "glglgkg").screen().contains("There's no glass to spare")
  expect not played(1, "glglgkgh").screen().contains("to spare")
}

test "d books the next free day for the cursor's bed, and x cancels that bed's days" {
  expect played(1, "ddkd").screen().contains("drizzle A · · ≈ ·")
  expect played(1, "ddkd").screen().contains("drizzle B ≈ ≈ · ·")
  expect played(1, "ddkdjx").app.garden.schedule.beds[..3] == [none, none, some(0)]
  expect played(1, "d".repeat(29)).screen().contains("fully booked")
}

test "in the schedule, d books or frees the day under the cursor" {
  expect played(1, "\tlldddhhd").screen().contains("drizzle B · · ≈ ·[≈]·")
  expect played(1, "\thjd").app.garden.schedule.beds[0] == 2
  expect played(1, "\t{"l".repeat(40)}").app.schedule_cursor == 27
}

test "in the schedule, d takes another bed's day, and freeing it doesn't give it back" {
  var game = played(7, "ddddddj\tddd")
  expect shows(game.screen(), ["drizzle B · · · ≈ ≈ ≈ ·", "drizzle C ≈ ≈ ≈[·]·"])
  expect headlines_on(game.screen()) == ["", "", ""]

  screen = game.press("hhhddd")
  expect screen.contains("drizzle B · · · ≈ ≈ ≈{" ·".repeat(22)}")
  expect screen.contains("drizzle C · · ·[·]·{" ·".repeat(23)}")
  expect headlines_on(screen) == ["", "", ""]
}

const too_late = "That's too late for a plant in this bed. Tab picks an earlier day."

test "d says so when the next free day is too late for a thirsty plant" {
  var game = played(16, "{two_weeks_booked}k{two_weeks_booked}jwwwww")
  expect shows(game.screen(), ["Spring 24", "needs water within 3 days in B1, B2 and B5."])
  expect headlines_on(game.press("d")) == ["", too_late, ""]
  expect game.app.garden.schedule.beds[5] == 1

  var unheeded = Game.new(game.app)
  expect unheeded.press("   ").contains("Y1 Spr 27 Puddlewort wilted in B1, B2 and B5.")

  for day in [0, 6] {
    expect not game.press("\td").contains(too_late) and game.app.garden.schedule.beds[day] == 1
  }

  _ = game.press("   ")
  expect [5, 6, 9].all(place => game.app.garden.patches[place].spot(:puddlewort).life is :plant(_))
}

test "Space passes a day" {
  expect played(1).screen().contains("Spring 1, year 1")
  expect played(1, "  ").screen().contains("Spring 3, year 1")
}

test "bookings come closer as the days pass" {
  expect played(1, "\tlld\t ").screen().contains("drizzle B · ≈ ·")
}

test "w passes a week, but stops for a sprouting" {
  var game = played(1, "k{two_weeks_booked}")
  while not game.app.garden.has_sprouted(:puddlewort) {
    before = game.app.garden.today
    _ = game.press("w")
    expect game.app.garden.today == before + 7 or game.app.headlines.last()?.is_important == true
  }

  expect game.app.headlines.any(
    line => line.day == game.app.garden.today and line.text.contains("sprouted")
  )
  expect game.screen().contains("Puddlewort sprouted in A1, A3 and A4.")
}

test "the README's first garden plays as it says" with scenarios {
  on_a_machine(() => {
    game = Player.new("--garden 7")
    expect game.press("\r{two_weeks_booked}").contains("Patch B3")
    expect shows(game.press("w"), ["Spring 6, year 1", "Striped seed swelled in B1, B4 and B5."])
    expect shows(game.press("w"), ["Spring 8, year 1", "Button daisy sprouted in B2 and B5."])
    expect shows(game.press("ww"), ["Spring 13, year 1", "Puddlewort sprouted in B2 and B5."])

    record = "Y1 Spr 13 ×2           mmcccccmmmmm          ≈≈≈≈≈≈≈≈≈≈≈≈          ************"
    expect shows(game.press("n"), ["Puddlewort, common", "[sprouted 2]", record])
    _ = game.press("n")
    game.leave()
    expect listed() == ["7  Spring 13, year 1  established 0/8"]
  })
}

test "a key that has no use in the garden changes nothing" with scenarios {
  printable = List.filled_by(95, at => "{Char(u8(32 + at))}")
  unused = printable.filter(key => not "hjklgsdxwun?q ".contains(key)) + ["\r", "\x1b", "\x7f"]
  on_a_machine(() => {
    game = Player.new("--garden 7")
    before = game.press("\rgd   ")
    for key in unused { expect game.press(key) == before }
    game.leave()
    expect listed() == ["7  Spring 4, year 1  established 0/8"]
  })
}
