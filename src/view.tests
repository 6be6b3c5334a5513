// What holds for every key and every screen. Each subject's own keys have a file of their own.
import io
import ./app { Bookmark, Screen, Section }
import ./garden { Garden }
import ./gardener { Gardener }
import ./guess { Guess }
import ./keyboard { Game, keys_of, played, savings }
import ./species { Species }

test "no keys break a screen" (number: Int, choices: List<u8>) {
  set_time_limit(120s)
  var game = played(number)
  for key in keys_of(choices) { expect not game.press(key).is_blank() }
}

test "only u rewrites the past, and only Space and w move time on" (
  number: Int,
  choices: List<u8>,
) {
  set_time_limit(120s)
  var game = Game.new(App { garden: gardener.tended(number, 112), screen: :garden })
  var before_step: Garden? = none
  for key in keys_of(choices.first_items(60)) {
    is_in_garden = game.app.screen is :garden and game.app.leave_question is :closed
    var was = copy game.app.garden
    if is_in_garden and key is " " | "w" { before_step = was }
    if is_in_garden and key == "u" and before_step.take() is some(earlier) { was = earlier }
    _ = game.press(key)
    days = game.app.garden.today - was.today
    expect match key {
      " " if is_in_garden => days == 1
      "w" if is_in_garden => 1 <= days <= 7
      else => days == 0
    }

    // The garden is the same one, left to itself for those days.
    var expected = copy was
    for _ in 0..days { expected.pass_day() }
    expect game.app.garden.number == number
    if is_in_garden and key is "g" | "s" {
      _ = expected.toggle_cover(game.app.cursor, if key == "g" { :glass } else { :cloth })
    }

    expect game.app.garden.patches == expected.patches
    expect (is_in_garden and key is "d" | "x") or game.app.garden.schedule == expected.schedule
  }
}

test "a screen of any size can be drawn" (columns: u8, rows: u8) {
  var game = played(1)
  screen = game.press("", (Int(columns), Int(rows)))
  expect screen.contains("Spring") == (columns >= 80 and rows >= 24)
}

// A frame clips what doesn't fit, so this draws on a larger one and looks at the margins.
fn check_fits(app: App) {
  var sheet = Frame.new((120, 40))
  draw_front(edit sheet, app)
  for row, line in sheet.text().lines() {
    expect line.trim_end().char_count() <= if row < 24 { 80 } else { 0 }
  }
}

test "nothing runs off the edge of a screen" (number: Int, days: u8, written: Guess) {
  set_time_limit(120s)
  var keeper = Gardener.new(number)
  var app = keeper.play(days)
  (app.guesses, app.cursor) = ([written; 8], keeper.favorite)
  for screen in Screen.all { check_fits(App { ..app, screen }) }
  check_fits(App { ..app, leave_question: :asked_at_full_size })
  for kind in Species.all {
    for section in Section.all {
      check_fits(App { ..app, screen: :notebook, bookmark: Bookmark { kind, section }, pencil: 0 })
    }
  }
}

test "every screen has room for the longest garden numbers" {
  app = App.new(each(Int.min_value(), Int.max_value()))
  for screen in Screen.all { check_fits(App { ..app, screen }) }
  check_fits(App { ..app, start_over_question: :seen })
  for saving in savings {
    check_fits(App { ..app, leave_question: :asked_at_full_size, saving })
  }
}

test "a long reason is wrapped, and then cut above the keys" {
  (letter_of_path, count) = (each("#", "庭"), each(100, 4000))
  cause = io.Error { path: "/{letter_of_path.repeat(count)}", reason: :full }
  var game = Game.new(App {
    ..played(1).app,
    leave_question: :asked_at_full_size,
    saving: :failed(:disk(cause)),
  })

  check_fits(game.app)
  screen = game.screen()
  expect (screen.count(letter_of_path) == count and screen.contains("full")) == (count == 100)
  expect screen.lines()[22..].map(line => line.trim()) == ["", "y leave  any other key stay"]
}
