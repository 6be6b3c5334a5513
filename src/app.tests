import random
import ./garden_screen
import ./gardener { Gardener }
import ./reader { Sheet }
import ./words

fn is_alive(garden: Garden, kind: Species) -> Bool {
  garden.patches.any(patch => patch.spot(kind).life is :seed(_) | :plant(_))
}

fn has_seed(garden: Garden, kind: Species) -> Bool {
  not garden.places_where(kind, life => life is :seed(_)).is_empty()
}

// These are the reasons for stopping that NOTES.md lists.
fn is_worth_stopping(was: Garden, now: Garden) -> Bool {
  Species.all.any(kind => {
    if is_alive(was, kind) and not is_alive(now, kind) { return true }
    if now.is_established(kind) and not was.is_established(kind) { return true }
    is_unfinished = not now.is_established(kind)
    now.patches.any(patch => {
      here = patch.spot(kind)
      is_thirsty = here.life is :plant(plant) and plant.dry_days == 5
      events =
        here.notes.last_items(2).filter(note => note.day == now.today).map(note => note.event)
      (is_thirsty and (is_unfinished or not has_seed(now, kind)))
        or events.any(event => match event {
          :arrived(:bird) => true
          :stirred(_, _) | :sprouted(_) | :reseeded | :wilted => is_unfinished
          else => false
        })
    })
  })
}

// In the last of these games, an established species is gone when the eighth is established.
const games: List<(Int, Bool)> = [(1, false), (2, false), (3, false), (76, true)]

test "waiting stops on the first morning that matters, or after a week" {
  (number, plays_to_win) = each(games)
  for day in gardener.watch(number, 4 * 112, plays_to_win) {
    var expected = copy day.before.garden, waiting = copy day.before
    for _ in 0..7 {
      was = copy expected
      expected.pass_day()
      if is_worth_stopping(was, expected) { break }
    }

    waiting.wait()
    expect waiting.garden.today == expected.today
  }
}

// Each has its turn to be told: what lived, then new seeds, then notices.
data Due { turn: Int, text: Text, is_important: Bool = true }

// Returns all of a morning's headlines, as if there were room. The most important is last.
fn headlines_due(was: Garden, now: Garden) -> List<Due> {
  var morning = news.this_morning(now).map(item => Due {
    turn: if item.happening is :scattered | :brought { 2 } else { 1 },
    text: headlines.tell(item, now),
    is_important: match item.happening {
      :brought => true
      :scattered | :bloomed => false
      else => not now.is_established(item.kind)
    },
  })

  morning.sort_by(due => due.is_important)

  for kind in Species.all {
    if now.is_established(kind) and not was.is_established(kind) {
      morning.push(Due { turn: 4, text: "{kind.title} is established!" })
    }
  }

  is_eighth = Species.all.all(kind => now.is_established(kind))
    and not Species.all.all(kind => was.is_established(kind))
  for kind in Species.all {
    if not is_alive(now, kind) and (is_alive(was, kind) or is_eighth) {
      text = "{kind.title} has died out. A bird will bring a seed in spring."
      morning.push(Due { turn: 5, text })
    }
  }

  for kind in Species.all {
    thirsty = now.places_where(kind, life => life is :plant(plant) and plant.dry_days == 5)
    if not thirsty.is_empty() and not (now.is_established(kind) and has_seed(now, kind)) {
      text = "{kind.title} needs water within 3 days in {words.places(thirsty)}."
      morning.push(Due { turn: 3, text })
    }
  }

  morning
}

// Returns how many headlines were counted in all.
fn check_shown_or_counted(number: Int) -> Int {
  var total = 0
  for day in gardener.watch(number, 2 * 112) {
    (was, app) = (day.before.garden, day.after)
    screen = Sheet.drawn_by((edit frame) => garden_screen.draw(edit frame, app)).text
    missing = headlines_due(was, app.garden).count(due => {
      due.is_important and not screen.contains("{calendar.short_date(app.garden.today)} {due.text}")
    })

    expect screen.contains(" more") == (missing > 0)
    expect missing == 0 or screen.contains("+{missing} more")
    total += missing
  }

  total
}

test "each of a morning's important headlines is shown or counted" (number: Int) {
  set_time_limit(120s)
  _ = check_shown_or_counted(number)
}

test "some mornings have one or two more than there's room for" {
  expect check_shown_or_counted(each(5, 106, 107, 150)) > 0
}

test "the headlines are the last three things that happened, under their own dates" {
  (number, plays_to_win) = each(games)
  var happened = List<(Size, Text)>()
  for day in gardener.watch(number, 4 * 112, plays_to_win) {
    (was, now) = (day.before.garden, day.after.garden)
    for due in headlines_due(was, now).last_items(3).sorted_by(line => line.turn) {
      happened.push((now.today, due.text))
    }

    expect day.after.headlines.map(line => (line.day, copy line.text)) == happened.last_items(3)
    expect (day.after.screen is :ending) == now.is_restored()
  }
}

test "the notebook is left open where the morning's clue is" {
  var opened = Set<Section>()
  for day in gardener.watch(1, 4 * 112) {
    app = day.after
    clue = news.this_morning(app.garden).last_where(item => item.is_clue(app.garden)) else continue
    section = Section.from_name(clue.happening.name) else :story
    expect app.bookmark == Bookmark { kind: clue.kind, section }
    opened.add(section)
  }

  expect opened.size == 4
}

test "the bird's headline comes after that of the last plant's wilting" {
  var app = App { garden: gardener.tended(86, 3 * 112 - 1) }
  _ = app.pass_day()
  expect app.headlines.map(line => copy line.text)
    == ["Ember poppy wilted in B3.", "Ember poppy seed was dropped by a bird on A3."]
}

test "a species' headlines are in the order of its story" (number: Int) {
  set_time_limit(120s)
  for day in gardener.watch(number, 2 * 112) {
    now = day.after.garden
    shown = day.after.headlines.filter(line => line.day == now.today).map(line => copy line.text)
    for kind in Species.all {
      story = news.about(now, kind, now.today).map(item => headlines.tell(item, now))
      expect shown.filter(text => story.has(text)) == story.filter(text => shown.has(text))
    }
  }
}

// Plays until a year after the ending. Returns for how many days the ending had to wait for a bird.
fn check_ending(number: Int) -> Int {
  var app = App.new(number), keeper = Gardener.new(number, plays_to_win: true)
  var is_won = false, days_since = 0, days_waited = 0
  while days_since < 112 {
    app.screen = :garden
    stops = keeper.spend_day(edit app)
    now = app.garden
    is_awaited = not is_won and Species.all.all(kind => now.is_established(kind))
    is_due = is_awaited and Species.all.all(kind => is_alive(now, kind))
    expect (app.screen is :ending) == is_due
    expect stops or not is_due

    if is_due { is_won = true } else if is_awaited { days_waited += 1 }
    if is_won { days_since += 1 }
  }

  days_waited
}

test "the ending comes once, on the first morning when all are established and alive" (
  number: Int,
) {
  set_time_limit(120s)
  _ = check_ending(number)
}

test "in some gardens, the ending has to wait for a bird" { expect check_ending(each(43, 76)) > 0 }

// Returns how many times an established species died out.
fn check_losses(number: Int, plays_to_win: Bool) -> Int {
  var stops = Map<Size, List<Text>>(), losses = 0
  for day in gardener.watch(number, 3 * 112, plays_to_win) {
    (was, now) = (day.before.garden, day.after.garden)
    shown = day.after.headlines.filter(line => line.day == now.today).map(line => copy line.text)
    if day.stops { stops[now.today] = shown }

    for kind in Species.all.filter(kind => is_alive(was, kind) != is_alive(now, kind)) {
      expect day.stops
      if is_alive(now, kind) { continue }
      expect stops.get(now.today - 3) is some(earlier)
        and tells(earlier, "{kind.title} needs water")
      expect tells(shown, "{kind.title} has died out.")
      if now.is_established(kind) { losses += 1 }
    }
  }

  losses
}

// Only three other matters of life and death may crowd such a headline out.
fn tells(shown: [Text], start: Str) -> Bool {
  shown.any(text => text.starts_with(start))
    or shown.count(text => text.contains("needs water") or text.contains("died out")) == 3
}

test "no species dies out without three days' warning, or goes or returns unseen" (
  number: Int,
  plays_to_win: Bool,
) {
  set_time_limit(120s)
  _ = check_losses(number, plays_to_win)
}

test "in some gardens, an established species dies out" { expect check_losses(76, true) > 0 }

test "the bird's seed of an established species is news, but doesn't turn the notebook's page" {
  var keeper = Gardener.new(76, plays_to_win: true)
  var app = keeper.play(4 * 112 - 1)
  app.bookmark = Bookmark { kind: :mistflax }
  expect app.garden.is_established(:button_daisy) and not is_alive(app.garden, :button_daisy)
  expect app.pass_day() and app.bookmark == Bookmark { kind: :mistflax }
}

test "thirst gets room first and then dying out, which is told once and last" {
  var app = App.new(2)
  for _ in 0..99 { _ = app.pass_day() }

  // Play hardly ever brings these together, so this makes up a yesterday: Puddlewort was the last
  // to be established, and Button daisy was still alive.
  morning = headlines.this_morning(app.garden, [], [:puddlewort], Species.all)
  expect morning.map(line => line.topic) == [:established, :died_out, :thirst]
  app.post(morning)
  expect app.headlines.map(line => line.topic) == [:thirst, :established, :died_out]
  app.post(morning.flat_map(line => List.filled(2, line)))
  expect app.headlines.map(line => line.topic) == [:thirst, :thirst, :died_out]
    and app.left_out == 3
}

// Lets the days pass, and returns whether a plant that's now in the open in this bed has wilted.
fn loses_a_plant(garden: Garden, bed: Bed, days: Size) -> Bool {
  var later = copy garden
  for _ in 0..days { later.pass_day() }
  plot.places.any(place => {
    patch = garden.patches[place]
    place / 5 == bed and not patch.covers.has_glass and Species.all.any(kind => {
      since = later.patches[place].spot(kind).notes[patch.spot(kind).notes.size..]
      end = since.first_where(note => note.event is :wilted | :reseeded)
      patch.spot(kind).life is :plant(_) and end?.event == :wilted
    })
  })
}

// Presses d each morning, with other covers and bookings, and returns how often it warned.
fn check_late_drizzle(number: Int) -> Int {
  var rng = random.new(number), warnings = 0
  for day in gardener.watch(number, 2 * 112) {
    garden = day.after.garden
    planted = Species.all.flat_map(kind => garden.places_where(kind, life => life is :plant(_)))
    var app = App {
      garden,
      cursor: rng.choice(planted + planted + plot.places) else panic("there are 15"),
    }

    _ = app.garden.toggle_cover(app.cursor, Cover.all[rng.below(2)])
    free = rng.below(28)
    for ahead in 0..free {
      bed = if rng.below(20) == 0 { app.bed() } else { (app.bed() + 1) % 3 }
      app.garden.schedule.toggle(ahead, bed)
    }

    var planner = App { ..app, schedule_cursor: Ahead(free) }
    planner.book_drizzle()
    app.book_drizzle()
    expect planner.message.is_empty() and app.garden.schedule == planner.garden.schedule

    is_too_late = loses_a_plant(app.garden, app.bed(), free)
    expect app.message.contains("too late") == is_too_late
    if is_too_late { warnings += 1 }
  }

  warnings
}

test "d warns exactly when a plant would wilt before its drizzle" (number: Int) {
  set_time_limit(120s)
  _ = check_late_drizzle(number)
}

test "in some gardens, d often warns" { expect check_late_drizzle(each(1, 2, 3)) > 5 }
