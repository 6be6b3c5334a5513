import ./gardener
import ./plot { Place }
import ./reader { Sheet }
import ./spot
import ./weather { Covers }

fn sheet_of(app: App) -> Sheet { Sheet.drawn_by((edit frame) => draw(edit frame, app)) }

test "the forecast on the screen comes true, and so does the drizzle" (number: Int, start: u8) {
  var app = App { garden: gardener.tended(number, Int(start) % 112) }
  for place, patch in copy app.garden.patches {
    if patch.covers.has_glass { _ = app.garden.toggle_cover(place, :glass) }
    if patch.covers.has_cloth { _ = app.garden.toggle_cover(place, :cloth) }
  }

  // Bed C is left to the weather.
  for day in 0..28 {
    if day % 3 < 2 { app.garden.schedule.toggle(day, day % 3) }
  }

  sheet = sheet_of(app)
  for ahead in 0..28 {
    app.garden.pass_day()
    column = 11 + 2 * ahead
    days = [0, 5, 10].map(place => app.garden.patches[place].diary[app.garden.today - 1])
    expect sheet.at(column, 15, 1) == reader.warmth_glyph(days[2].warmth)
    expect sheet.at(column, 16, 1) == if days[2].water is :wet { "≈" } else { "" }
    for bed, day in days {
      expect sheet.at(column, 17 + bed, 1) == if bed < 2 and bed == ahead % 3 { "≈" } else { "·" }
      expect (day.water is :wet) == (days[2].water is :wet or sheet.at(column, 17 + bed, 1) == "≈")
    }
  }
}

test "the forecast's dates stand over their own days" {
  sheet = sheet_of(App { garden: gardener.tended(1, 23) })
  expect sheet.at(11, 14) == "today     Sum 1         Sum 8         Sum 15        Sum 22"
}

// Returns the glyph and the words that the panel should have for this seed or plant.
fn looks(garden: Garden, place: Place, kind: Species) -> (Text, Text) {
  :plant(plant) = garden.patches[place].spot(kind).life else {
    done = garden.spells_done(place, kind)
    return (["•", "o", "Ø"][done], ["asleep", "swollen", "split"][done])
  }

  glyph = if plant.growth >= 8 { "{page.flower(kind).glyph}" } else { stem(plant) }
  if plant.dry_days >= 5 { return (glyph, "wilts in {8 - plant.dry_days}d") }
  if plant.growth >= 8 { return (glyph, "seeds in {20 - plant.growth}d") }
  (glyph, "blooms in {8 - plant.growth}d")
}

table stem(plant: spot.Plant) -> Text {
  spot.Plant { dry_days: 5..=7, .. } => "ʃ"
  spot.Plant { growth: 0..=3, .. }   => "v"
  spot.Plant { growth: 4..=7, .. }   => "Y"
  else                               => "│"
}

table shelter(covers: Covers) -> (Str, Str) {
  Covers { has_glass: true, has_cloth: true }   => ("╭▒▒▒▒▒▒╮", "glass and cloth")
  Covers { has_glass: true, has_cloth: false }  => ("╭──────╮", "under glass")
  Covers { has_glass: false, has_cloth: true }  => ("▒▒▒▒▒▒▒▒", "under cloth")
  Covers { has_glass: false, has_cloth: false } => ("", "open to the sky")
}

fn check_panel(sheet: Sheet, garden: Garden, place: Place) {
  patch = garden.patches[place]
  expect sheet.at(50, 1) == "Patch {plot.name(place)}, {shelter(patch.covers).1}"
  expect [3, 4, 5].map(row => sheet.at(58, row)) == reader.strips(patch.diary.last_items(21))

  present = Species.all.filter(kind => patch.spot(kind).life is not :empty)
  expected = present.map(kind => {
    (glyph, state) = looks(garden, place, kind)
    is_known = patch.spot(kind).life is :plant(_) or garden.has_sprouted(kind)
    "{glyph} {(if is_known { copy kind.title } else { "{kind.seed} seed" }).pad_end(14)}{state}"
  })

  expect List.filled_by(8, down => sheet.at(50, 6 + down)).filter(row => row != "") == expected
}

fn check_picture(sheet: Sheet, garden: Garden, place: Place) {
  patch = garden.patches[place]
  (left, top) = (3 + place % 5 * 9, 2 + place / 5 * 4)
  today = garden.outlook(place)
  if patch.covers != Covers {} {
    expect sheet.at(left, top, 8) == shelter(patch.covers).0
  } else {
    expect sheet.at(left, top, 8).contains("'") == (today.water is :wet)
  }

  for kind in Species.all {
    column = left + (Int(kind) * 3 + place * 5) % 8
    life = patch.spot(kind).life
    soil = if life is :seed(_) { looks(garden, place, kind).0 } else { "_" }
    expect sheet.at(column, top + 3, 1) == soil
    expect (sheet.at(column, top + 1, 1) == "{page.flower(kind).glyph}")
      == (life is :plant(plant) and plant.growth >= 8)
    if life is :plant(plant) { expect sheet.at(column, top + 2, 1) == stem(plant) }
  }
}

test "the plot and the panel show each seed and plant as it is" {
  var states = Set<Text>()
  for day in gardener.watch(each(1..=2), 3 * 112) {
    app = App { ..day.before, cursor: day.favorite }
    sheet = sheet_of(app)
    check_panel(sheet, app.garden, app.cursor)
    for place in plot.places { check_picture(sheet, app.garden, place) }
    for row in 6..14 { states.add(sheet.at(66, row).cut(' ').0) }

    had = day.after.garden.patches[app.cursor].diary[app.garden.today]
    expect sheet.at(58, 2) == "{had.warmth.name}, {had.water.name} and {had.light.name}"
  }

  expect states == Set.of(["", "asleep", "swollen", "split", "blooms", "seeds", "wilts"])
}

test "the tally counts only what's established, and each headline keeps its date" {
  (number, plays_to_win) = each((1, false), (76, true))
  var was_ever_halfway = false
  for day in gardener.watch(number, 4 * 112, plays_to_win) {
    app = day.after
    sheet = sheet_of(app)
    established = Species.all.filter(kind => app.garden.is_established(kind))
    marks = Species.all.map(kind => {
      if not established.has(kind) { return "·" }
      if app.garden.is_lost(kind) { "×" } else { "{page.flower(kind).glyph}" }
    })

    expect sheet.at(47, 0) == "established {established.size}/8  {marks.join(" ")}"
    for down, headline in app.headlines {
      expect sheet.at(1, 20 + down) == "{calendar.short_date(headline.day)} {headline.text}"
    }

    if Species.all.any(kind => app.garden.years_reseeded(kind) > 0 and not established.has(kind)) {
      was_ever_halfway = true
    }
  }

  expect was_ever_halfway
}

// Headlines of these lengths leave room for the count on some rows, or on none.
fn check_count(day: Size, lengths: [Int], left_out: Size) {
  headlines = lengths.map(length => Headline { day, topic: :thirst, text: "x".repeat(length) })
  app = App { garden: gardener.tended(1, day), headlines, schedule_cursor: 27 }
  (without, counted) = (sheet_of(app), sheet_of(App { ..app, left_out }))
  count = " +{left_out} more"
  expect counted.text.count(count) == 1
  for row in 0..24 {
    expect counted.at(0, row).trim_suffix(count).trim_end() == without.at(0, row)
  }
}

test "the count hides nothing else" (day: u8, lengths: [u8; 3], left_out: u8) {
  check_count(Int(day), lengths.map(length => 69 - Int(length) % 16), 1 + Int(left_out) % 99)
}

test "the count has room beside the forecast's last date" { check_count(22, [69, 69, 69], 99) }
