import ./gardener
import ./guess
import ./reader { Sheet }
import ./verdict { Mistake, judge }

fn sheet_of(app: App) -> Sheet { Sheet.drawn_by((edit frame) => draw(edit frame, app)) }

// Returns the three strips on a row. Each ends at the right edge of its 21 columns.
fn strips_on(sheet: Sheet, row: Size) -> List<Text> {
  [15, 37, 59].map(left => sheet.at(left, row, 21))
}

fn aligned(strips: [Text]) -> List<Text> {
  strips.map(strip => "{" ".repeat(21 - strip.char_count())}{strip}")
}

// Returns what someone would mark who ran a finger down each column of these aligned strips.
fn in_common(strips: [Text]) -> Text {
  var marks = ""
  for at in 0..21 {
    column = strips.map(strip => strip.char_list()[at])
    is_shared = column.all(mark => mark == column[0])
    marks.push_char(if column.has(' ') { ' ' } else if is_shared { column[0] } else { '·' })
  }

  marks
}

fn check_comparison(edit app: App, records: [Record]) {
  var lines = List<(Text, List<Text>)>()
  for at, record in records {
    is_alike = records.map(other => other.day == record.day and other.before == record.before)
    if is_alike[..at].has(true) { continue }
    count = is_alike.count(alike => alike)
    place = if count == 1 { plot.name(record.place) } else { "×{count}" }
    lines.push(("{calendar.short_date(record.day)} {place}", aligned(reader.strips(record.before))))
  }

  // The last row is about all of the records, and not just those that are in view.
  common = [0, 1, 2].map(strip => in_common(lines.map(line => copy line.1[strip])))
  expect last_scroll(app.garden, app.bookmark) == max(lines.size - 8, 0)
  for scroll in 0..=max(lines.size - 8, 0) {
    app.bookmark.scroll = scroll
    sheet = sheet_of(app)
    for down, line in lines[scroll..].first_items(8) {
      expect (sheet.at(1, 6 + down, 14), strips_on(sheet, 6 + down)) == line
    }

    expect sheet.at(1, 14, 14) == "in common" and strips_on(sheet, 14) == common
    expect sheet.text.contains("One record proves little") == (lines.size == 1)
  }
}

test "each record is drawn as it happened, above what they have in common" {
  var app = App { garden: gardener.tended(each(1..=3), 4 * 112) }
  for (section, milestone) in [
    (Section.sprouted, Milestone.sprouted),
    (:swelled, :swelled),
    (:split, :split),
  ] {
    var compared = 0
    for kind in Species.all {
      app.bookmark = Bookmark { kind, section }
      records = notebook.records(app.garden, kind, milestone)
      sheet = sheet_of(app)
      expect sheet.at(1, 4).contains("[{section.name} {records.size}]")
      expect sheet.text.contains("has {section.name} yet") == records.is_empty()
      if not records.is_empty() { check_comparison(edit app, records) }
      compared += records.size
    }

    expect compared > 0
  }
}

test "the sentence below the records tells of their days in order" {
  cold_wet = weather.Day { warmth: :cold, water: :wet, light: :shady }
  hot_dry = weather.Day { warmth: :hot, water: :dry, light: :sunny }
  cold_dry = weather.Day { ..cold_wet, water: :dry }
  records = [
    Record { day: 40, place: 0, before: [hot_dry, cold_wet, cold_wet, hot_dry] },
    Record { day: 30, place: 1, before: [cold_wet, cold_wet, cold_dry] },
  ]
  sheet = Sheet.drawn_by((edit frame) => draw_comparison(edit frame, records, Bookmark {}))
  expect sheet.at(1, 15) == "All came after 2 days cold, wet and shady, then 1 day dry."
}

// Returns the kinds of mistake that came up.
fn check_verdicts(days_tended: Size) -> Set<Mistake> {
  var app = App { garden: gardener.tended(1, days_tended) }, mistakes = Set<Mistake>()
  for index, real in gardener.triggers_of(1) {
    kind = Species.all[index]
    app.bookmark = Bookmark { kind }
    for (wrong, error) in [(0, -1), (0, 0), (0, 1), (1, -1), (1, 1)] {
      for at, spell in real {
        days = trigger.SpellDays(min(spell.days + if at == wrong { error } else { 0 }, 14))
        app.guesses[index].lines[at] = guess.Line { condition: spell.condition, days }
      }

      spells = app.guesses[index].spells() else panic("it was just written")
      verdict = judge(spells, app.garden, kind)
      sheet = sheet_of(app)
      shown = [19, 20, 21, 22].map(row => sheet.at(42, row)).join(" ")
      objection = verdict.latest_objection else {
        expect shown.starts_with(if verdict.sproutings == 0 { "Untested" } else { "It fits" })
        continue
      }

      mistakes.add(objection.mistake)
      (patch, date) = (plot.name(objection.place), calendar.short_date(objection.day))
      expect shown.starts_with(match objection.mistake {
        :expected_a_sprouting => "It was met in {patch} on {date},"
        :missed_a_sprouting => "It wasn't met in {patch} on {date},"
        :expected_a_stirring(:swelled) => "The seed in {patch} didn't swell on {date},"
        :expected_a_stirring(:split) => "The seed in {patch} didn't split on {date},"
        :missed_a_stirring(:swelled) => "The seed in {patch} swelled on {date},"
        :missed_a_stirring(:split) => "The seed in {patch} split on {date},"
      })

      expect shown.contains("It explains {verdict.explained} of {verdict.sproutings} sprouting")
        == (verdict.sproutings > 0
          and objection.mistake is :expected_a_sprouting | :missed_a_sprouting)
    }
  }

  mistakes
}

test "a guess's verdict is worded with its own patch, date and counts" {
  var mistakes = check_verdicts(4 * 112)

  // Early on, a seed may have split though none of its species has sprouted.
  for days in 0..(2 * 112) by 5 { mistakes.add_all(check_verdicts(days)) }
  expect mistakes.size == 6
}

test "the story is drawn newest first, back to the first day" {
  var app = App { garden: gardener.tended(1, 4 * 112) }
  for kind in Species.all {
    story = news.about(app.garden, kind, 0)
      .map(item => "{calendar.short_date(item.day)} {headlines.tell(item, app.garden)}")
    app.bookmark = Bookmark { kind, section: :story }
    expect last_scroll(app.garden, app.bookmark) == max(story.size - 8, 0)
    for scroll in 0..=max(story.size - 8, 0) {
      app.bookmark.scroll = scroll
      sheet = sheet_of(app)
      for down in 0..min(story.size, 8) {
        expect sheet.at(1, 6 + down) == story[story.size - 1 - scroll - down]
      }
    }
  }
}

test "a page says how a species stands, and names it only once it has sprouted" {
  var has_sprouted = [false; 8]
  var years_seen = List.filled(8, Set<Int>()), was_ever_lost = false
  for day in gardener.watch(1, 4 * 112) {
    garden = day.after.garden
    for index, kind in Species.all {
      seeds = garden.places_where(kind, life => life is :seed(_))
      plants = garden.places_where(kind, life => life is :plant(_))
      if not plants.is_empty() { has_sprouted[index] = true }
      if garden.patches.any(patch => patch.spot(kind).has_just_reseeded(garden.today)) {
        years_seen[index].add(garden.today / 112)
      }

      if garden.today % 4 != 0 { continue }
      sheet = sheet_of(App { ..day.after, bookmark: Bookmark { kind, section: :story } })
      (years, needed) = (years_seen[index].size, if index >= 5 { 2 } else { 1 })
      expect sheet.text.contains(kind.title) == has_sprouted[index]
      expect sheet.at(1, 2).contains(
        if years >= needed { ", established" } else { "reseeded in {years} of {needed} year" }
      )

      is_lost = seeds.is_empty() and plants.is_empty()
      was_ever_lost = was_ever_lost or is_lost
      expect sheet.at(1, 3).contains("died out") == is_lost
      expect sheet.at(1, 3).contains("Buried in {words.places(seeds)}.") == not seeds.is_empty()
      expect sheet.at(1, 3).contains("Growing in {words.places(plants)}.") == not plants.is_empty()
    }
  }

  expect was_ever_lost
}

test "a line's label isn't cut short in an old garden" {
  day = weather.Day { warmth: :mild, water: :wet, light: :sunny }
  (year, label) = each((99, "Y99 Spr 01 ×12"), (100, "Y100Spr01 ×12"), (9999, "Y9999Spr01 ×12"))
  records = plot.places[..12].map(place => Record {
    day: (year - 1) * 112,
    place,
    before: List.filled(21, day),
  })

  sheet = Sheet.drawn_by((edit frame) => draw_comparison(edit frame, records, Bookmark {}))
  expect sheet.at(1, 6, 14) == label and sheet.at(15, 6, 21) == "m".repeat(21)
}

test "the advice on a seed suits its real trigger, and gives none away" (number: Int) {
  set_time_limit(120s)
  app = App.new(number)
  for index, spells in gardener.triggers_of(number) {
    told = sheet_of(App { ..app, bookmark: Bookmark { kind: Species.all[index] } }).at(1, 8)
    if spells.any(spell => spell.condition.water == :wet) { expect told.contains("drizzle") }
    if spells.any(spell => spell.condition.light == :shady) { expect told.contains("covers") }
    if spells.size == 1 {
      expect told.count("swell") == told.count("Not every seed swells")
    }

    expect told == sheet_of(app).at(1, 8)
  }
}
