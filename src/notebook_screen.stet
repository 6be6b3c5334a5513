// The notebook, which is open at one species.
import extra/tui { Frame, Style }
import ./app { App, Bookmark, Section }
import ./calendar
import ./garden { Garden }
import ./guess_view
import ./headlines
import ./news
import ./notebook { Milestone, Record, days_compared }
import ./page { Mark }
import ./plot
import ./species { Species }
import ./trigger { Condition }
import ./words
import ./weather

const list_top = 6
const list_rows = 8
const strips_left = 15

const reading_keys: List<(Str, Str)> = [
  ("←→", "species"),
  ("tab", "section"),
  ("↑↓", "scroll"),
  ("e", "edit guess"),
  ("n", "close"),
]

const writing_keys: List<(Str, Str)> = [
  ("↑↓", "spell"),
  ("←→", "days"),
  ("1", "warmth"),
  ("2", "water"),
  ("3", "light"),
  ("x", "rub out"),
  ("enter", "done"),
]

pub fn draw(edit frame: Frame, app: App) {
  garden = app.garden
  open_at = app.bookmark
  draw_index(edit frame, garden, open_at.kind)
  draw_summary(edit frame, garden, open_at.kind)
  draw_sections(edit frame, garden, open_at)
  if open_at.section.milestone is some(milestone) {
    draw_comparison(edit frame, notebook.records(garden, open_at.kind, milestone), open_at)
  } else {
    draw_story(edit frame, garden, open_at)
  }

  guess_view.draw(edit frame, garden, open_at.kind, app.guesses[Int(open_at.kind)], app.pencil)
  page.put_keys(edit frame, if app.pencil is none { reading_keys } else { writing_keys })
}

// Returns how far this section can be scrolled.
pub fn last_scroll(garden: Garden, open_at: Bookmark) -> Size {
  count = if open_at.section.milestone is some(milestone) {
    grouped(notebook.records(garden, open_at.kind, milestone)).size
  } else {
    news.about(garden, open_at.kind, 0).size
  }

  max(count - list_rows, 0)
}

fn draw_index(edit frame: Frame, garden: Garden, current: Species) {
  frame.put(1, 0, "Notebook", page.heading)
  for index, kind in Species.all {
    flower = page.flower(kind)
    label = "{index + 1} {if garden.has_sprouted(kind) { flower.glyph } else { '•' }}"
    text = if kind == current { "[{label} ]" } else { " {label}" }
    frame.put(14 + 7 * index, 0, text, Style { ..page.ink(flower.color), bold: kind == current })
  }
}

fn draw_summary(edit frame: Frame, garden: Garden, kind: Species) {
  needed = kind.rarity.years_to_establish
  standing = if garden.is_established(kind) {
    "established"
  } else {
    "has reseeded in {garden.years_reseeded(kind)} of {needed.with_noun("year", "years")} needed"
  }

  page.put_line(edit frame, 1, 2, [
    (words.name(garden, kind), Style { ..page.ink(page.flower(kind).color), bold: true }),
    (", {kind.rarity.name}, {standing}", page.plain),
  ])
  frame.put(1, 3, whereabouts(garden, kind), page.faint)
}

fn whereabouts(garden: Garden, kind: Species) -> Text {
  if garden.is_lost(kind) {
    return "It has died out. A bird will bring a seed in spring."
  }

  seeds = garden.places_where(kind, life => life is :seed(_))
  plants = garden.places_where(kind, life => life is :plant(_))
  var text = ""
  if not seeds.is_empty() { text.add("Buried in {words.places(seeds)}. ") }
  if not plants.is_empty() { text.add("Growing in {words.places(plants)}.") }
  text
}

fn draw_sections(edit frame: Frame, garden: Garden, open_at: Bookmark) {
  var column = 1
  for section in Section.all {
    var label = copy section.name
    if section.milestone is some(milestone) {
      label.add(" {notebook.records(garden, open_at.kind, milestone).size}")
    }

    is_open = section == open_at.section
    frame.put(
      column,
      4,
      if is_open { "[{label}]" } else { " {label}" },
      if is_open { page.accent } else { page.faint },
    )
    column += label.size + 3
  }
}

// Seeds that went through the same days at the same time share a line.
fn grouped(records: [Record]) -> List<(Record, Size)> {
  var lines = Map<(Size, List<weather.Day>), (Record, Size)>()
  for record in records {
    lines.get_or_insert((record.day, record.before), (record, 0)).1 += 1
  }

  lines.values()
}

fn draw_comparison(edit frame: Frame, records: [Record], open_at: Bookmark) {
  if records.is_empty() {
    frame.put(1, list_top + 1, "None of these seeds has {open_at.section.name} yet.", page.plain)
    return frame.put(1, list_top + 2, advice(open_at.section), page.faint)
  }

  frame.put(1, list_top - 1, "days before →", page.faint)
  for strip, legend in ["c cold m mild H hot", "- dry  ≈ wet", "* sunny  ▒ shady"] {
    frame.put(strip_end(strip) - days_compared, list_top - 1, legend, page.faint)
  }

  lines = grouped(records)
  for down, (record, count) in lines[open_at.scroll..].first_items(list_rows) {
    frame.put(1, list_top + down, line_label(record, count), page.faint)
    put_strips(edit frame, list_top + down, record.before.map(day => page.day_marks(day)))
  }

  draw_scroll_place(edit frame, open_at.scroll, lines.size)
  draw_shared(edit frame, notebook.shared(records), lines.size)
}

// From year 100 a label can be too long for the margin, and then its date is closed up.
fn line_label(record: Record, count: Size) -> Text {
  date = calendar.short_date(record.day)
  place = if count == 1 { plot.name(record.place) } else { "×{count}" }
  label = "{date} {place}"
  if label.char_count() < strips_left { label } else { "{date.replace(" ", "")} {place}" }
}

table advice(section: Section) -> Str {
  :sprouted => "Try drizzle or other covers on their patches. Not every seed swells first."
  :swelled  => "A seed swells after its first spell, if it's waiting for more."
  else      => "A seed splits after its second spell, if it's waiting for a third."
}

fn draw_shared(edit frame: Frame, shared: [Condition], line_count: Size) {
  row = list_top + list_rows
  frame.put(1, row, "in common", page.accent)
  put_strips(edit frame, row, shared.map(condition => page.condition_marks(condition)))
  text = if line_count == 1 {
    "One record proves little. Repeat it with something changed, and see what stays."
  } else {
    words.summary(notebook.stretches(shared))
  }

  page.put_wrapped(edit frame, 1, row + 1, page.columns - 2, text, page.plain)
}

fn strip_end(strip: Int) -> Int { strips_left + strip * (days_compared + 1) + days_compared }

fn put_strips(edit frame: Frame, row: Int, days: [[Mark; 3]]) {
  for at, marks in days {
    for strip, mark in marks {
      page.put_mark(edit frame, strip_end(strip) - days.size + at, row, mark)
    }
  }
}

fn draw_story(edit frame: Frame, garden: Garden, open_at: Bookmark) {
  items = news.about(garden, open_at.kind, 0).reversed()
  for down, item in items[open_at.scroll..].first_items(list_rows) {
    page.put_line(edit frame, 1, list_top + down, [
      (calendar.short_date(item.day), page.faint),
      (" {headlines.tell(item, garden)}", page.plain),
    ])
  }

  draw_scroll_place(edit frame, open_at.scroll, items.size)
}

fn draw_scroll_place(edit frame: Frame, scroll: Size, count: Size) {
  if count <= list_rows { return }
  text = "lines {scroll + 1} to {scroll + list_rows} of {count}"
  frame.put(page.columns - text.size, 4, text, page.faint)
}
