// The foot of a notebook page, where the player pencils in a guess.
import extra/tui { Frame }
import ./calendar
import ./garden { Garden }
import ./guess { Guess, LineNumber }
import ./page
import ./plot
import ./species { Species }
import ./trigger { Stir }
import ./verdict { Objection, Verdict, judge }
import ./words

const top = 18
const verdict_left = 42

// `pencil` is the line that's being written.
pub fn draw(edit frame: Frame, garden: Garden, kind: Species, written: Guess, pencil: LineNumber?) {
  frame.put(1, top, "Your guess", page.heading)
  if pencil is none and written.spells() is none {
    return frame.put(12, top, "Press e to write one, and see if it fits the records.", page.faint)
  }

  for number, line in written.lines {
    text = if line.days is some(days) { words.run_of_days(days, line.condition) } else { "-" }
    page.put_line(edit frame, 1, top + 1 + number, [
      (if pencil == number { ">" } else { " " }, page.accent),
      (if number == 0 { "first " } else { "then  " }, page.faint),
      (text, if pencil == number { page.accent } else { page.plain }),
    ])
  }

  if written.spells() is some(spells) {
    verdict = judge(spells, garden, kind)
    style = if verdict.latest_objection is none { page.plain } else { page.alarm }
    width = page.columns - verdict_left
    page.put_wrapped(edit frame, verdict_left, top + 1, width, verdict_text(verdict), style)
  }
}

fn verdict_text(verdict: Verdict) -> Text {
  sproutings = verdict.sproutings.with_noun("sprouting", "sproutings")
  objection = verdict.latest_objection else {
    if verdict.sproutings == 0 {
      return "Untested: none of these seeds has had that history yet."
    }

    return "It fits the records: {sproutings}, and no false alarms."
  }

  // A stirring is held only against a guess that explains every sprouting, so a count adds nothing.
  is_about_sprouting = objection.mistake is :expected_a_sprouting | :missed_a_sprouting
  reason = objection_text(objection)
  if is_about_sprouting and verdict.sproutings > 0 {
    "{reason} It explains {verdict.explained} of {sproutings}."
  } else {
    reason
  }
}

fn objection_text(objection: Objection) -> Text {
  (patch, date) = (plot.name(objection.place), calendar.short_date(objection.day))
  match objection.mistake {
    :expected_a_sprouting => "It was met in {patch} on {date}, but the seed didn't sprout."
    :missed_a_sprouting => "It wasn't met in {patch} on {date}, but the seed sprouted."
    :expected_a_stirring(stir) =>
      "The seed in {patch} didn't {verb(stir)} on {date}, but this guess says it would."
    :missed_a_stirring(stir) =>
      "The seed in {patch} {stir.name} on {date}, but this guess says it wouldn't."
  }
}

table verb(stir: Stir) -> Str {
  :swelled => "swell"
  :split   => "split"
}
