// The next four weeks: the forecast, and below it the machine's bookings for each bed.
import extra/tui { Frame, Style }
import ./calendar
import ./garden { Garden }
import ./page
import ./plot { Bed }
import ./schedule { Ahead, days_ahead }
import ./weather { Warmth, Water }

pub const top = 14
const left = 11

pub fn draw(edit frame: Frame, garden: Garden, current_bed: Bed, cursor: Ahead?) {
  frame.put(1, top + 1, "air", page.faint)
  frame.put(1, top + 2, "rain", page.faint)
  for ahead in 0..days_ahead { draw_forecast(edit frame, garden, ahead) }

  for bed in 0..plot.bed_count {
    row = top + 3 + bed
    style = if bed == current_bed { page.accent } else { page.faint }
    frame.put(1, row, "drizzle {plot.bed_name(bed)}", style)
    for ahead, booked in garden.schedule.beds {
      mark = if booked == bed { page.water_mark(:wet) } else { page.blank_mark }

      page.put_mark(edit frame, left + 2 * ahead, row, mark)
    }

    if bed == current_bed and cursor is some(ahead) {
      frame.put(left + 2 * ahead - 1, row, "[", page.accent)
      frame.put(left + 2 * ahead + 1, row, "]", page.accent)
    }
  }

  draw_legend(edit frame)
}

fn draw_forecast(edit frame: Frame, garden: Garden, ahead: Ahead) {
  column = left + 2 * ahead
  day = garden.today + ahead

  // A week's date is left out where it would run into "today".
  if ahead == 0 {
    frame.put(column, top, "today", page.plain)
  } else if ahead >= 3 and day % calendar.week_days == 0 {
    season = calendar.season_of(day).title.first_bytes(3)
    frame.put(column, top, "{season} {calendar.day_of_season(day)}", page.faint)
  }

  sky = garden.forecast(ahead)
  page.put_mark(edit frame, column, top + 1, page.warmth_mark(sky.air))
  if sky.is_raining {
    page.put_mark(edit frame, column, top + 2, page.water_mark(:wet))
  }
}

fn draw_legend(edit frame: Frame) {
  for index, warmth in Warmth.all {
    page.put_mark(edit frame, 71, top + 1 + index, page.warmth_mark(warmth))
    frame.put(73, top + 1 + index, warmth.name, page.faint)
  }

  for index, water in Water.all {
    page.put_mark(edit frame, 71, top + 4 + index, page.water_mark(water))
    frame.put(73, top + 4 + index, water.name, page.faint)
  }
}
