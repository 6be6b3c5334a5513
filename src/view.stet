// Which screen is shown, and what each key does there.
import extra/term_ui as ui
import extra/tui { Frame, Key }
import ./app { App, Step }
import ./garden_screen
import ./guess { Line, LineNumber }
import ./letter
import ./notebook_screen
import ./page
import ./plot { Direction }

// This runs again after every key, so the game changes only inside the handler.
//
// `size` comes straight from the terminal, since term_ui may hear of a resize after the next key.
pub fn show(edit app: App, size: (Int, Int)) {
  (columns, rows) = size
  ui.intercept_keys(event => {
    match event {
      :key(:char('y'), :plain) if app.farewell is not none => ui.quit()
      :key(key, :plain) => press(edit app, key, columns, rows)
      // At any size, term_ui quits at Ctrl-C and repaints at Ctrl-L.
      :key(:char('c' | 'l'), :ctrl) => return false
      :key(:char('z'), :ctrl) => return is_too_small(columns, rows)
      // Any other key keeps the garden, even one with a modifier.
      :key(_, _) if is_offering(app, size) => press(edit app, :escape, columns, rows)
      else => return is_too_small(columns, rows)
    }

    true
  })

  ui.with_size((width, height) => {
    if app.start_over is not none { watch_offer(edit app, (width, height)) }
    ui.canvas((edit frame) => draw(edit frame, app))
  })
}

// Keys that arrive together are handled with no frame between them. Even the shortest timer waits
// for a frame, so it tells when the question has reached the terminal.
fn watch_offer(edit app: App, drawn_size: (Int, Int)) {
  if not is_offering(app, drawn_size) {
    app.start_over = :hidden
  } else if ui.after("offer", 1us) {
    app.start_over = :shown
  }
}

// Returns whether a terminal of this size gets the question about starting over.
pub fn is_offering(app: App, size: (Int, Int)) -> Bool {
  app.start_over is not none and app.farewell is none and not is_too_small(size.0, size.1)
}

fn is_too_small(columns: Int, rows: Int) -> Bool { columns < page.columns or rows < page.rows }

fn draw(edit frame: Frame, app: App) {
  page.clear(edit frame)
  if is_too_small(frame.columns, frame.rows) { return draw_cramped(edit frame, app) }

  var sheet = Frame.new((page.columns, page.rows))
  draw_screen(edit sheet, app)
  frame.put_frame((frame.columns - page.columns) / 2, (frame.rows - page.rows) / 2, sheet)
}

// A player can still leave from a terminal that's too small to play on.
fn draw_cramped(edit frame: Frame, app: App) {
  text: Text = if app.farewell is not none {
    "Leave the garden?\n{letter.whether_saved(app.saving)}\nPress y to leave."
  } else {
    "The garden needs\n{page.columns} by {page.rows} cells."
  }

  for row, line in text.lines() { frame.put(0, row, line, page.plain) }
}

fn draw_screen(edit sheet: Frame, app: App) {
  page.clear(edit sheet)
  if app.farewell is not none { return letter.draw_farewell(edit sheet, app) }
  if app.start_over is not none { return letter.draw_start_over(edit sheet, app.garden) }
  match app.screen {
    :letter => letter.draw_letter(edit sheet, app.garden)
    :ending => letter.draw_ending(edit sheet, app.garden)
    :garden => garden_screen.draw(edit sheet, app)
    :notebook => notebook_screen.draw(edit sheet, app)
  }
}

fn press(edit app: App, key: Key, columns: Int, rows: Int) {
  // While the garden can't be seen, a key can only ask or answer the question about leaving.
  claim if columns < 80 or rows < 24 {
    identical(app, App { ..old app, farewell: app.farewell, saving: app.saving })
      and (app.farewell is not none) == (key is :char('q') and (old app).farewell is none)
  }

  // Only a y to the question on the screen starts over, and any other key there just closes it.
  spec is_uncovered = columns >= 80 and rows >= 24 and (old app).farewell is none
  spec is_answering = is_uncovered and (old app).start_over == :shown
  spec is_starting_over = is_answering and key is :char('y')
  claim app.start_over == if is_answering { none } else { (old app).start_over }
  claim if is_starting_over {
    app.garden.moves.is_empty() and app.screen is :letter and not app.is_won
  } else if is_answering {
    identical(app, App { ..old app, start_over: none })
  }

  // No key brings the ending but the one that wins the game, and a game stays won.
  claim if (old app).is_won and not is_starting_over { app.is_won }
  claim if (old app).screen is not :ending {
    (app.screen is :ending) == (app.is_won and not (old app).is_won)
  }

  // The step to take back begins just before the latest Space or w, and u uses it up.
  spec is_in_garden = is_uncovered and (old app).start_over is none and (old app).screen is :garden
  spec is_taking_back = is_in_garden and key is :char('u') and (old app).last_step is not none
  claim app.last_step
    == if is_in_garden and key is :char(' ' | 'w') {
      some(Step {
        move_count: (old app).garden.moves.size,
        schedule: (old app).garden.schedule,
        bookmark: (old app).bookmark,
        headlines: (old app).headlines,
        left_out: (old app).left_out,
      })
    } else if is_taking_back or is_starting_over {
      none
    } else {
      (old app).last_step
    }

  // Short of starting over, only u loses moves, and only those of that step and since.
  spec kept = if is_taking_back and (old app).last_step is some(step) {
    step.move_count
  } else if is_starting_over {
    0
  } else {
    (old app).garden.moves.size
  }

  claim app.garden.number == (old app).garden.number
  claim kept <= app.garden.moves.size and app.garden.moves[..kept] == (old app).garden.moves[..kept]
  claim if is_taking_back { app.garden.moves.size == kept }

  // Wherever it's pressed, u changes no guess and moves no cursor.
  claim if key is :char('u') {
    app.guesses == (old app).guesses
      and (app.cursor, app.schedule_cursor) == ((old app).cursor, (old app).schedule_cursor)
  }

  // Asking to leave, each new day and each way back wait for a fresh save. No key counts as one.
  spec is_going_back = is_taking_back or is_starting_over
  claim app.saving
    == if app.farewell is not none or app.garden.today != (old app).garden.today or is_going_back {
      :due
    } else {
      (old app).saving
    }

  if is_too_small(columns, rows) {
    is_asking = key is :char('q') and app.farewell is none
    if is_asking { app.ask_to_leave(:on_small_terminal) } else { app.farewell = none }
    return
  }

  if app.farewell.take() is some(asked) {
    if asked is :at_full_size { app.screen = :garden }
    return
  }

  if app.start_over is some(offer) {
    if offer is :hidden { return }
    if key is :char('y') { app = App.new(app.garden.number) } else { app.start_over = none }
    return
  }

  app.refusal.clear()
  match app.screen {
    :letter | :ending => press_on_page(edit app, key)
    :garden => press_in_garden(edit app, key)
    :notebook if app.pencil is some(number) => press_in_guess(edit app, number, key)
    :notebook => press_in_notebook(edit app, key)
  }
}

table direction_of(key: Key) -> Direction? {
  :up or :char('k')    => :up
  :down or :char('j')  => :down
  :left or :char('h')  => :left
  :right or :char('l') => :right
  else                 => none
}

// Space and w do nothing here, so a held key can't skip past the ending.
fn press_on_page(edit app: App, key: Key) {
  match key {
    :enter | :escape | :char('?') => app.screen = :garden
    :char('q') => app.ask_to_leave(:at_full_size)
    else => {}
  }
}

fn press_in_garden(edit app: App, key: Key) {
  if direction_of(key) is some(direction) { return app.move_cursor(direction) }
  match key {
    :char('g') => app.toggle_cover(:glass)
    :char('s') => app.toggle_cover(:cloth)
    :char('d') => app.book_drizzle()
    :char('x') => app.cancel_drizzle()
    :tab => app.switch_cursor()
    :char(' ') => {
      app.begin_step()
      _ = app.pass_day()
    }
    :char('w') => {
      app.begin_step()
      app.wait()
    }
    :char('u') => app.take_back()
    :char('n') => app.screen = :notebook
    :char('?') => app.screen = :letter
    :char('q') => app.ask_to_leave(:at_full_size)
    else => {}
  }
}

fn press_in_notebook(edit app: App, key: Key) {
  if direction_of(key) is some(direction) {
    return match direction {
      :left => app.turn_to(Int(app.bookmark.kind) - 1)
      :right => app.turn_to(Int(app.bookmark.kind) + 1)
      :up => if app.bookmark.scroll > 0 { app.bookmark.scroll -= 1 }
      :down => if app.bookmark.scroll < notebook_screen.last_scroll(app.garden, app.bookmark) {
        app.bookmark.scroll += 1
      }
    }
  }

  match key {
    :char(digit) if digit is '1'..='8' => app.turn_to(Int(digit) - Int('1'))
    :char('e') => app.pencil = 0
    :tab => app.bookmark.next_section()
    :char('n' | 'q') | :escape => app.screen = :garden
    else => {}
  }
}

fn press_in_guess(edit app: App, number: LineNumber, key: Key) {
  edit line = app.guesses[Int(app.bookmark.kind)].lines[number]
  if direction_of(key) is some(direction) {
    return match direction {
      :left => line.shorten()
      :right => line.lengthen()
      :up => app.pencil = LineNumber.of(number - 1) else number
      :down => app.pencil = LineNumber.of(number + 1) else number
    }
  }

  match key {
    :char('1') => line.cycle(:warmth)
    :char('2') => line.cycle(:water)
    :char('3') => line.cycle(:light)
    :char('x') => line = Line {}
    :enter | :escape | :char('e' | 'q') => app.pencil = none
    else => {}
  }
}
