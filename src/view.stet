// Which screen is shown, and what each key does there.
import extra/term_ui as ui
import extra/tui { Frame, Key, Mods }
import ./app { App, Step }
import ./garden_screen
import ./guess { Line, LineNumber }
import ./letter
import ./notebook_screen
import ./page
import ./plot { Direction }
import ./question
import ./question_screen

// This runs again after every key, so the game changes only inside the handler.
//
// `size` comes straight from the terminal, since term_ui may hear of a resize after the next key.
pub fn show(edit app: App, size: (Int, Int)) {
  ui.intercept_keys(event => match event {
    // At any size, term_ui quits at Ctrl-C and repaints at Ctrl-L.
    :key(:char('c' | 'l'), :ctrl) => false
    :key(:char('z'), :ctrl) => page.is_too_small(size)
    :key(key, mods) => {
      if press(edit app, key, mods, size) { ui.quit() }
      true
    }
    else => page.is_too_small(size)
  })

  ui.with_size((width, height) => {
    question.watch_start_over(edit app, (width, height))
    ui.canvas((edit frame) => draw(edit frame, app))
  })
}

fn draw(edit frame: Frame, app: App) {
  if page.is_too_small((frame.columns, frame.rows)) { return draw_front(edit frame, app) }

  page.clear(edit frame)
  var sheet = Frame.new((page.columns, page.rows))
  draw_front(edit sheet, app)
  frame.put_frame((frame.columns - page.columns) / 2, (frame.rows - page.rows) / 2, sheet)
}

fn draw_front(edit sheet: Frame, app: App) {
  page.clear(edit sheet)
  match question.front(app, (sheet.columns, sheet.rows)) {
    :leave_question => question_screen.draw_leave(edit sheet, app)
    :too_small =>
      page.put_lines(edit sheet, 0, 0, "The garden needs\n{page.columns} by {page.rows} cells.")
    :start_over_question => question_screen.draw_start_over(edit sheet, app.garden)
    :screen => draw_screen(edit sheet, app)
  }
}

fn draw_screen(edit sheet: Frame, app: App) {
  match app.screen {
    :letter => letter.draw_letter(edit sheet, app.garden)
    :ending => letter.draw_ending(edit sheet, app.garden)
    :garden => garden_screen.draw(edit sheet, app)
    :notebook => notebook_screen.draw(edit sheet, app)
  }
}

// Returns true if the player leaves.
fn press(edit app: App, key: Key, mods: Mods, size: (Int, Int)) -> Bool {
  spec is_small = size.0 < 80 or size.1 < 24
  spec is_plain = mods is :plain
  spec was_asked_to_leave = (old app).leave_question is not :closed

  // Only a y to its question leaves, and that changes nothing.
  claim result == (was_asked_to_leave and is_plain and key is :char('y'))
  claim if result { identical(app, old app) }

  // While the garden can't be seen, a key can only ask or answer the question about leaving.
  claim if is_small and is_plain and not result {
    identical(app, App { ..old app, leave_question: app.leave_question, saving: app.saving })
      and (app.leave_question is not :closed) == (key is :char('q') and not was_asked_to_leave)
  }

  // Only a y to the question on the screen starts over, and any other key there just closes it.
  spec is_uncovered = not is_small and not was_asked_to_leave
  spec is_answering = is_uncovered and (old app).start_over_question is :seen
  spec is_starting_over = is_answering and is_plain and key is :char('y')
  claim app.start_over_question
    == if is_answering { :closed } else { (old app).start_over_question }
  claim if is_starting_over {
    app.garden.moves.is_empty() and app.screen is :letter and not app.is_won
  } else if is_answering {
    identical(app, App { ..old app, start_over_question: :closed })
  }

  // Anywhere else, a key with a modifier does nothing.
  claim if not is_plain and not is_answering { identical(app, old app) }

  // No key brings the ending but the one that wins the game, and a game stays won.
  claim if (old app).is_won and not is_starting_over { app.is_won }
  claim if (old app).screen is not :ending {
    (app.screen is :ending) == (app.is_won and not (old app).is_won)
  }

  // The step to take back begins just before the latest Space or w, and u uses it up.
  spec is_in_garden = is_plain
    and is_uncovered
    and (old app).start_over_question is :closed
    and (old app).screen is :garden
  spec is_taking_back = is_in_garden and key is :char('u') and (old app).last_step is not none
  claim app.last_step
    == if is_in_garden and key is :char(' ' | 'w') {
      some(Step {
        move_count: (old app).garden.moves.size,
        schedule: (old app).garden.schedule,
        bookmark: (old app).bookmark,
        headlines: (old app).headlines,
        left_out: (old app).left_out,
      })
    } else if is_taking_back or is_starting_over {
      none
    } else {
      (old app).last_step
    }

  // Short of starting over, only u loses moves, and only those of that step and since.
  spec kept = if is_taking_back and (old app).last_step is some(step) {
    step.move_count
  } else if is_starting_over {
    0
  } else {
    (old app).garden.moves.size
  }

  claim app.garden.number == (old app).garden.number
  claim kept <= app.garden.moves.size and app.garden.moves[..kept] == (old app).garden.moves[..kept]
  claim if is_taking_back { app.garden.moves.size == kept }

  // Wherever it's pressed, u changes no guess and moves no cursor.
  claim if key is :char('u') {
    app.guesses == (old app).guesses
      and (app.cursor, app.schedule_cursor) == ((old app).cursor, (old app).schedule_cursor)
  }

  // Asking to leave, each new day and each way back wait for a fresh save. No key counts as one.
  claim {
    is_asking = app.leave_question is not :closed and not was_asked_to_leave
    is_another_day = app.garden.today != (old app).garden.today
    is_due = is_asking or is_another_day or is_taking_back or is_starting_over
    if is_due { app.saving is :due } else { identical(app.saving, (old app).saving) }
  }

  is_yes = key is :char('y') and mods is :plain
  match (question.front(app, size), mods) {
    (:leave_question, :plain) => return question.answer_leave(edit app, is_yes, size)
    (:too_small, :plain) => if key is :char('q') { app.ask_to_leave(:asked_on_small_terminal) }
    (:start_over_question, _) => question.answer_start_over(edit app, is_yes)
    (:screen, :plain) => press_on_screen(edit app, key)
    else => {}
  }

  false
}

fn press_on_screen(edit app: App, key: Key) {
  app.message.clear()
  match app.screen {
    :letter | :ending => press_on_page(edit app, key)
    :garden => press_in_garden(edit app, key)
    :notebook if app.pencil is some(number) => press_in_guess(edit app, number, key)
    :notebook => press_in_notebook(edit app, key)
  }
}

table direction_of(key: Key) -> Direction? {
  :up or :char('k')    => :up
  :down or :char('j')  => :down
  :left or :char('h')  => :left
  :right or :char('l') => :right
  else                 => none
}

// Space and w do nothing here, so a held key can't skip past the ending.
fn press_on_page(edit app: App, key: Key) {
  match key {
    :enter | :escape | :char('?') => app.screen = :garden
    :char('q') => app.ask_to_leave(:asked_at_full_size)
    else => {}
  }
}

fn press_in_garden(edit app: App, key: Key) {
  if direction_of(key) is some(direction) { return app.move_cursor(direction) }
  match key {
    :char('g') => app.toggle_cover(:glass)
    :char('s') => app.toggle_cover(:cloth)
    :char('d') => app.book_drizzle()
    :char('x') => app.cancel_drizzle()
    :tab => app.switch_cursor()
    :char(' ') => {
      app.begin_step()
      _ = app.pass_day()
    }
    :char('w') => {
      app.begin_step()
      app.wait()
    }
    :char('u') => app.take_back()
    :char('n') => app.screen = :notebook
    :char('?') => app.screen = :letter
    :char('q') => app.ask_to_leave(:asked_at_full_size)
    else => {}
  }
}

fn press_in_notebook(edit app: App, key: Key) {
  if direction_of(key) is some(direction) {
    return match direction {
      :left => app.turn_to(Int(app.bookmark.kind) - 1)
      :right => app.turn_to(Int(app.bookmark.kind) + 1)
      :up => if app.bookmark.scroll > 0 { app.bookmark.scroll -= 1 }
      :down => if app.bookmark.scroll < notebook_screen.last_scroll(app.garden, app.bookmark) {
        app.bookmark.scroll += 1
      }
    }
  }

  match key {
    :char(digit) if digit is '1'..='8' => app.turn_to(Int(digit) - Int('1'))
    :char('e') => app.pencil = 0
    :tab => app.bookmark.next_section()
    :char('n' | 'q') | :escape => app.screen = :garden
    else => {}
  }
}

fn press_in_guess(edit app: App, number: LineNumber, key: Key) {
  edit line = app.guesses[Int(app.bookmark.kind)].lines[number]
  if direction_of(key) is some(direction) {
    return match direction {
      :left => line.shorten()
      :right => line.lengthen()
      :up => app.pencil = LineNumber.of(number - 1) else number
      :down => app.pencil = LineNumber.of(number + 1) else number
    }
  }

  match key {
    :char('1') => line.cycle(:warmth)
    :char('2') => line.cycle(:water)
    :char('3') => line.cycle(:light)
    :char('x') => line = Line {}
    :enter | :escape | :char('e' | 'q') => app.pencil = none
    else => {}
  }
}
