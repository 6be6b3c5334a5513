// The state of the interface, and what the player can do to it. Nothing here draws or reads keys.
import ./calendar
import ./garden { Cover, Garden }
import ./guess { Guess, LineNumber }
import ./headlines { Headline, headline_count }
import ./news
import ./notebook { Milestone }
import ./plot { Bed, Direction, Place }
import ./saving { Saving }
import ./schedule { Ahead, Schedule }
import ./species { Species, species_count }

pub type Screen = letter | garden | notebook | ending

pub type LeaveQuestion = closed | asked_at_full_size | asked_on_small_terminal

// It's unseen until a frame has shown it, and again whenever something covers it.
pub type StartOverQuestion = closed | unseen | seen

pub table Section | milestone: Milestone? {
  sprouted        | :sprouted
  swelled         | :swelled
  split           | :split
  story           | none
}

// Where the notebook is open.
pub data Bookmark { kind: Species = :puddlewort, section: Section = :sprouted, scroll: Size = 0 }

// How things stood just before a Space or w. The garden then had its first `move_count` moves.
pub data Step {
  move_count: Size,
  schedule: Schedule,
  bookmark: Bookmark,
  headlines: List<Headline>,
  left_out: Size,
}

pub data App {
  garden: Garden,
  screen: Screen = :letter,
  // These cover the screen while they're open, as `question.front` says.
  leave_question: LeaveQuestion = :closed,
  start_over_question: StartOverQuestion = :closed,
  // This stays true if a species dies out afterward, so that the ending comes only once.
  is_won: Bool = false,
  bookmark: Bookmark = Bookmark {},
  guesses: [Guess; species_count] = [Guess {}; species_count],
  // The line of a guess that's being written.
  pencil: LineNumber? = none,
  cursor: Place = 7,
  // The day that the cursor is on, while it's in the schedule. Its row there is the patch's bed.
  schedule_cursor: Ahead? = none,
  // The latest few, oldest first.
  headlines: List<Headline> = [],
  // How many of this morning's important headlines there was no room for.
  left_out: Size = 0,
  // The one step that can be taken back.
  last_step: Step? = none,
  // A refusal or a warning, which takes the headlines' place until the next key.
  message: Text = "",
  saving: Saving = :due,
}

pub fn App.new(garden_number: Int) -> App { App { garden: Garden.new(garden_number) } }

pub fn App.move_cursor(edit self, direction: Direction) {
  if @schedule_cursor is some(day) and direction is :left | :right {
    next = if direction is :left { day - 1 } else { day + 1 }
    if Ahead.of(next) is some(moved) { @schedule_cursor = moved }
  } else if plot.neighbor(@cursor, direction) is some(place) {
    @cursor = place
  }
}

pub fn App.bed(self) -> Bed { plot.bed_of(@cursor) }

pub fn App.switch_cursor(edit self) {
  @schedule_cursor = if @schedule_cursor is none { 0 } else { none }
}

// In the schedule the cursor moves on afterward, so that a held key books a run of days.
pub fn App.book_drizzle(edit self) {
  if @schedule_cursor is some(day) {
    @garden.schedule.toggle(day, @bed())
    @move_cursor(:right)
  } else if @garden.schedule.book_next(@bed()) is some(day) {
    if @garden.is_too_late(@bed(), day) {
      @message = "That's too late for a plant in this bed. Tab picks an earlier day."
    }
  } else {
    @message = "The machine is fully booked."
  }
}

pub fn App.cancel_drizzle(edit self) { @garden.schedule.cancel(@bed()) }

pub fn App.toggle_cover(edit self, cover: Cover) {
  if not @garden.toggle_cover(@cursor, cover) {
    @message = "There's no {cover.name} to spare. Lift one from another patch first."
  }
}

pub fn App.ask_to_leave(edit self, asked: LeaveQuestion) {
  (@leave_question, @saving) = (asked, :due)
}

// Returns true if the morning brings something that the player may want to act on.
pub fn App.pass_day(edit self) -> Bool {
  // The ending says that all eight are seeding themselves, so they have to be.
  claim if @screen != old @screen {
    every kind: Species { @garden.is_established(kind) and @garden.is_present(kind) }
  }

  // It comes on the first such morning, and never again.
  claim @is_won == (old @is_won or @garden.is_restored())
  claim @screen == if @is_won and not old @is_won { :ending } else { old @screen }
  claim if @is_won and not old @is_won { result }

  claim @garden.today == old @garden.today + 1 and @saving is :due

  unfinished = Species.all.filter(kind => not @garden.is_established(kind))
  living = Species.all.filter(kind => not @garden.is_lost(kind))
  @garden.pass_day()
  @saving = :due

  items = news.this_morning(@garden)
  morning = headlines.this_morning(@garden, items, unfinished, living)
  @post(morning)

  // The notebook will open at the latest clue.
  if items.last_where(item => item.is_clue(@garden)) is some(item) {
    @bookmark = Bookmark { kind: item.kind, section: section_for(item.happening) }
  }

  is_ending = not @is_won and @garden.is_restored()
  if is_ending { (@is_won, @screen) = (true, :ending) }
  is_ending or morning.any(headline => headline.is_important)
}

// Shows as many of a morning's headlines as there's room for, and counts the rest.
fn App.post(edit self, morning: [Headline]) {
  // Each important one is either shown or counted, and no other is counted.
  spec shown = min(morning.size, 3)
  claim shown <= @headlines.size <= 3
  claim is_permutation(@headlines.last_items(shown), morning.last_items(3))
  claim @headlines.last_items(shown).count(headline => headline.is_important) + @left_out
    == morning.count(headline => headline.is_important)

  fresh = headlines.to_show(morning)
  @left_out = morning[..morning.size - fresh.size].count(headline => headline.is_important)
  @headlines = copy (@headlines + fresh).last_items(headline_count)
}

table section_for(happening: news.Happening) -> Section {
  :sprouted => :sprouted
  :swelled  => :swelled
  :split    => :split
  else      => :story
}

// Passes a week, or stops sooner for important news.
pub fn App.wait(edit self) {
  claim @garden.today > old @garden.today and @saving is :due
  claim if old @is_won { @is_won }
  claim @screen == if @is_won and not old @is_won { :ending } else { old @screen }

  for days in 0..calendar.week_days {
    invariant @garden.today == old @garden.today + days and (days == 0 or @saving is :due)
    invariant @is_won == old @is_won and @screen == old @screen

    if @pass_day() { return }
  }
}

// Call this just before a key passes any days.
pub fn App.begin_step(edit self) {
  @last_step = Step {
    move_count: @garden.moves.size,
    schedule: @garden.schedule,
    bookmark: @bookmark,
    headlines: @headlines,
    left_out: @left_out,
  }
}

// Grows the garden again as far as the last step. A game that was won stays won, since the ending
// comes only once.
pub fn App.take_back(edit self) {
  claim if (old self).last_step is some(step) {
    @garden.number == old @garden.number
      and @garden.moves == (old @garden.moves)[..step.move_count]
      and @garden.schedule == step.schedule
      and identical(self, App {
        ..old self,
        garden: @garden,
        bookmark: step.bookmark,
        headlines: step.headlines,
        left_out: step.left_out,
        last_step: none,
        saving: :due,
      })
  } else {
    identical(self, App { ..old self, message: @message })
  }

  some(step) = @last_step.take() else {
    @message = "There's no day to take back."
    return
  }

  @garden = Garden.replay(@garden.number, @garden.moves[..step.move_count])
    else panic("these moves were made once already")
  @garden.schedule = step.schedule
  (@bookmark, @headlines, @left_out) = (step.bookmark, step.headlines, step.left_out)
  @saving = :due
}

// Turns the notebook to the species at this position, going around at either end, and opens the
// furthest milestone that it has reached.
pub fn App.turn_to(edit self, position: Int) {
  kind = Species.all[position.floor_mod(Species.all.size)]
  reached = [Section.sprouted, :split, :swelled].first_where(section => {
    section.milestone is some(milestone)
      and not notebook.records(@garden, kind, milestone).is_empty()
  })

  @bookmark = Bookmark { kind, section: reached else :sprouted }
}

pub fn Bookmark.next_section(edit self) {
  self = Bookmark { kind: @kind, section: Section.all[(Int(@section) + 1) % Section.all.size] }
}
