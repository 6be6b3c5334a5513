// The state of the interface, and what the player can do to it. Nothing here draws or reads keys.
import ./garden { Cover, Garden }
import ./plot { Bed, Direction, Place }
import ./schedule { Ahead }

pub data App {
  garden: Garden,
  cursor: Place = 7,
  // The day that the cursor is on, while it's in the schedule. Its row there is the patch's bed.
  schedule_cursor: Ahead? = none,
  // Why the last key did nothing.
  refusal: Text = "",
}

pub fn App.new(garden_number: Int) -> App { App { garden: Garden.new(garden_number) } }

pub fn App.move_cursor(edit self, direction: Direction) {
  if @schedule_cursor is some(day) and direction is :left | :right {
    next = if direction is :left { day - 1 } else { day + 1 }
    if Ahead.of(next) is some(moved) { @schedule_cursor = moved }
  } else if plot.neighbor(@cursor, direction) is some(place) {
    @cursor = place
  }
}

pub fn App.bed(self) -> Bed { plot.bed_of(@cursor) }

pub fn App.switch_cursor(edit self) {
  @schedule_cursor = if @schedule_cursor is none { 0 } else { none }
}

// In the schedule the cursor moves on afterward, so that a held key books a run of days.
pub fn App.book_drizzle(edit self) {
  if @schedule_cursor is some(day) {
    @garden.schedule.toggle(day, @bed())
    @move_cursor(:right)
  } else if @garden.schedule.book_next(@bed()) is none {
    @refusal = "The machine is fully booked."
  }
}

pub fn App.cancel_drizzle(edit self) { @garden.schedule.cancel(@bed()) }

pub fn App.toggle_cover(edit self, cover: Cover) {
  if not @garden.toggle_cover(@cursor, cover) {
    @refusal = "There's no {cover.name} to spare. Lift one from another patch first."
  }
}

pub fn App.pass_day(edit self) { @garden.pass_day() }
