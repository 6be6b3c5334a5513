// The state of the interface, and what the player can do to it. Nothing here draws or reads keys.
import ./garden { Cover, Garden }
import ./plot { Direction, Place }

pub data App {
  garden: Garden,
  cursor: Place = 7,
  // Why the last key did nothing.
  refusal: Text = "",
}

pub fn App.new(garden_number: Int) -> App { App { garden: Garden.new(garden_number) } }

pub fn App.move_cursor(edit self, direction: Direction) {
  if plot.neighbor(@cursor, direction) is some(place) { @cursor = place }
}

pub fn App.toggle_cover(edit self, cover: Cover) {
  if not @garden.toggle_cover(@cursor, cover) {
    @refusal = "There's no {cover.name} to spare. Lift one from another patch first."
  }
}

pub fn App.pass_day(edit self) { @garden.pass_day() }
