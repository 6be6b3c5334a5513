// The folder of saves, and what's in it. Nothing here changes a file.
import io
import settings
import system { FsError }
import ./calendar
import ./save
import ./species { Species, species_count }

// Returns none if there's nowhere to save.
pub fn folder() -> Path? {
  settings.path("XDG_STATE_HOME/drizzle") else settings.path("HOME/.local/state/drizzle")
}

pub fn save_path(folder: Path, number: Int) -> Path { "{folder}/{number}.garden" }

// Returns the numbers of the gardens that have saves, the last saved first.
pub fn numbers(folder: Path?) -> List<Int> {
  entries = io.list(folder else return []) catch e {
    if is_out_of_reach(e.reason) { return [] }
    fail e
  }

  entries
    .sorted_by(entry => entry.stat.modified)
    .reversed()
    .filter_map(entry => number_of(entry.name))
}

fn number_of(name: Str) -> Int? {
  number = try (try name.strip_suffix(".garden")).to_int()
  if name == "{number}.garden" { number } else { none }
}

expect number_of("7.garden") == 7 and number_of("-7.garden") == -7
expect number_of(each("07.garden", "+7.garden", "-0.garden", ".garden", "7.lock", "7")) is none

// Returns the garden's line for --list.
pub fn summary(folder: Path, number: Int) -> Text {
  damaged = "{number}  damaged"
  :contents(contents) =
    (look(save_path(folder, number)) catch _ { return damaged }) else return damaged
  app = save.decode(contents, number) else return damaged
  established = Species.all.count(kind => app.garden.is_established(kind))
  "{number}  {calendar.long_date(app.garden.today)}  established {established}/{species_count}"
    + if app.is_won { "  won" } else { "" }
}

// What's at a save's name. A file that can't be read is known by its details.
pub type Found = nothing | contents(List<u8>) | unreadable(io.Stat, FsError)

pub fn look(path: Path) -> Found {
  details = io.stat_no_follow(path) catch e {
    if is_out_of_reach(e.reason) { return :nothing }
    fail e
  }

  stat = details else return :nothing

  // Reading a pipe could wait forever, and a link could lead out of the folder.
  match stat.kind {
    :file => :contents(io.read(path) catch e { return :unreadable(stat, e.reason) })
    :folder => :unreadable(stat, :is_folder)
    :link => :unreadable(stat, :link)
    else => :unreadable(stat, :not_file)
  }
}

// A folder that can't be reached has no saves, and the game is played without one.
fn is_out_of_reach(reason: FsError) -> Bool {
  reason is :missing | :not_folder | :denied | :invalid
}
