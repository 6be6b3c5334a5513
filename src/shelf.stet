// The folder of saves, and what's in it. Nothing here changes a file.
import io
import settings
import system { FsError }

// Returns none if there's nowhere to save.
pub fn folder() -> Path? {
  settings.path("XDG_STATE_HOME/drizzle") else settings.path("HOME/.local/state/drizzle")
}

pub fn save_path(folder: Path, number: Int) -> Path { "{folder}/{number}.garden" }

// What's at a save's name. A file that can't be read is known by its details.
pub type Found = nothing | contents(List<u8>) | unreadable(io.Stat, FsError)

pub fn look(path: Path) -> Found {
  details = io.stat_no_follow(path) catch e {
    if is_out_of_reach(e.reason) { return :nothing }
    fail e
  }

  stat = details else return :nothing

  // Reading a pipe could wait forever, and a link could lead out of the folder.
  if stat.kind is not :file { return :unreadable(stat, :not_file) }
  :contents(io.read(path) catch e { return :unreadable(stat, e.reason) })
}

// A folder that can't be reached has no saves, and the game is played without one.
fn is_out_of_reach(reason: FsError) -> Bool {
  reason is :missing | :not_folder | :denied | :invalid
}
