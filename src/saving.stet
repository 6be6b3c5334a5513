// How the latest save went. The screen, the last message and the exit code all go by this.
import io

// One that's due is made before the next frame is shown.
pub type Saving = due | done | failed(Trouble)

pub type Trouble = no_folder | open_elsewhere | displaced(Path) | disk(io.Error)

pub Trouble is Shown {
  fn text(self) -> LogLine {
    match self {
      :no_folder => "neither XDG_STATE_HOME nor HOME is set"
      :open_elsewhere => "it's open in another terminal"
      :displaced(path) => "{path} isn't the save that this game left, so it was kept"
      :disk(cause) => "{cause}"
    }
  }
}

// Returns whether something else has taken the save's place. The disk says `changed` if that
// happened between the look at the file and the write.
pub fn Trouble.has_file_in_the_way(self) -> Bool {
  self is :displaced(_) | :disk(io.Error { reason: :changed, .. })
}
