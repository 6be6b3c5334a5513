// One garden's save, from when the garden is opened until it's left. Only this module writes files.
import file_changes { Snapshot }
import io
import ./app { App }
import ./save
import ./saving { Trouble }
import ./shelf { Found }

// Keeps the open garden's lock. It's outside the Slot, since term_ui copies that for each key.
shared port HeldLock = Holder { keep }

type Holder { file: io.File? = none }

fn Holder.keep(edit self, take file: io.File) { @file = file }

default HeldLock = Holder {}

// Why a garden can't be opened.
pub type Refusal = already_open(Int) | damaged(Int, Path) | unreadable(Int, io.Error)

pub Refusal is Shown {
  fn text(self) -> LogLine {
    match self {
      :already_open(number) => "garden {number} is already open"
      :damaged(number, path) =>
        "{path} is damaged, or is another garden's. {how_to_start_over(number)}"
      :unreadable(number, cause) => "can't read {cause}. {how_to_start_over(number)}"
    }
  }
}

fn how_to_start_over(number: Int) -> LogLine { "--garden {number} --start-over replaces it." }

pub type Slot {
  folder: Path?,
  number: Int,
  stamp: Int,
  // The file that it has locked.
  lock: io.Stat? = none,
  // The save as this game opened it or last left it.
  kept: Found,
}

// Returns the saved game, or a fresh one if there's no save.
pub fn open(folder: Path?, number: Int, starts_over: Bool) -> (App, Slot) {
  // Without `starts_over`, a save that can't be read or is damaged is refused.
  claim if succeeds and not starts_over {
    result.1.kept is not :unreadable(_, _) and save.decode never returned none
  }

  // Whatever the options, a good save opens as the game that it holds.
  claim if succeeds and result.1.kept is :contents(contents) {
    any save.decode(read, wanted) returned app {
      read == contents
        and wanted == number
        and if app is some(loaded) {
          identical(result.0, App {
            ..loaded,
            start_over_question: if starts_over { :unseen } else { :closed },
          })
        }
    }
  }

  // The save that those two speak of is the one that was found on the disk.
  claim if succeeds and result.1.kept is not :nothing {
    any shelf.look(_) returned seen { seen == result.1.kept }
  }

  claim never uses files except [files.read, Slot.hold_lock]

  var slot = Slot { folder, number, stamp: Random.below(Int.max_value()), kept: :nothing }
  some(place) = folder else return (App.new(number), slot)

  // Any other failure will come again when the garden is saved, and play goes on then.
  slot.hold_lock(place) catch e {
    if e is Trouble(:open_elsewhere) { fail Refusal.already_open(number) }
  }

  path = shelf.save_path(place, number)
  slot.kept = shelf.look(path) catch e { fail Refusal.unreadable(number, e) }
  app = if starts_over {
    open_to_start_over(slot.kept, number)
  } else {
    open_to_carry_on(slot.kept, number, path)
  }

  (app, slot)
}

fn open_to_carry_on(found: Found, number: Int, path: Path) -> App {
  match found {
    :nothing => App.new(number)
    :contents(contents) => save.decode(contents, number) else fail Refusal.damaged(number, path)
    :unreadable(_, reason) => fail Refusal.unreadable(number, io.error(path, reason))
  }
}

// A good save opens under the question, and a bad one gives way to a fresh game.
fn open_to_start_over(found: Found, number: Int) -> App {
  if found is :contents(contents) and save.decode(contents, number) is some(saved) {
    App { ..saved, start_over_question: :unseen }
  } else {
    App.new(number)
  }
}

// Saves the game, and notes in it how that went.
pub fn Slot.save(edit self, edit app: App) {
  // It's called saved only if the game, as it is now, has just been written.
  claim if app.saving is :done {
    any Slot.write(_, written) returned _ { written == save.encode(old app, @stamp) }
  }

  claim app.saving is :done | :failed(_)
  claim identical(app, App { ..old app, saving: app.saving })

  contents = save.encode(app, @stamp)

  // Keys are still acted on and drawn after a signal, so that mustn't cancel their saves.
  as_cleanup(() => @write(contents)) catch e {
    app.saving = match e {
      Trouble(trouble) => :failed(trouble)
      io.Error(cause) => :failed(:disk(cause))
    }

    return
  }

  app.saving = :done
}

fn Slot.write(edit self, contents: [u8]) {
  claim never uses files except [files.read, Slot.hold_lock, replace_whole]

  // It replaces only what it found to be its own, after it took the lock.
  claim before replace_whole(_, _, replaced, _) {
    Slot.hold_lock returned _
      and last shelf.look returned seen
      and seen == replaced
      and match seen {
        :nothing => true
        :contents(earlier) => seen == old @kept or save.stamp_of(earlier) == old @stamp
        :unreadable(_, _) => seen == old @kept
      }
  }

  claim if succeeds {
    replace_whole(number: @number, contents: contents) returned _
  }

  claim if succeeds { @kept is :contents(now) and now == contents } else { @kept == old @kept }

  folder = @folder else fail Trouble.no_folder
  @hold_lock(folder)
  path = shelf.save_path(folder, @number)
  found = shelf.look(path)
  if not @may_replace(found) { fail Trouble.displaced(path) }
  replace_whole(folder, @number, found, contents)
  @kept = :contents(contents)
}

// The stamp is for a write that replaced the file, and then failed or panicked.
fn Slot.may_replace(self, found: Found) -> Bool {
  found is :nothing
    or found == @kept
    or (found is :contents(contents) and save.stamp_of(contents) == @stamp)
}

fn replace_whole(folder: Path, number: Int, found: Found, contents: [u8]) {
  claim if succeeds {
    Snapshot.replace_if_unchanged(data: contents) returned _
      or (io.save(data: contents) returned _ and io.rename returned _)
  }

  path = shelf.save_path(folder, number)
  match found {
    :nothing => Snapshot { bytes: none }.replace_if_unchanged(path, contents)
    :contents(earlier) => Snapshot { bytes: earlier }.replace_if_unchanged(path, contents)

    // Only --start-over gets here. A plain save would follow a link, or be denied as the read was.
    :unreadable(stat, _) => {
      draft: Path = "{folder}/{number}.new"
      io.save(draft, contents)
      if stat.kind is :folder { _ = io.remove_folder_if_empty(path) }
      io.rename(draft, path)
    }
  }
}

// Takes the garden's lock, unless it has it. The folder may have been removed or replaced since.
fn Slot.hold_lock(edit self, folder: Path) {
  path: Path = "{folder}/{@number}.lock"
  if @lock is some(held) and io.stat(path) is some(now) and now.is_same_file(held) { return }

  io.make_folders(folder)
  file = io.open_to_write(path, durable: false)
  file.lock(0s) catch io.Error { reason: :busy, .. } { fail Trouble.open_elsewhere }
  @lock = file.stat()
  HeldLock.keep(file)
}
