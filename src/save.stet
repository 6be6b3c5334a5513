// What a save holds. It has the player's moves in place of the garden, which is grown again from
// them, so no trigger is in it, and no save can bring in a garden that breaks the rules.
import bytes { Bytes }
import crc
import ./app { App, Bookmark, Step }
import ./garden { Garden, Move }
import ./guess { Guess }
import ./headlines { Headline }
import ./plot { Place }
import ./schedule { Schedule }
import ./species { species_count }

data Save {
  number: Int,
  moves: List<Move>,
  schedule: Schedule,
  is_won: Bool,
  bookmark: Bookmark,
  guesses: [Guess; species_count],
  cursor: Place,
  headlines: List<Headline>,
  left_out: Size,
  // A random number, so that a game can tell what it wrote from another's save of the same play.
  stamp: Int,
  // Saves from the first version don't have this.
  last_step: Step? = none,
}

Save is Bytes { is_saved = true }

// A file is a Save, and then its CRC-32.
const checksum_size = 4

pub fn encode(app: App, stamp: Int) -> List<u8> {
  var contents = bytes.encode(Save {
    number: app.garden.number,
    moves: app.garden.moves,
    schedule: app.garden.schedule,
    is_won: app.is_won,
    bookmark: app.bookmark,
    guesses: app.guesses,
    cursor: app.cursor,
    headlines: app.headlines,
    left_out: app.left_out,
    stamp,
    last_step: app.last_step,
  })

  contents.put_be32(crc.crc32(0, contents))
  contents
}

// Returns none if the contents are damaged, or belong to another garden.
pub fn decode(contents: [u8], number: Int) -> App? {
  claim if result is some(app) { app.garden.number == number }

  save = try read_whole(contents)
  if save.number != number { return none }
  if save.last_step is some(step) and step.move_count >= save.moves.size { return none }

  var garden = try Garden.replay(number, save.moves)
  garden.schedule = save.schedule
  App {
    garden,
    screen: :garden,
    is_won: save.is_won,
    bookmark: save.bookmark,
    guesses: save.guesses,
    cursor: save.cursor,
    headlines: save.headlines,
    left_out: save.left_out,
    last_step: save.last_step,
  }
}

pub fn stamp_of(contents: [u8]) -> Int? { read_whole(contents)?.stamp }

fn read_whole(contents: [u8]) -> Save? {
  end = try Size.of(contents.size - checksum_size)
  if contents.be32(end) != crc.crc32(0, contents[..end]) { return none }
  bytes.try_decode<Save>(contents[..end])
}

// A save gives back the same moves, and all that's kept beside them.
pub proof fn reads_back(app: App, stamp: Int) {
  claim stamp_of(encode(app, stamp)) == stamp
  claim if decode(encode(app, stamp), app.garden.number) is some(back) {
    back.garden.moves == app.garden.moves
      and back.garden.schedule == app.garden.schedule
      and (back.is_won, back.cursor, back.bookmark) == (app.is_won, app.cursor, app.bookmark)
      and (back.headlines, back.left_out) == (app.headlines, app.left_out)
      and (back.guesses, back.last_step) == (app.guesses, app.last_step)
  }
}
