import codec
import ./gardener { Gardener }
import ./species { Species }

// Returns a game in which every part of a save has something in it.
fn busy_game() -> App {
  var app = App.new(154)
  app.move_cursor(:down)
  for _ in 0..30 { app.book_drizzle() }
  app.toggle_cover(:glass)
  app.toggle_cover(:cloth)
  for _ in 0..11 {
    app.begin_step()
    _ = app.pass_day()
  }

  app.guesses[2].lines[1].cycle(:water)
  app
}

fn check_same(app: App, other: App) {
  expect app.garden.patches == other.garden.patches and app.garden.schedule == other.garden.schedule
  expect (app.is_won, app.bookmark, app.cursor) == (other.is_won, other.bookmark, other.cursor)
  expect app.headlines == other.headlines and app.left_out == other.left_out
  expect app.guesses == other.guesses and app.last_step == other.last_step
}

test "a game that's put away each week has the same news and the same ending" {
  set_time_limit(120s)
  number = each(43, 76)
  var once = App.new(number), often = App.new(number), endings = 0, days_since = 0
  var keeper = Gardener.new(number, plays_to_win: true), twin = copy keeper
  while days_since < 112 {
    (once.screen, often.screen) = (:garden, :garden)
    once.begin_step()
    often.begin_step()
    expect twin.spend_day(edit often) == keeper.spend_day(edit once) and often.screen == once.screen
    if often.screen is :ending { endings += 1 }
    if endings > 0 { days_since += 1 }
    if often.garden.today % 7 == 0 {
      often = decode(encode(often, 0), number) else panic("it was refused")
      check_same(often, once)
    }
  }

  expect endings == 1
}

test "a save that's cut short, added to or has any byte changed is refused" {
  contents = encode(busy_game(), 0)
  expect decode(contents, 154) is not none and decode(contents + [0], 154) is none
  for at in 0..contents.size {
    expect decode(contents[..at], 154) is none
    for flipped in [u8(1), 0x20, 0xff] {
      var changed = copy contents
      changed[at] = changed[at] ^ flipped
      expect decode(changed, 154) is none
    }
  }
}

test "another garden's save is refused" {
  expect decode(encode(busy_game(), 0), each(0, 155, -154)) is none
}

test "a save whose step isn't among its moves is refused" {
  var app = busy_game()
  edit step = app.last_step else panic("days have passed")
  step.move_count += each(1, 2, 1 << 40)
  expect decode(encode(app, 0), 154) is none
}

test "a save has no words for a kind of day, or for a flower that hasn't been seen" {
  app = busy_game()
  text = encode(app, 0).utf8_lossy()
  expect not ["cold", "mild", "hot", "dry", "wet", "sunny", "shady"].any(
    word => text.contains(word)
  )
  expect Species.all.all(kind => app.garden.has_sprouted(kind) or not text.contains(kind.title))
}

// `busy_game`, as the first version that saved wrote it.
const first_save = """
  8a3407c60d5517ea65766bcd6e9fb339d1e2df16e46dc24dbe0cc0285bc24dbe0cc0c3dec1b2c502c1b2c502c1b2c502
  c1b2c502c1b2c502c1b2c502c1b2c502c1b2c502c1b2c502c1b2c502c1b2c502000181148d781c020202020202020202
  0202020202020202e0e0e0e0e0e0e0e0e0e0e0189a00a801d8c7a3021b24ac28e083288dd6d3b2fce0e0e0e083288dd6
  d3b2fce0e0e0e083288dd6d3b2fce0e0e0a3021b24ac28e083288dd6d3b2fce0e0e0e083288dd6d3b2fce0e0e0e08328
  8dd6d3b2fce0e0e0a3021b24ac28e083288dd6d3b2fce0e0e00183288dd6d3b2fce0c07b1be0e083288dd6d3b2fce0e0
  e0a3021b24ac28e083288dd6d3b2fce0e0e0e083288dd6d3b2fce0e0e0e083288dd6d3b2fce0e0e0a3021b24ac28e083
  288dd6d3b2fce0e0e0e083288dd6d3b2fce0e0e0e083288dd6d3b2fce0e0e0a3021b24ac28e083288dd6d3b2fce0e0e0
  e083288dd6d3b2fce0e0e0e083288dd6d3b2fce0e0e0a3021b24ac28e083288dd6d3b2fce0e0e0e083288dd6d3b2fce0
  e0e0e083288dd6d3b2fce0e0e0a3021b24ac28e083288dd6d3b2fce0e0e0e083288dd6d3b2fce0e0e0e083288dd6d3b2
  fce0e0e00c83621f503b11f000c08ab7c00a4aa304506b1475b2c5d8f3c00541010b581a53696c766572207365656420
  7377656c6c656420696e2042342ec00541010b5826507564646c65776f7274207370726f7574656420696e2041322041
  342042322042332042352ec00541010b582b427574746f6e206461697379207370726f7574656420696e2041312c2041
  322c20413320616e642042352ecfd0f4ec
  """

// A change to the dealing, the weather or the rules would grow another garden from an old save.
test "a save from the first version still grows the same garden" {
  contents = codec.from_hex(first_save.replace("\n", "")) else panic("it's hex")
  var app = decode(contents, 154) else panic("it was refused")
  check_same(app, App { ..busy_game(), last_step: none })
  for _ in 0..(3 * 112) { _ = app.pass_day() }
  notes = app.garden.patches.map(patch => patch.spots.map(spot => spot.notes))

  // The checksum is that version's, whose notes had a number for each kind of stirring.
  expect crc.crc32(0, "{notes}".replace("swelled", "1").replace("split", "2")) == 2745024983
}
