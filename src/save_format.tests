import codec
import ./game { SavedGame, max_saved_flips }
import ./levels { last_level }

// The first puzzle is solved, and the last has a flip and a hint.
fn played(seed: Int) -> App {
  var app = App(seed)
  while not app.game().is_won() {
    app.ask_for_hint()
    app.flip()
  }

  app.previous_puzzle()
  app.ask_for_hint()
  app.flip()
  app.ask_for_hint()
  app
}

test "a game is read back as it was written" (seed: Int) {
  app = played(seed)
  decoded = decode(encode(app)) else panic("it was refused")
  expect decoded.saved().games == app.saved().games
  expect decoded.seed == seed and decoded.level == 12
  expect decoded.saved().rng.stand_in() == app.saved().rng.stand_in()
}

test "a file that's cut short, added to or changed in any bit is damaged" {
  whole = encode(played(7))
  expect decode(whole + [0]) is none and decode("hello") is none
  for at in 0..whole.size {
    expect decode(whole[..at]) is none
    for bit in 0..8 {
      var changed = copy whole
      changed[at] ^= u8(1) << bit
      expect decode(changed) is none
    }
  }
}

test "the largest game is within the size that's read" {
  var saved = App(Int.min_value()).saved()
  for edit game in saved.games {
    (game.row, game.previous_row) = (0xffff, 0xffff)
    (game.flips_made, game.hints_taken) = (max_saved_flips, max_saved_flips + 1)
  }

  expect with_checksum(bytes.encode(saved)).size <= max_bytes / 4
}

type Edits = List<(u16, u8)> where 1 <= it.size <= 3

test "an edit that mends the checksum is refused, or gives a game that can be played" (
  edits: Edits,
) {
  set_time_limit(120s)
  var body = bytes.encode(played(7).saved())
  for (at, byte) in edits { body[at % body.size] = byte }
  var app = decode(with_checksum(body)) else return
  for _ in 0..last_level {
    for _ in 0..16 {
      app.ask_for_hint()
      app.flip()
    }

    expect app.game().is_won()
    app.request(:restart)
    app.answer_yes()
    expect not app.game().is_won()
    app.next_puzzle()
  }

  app.request(:deal)
  expect decode(encode(app)) is not none
}

test "a generator that would give only zeros, and so never deal, is refused" {
  app = App(7)
  body = bytes.encode(app.saved())
  state = bytes.encode(app.saved().rng.stand_in())
  (before, some(after)) = body.cut_bytes(state) else panic("the generator isn't there")
  zeros = bytes.encode((0, 0, 0, 0))
  expect decode(with_checksum(concat([before, zeros, after]))) is none
}

// The version before --target wrote this, after seed 7 and the keys that `played` stands for.
const earlier_save = """
  84a20d447ca2e5e9ec641f6f54861ba1dc277f1f4af9e592574623581fcc18b94cb517f1331f07ec80f5b722c6
  3f0cac09232f7559b164db6ec47f858e499628ba39d1000c020400000212030000000000000018770000000000
  00000018c100000000000000001918010000000000000100195801001010001000100019560200182018200018
  20001920040019e20e0002020002000a00194208001010001000191006001965160000000000001911020019ff
  2900190420190420001904200019053000191f0e00190522190d220119052201190522021955260507f50c9e5a
  """

test "a game that an earlier version saved carries on, with the same deals to come" {
  contents = codec.from_hex(earlier_save.replace("\n", "")) else panic("it isn't hex")
  decoded = decode(contents) else panic("it was refused")
  expect encode(decoded) == encode(played(7))
}
