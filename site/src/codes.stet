// A game's code, which is what a link or a save holds, and the proof that it brings back that game.
import ./bout { Bout, Move }
import ./game { Game, Rival }
import ./outlook

// A code such as "pip-7-05l-3sr-w" has the rival, the seed and each move.
pub fn code_of(game: Game) -> Text {
  claim spells(result, game)

  parts: List<Text> = ["{game.rival.name}", "{game.seed}"] + game.moves.map(move_code)
  prove every part in parts { not part.has('-') }
  parts.join("-")
}

spec fn spells(code: [u8], game: Game) -> Bool {
  parts = code.parts('-')
  parts.size == game.moves.size + 2
    and parts[0] == game.rival.name
    and parsed_int(parts[1]) == game.seed
    and every i, move in game.moves { parts[i + 2] == move_code(move) }
}

// The moves are played again, so no code can lead to a bout that the rules couldn't reach.
pub fn game_from(code: Str) -> Game? {
  // These three only panic if the beat overflows, as `a_legal_move_can_be_made` proves.
  claim never panics except [Bout.after, Bout.flight_of, Bout.is_in_reach]
  claim terminates
  claim if result is some(game) { spells(code, game) }
  claim every original: Game {
    if spells(code, original) { result is not none }
  }

  parts = code.split('-').list()
  [rival, seed, ..] = parts else return none
  var game = Game(try Rival.from_name(rival), try u32.of(try seed.to_int()))
  for at, part in parts[2..] {
    invariant game.rival.name == rival and parsed_int(seed) == game.seed and game.moves.size == at
    invariant every i, made in game.moves { parts[i + 2] == move_code(made) }

    prove every original: Game {
      if spells(code, original) {
        game.latest().allows(original.moves[at]) and move_code(original.moves[at]) == part
      }
    } by {
      the_codes_settle_the_bouts(original, game, at)
    }

    move = try outlook.legal_moves(game.latest()).first_where(move => move_code(move) == part)
    _ = game.play(move)
  }

  game
}

pub fn move_code(move: Move) -> Text {
  claim never panics
  claim not result.has('-')

  match move {
    :throw(club, height, arm) => "{club}{height}{arm.name.first_bytes(1)}"
    :steal(club, arm) => "{club}s{arm.name.first_bytes(1)}"
    :wait => "w"
  }
}

pub proof fn a_game_is_read_back_from_its_code(original: Game) {
  claim if code_of(original) returns code and game_from(code) returns found { found == original }

  if game_from(code_of(original)) is some(read_back) {
    prove every count in 0..=original.moves.size {
      identical(original.bouts[count], read_back.bouts[count])
    } by {
      the_codes_settle_the_bouts(original, read_back, count)
    }

    prove every i, move in original.moves { read_back.moves[i] == move } by {
      each_move_has_its_own_code(move, read_back.moves[i])
    }
  }
}

pub proof fn the_codes_settle_the_bouts(a: Game, b: Game, count: Int) {
  require a.seed == b.seed and 0 <= count <= min(a.moves.size, b.moves.size)
  require every i in 0..count { move_code(a.moves[i]) == move_code(b.moves[i]) }
  claim identical(a.bouts[count], b.bouts[count])

  if count == 0 { return }
  the_codes_settle_the_bouts(a, b, count - 1)
  each_move_has_its_own_code(a.moves[count - 1], b.moves[count - 1])
}

proof fn each_move_has_its_own_code(a: Move, b: Move) {
  claim (move_code(a) == move_code(b)) == (a == b)
}
