// The proof that a link or a save brings back the very game that it was made from.
import ./bout { Move }
import ./game { Game, move_code }

pub proof fn a_game_is_read_back_from_its_code(original: Game) {
  claim if original.code() returns code and Game.from_code(code) returns found { found == original }

  if Game.from_code(original.code()) is some(read_back) {
    prove every count in 0..=original.moves.size {
      identical(original.bouts[count], read_back.bouts[count])
    } by {
      the_codes_settle_the_bouts(original, read_back, count)
    }

    prove every i, move in original.moves { read_back.moves[i] == move } by {
      each_move_has_its_own_code(move, read_back.moves[i])
    }
  }
}

pub proof fn the_codes_settle_the_bouts(a: Game, b: Game, count: Int) {
  require a.seed == b.seed and 0 <= count <= min(a.moves.size, b.moves.size)
  require every i in 0..count { move_code(a.moves[i]) == move_code(b.moves[i]) }
  claim identical(a.bouts[count], b.bouts[count])

  if count == 0 { return }
  the_codes_settle_the_bouts(a, b, count - 1)
  each_move_has_its_own_code(a.moves[count - 1], b.moves[count - 1])
}

proof fn each_move_has_its_own_code(a: Move, b: Move) {
  claim (move_code(a) == move_code(b)) == (a == b)
}
