import ./clubs { Flight, Place }
import ./game { Game, Rival }
import ./hands { Hand }
import ./outlook
import ./rack { Height }

pub const home_left = Hand { side: :home, arm: :left }
pub const home_right = Hand { side: :home, arm: :right }
pub const away_left = Hand { side: :away, arm: :left }
pub const away_right = Hand { side: :away, arm: :right }

pub fn due(hand: Hand, beat: Int, height: Height) -> Place {
  :flying(Flight { from: home_left, to: hand, thrown_on: beat - height, height })
}

// A game in which each pick chooses one of the legal moves.
pub fn played(rival: Rival, seed: u32, picks: [u8]) -> Game {
  var game = Game(rival, seed)
  for pick in picks {
    moves = outlook.legal_moves(game.latest())
    if not moves.is_empty() { _ = game.play(moves[pick % moves.size]) }
  }

  game
}
