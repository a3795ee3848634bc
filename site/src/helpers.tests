import ./bout { Bout }
import ./clubs { Flight, Place }
import ./codes { game_from }
import ./game { Game, Rival }
import ./goal { Goal }
import ./hands { Hand, Side }
import ./outlook
import ./rack { Height }

pub const home_left = Hand { side: :home, arm: :left }
pub const home_right = Hand { side: :home, arm: :right }
pub const away_left = Hand { side: :away, arm: :left }
pub const away_right = Hand { side: :away, arm: :right }

pub fn due(hand: Hand, beat: Int, height: Height) -> Place {
  :flying(Flight { from: home_left, to: hand, thrown_on: beat - height, height })
}

// A game in which each pick chooses one of the legal moves.
pub fn played(rival: Rival, seed: u32, picks: [u8]) -> Game {
  var game = Game(rival, seed)
  for pick in picks {
    moves = outlook.legal_moves(game.latest())
    if not moves.is_empty() { _ = game.play(moves[pick % moves.size]) }
  }

  game
}

// The same, but played on to its end by the move that risks most.
pub fn played_out(seed: u32, picks: [u8]) -> Game {
  var game = played(:friend, seed, picks)
  while not game.latest().is_over() {
    bout = copy game.latest()
    move = outlook.legal_moves(bout).max_by(move => outlook.drops_risked(bout, move))
    _ = game.play(move else panic("an unfinished bout has a move"))
  }

  game
}

pub fn linked(code: Str) -> Game { game_from(code) else panic("its moves should be legal") }

// A slow model of the search, which plays every line to its end.
pub fn is_sure_by_trying_everything(bout: Bout, goal: Goal) -> Bool {
  side: Side = if goal.beat % 2 == 1 { :home } else { :away }
  if bout.beat == goal.beat or bout.is_over() {
    return bout.juggler(side).drops <= goal.allowed_drops
  }

  moves = outlook.legal_moves(bout)
  if bout.mover() == side {
    moves.any(move => is_sure_by_trying_everything(bout.after(move), goal))
  } else {
    moves.all(move => is_sure_by_trying_everything(bout.after(move), goal))
  }
}
