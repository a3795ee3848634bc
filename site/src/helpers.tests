import ./bout { Bout }
import ./clubs { Flight, Place }
import ./game { Game, Rival }
import ./goal { Goal }
import ./hands { Hand, Side }
import ./outlook
import ./rack { Height }

pub const home_left = Hand { side: :home, arm: :left }
pub const home_right = Hand { side: :home, arm: :right }
pub const away_left = Hand { side: :away, arm: :left }
pub const away_right = Hand { side: :away, arm: :right }

pub fn due(hand: Hand, beat: Int, height: Height) -> Place {
  :flying(Flight { from: home_left, to: hand, thrown_on: beat - height, height })
}

// A game in which each pick chooses one of the legal moves.
pub fn played(rival: Rival, seed: u32, picks: [u8]) -> Game {
  var game = Game(rival, seed)
  for pick in picks {
    moves = outlook.legal_moves(game.latest())
    if not moves.is_empty() { _ = game.play(moves[pick % moves.size]) }
  }

  game
}

// The same, but played on to its end by the move that risks most.
pub fn played_out(seed: u32, picks: [u8]) -> Game {
  var game = played(:friend, seed, picks)
  while not game.latest().is_over() {
    bout = copy game.latest()
    move = outlook.legal_moves(bout).max_by(move => outlook.drops_risked(bout, move))
    _ = game.play(move else panic("an unfinished bout has a move"))
  }

  game
}

pub fn linked(code: Str) -> Game { Game.from_code(code) else panic("its moves should be legal") }

// A slow model of the search, which plays every line to its end.
pub fn is_sure_by_trying_everything(bout: Bout, goal: Goal) -> Bool {
  side: Side = if goal.beat % 2 == 1 { :home } else { :away }
  if bout.beat == goal.beat or bout.is_over() {
    return bout.juggler(side).drops <= goal.allowed_drops
  }

  moves = outlook.legal_moves(bout)
  if bout.mover() == side {
    moves.any(move => is_sure_by_trying_everything(bout.after(move), goal))
  } else {
    moves.all(move => is_sure_by_trying_everything(bout.after(move), goal))
  }
}

// The bouts of the cases for the review and its tries. Bout A has a slip of each juggler's.
pub const bout_a = "marlo-3308-03l-34l-14l-25r-1sr-43l-56l-4sr-17l-36r-25r-5sl-w-58l-w"
pub const double_drop = "marlo-1669-07l-39l-18l-27l-55r-48r-0sr-5sl-04l-53l-0sr-4sl"

pub const four_entries =
  "vesper-84-05l-36r-13r-27r-0sr-45r-06l-33r-59r-12l-22r-2sr-05r-29r-34r-18l-3sl-55r-36r-03r-2sl-w"

pub const saved_by_a_steal = "marlo-55-03l-39r-16l-44l-57l-27r-1sr-45r-3sl-03r-19l-56r-28l-w-35l-5sl-5sl-3sr-56r-37l-24r-19r-5sl-5sl"

pub const saved_by_a_wait =
  "marlo-635-13r-33l-5sr-26l-06l-47l-54r-18l-39r-25l-05l-4sr-57r-44l-23r-16r-4sr"

pub const shared_slip = "friend-8-13r-22l-07r-24r-55r-37l-w-29l-w"

// Gold holds violet, and may steal pink or blue, which are both due in Gold's left hand.
pub const two_in_a_cell = "friend-7-05l-25l-14l-37l"

// The bouts of the cases for the finish.
pub const one_in_the_air = "pip-21-15r-38r-09r-43r-57r-26l-42r-3sl-43l-37r-w"
pub const three_in_the_air = "vesper-62-13r-35l-06r-43l-59l-27l-37l-0sl-45l-09l-w-14r-28r"
pub const a_steal_from_winning = "marlo-139-13r-33l-5sr-46r-59r-29l-07r-4sl-35r-47l-w-14l"
pub const none_in_the_air = "marlo-194-13r-36r-05r-29l-52l-43l-54l-38l-47l-5sl-2sr-04l-23l-3sr-w"

pub const empty_handed =
  "marlo-148-05l-36r-19r-29l-57r-44l-3sl-07r-33r-43r-w-15r-44l-36r-25l-4sl-02r-49r-06l"

pub const won_by_vesper =
  "vesper-871303-19l-33l-05l-49l-54l-0sr-33r-06l-1sr-37l-56l-24r-17r-03l-45l-25r"

pub const won_in_a_lunge =
  "friend-7-19l-37r-04r-46r-55r-28l-02r-w-4sl-59l-33l-2sr-46r-22r-2sl-15r-24l-33r-02l-1sr"
