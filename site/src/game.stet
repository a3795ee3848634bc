// A bout with all its history, which can be wound back and replayed.
import ./bout { Bout, Move }
import ./clubs { Club }
import ./hands { Side }
import ./next_beat_win { misses_no_win }
import ./opponent { Foresight }
import ./outlook
import ./promises { leads_to }
import ./rulebook

const hint_foresight = 5

pub table Rival | foresight: Foresight? {
  pip           | 1
  marlo         | 3
  vesper        | 5
  friend        | none
}

// `moves[i]` was made on beat i + 1, and led from `bouts[i]` to `bouts[i + 1]`.
pub type Game {
  pub readonly rival: Rival,
  pub readonly seed: u32,
  pub readonly moves: List<Move>,
  pub readonly bouts: List<Bout>,
}
  claim @bouts.size == @moves.size + 1
  claim identical(@bouts[0], Bout(@seed))
  claim every i, move in @moves { leads_to(@bouts[i], move, @bouts[i + 1]) }
  claim every i, bout in @bouts { bout.beat == i + 1 }

pub fn Game.new(rival: Rival, seed: u32) -> Game {
  claim result.rival == rival and result.seed == seed and result.moves.is_empty()

  Game { rival, seed, moves: [], bouts: [Bout(seed)] }
}

pub fn Game.latest(self) -> read Bout { @bouts[@moves.size] }

pub fn Game.is_computer(self, side: Side) -> Bool { side == :away and @rival != :friend }

// Returns false, and changes nothing, if the rules don't allow the move.
pub fn Game.play(edit self, move: Move) -> Bool {
  claim result == rulebook.is_legal((old @bouts)[old @moves.size], move)
  claim @rival == old @rival and @seed == old @seed
  claim if result { @moves == old @moves + [move] } else { identical(self, old self) }

  if not @latest().allows(move) { return false }
  @bouts.push(@latest().after(move))
  @moves.push(move)
  true
}

// This is none unless the computer is to move.
pub fn Game.computer_move(self) -> Move? {
  claim terminates

  spec bout = @bouts[@moves.size]
  claim (result is not none)
    == (@rival != :friend and rulebook.whose_beat(bout) == :away and bout.loser() is none)
  claim if result is some(move) { outlook.is_safest(bout, move) and misses_no_win(bout, move) }

  if @latest().is_over() or not @is_computer(@latest().mover()) { return none }
  opponent.choose(@latest(), try @rival.foresight, @seed)
}

// Returns false, and changes nothing, if the move is illegal or it's the computer's beat.
pub fn Game.play_for_person(edit self, move: Move) -> Bool {
  spec bout = (old @bouts)[old @moves.size]
  claim result
    == (rulebook.is_legal(bout, move) and (@rival == :friend or rulebook.whose_beat(bout) == :home))
  claim @rival == old @rival and @seed == old @seed
  claim if result { @moves == old @moves + [move] } else { identical(self, old self) }

  not @is_computer(@latest().mover()) and @play(move)
}

// Returns false, and changes nothing, unless the computer is to move.
pub fn Game.play_for_computer(edit self) -> Bool {
  claim @rival == old @rival and @seed == old @seed
  claim match (old self).computer_move() {
    some(move) => result and @moves == old @moves + [move]
    none => not result and identical(self, old self)
  }

  move = @computer_move() else return false
  @play(move)
}

// A move for whoever's beat it is. This is none once the bout is over.
pub fn Game.hint(self) -> Move? {
  claim terminates

  spec bout = @bouts[@moves.size]
  claim (result is not none) == (bout.loser() is none)
  claim if result is some(move) { outlook.is_safest(bout, move) and misses_no_win(bout, move) }

  if @latest().is_over() { return none }
  opponent.choose(@latest(), hint_foresight, @seed)
}

// The clubs that hit the floor on this beat.
pub fn Game.fallen_on(self, beat: Int) -> List<Club> {
  claim if 2 <= beat <= @bouts.size {
    (earlier, later) = (@bouts[beat - 2], @bouts[beat - 1])
    result.size == later.juggler(later.mover()).drops - earlier.juggler(later.mover()).drops
  }

  before = @bouts.get(beat - 2) else return []
  after = @bouts[beat - 1]
  proof promises.each_fall_is_charged_once(before, @moves[beat - 2], after)
  clubs.all.filter(club => before.places[club] is :flying(_) and after.places[club] is :floor(_))
}

// Goes back to just before the last move that a person made.
pub fn Game.take_back(edit self) {
  claim @rival == old @rival and @seed == old @seed
  claim @moves.is_prefix_of(old @moves) and @bouts.is_prefix_of(old @bouts)

  // The computer's reply goes too, if it has made one.
  spec undone = if (old @rival) != :friend and old @moves.size % 2 == 0 { 2 } else { 1 }
  claim @moves.size == max(old @moves.size - undone, 0)

  while @moves.pop() is not none {
    _ = @bouts.pop()
    if not @is_computer(@latest().mover()) { return }
  }
}

// The game as it was after its first `count` moves.
pub fn Game.cut_short(self, count: Int) -> Game {
  require 0 <= count <= @moves.size
  claim result.rival == @rival and result.seed == @seed and result.moves == @moves[..count]

  Game { rival: @rival, seed: @seed, moves: @moves[..count], bouts: @bouts[..=count] }
}
