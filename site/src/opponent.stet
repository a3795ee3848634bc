// The computer's play. The search only ranks moves that are already known to be safest, and a win
// on the next beat overrules it. So no mistake in it can make the computer accept a drop or miss
// that win.
import random
import ./bout { Bout, Move }
import ./next_beat_win { misses_no_win, wins_at_once }
import ./outlook

const win_value = 10_000
const drop_value = 100
const choice_value = 8
const beyond_any_value = 2 * win_value

// How many beats a search plays out.
pub type Foresight = Int where 1 <= it <= 9

// The seed settles the choice among moves that look equally good.
pub fn choose(bout: Bout, foresight: Foresight, seed: Int) -> Move {
  require not bout.is_over()
  claim outlook.is_safest(bout, result)
  claim misses_no_win(bout, result)

  moves = outlook.safest_moves(bout)
  prove every move: Move {
    if wins_at_once(bout, move) {
      any safe in moves { wins_at_once(bout, safe) }
    }
  } by {
    next_beat_win.some_safest_move_wins(bout, move, moves)
  }

  moves[best_index(bout, moves, foresight, seed)]
}

fn best_index(bout: Bout, moves: [Move], foresight: Foresight, seed: Int) -> Int {
  claim moves.is_empty() or 0 <= result < moves.size
  claim every move in moves {
    if wins_at_once(bout, move) { wins_at_once(bout, moves[result]) }
  }

  var rng = random.stream(seed, bout.beat)
  var order = List.filled_by(moves.size, index => index)
  rng.shuffle(edit order)

  var best = 0, best_value = -beyond_any_value
  for tried, index in order {
    invariant every earlier in order[..tried] { not wins_at_once(bout, moves[earlier]) }

    next = bout.after(moves[index])
    if next.is_over() { return index }
    value = -search(next, foresight - 1, -beyond_any_value, -best_value)
    if value > best_value { (best, best_value) = (index, value) }
  }

  best
}

// Negamax with alpha-beta pruning: the bout's worth to its mover, kept between floor and ceiling.
fn search(bout: Bout, depth: Int, floor: Int, ceiling: Int) -> Int {
  require depth >= 0
  decreases depth

  // Only a catcher drops, so the loser is always the mover. An earlier loss is a worse one.
  if bout.is_over() { return -win_value - depth }
  if depth == 0 { return worth(bout) }

  var best = floor
  for move in outlook.legal_moves(bout) {
    best = max(best, -search(bout.after(move), depth - 1, -ceiling, -best))
    if best >= ceiling { break }
  }

  best
}

// What the bout is worth to its mover, without looking ahead.
fn worth(bout: Bout) -> Int {
  (mover, rival) = (bout.juggler(bout.mover()), bout.juggler(bout.mover().other()))
  drop_value * (rival.drops - mover.drops)
    + choice_value * (mover.rack.choice_count - rival.rack.choice_count)
}
