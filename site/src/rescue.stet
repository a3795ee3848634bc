// The search for a move that makes a goal certain. Unlike the computer's, it's exact.
import ./bout { Bout, Move }
import ./certainty { can_be_sure, saves }
import ./clubs { Club }
import ./goal { Goal }
import ./next_beat_win { misses_no_win }
import ./outlook

// For each beat, the move that last settled it. That often settles it again, so it's tried first.
type Favorites = [Move; 8]

// Of several, this is a win on the next beat, or else one that the board warns of least.
pub fn saving_move(bout: Bout, goal: Goal) -> Move? {
  require goal.standing(bout) == :open and bout.mover() == goal.side()
  claim terminates
  claim match result {
    some(move) => saves(bout, move, goal) and misses_no_win(bout, move)
    none => not can_be_sure(bout, goal)
  }

  moves = outlook.legal_moves(bout)
  if moves.first_where(move => bout.after(move).is_over()) is some(win) { return win }

  var favorites: Favorites = [:wait; 8]
  ranked = moves.sorted_by(move => riskiness(bout, move))
  for tried, move in ranked {
    invariant every earlier in ranked[..tried] { not saves(bout, earlier, goal) }

    if is_sure(bout.after(move), goal, edit favorites) { return move }
  }

  prove every move: Move {
    if bout.allows(move) { ranked.has(move) }
  }

  none
}

fn riskiness(bout: Bout, move: Move) -> (Int, Bool) {
  (outlook.drops_risked(bout, move), outlook.verdict(bout, move) == :crowds_self)
}

fn is_sure(bout: Bout, goal: Goal, edit favorites: Favorites) -> Bool {
  decreases max(goal.beat - bout.beat, 0)
  claim result == can_be_sure(bout, goal)

  standing = goal.standing(bout)
  if standing != :open { return standing == :met }
  if bout.beat + 1 == goal.beat {
    proof certainty.the_last_reply_changes_nothing(bout, goal)
    drops = bout.juggler(goal.side()).drops + clubs.miss_count(bout.places, goal.beat)
    return drops <= goal.allowed_drops
  }

  // The juggler needs one move that leaves the goal sure, and the rival one that doesn't.
  wanted = bout.mover() == goal.side()
  at = bout.beat.floor_mod(favorites.size)
  favorite = copy favorites[at]
  if bout.allows(favorite) and is_sure(bout.after(favorite), goal, edit favorites) == wanted {
    return wanted
  }

  moves = outlook.legal_moves(bout)
  for tried, move in moves {
    invariant every earlier in moves[..tried] {
      is_redundant(bout, earlier, goal) or can_be_sure(bout.after(earlier), goal) != wanted
    }

    if move == favorite or is_redundant(bout, move, goal) { continue }
    if is_sure(bout.after(move), goal, edit favorites) == wanted {
      favorites[at] = move
      return wanted
    }
  }

  prove every move: Move {
    if bout.allows(move) { can_be_sure(bout.after(move), goal) != wanted }
  } by {
    if move is :throw(club, _, _) and bout.beat + 2 == goal.beat and saves(bout, move, goal) {
      certainty.a_high_throw_is_as_good(bout, club, move, goal)
      prove moves.has(high_throw(bout, club))
    }
  }

  not wanted
}

// On the juggler's last beat, a throw only has to empty its hand and stay up, so one will do for
// each club.
fn is_redundant(bout: Bout, move: Move, goal: Goal) -> Bool {
  bout.beat + 2 == goal.beat and move is :throw(club, _, _) and move != high_throw(bout, club)
}

// A queue has only one 2, so the higher of its first two heights stays up past the next own beat.
pub fn high_throw(bout: Bout, club: Club) -> Move {
  queue = bout.juggler(bout.mover()).rack.queue
  :throw(club, max(queue[0], queue[1]), :left)
}
