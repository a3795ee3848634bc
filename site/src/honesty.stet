// The proof that what the page says of a move is what making the move would do.
import ./bout { Bout, Move }
import ./outlook { verdict }
import ./promises { leads_to }
import ./words { remark }

pub proof fn a_win_is_announced_just_when_it_comes(before: Bout, move: Move, after: Bout) {
  require leads_to(before, move, after)
  claim (remark(before, move) == "That wins the bout!") == (after.loser() == before.mover().other())
}

// Nobody is warned off a move because of a beat that will never come.
pub proof fn a_last_move_is_never_risky(before: Bout, move: Move, after: Bout) {
  require leads_to(before, move, after) and after.is_over()
  claim verdict(before, move) is not :crowds_self | :drops_self
}
