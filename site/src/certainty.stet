// What it means to be sure of a goal, and the proofs that the search's shortcuts keep to that.
import ./bout { Bout, Move }
import ./clubs { Club, is_missed, miss_count }
import ./forecast
import ./goal { Goal }
import ./hands { Side }
import ./next_beat_win
import ./outlook { drops_risked }
import ./promises { a_legal_move_can_be_made, is_countable }
import ./rescue { high_throw }
import ./rulebook { whose_beat }

// Home moves on the odd beats, and so catches and drops on them.
pub spec fn whose_goal(goal: Goal) -> Side {
  if goal.beat % 2 == 1 { :home } else { :away }
}

// This plays out every legal move of both jugglers, and has none of the search's shortcuts.
pub spec fn can_be_sure(bout: Bout, goal: Goal) -> Bool {
  decreases max(goal.beat - bout.beat, 0)

  side = whose_goal(goal)
  if bout.juggler(side).drops > goal.allowed_drops { return false }
  if bout.beat >= goal.beat or bout.juggler(side.other()).drops >= 3 { return true }

  if whose_beat(bout) == side {
    any move: Move {
      a_legal_move_can_be_made(bout, move) is some(next) and can_be_sure(next, goal)
    }
  } else {
    every move: Move {
      if a_legal_move_can_be_made(bout, move) is some(next) { can_be_sure(next, goal) }
    }
  }
}

pub spec fn saves(bout: Bout, move: Move, goal: Goal) -> Bool {
  is_countable(bout)
    and a_legal_move_can_be_made(bout, move) is some(next)
    and can_be_sure(next, goal)
}

// The rival's last move can only spare the juggler a drop, and there's always one that doesn't.
pub proof fn the_last_reply_changes_nothing(bout: Bout, goal: Goal) {
  require goal.standing(bout) == :open and bout.beat + 1 == goal.beat

  spec drops = bout.juggler(goal.side()).drops + miss_count(bout.places, goal.beat)
  claim can_be_sure(bout, goal) == (drops <= goal.allowed_drops)

  prove every reply: Move {
    if bout.allows(reply) and drops <= goal.allowed_drops { can_be_sure(bout.after(reply), goal) }
  } by {
    forecast.a_reply_adds_no_drops(bout, reply)
  }

  // A plain move is no steal, so it spares nothing.
  next_beat_win.a_plain_move_is_allowed(bout)
  forecast.a_reply_adds_no_drops(bout, next_beat_win.plain_move(bout))
  prove can_be_sure(bout.after(next_beat_win.plain_move(bout)), goal)
    == (drops <= goal.allowed_drops)
}

// On the juggler's last beat, a club's high throw saves if any throw of it does.
pub proof fn a_high_throw_is_as_good(bout: Bout, club: Club, other: Move, goal: Goal) {
  require goal.standing(bout) == :open and bout.beat + 2 == goal.beat
  require other is :throw(thrown, _, _) and thrown == club and saves(bout, other, goal)
  claim saves(bout, high_throw(bout, club), goal)

  high = high_throw(bout, club)

  // Both throws leave the rival with the same drops on the beat between.
  forecast.a_reply_adds_no_drops(bout, high)
  forecast.a_reply_adds_no_drops(bout, other)
  prove bout.after(high).is_over() == bout.after(other).is_over()
  if bout.after(high).is_over() { return }

  a_high_throw_risks_no_more(bout, club, other)
  the_forecast_settles_the_last_move(bout, high, goal)
  the_forecast_settles_the_last_move(bout, other, goal)
}

proof fn a_high_throw_risks_no_more(bout: Bout, club: Club, other: Move) {
  require is_countable(bout)
    and bout.allows(other)
    and other is :throw(thrown, _, _)
    and thrown == club

  spec high = high_throw(bout, club)
  claim drops_risked(bout, high) <= drops_risked(bout, other)

  prove high is not :throw(_, 2, _)
  beat = bout.beat + 2
  prove every falling in clubs.all {
    if is_missed(bout.booked(high), falling, beat) { is_missed(bout.booked(other), falling, beat) }
  }
}

proof fn the_forecast_settles_the_last_move(bout: Bout, move: Move, goal: Goal) {
  require goal.standing(bout) == :open and bout.beat + 2 == goal.beat
  require bout.allows(move) and not bout.after(move).is_over()

  spec drops = bout.juggler(goal.side()).drops + drops_risked(bout, move)
  claim saves(bout, move, goal) == (drops <= goal.allowed_drops)

  forecast.the_beat_between_adds_no_drops(bout, move)
  the_last_reply_changes_nothing(bout.after(move), goal)
}
