// The proof that keeping to the safest moves never costs a win on the very next beat.
//
// Only a raid, which is a steal from the rival, changes what the rival drops on that beat, and it
// can only spare them. So if any move wins, then every move but a raid does. And a raid is never
// safer than a wait, or than a throw that stays up past the mover's next beat.
import ./bout { Bout, Move }
import ./clubs { is_missed, miss_count }
import ./forecast
import ./outlook { drops_risked, is_safest }
import ./promises { is_countable }

pub spec fn wins_at_once(bout: Bout, move: Move) -> Bool {
  is_countable(bout) and bout.allows(move) and bout.after(move).loser() == bout.mover().other()
}

pub spec fn misses_no_win(bout: Bout, move: Move) -> Bool {
  every other: Move {
    if wins_at_once(bout, other) { wins_at_once(bout, move) }
  }
}

pub proof fn some_safest_move_wins(bout: Bout, winner: Move, safest: [Move]) {
  require wins_at_once(bout, winner) and not safest.is_empty()
  require every move in safest { is_safest(bout, move) }
  require every move: Move {
    if is_safest(bout, move) { safest.has(move) }
  }

  claim any move in safest { wins_at_once(bout, move) }

  if is_raid(bout, safest[0]) {
    a_plain_move_adds_no_risk(bout)
    a_raid_removes_no_risk(bout, safest[0])
    prove is_safest(bout, plain_move(bout))
    only_a_raid_spoils_a_win(bout, winner, plain_move(bout))
  } else {
    // This safest move wins as it is.
    only_a_raid_spoils_a_win(bout, winner, safest[0])
  }
}

spec fn is_raid(bout: Bout, move: Move) -> Bool {
  move is :steal(club, _)
    and bout.places[club] is :flying(flight)
    and flight.to.side != bout.mover()
}

// A queue has only one 2, so one of its first two heights is higher.
pub spec fn plain_move(bout: Bout) -> Move {
  club = clubs.all.first_where(club => bout.is_in_movers_hand(club)) else return :wait
  queue = bout.juggler(bout.mover()).rack.queue
  :throw(club, if queue[0] == 2 { queue[1] } else { queue[0] }, :left)
}

pub proof fn a_plain_move_is_allowed(bout: Bout) {
  require is_countable(bout) and not bout.is_over()
  claim bout.allows(plain_move(bout)) and plain_move(bout) is not :steal(_, _)
  claim bout.after(plain_move(bout)) returns _
}

proof fn a_plain_move_adds_no_risk(bout: Bout) {
  require is_countable(bout) and not bout.is_over()

  spec move = plain_move(bout)
  claim bout.allows(move) and move is not :steal(_, _)
  claim drops_risked(bout, move) <= miss_count(bout.places, bout.beat + 2)

  prove move is not :throw(_, 2, _)
  (sent, beat) = (bout.booked(move), bout.beat + 2)
  prove every club in clubs.all {
    if is_missed(sent, club, beat) { is_missed(bout.places, club, beat) }
  }
}

proof fn a_raid_removes_no_risk(bout: Bout, raid: Move) {
  require is_countable(bout) and bout.allows(raid) and is_raid(bout, raid)
  claim drops_risked(bout, raid) == miss_count(bout.places, bout.beat + 2)

  (sent, beat) = (bout.booked(raid), bout.beat + 2)
  prove every club in clubs.all {
    is_missed(sent, club, beat) == is_missed(bout.places, club, beat)
  }
}

proof fn only_a_raid_spoils_a_win(bout: Bout, winner: Move, other: Move) {
  require wins_at_once(bout, winner) and bout.allows(other) and not is_raid(bout, other)
  claim wins_at_once(bout, other)

  forecast.a_reply_adds_no_drops(bout, winner)
  (sent, beat) = (bout.booked(other), bout.beat + 1)
  prove every club in clubs.all {
    is_missed(sent, club, beat) == is_missed(bout.places, club, beat)
  }

  prove miss_count(sent, beat) == miss_count(bout.places, beat)
}
