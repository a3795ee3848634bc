// The proof that a move's forecast, `drops_risked`, tells the truth about the mover's next beat,
// and so that the computer accepts no drop that it could avoid.
import ./bout { Bout, Move }
import ./clubs { is_missed, miss_count }
import ./game { Game }
import ./next_beat_win { wins_at_once }
import ./outlook { drops_risked }
import ./promises { is_countable }

spec fn can_follow(bout: Bout, move: Move, reply: Move) -> Bool {
  bout.allows(move) and bout.after(move).allows(reply)
}

// What the mover really drops by the end of their next beat.
pub spec fn drops_suffered(bout: Bout, move: Move, reply: Move) -> Int {
  require can_follow(bout, move, reply)

  bout.after(move).after(reply).juggler(bout.mover()).drops - bout.juggler(bout.mover()).drops
}

// The spec's rule, in terms of real drops and with no forecast in it. An escape is a legal move
// after which no reply leads to a drop. This ties the next lemma to the move that the computer
// really makes, and adds the escape that wins, which has no reply.
pub proof fn the_computer_avoids_a_drop_if_any_move_would(
  game: Game,
  chosen: Move,
  reply: Move,
  escape: Move,
) {
  spec bout = game.bouts[game.moves.size]

  require is_countable(bout) and game.computer_move() == chosen
  require bout.after(chosen).allows(reply)
  require bout.allows(escape) and bout.after(escape) returns _ and is_countable(bout.after(escape))
  require every answer: Move {
    if bout.after(escape).allows(answer) { drops_suffered(bout, escape, answer) == 0 }
  }

  claim drops_suffered(bout, chosen, reply) == 0

  if bout.after(escape).is_over() {
    // Then the computer has won too, and there can't be a reply.
    prove wins_at_once(bout, escape) and wins_at_once(bout, chosen)
    return
  }

  unhelpful = next_beat_win.plain_move(bout.after(escape))
  next_beat_win.a_plain_move_is_allowed(bout.after(escape))
  prove bout.after(escape).after(unhelpful) returns _
  prove drops_suffered(bout, escape, unhelpful) == 0
  any_safest_move_escapes_too(bout, chosen, reply, escape, unhelpful)
}

// If some move gets through the next beat without the help of a rival's steal, then a safest move
// gets through it whatever the reply. This covers the hint too, and asks the escape to survive just
// one reply.
pub proof fn any_safest_move_escapes_too(
  bout: Bout,
  chosen: Move,
  reply: Move,
  escape: Move,
  unhelpful: Move,
) {
  require is_countable(bout)
  require outlook.is_safest(bout, chosen) and can_follow(bout, chosen, reply)
  require can_follow(bout, escape, unhelpful)
  require unhelpful is not :steal(_, _) and drops_suffered(bout, escape, unhelpful) == 0
  claim drops_suffered(bout, chosen, reply) <= 0

  the_forecast_comes_true(bout, chosen, reply)
  the_forecast_comes_true(bout, escape, unhelpful)
}

// No reply can make the forecast worse, and only a steal can make it better.
pub proof fn the_forecast_comes_true(bout: Bout, move: Move, reply: Move) {
  require is_countable(bout) and can_follow(bout, move, reply)
  claim drops_suffered(bout, move, reply) <= drops_risked(bout, move)
  claim reply is :steal(_, _) or drops_suffered(bout, move, reply) == drops_risked(bout, move)

  next = bout.after(move)
  the_beat_between_adds_no_drops(bout, move)
  a_reply_adds_no_drops(next, reply)
}

pub proof fn the_beat_between_adds_no_drops(bout: Bout, move: Move) {
  require is_countable(bout) and bout.allows(move)

  spec beat = bout.beat + 2
  claim miss_count(bout.after(move).places, beat) == miss_count(bout.booked(move), beat)

  (before, after) = (bout.booked(move), bout.after(move).places)
  prove every club in clubs.all {
    is_missed(after, club, beat) == is_missed(before, club, beat)
  }
}

pub proof fn a_reply_adds_no_drops(bout: Bout, reply: Move) {
  // A reply comes a beat after a countable bout, so it has one beat less to spare.
  require bout.beat + 10 <= Int.max_value() and bout.allows(reply)

  spec beat = bout.beat + 1
  claim miss_count(bout.booked(reply), beat) <= miss_count(bout.places, beat)
  claim reply is :steal(_, _)
    or miss_count(bout.booked(reply), beat) == miss_count(bout.places, beat)

  (before, after) = (bout.places, bout.booked(reply))
  if reply is :steal(_, _) {
    prove every club in clubs.all {
      if is_missed(after, club, beat) { is_missed(before, club, beat) }
    }
  } else {
    prove every club in clubs.all {
      is_missed(after, club, beat) == is_missed(before, club, beat)
    }
  }
}
