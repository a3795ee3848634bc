// What the rules promise a player, stated for every bout and every legal move.
import ./bout { Bout, Move }
import ./clubs { Club, Flight }
import ./hands { Arm, Hand, Side }
import ./rulebook { destination, due_beat, is_crowded_out, is_kicked_up, is_legal, whose_beat }

pub spec fn leads_to(before: Bout, move: Move, after: Bout) -> Bool {
  before.allows(move) and before.after(move) returns _ and identical(before.after(move), after)
}

// This only rules out a beat or a count of drops that's about to overflow an Int.
pub spec fn is_countable(bout: Bout) -> Bool {
  bout.beat + 11 <= Int.max_value()
    and every side: Side { bout.juggler(side).drops + 6 <= Int.max_value() }
}

// The other promises are about a move that has been made, so a move that panicked would keep them.
pub fn a_legal_move_can_be_made(bout: Bout, move: Move) -> Bout? {
  proved require is_countable(bout)
  claim never panics
  claim (result is not none) == is_legal(bout, move)

  if bout.allows(move) { bout.after(move) } else { none }
}

// A throw is booked for exactly `height` beats later, in the hand that it was aimed at.
pub proof fn a_throw_is_booked_as_stated(before: Bout, move: Move, after: Bout) {
  require leads_to(before, move, after)
  claim if move is :throw(club, height, arm) {
    after.places[club] is :flying(flight)
      and before.places[club] == :held(flight.from)
      and flight.thrown_on == before.beat
      and flight.height == height
      and flight.to.arm == arm
      and (flight.to.side == whose_beat(before)) == (height % 2 == 0)
  }
}

// No move, not even a steal, brings a club down early or keeps it up late. It comes down in the
// hand that it was bound for, and only a steal of that very club changes which hand that is.
pub proof fn a_club_lands_on_its_beat(before: Bout, move: Move, after: Bout, club: Club) {
  require leads_to(before, move, after)

  spec place = after.places[club]
  claim if before.places[club] is :flying(flight) and due_beat(flight) != after.beat {
    place == :flying(Flight { ..flight, to: destination(before, move, club, flight) })
  }

  claim if before.places[club] is :flying(flight) and due_beat(flight) == after.beat {
    hand = destination(before, move, club, flight)
    place == (if is_crowded_out(before, move, club, flight) { :floor(hand) } else { :held(hand) })
  }

  a_miss_is_a_crowding_out(before, move, after, club)
}

proof fn a_miss_is_a_crowding_out(before: Bout, move: Move, after: Bout, club: Club) {
  require leads_to(before, move, after)

  spec sent = before.booked(move)
  claim if before.places[club] is :flying(flight) and due_beat(flight) == after.beat {
    clubs.is_missed(sent, club, after.beat) == is_crowded_out(before, move, club, flight)
  }

  :flying(flight) = before.places[club] else return
  if due_beat(flight) != after.beat { return }
  hand = destination(before, move, club, flight)
  prove sent[club] == :flying(Flight { ..flight, to: hand })
  prove clubs.is_holding(sent, hand) == not rulebook.is_empty(before, hand)
  prove every other in clubs.all {
    if before.places[other] is :flying(earlier) {
      sent[other] == :flying(Flight { ..earlier, to: destination(before, move, other, earlier) })
    } else {
      not sent[other].is_due(hand, after.beat)
    }
  }
}

// A stolen club is either caught at once by the hand that stole it, or is on its way there with
// nothing to crowd it out.
pub proof fn a_stolen_club_goes_to_the_thief(before: Bout, club: Club, arm: Arm, after: Bout) {
  require leads_to(before, :steal(club, arm), after)

  spec thief = Hand { side: whose_beat(before), arm }
  claim match after.places[club] {
    :held(hand) => hand == thief
    :flying(flight) => flight.to == thief and not is_crowded_out(after, :wait, club, flight)
    :floor(_) => false
  }
}

// A club leaves a hand only by being thrown. It leaves the floor just when a kick-up is due, and
// for the hand above it.
pub proof fn a_club_at_rest_never_jumps(before: Bout, move: Move, after: Bout, club: Club) {
  require leads_to(before, move, after)

  spec place = after.places[club]
  claim if before.places[club] is :held(hand) {
    place == :held(hand) or (move is :throw(thrown, _, _) and thrown == club)
  }

  claim if before.places[club] is :floor(hand) {
    place == (if is_kicked_up(before, move, club) { :held(hand) } else { :floor(hand) })
  }

  a_landing_fills_a_hand(before, move, after)
}

proof fn a_landing_fills_a_hand(before: Bout, move: Move, after: Bout) {
  require leads_to(before, move, after)

  spec down = clubs.landed(before.booked(move), after.beat)
  spec catcher = after.mover()
  claim rulebook.is_left_empty_handed(before, move)
    == not down.any(place => place is :held(hand) and hand.side == catcher)
  claim if rulebook.is_left_empty_handed(before, move) {
    every club in clubs.all {
      (down[club] is :floor(hand) and hand.side == catcher)
        == rulebook.lies_below_rival(before, club)
    }
  }
}

// Of two clubs that are due in one hand, at least one ends on the floor, unless one of those two is
// stolen.
pub proof fn two_in_one_hand_force_a_drop(
  before: Bout,
  move: Move,
  after: Bout,
  hand: Hand,
  a: Club,
  b: Club,
) {
  require leads_to(before, move, after) and a != b and move.club() != a and move.club() != b
  require before.places[a].is_due(hand, after.beat) and before.places[b].is_due(hand, after.beat)
  claim after.places[a] == :floor(hand) or after.places[b] == :floor(hand)
}

pub proof fn each_fall_is_charged_once(before: Bout, move: Move, after: Bout) {
  require leads_to(before, move, after)

  spec catcher = after.mover()
  claim after.juggler(catcher).drops - before.juggler(catcher).drops == clubs.all.count(
    club => before.places[club] is :flying(_) and after.places[club] is :floor(_)
  )

  // Nobody is charged for a club that fell at their rival's feet.
  claim every club in clubs.all {
    if before.places[club] is :flying(_) and after.places[club] is :floor(hand) {
      hand.side == catcher
    }
  }
}

pub proof fn a_steal_earns_a_height(before: Bout, move: Move, after: Bout) {
  require leads_to(before, move, after) and move is :steal(_, _)

  spec choices = before.juggler(before.mover()).rack.choices().size
  claim after.juggler(before.mover()).rack.choices().size == min(choices + 1, 8)
}

// Only a throw reorders a queue, and only a steal adds a choice, which is never lost again.
pub proof fn heights_change_only_as_stated(before: Bout, move: Move, after: Bout) {
  require leads_to(before, move, after)
  claim every side: Side {
    side == whose_beat(before) or after.juggler(side).rack == before.juggler(side).rack
  }

  spec earlier = before.juggler(whose_beat(before)).rack
  spec later = after.juggler(whose_beat(before)).rack
  claim move is :steal(_, _) or later.choice_count == earlier.choice_count
  claim move is :throw(_, _, _) or later.queue == earlier.queue
  claim every at, height in earlier.queue {
    if move is :throw(_, thrown, _) and thrown == height {
      later.queue == earlier.queue.without(at) + [height]
    }
  }
}
