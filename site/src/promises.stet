// What the rules promise a player, stated for every bout and every legal move.
import ./bout { Bout, Move }
import ./clubs { Club }
import ./hands { Hand, Side }
import ./rulebook { is_legal }

pub spec fn leads_to(before: Bout, move: Move, after: Bout) -> Bool {
  before.allows(move) and before.after(move) returns _ and identical(before.after(move), after)
}

// This only rules out a beat or a count of drops that's about to overflow an Int.
pub spec fn is_countable(bout: Bout) -> Bool {
  bout.beat + 11 <= Int.max_value()
    and every side: Side { bout.juggler(side).drops + 6 <= Int.max_value() }
}

// The other promises are about a move that has been made, so a move that panicked would keep them.
pub fn a_legal_move_can_be_made(bout: Bout, move: Move) -> Bout? {
  proved require is_countable(bout)
  claim never panics
  claim (result is not none) == is_legal(bout, move)

  if bout.allows(move) { bout.after(move) } else { none }
}

// A throw is booked for exactly `height` beats later, in the hand that it was aimed at.
pub proof fn a_throw_is_booked_as_stated(before: Bout, move: Move, after: Bout) {
  require leads_to(before, move, after)
  claim if move is :throw(club, height, arm) {
    after.places[club] is :flying(flight)
      and flight.thrown_on + flight.height == before.beat + height
      and flight.to.arm == arm
      and (flight.to.side == before.mover()) == (height % 2 == 0)
  }
}

// No move, not even a steal, brings a club down early or keeps it up late.
pub proof fn a_club_lands_on_its_beat(before: Bout, move: Move, after: Bout, club: Club) {
  require leads_to(before, move, after)
  claim if before.places[club] is :flying(flight) {
    if flight.thrown_on + flight.height == after.beat {
      after.places[club] is :held(_) | :floor(_)
    } else {
      after.places[club] is :flying(later)
        and later.thrown_on == flight.thrown_on
        and later.height == flight.height
        and (later.to == flight.to or move.club() == club)
    }
  }
}

// A club leaves a hand only by being thrown, and leaves the floor only for the hand above it.
pub proof fn a_club_at_rest_never_jumps(before: Bout, move: Move, after: Bout, club: Club) {
  require leads_to(before, move, after)

  spec place = after.places[club]
  claim if before.places[club] is :held(hand) {
    place == :held(hand) or (move is :throw(thrown, _, _) and thrown == club)
  }

  claim if before.places[club] is :floor(hand) { place == :floor(hand) or place == :held(hand) }
}

// Of two clubs that are left to come down in one hand, at least one ends on the floor.
pub proof fn two_in_one_hand_force_a_drop(
  before: Bout,
  move: Move,
  after: Bout,
  hand: Hand,
  a: Club,
  b: Club,
) {
  require leads_to(before, move, after) and move is not :steal(_, _) and a != b
  require before.places[a].is_due(hand, after.beat) and before.places[b].is_due(hand, after.beat)
  claim after.places[a] == :floor(hand) or after.places[b] == :floor(hand)
}

pub proof fn a_steal_earns_a_height(before: Bout, move: Move, after: Bout) {
  require leads_to(before, move, after) and move is :steal(_, _)

  spec choices = before.juggler(before.mover()).rack.choices().size
  claim after.juggler(before.mover()).rack.choices().size == min(choices + 1, 8)
}
