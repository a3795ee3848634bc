// What the rules promise a player, stated for every bout and every legal move.
import ./bout { Bout, Move }
import ./clubs { Club }
import ./hands { Arm, Side }
import ./rack { Height }

// A throw is booked for exactly `height` beats later, in the hand that it was aimed at.
pub proof fn a_throw_is_booked_as_stated(bout: Bout, club: Club, height: Height, arm: Arm) {
  require bout.allows(:throw(club, height, arm))
  claim bout.after(:throw(club, height, arm)).places[club] is :flying(flight)
    and flight.thrown_on + flight.height == bout.beat + height
    and flight.to.arm == arm
    and (flight.to.side == bout.mover()) == (height % 2 == 0)
}

// No move, not even a steal, brings a club down early or keeps it up late.
pub proof fn a_club_lands_on_its_beat(bout: Bout, move: Move, club: Club) {
  require bout.allows(move)

  spec place = bout.after(move).places[club]
  claim if bout.places[club] is :flying(flight) {
    if flight.thrown_on + flight.height == bout.beat + 1 {
      place is :held(_) | :floor(_)
    } else {
      place is :flying(later)
        and later.thrown_on == flight.thrown_on
        and later.height == flight.height
    }
  }
}

// A club leaves a hand only by being thrown, and leaves the floor only for the hand above it.
pub proof fn a_club_at_rest_never_jumps(bout: Bout, move: Move, club: Club) {
  require bout.allows(move)

  spec place = bout.after(move).places[club]
  claim if bout.places[club] is :held(hand) {
    place == :held(hand) or (move is :throw(thrown, _, _) and thrown == club)
  }

  claim if bout.places[club] is :floor(hand) { place == :floor(hand) or place == :held(hand) }
}

// Of two clubs that are left to come down in one hand, at least one ends on the floor.
pub proof fn two_in_one_hand_force_a_drop(bout: Bout, move: Move, first: Club, second: Club) {
  require bout.allows(move) and move is not :steal(_, _) and first != second
  require bout.places[first] is :flying(flight)
    and flight.thrown_on + flight.height == bout.beat + 1
    and bout.places[second].is_due(flight.to, flight.lands_on())
  claim bout.after(move).places[first] is :floor(_) or bout.after(move).places[second] is :floor(_)
}

pub proof fn a_steal_earns_a_height(bout: Bout, club: Club, arm: Arm) {
  require bout.allows(:steal(club, arm))

  spec before = bout.juggler(bout.mover()).rack.choices().size
  claim bout.after(:steal(club, arm)).juggler(bout.mover()).rack.choices().size
    == min(before + 1, 8)
}
