// The rules as README.md words them, for the code to be proved against. This reads a bout's parts
// and calls none of the code's own rules, so that one slip can't change both.
import ./bout { Bout, Move }
import ./clubs { Club, Flight }
import ./hands { Hand, Side }

// Home moves on beat 1, and the jugglers then take turns.
pub spec fn whose_beat(bout: Bout) -> Side {
  if bout.beat.floor_mod(2) == 1 { :home } else { :away }
}

pub spec fn due_beat(flight: Flight) -> Int { flight.thrown_on + flight.height }

pub spec fn is_empty(bout: Bout, hand: Hand) -> Bool {
  every club: Club { bout.places[club] != :held(hand) }
}

// A hand is free if it's empty, and has nothing due on its juggler's next beat.
spec fn is_free(bout: Bout, hand: Hand) -> Bool {
  is_empty(bout, hand) and every club: Club {
    if bout.places[club] is :flying(flight) and flight.to == hand {
      due_beat(flight) != bout.beat + 2
    }
  }
}

// A club descends once it has no more beats to go than it has flown.
spec fn can_be_stolen(bout: Bout, club: Club) -> Bool {
  :flying(flight) = bout.places[club] else return false
  (flown, to_go) = (bout.beat - flight.thrown_on, due_beat(flight) - bout.beat)
  to_go <= flown and to_go <= 2
}

pub spec fn is_legal(bout: Bout, move: Move) -> Bool {
  if bout.juggler(:home).drops >= 3 or bout.juggler(:away).drops >= 3 { return false }

  side = whose_beat(bout)
  (left, right) = (Hand { side, arm: :left }, Hand { side, arm: :right })
  rack = bout.juggler(side).rack
  match move {
    :throw(club, height, _) => (bout.places[club] == :held(left)
        or bout.places[club] == :held(right))
      and rack.queue[..rack.choice_count].has(height)
    :steal(club, arm) => is_free(bout, Hand { side, arm }) and can_be_stolen(bout, club)
    :wait => is_empty(bout, left) and is_empty(bout, right)
  }
}

// The hand that a club in the air is bound for, once this move has been made.
pub spec fn destination(bout: Bout, move: Move, club: Club, flight: Flight) -> Hand {
  if move is :steal(stolen, arm) and stolen == club { return Hand { side: whose_beat(bout), arm } }
  flight.to
}

// A club drops if it comes down in a full hand, or along with one that was thrown before it.
pub spec fn is_crowded_out(bout: Bout, move: Move, club: Club, flight: Flight) -> Bool {
  hand = destination(bout, move, club, flight)
  not is_empty(bout, hand) or any other in clubs.all {
    bout.places[other] is :flying(earlier)
      and earlier.thrown_on < flight.thrown_on
      and due_beat(earlier) == due_beat(flight)
      and destination(bout, move, other, earlier) == hand
  }
}

// Whether the next beat finds both hands of its juggler empty, once its clubs have come down.
pub spec fn is_left_empty_handed(bout: Bout, move: Move) -> Bool {
  every club in clubs.all {
    match bout.places[club] {
      :held(hand) => hand.side == whose_beat(bout)
      :flying(flight) => due_beat(flight) != bout.beat + 1
        or destination(bout, move, club, flight).side == whose_beat(bout)
      :floor(_) => true
    }
  }
}

pub spec fn lies_below_rival(bout: Bout, club: Club) -> Bool {
  bout.places[club] is :floor(hand) and hand.side != whose_beat(bout)
}

// Such a juggler gets back the first of the clubs that they dropped, in the clubs' own order.
pub spec fn is_kicked_up(bout: Bout, move: Move, club: Club) -> Bool {
  is_left_empty_handed(bout, move)
    and lies_below_rival(bout, club)
    and every other in clubs.all { other >= club or not lies_below_rival(bout, other) }
}
