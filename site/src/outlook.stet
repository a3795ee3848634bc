// What the mover could do, and what each move would cost on their next beat.
import ./bout { Bout, Move }
import ./clubs { Club }
import ./hands { Arm, Hand }
import ./rack { Height }

pub fn legal_moves(bout: Bout) -> List<Move> {
  claim every move: Move { result.has(move) == bout.allows(move) }

  var moves: List<Move> = [:wait]
  for club in 0..clubs.club_count {
    invariant every move: Move {
      if bout.allows(move) and (move.club() else -1) < club { moves.has(move) }
    }

    moves.append(moves_with(bout, club, :left))
    moves.append(moves_with(bout, club, :right))
  }

  moves.filter(move => bout.allows(move))
}

// The moves that might send this club to this arm.
fn moves_with(bout: Bout, club: Club, arm: Arm) -> List<Move> {
  claim if bout.allows(:steal(club, arm)) { result.has(:steal(club, arm)) }
  claim every height: Height {
    if bout.allows(:throw(club, height, arm)) { result.has(:throw(club, height, arm)) }
  }

  if not bout.is_in_movers_hand(club) { return [:steal(club, arm)] }
  bout.juggler(bout.mover()).rack.choices().map(height => Move.throw(club, height, arm))
}

// How many clubs the mover stands to drop on their next beat, if they make this move.
pub fn drops_risked(bout: Bout, move: Move) -> Int {
  clubs.miss_count(bout.booked(move), bout.beat + 2)
}

pub fn safest_moves(bout: Bout) -> List<Move> {
  claim every move in result { is_safest(bout, move) }
  claim every move: Move {
    if is_safest(bout, move) { result.has(move) }
  }

  claim result.is_empty() == bout.is_over()

  moves = legal_moves(bout)

  // Whoever can't wait has a club to throw.
  spec height = bout.juggler(bout.mover()).rack.queue[0]
  prove bout.is_over()
    or bout.allows(:wait)
    or any club in clubs.all { bout.allows(:throw(club, height, :left)) }
  safest = moves.min_by(move => drops_risked(bout, move)) else return []
  moves.filter(move => drops_risked(bout, move) == drops_risked(bout, safest))
}

pub spec fn is_safest(bout: Bout, move: Move) -> Bool {
  bout.allows(move) and every other: Move {
    if bout.allows(other) { drops_risked(bout, move) <= drops_risked(bout, other) }
  }
}

// A landing is in trouble if it's double booked, or if it's a full hand's very next beat.
pub fn is_in_trouble(bout: Bout, hand: Hand, beat: Int) -> Bool {
  is_blocked = beat <= bout.beat + 2 and clubs.is_holding(bout.places, hand)
  clubs.due_in(bout.places, hand, beat).size > (if is_blocked { 0 } else { 1 })
}

// Of the clubs that the mover holds, the one whose hand is wanted soonest for a catch.
pub fn most_urgent(bout: Bout) -> Club? {
  held = clubs.all.filter(club => bout.is_in_movers_hand(club))
  held.min_by(club => {
    catches = bout.places.filter_map(
      place => if place is :flying(flight) and bout.places[club] == :held(flight.to) {
        some(flight.lands_on())
      } else {
        none
      }
    )
    catches.min() else Int.max_value()
  })
}

// How many clubs would be due where this move's club lands, counting that one.
pub fn landing_count(bout: Bout, move: Move) -> Int {
  (_, flight) = bout.flight_of(move) else return 0
  clubs.due_in(bout.booked(move), flight.to, flight.lands_on()).size
}

pub type Verdict = quiet | wins | attack | crowds_self | drops_self

pub fn verdict(bout: Bout, move: Move) -> Verdict {
  require bout.allows(move)

  // A win comes first, since the beats that the other verdicts are about would never be played.
  if bout.after(move).is_over() { return :wins }
  if drops_risked(bout, move) > 0 { return :drops_self }
  (_, flight) = bout.flight_of(move) else return :quiet
  if landing_count(bout, move) == 1 { return :quiet }
  if flight.to.side == bout.mover() { :crowds_self } else { :attack }
}
