// Where the clubs are, and what becomes of them when a beat comes.
import ./hands { Hand, Side }
import ./rack { Height }

pub const club_count = 6

pub type Club = Int where 0 <= it < club_count
pub const all: [Club; 6] = [0, 1, 2, 3, 4, 5]

// The beat on which a throw lands has to fit in an Int too.
pub type ThrowingBeat = Int where it <= Int.max_value() - rack.highest

pub data Flight { from: Hand, to: Hand, thrown_on: ThrowingBeat, height: Height }

pub fn Flight.lands_on(self) -> Int { @thrown_on + @height }

// A club is at the top of its arc halfway through its flight, and descends from then on.
pub fn Flight.is_descending(self, beat: Int) -> Bool { 2 * (beat - @thrown_on) >= @height }

// A club on the floor lies on a spot of its own, below the hand that dropped it.
pub type Place = held(Hand) | flying(Flight) | floor(Hand)

pub fn Place.is_due(self, hand: Hand, beat: Int) -> Bool {
  self is :flying(flight) and flight.to == hand and flight.lands_on() == beat
}

// There's one entry for each club, so a club can't be lost or be in two places.
pub type Places = [Place; 6]

pub spec fn is_one_to_a_hand(places: Places) -> Bool {
  every a in 0..club_count {
    every b in 0..club_count {
      a == b or places[a] is not :held(_) or places[a] != places[b]
    }
  }
}

pub fn is_holding(places: Places, hand: Hand) -> Bool { places.any(place => place == :held(hand)) }

pub fn due_in(places: Places, hand: Hand, beat: Int) -> List<Club> {
  all.filter(club => places[club].is_due(hand, beat))
}

// A hand catches one club on a beat, and only if it's empty. The catch that was booked first wins.
pub fn is_missed(places: Places, club: Club, beat: Int) -> Bool {
  :flying(flight) = places[club] else return false
  if flight.lands_on() != beat { return false }

  is_holding(places, flight.to)
    or all.any(
      other => places[other].is_due(flight.to, beat) and is_booked_before(places, other, club)
    )
}

fn is_booked_before(places: Places, first: Club, second: Club) -> Bool {
  (:flying(a), :flying(b)) = (places[first], places[second]) else return false
  a.thrown_on < b.thrown_on or (a.thrown_on == b.thrown_on and first < second)
}

pub fn miss_count(places: Places, beat: Int) -> Int {
  all.count(club => is_missed(places, club, beat))
}

// Brings down every club that's due on this beat.
pub fn landed(places: Places, beat: Int) -> Places {
  claim every club in 0..club_count {
    if places[club] is :flying(flight) and flight.thrown_on + flight.height == beat {
      result[club]
        == (if is_missed(places, club, beat) { :floor(flight.to) } else { :held(flight.to) })
    } else {
      result[club] == places[club]
    }
  }

  claim if is_one_to_a_hand(places) { is_one_to_a_hand(result) }

  // No club is dropped by a hand that's left empty.
  claim every club in 0..club_count {
    if places[club] is :flying(flight) and flight.thrown_on + flight.height == beat {
      any other in 0..club_count { result[other] == :held(flight.to) }
    }
  }

  var after = places
  for club in 0..club_count { after[club] = place_on(places, club, beat) }

  prove every club in 0..club_count { leaves_its_hand_full(places, club, beat) } by {
    some_club_fills_the_hand(places, club, beat)
  }

  after
}

spec fn leaves_its_hand_full(places: Places, club: Club, beat: Int) -> Bool {
  :flying(flight) = places[club] else return true
  flight.lands_on() != beat
    or any other in 0..club_count { place_on(places, other, beat) == :held(flight.to) }
}

// If the hand isn't full already, it catches the club that was booked first.
proof fn some_club_fills_the_hand(places: Places, club: Club, beat: Int) {
  claim leaves_its_hand_full(places, club, beat)

  :flying(flight) = places[club] else return
  first = due_in(places, flight.to, beat).min_by(
    other => (if places[other] is :flying(booking) { booking.thrown_on } else { 0 }, other)
  ) else return
  prove is_holding(places, flight.to) or place_on(places, first, beat) == :held(flight.to)
}

fn place_on(places: Places, club: Club, beat: Int) -> Place {
  :flying(flight) = places[club] else return places[club]
  if flight.lands_on() != beat { return places[club] }
  if is_missed(places, club, beat) { :floor(flight.to) } else { :held(flight.to) }
}

// Of the clubs at a juggler's feet, the one with the lowest number, and the hand that it would
// fill.
pub fn next_kick_up(places: Places, side: Side) -> (Club, Hand)? {
  spec first = places.find_where(place => place is :floor(hand) and hand.side == side)
  claim match result {
    some((club, hand)) => first == club and places[club] == :floor(hand) and hand.side == side
    none => first is none
  }

  for club in all {
    if places[club] is :floor(hand) and hand.side == side { return (club, hand) }
  }

  none
}

// A juggler with two empty hands kicks up one dropped club, so that a bout never runs short.
pub fn kick_up(edit places: Places, side: Side) {
  claim every club in 0..club_count {
    places[club] == (old places)[club]
      or ((old places)[club] is :floor(hand) and hand.side == side and places[club] == :held(hand))
  }

  claim every club in 0..club_count {
    if (old places)[club] is :held(hand) and hand.side == side { places == old places }
  }

  spec is_empty_handed = not (old places).any(place => place is :held(hand) and hand.side == side)
  spec first = (old places).find_where(place => place is :floor(hand) and hand.side == side)
  claim every club in 0..club_count {
    (places[club] != (old places)[club]) == (is_empty_handed and first == club)
  }

  // Nobody is left empty-handed with a club at their feet.
  claim if places.any(place => place is :floor(hand) and hand.side == side) {
    places.any(place => place is :held(hand) and hand.side == side)
  }

  claim if is_one_to_a_hand(old places) { is_one_to_a_hand(places) }

  if places.any(place => place is :held(hand) and hand.side == side) { return }
  if next_kick_up(places, side) is some((club, hand)) { places[club] = :held(hand) }
}
