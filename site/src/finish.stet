// The finish, in which the jugglers collect the clubs that the last drop left in the air. Its beats
// are worked out from a game and never stored in one, so no link, save or review has them.
import ./bout { Bout }
import ./clubs { Club, Flight, Place }
import ./game { Game }
import ./hands { Side }
import ./rulebook { due_beat }

// The last beat that there is to show. Until the bout is over, that's just its latest.
pub fn last_beat(game: Game) -> Int {
  spec last = game.bouts[game.moves.size]
  claim last.beat <= result <= last.beat + 8
  claim if last.loser() is none { result == last.beat }

  // The finish ends with its last landing, and no sooner or later.
  claim every club: Club {
    if last.loser() is not none and last.places[club] is :flying(flight) {
      due_beat(flight) <= result
    }
  }

  claim result == last.beat or any club in clubs.all {
    last.places[club] is :flying(flight) and due_beat(flight) == result
  }

  var beat = game.bouts.size
  if not game.latest().is_over() { return beat }
  for place in game.latest().places {
    if place is :flying(flight) { beat = max(beat, flight.lands_on()) }
  }

  beat
}

// The bout on any beat of a game, or of its finish.
pub fn bout_on(game: Game, beat: Int) -> Bout {
  spec last = game.bouts[game.moves.size]

  require 1 <= beat <= last_beat(game)
  claim result.beat == beat
  claim if beat <= last.beat {
    identical(result, game.bouts[beat - 1])
  } else {
    is_in_the_finish(last, result)
  }

  // Once the finish is over, no club is left in the air.
  claim if last.loser() is not none and beat == last_beat(game) {
    every club: Club { result.places[club] is not :flying(_) }
  }

  if beat <= game.bouts.size { return game.bouts[beat - 1] }
  var bout = copy game.latest()
  while bout.beat < beat {
    invariant last.beat <= bout.beat <= beat and is_in_the_finish(last, bout)

    // Nobody throws, so a hand that one club has reached is full for all that come after.
    invariant has_filled_each_hand_reached(last, bout)

    spec earlier = bout
    bout.collect()
    prove every club: Club { bout.places[club] == place_by(last, club, bout.beat) } by {
      the_club_keeps_its_course(last, earlier, bout, club)
    }
  }

  bout
}

// The scores are as they were at the last drop, and each club is where it should be by now.
spec fn is_in_the_finish(last: Bout, later: Bout) -> Bool {
  (every side: Side { identical(later.juggler(side), last.juggler(side)) })
    and every club: Club { later.places[club] == place_by(last, club, later.beat) }
}

// A club that was at rest stays put, and any other comes down on its beat at the hand it's due in.
spec fn place_by(last: Bout, club: Club, beat: Int) -> Place {
  :flying(flight) = last.places[club] else return last.places[club]
  if beat < due_beat(flight) { return :flying(flight) }
  if finds_room(last, flight) { :held(flight.to) } else { :floor(flight.to) }
}

// An empty hand collects the first club to reach it, or of several, the one that was thrown first.
spec fn finds_room(last: Bout, flight: Flight) -> Bool {
  rulebook.is_empty(last, flight.to) and every club: Club {
    if last.places[club] is :flying(other) and other.to == flight.to {
      due_beat(flight) < due_beat(other)
        or (due_beat(flight) == due_beat(other) and flight.thrown_on <= other.thrown_on)
    }
  }
}

spec fn has_filled_each_hand_reached(last: Bout, later: Bout) -> Bool {
  every club: Club {
    if last.places[club] is :flying(flight) and due_beat(flight) <= later.beat {
      not rulebook.is_empty(later, flight.to)
    }
  }
}

proof fn the_club_keeps_its_course(last: Bout, earlier: Bout, later: Bout, club: Club) {
  require last.beat <= earlier.beat and is_in_the_finish(last, earlier)
  require has_filled_each_hand_reached(last, earlier) and later.beat == earlier.beat + 1
  require later.places == clubs.landed(earlier.places, later.beat)
  claim later.places[club] == place_by(last, club, later.beat)

  :flying(flight) = last.places[club] else return
  if due_beat(flight) != later.beat { return }
  prove clubs.is_missed(earlier.places, club, later.beat) == not finds_room(last, flight)
}
