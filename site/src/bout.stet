// A bout at one beat: which moves are allowed, and what each leads to.
import random
import ./clubs { Club, Flight, Place, Places, club_count }
import ./hands { Arm, Hand, Side, side_on }
import ./rack { Height, Rack }
import ./rulebook

pub const drops_to_lose = 3

// `arm` is the one that the club is sent to. A throw's height decides whose arm that is.
pub type Move = throw(club: Club, height: Height, arm: Arm) | steal(club: Club, arm: Arm) | wait

pub fn Move.club(self) -> Club? {
  match self {
    :throw(club, _, _) | :steal(club, _) => club
    :wait => none
  }
}

pub data Juggler { rack: Rack, drops: Int = 0 }

// The clubs that were due on `beat` have come down, and the juggler whose beat it is has to move.
pub type Bout { pub readonly beat: Int, pub readonly places: Places, home: Juggler, away: Juggler }
  claim clubs.is_one_to_a_hand(@places)
  claim every club in 0..club_count { is_on_the_board(@places[club], @beat) }
  claim is_one_throw_to_a_beat(@places)

// A club in the air is due within nine beats, in a hand of the juggler whose beat that is.
spec fn is_on_the_board(place: Place, beat: Int) -> Bool {
  :flying(flight) = place else return true
  flight.thrown_on < beat < flight.lands_on() <= beat + 9
    and flight.to.side == side_on(flight.lands_on())
}

// So of two clubs that come down together, one was always thrown first.
spec fn is_one_throw_to_a_beat(places: Places) -> Bool {
  every a in 0..club_count {
    every b in 0..club_count {
      if a != b and places[a] is :flying(first) and places[b] is :flying(second) {
        first.thrown_on != second.thrown_on
      }
    }
  }
}

// Each juggler starts with both hands full and a pass on its way. The seed shuffles their heights.
pub fn Bout.new(seed: Int) -> Bout {
  claim never panics
  claim result.beat == 1
  claim every side: Side {
    result.juggler(side).drops == 0 and result.juggler(side).rack.choice_count == 3
  }

  var rng = random.new(seed)
  (home_left, home_right) = (Hand { side: :home, arm: :left }, Hand { side: :home, arm: :right })
  (away_left, away_right) = (Hand { side: :away, arm: :left }, Hand { side: :away, arm: :right })
  places: Places = [
    :held(home_left),
    :held(home_right),
    :held(away_left),
    :held(away_right),
    :flying(Flight { from: home_right, to: away_right, thrown_on: -1, height: 5 }),
    :flying(Flight { from: away_left, to: home_left, thrown_on: 0, height: 5 }),
  ]

  home = Juggler { rack: Rack.shuffled(edit rng) }
  away = Juggler { rack: Rack.shuffled(edit rng) }
  Bout { beat: 1, places, home, away }
}

pub fn Bout.mover(self) -> Side { side_on(@beat) }

pub fn Bout.juggler(self, side: Side) -> read Juggler {
  if side == :home { @home } else { @away }
}

pub fn Bout.loser(self) -> Side? {
  claim (result is none) == (@home.drops < 3 and @away.drops < 3)
  claim if result is some(side) { @juggler(side).drops >= 3 }

  if @home.drops >= drops_to_lose { return :home }
  if @away.drops >= drops_to_lose { return :away }
  none
}

pub fn Bout.is_over(self) -> Bool { @loser() is not none }

// One of the mover's hands is free if it's empty, and has no catch booked for its next beat.
fn Bout.is_free(self, arm: Arm) -> Bool {
  hand = Hand { side: @mover(), arm }
  not @places.any(place => place == :held(hand) or place.is_due(hand, @beat + 2))
}

fn Bout.is_in_reach(self, club: Club) -> Bool {
  @places[club] is :flying(flight)
    and flight.is_descending(@beat)
    and flight.lands_on() <= @beat + 2
}

pub fn Bout.is_in_movers_hand(self, club: Club) -> Bool {
  @places[club] is :held(hand) and hand.side == @mover()
}

pub fn Bout.allows(self, move: Move) -> Bool {
  claim result == rulebook.is_legal(self, move)

  if @is_over() { return false }
  match move {
    :throw(club, height, _) =>
      @is_in_movers_hand(club) and @juggler(@mover()).rack.choices().has(height)
    :steal(club, arm) => @is_in_reach(club) and @is_free(arm)
    :wait => not clubs.all.any(club => @is_in_movers_hand(club))
  }
}

// The club that a move sends on its way, and the flight that it's then on. A steal changes only
// which hand the club comes down in, so it still lands when its throw said it would.
pub fn Bout.flight_of(self, move: Move) -> (Club, Flight)? {
  match move {
    :throw(club, height, arm) => {
      :held(from) = @places[club] else return none
      to = Hand { side: side_on(@beat + height), arm }
      (club, Flight { from, to, thrown_on: @beat, height })
    }
    :steal(club, arm) => {
      :flying(flight) = @places[club] else return none
      (club, Flight { ..flight, to: Hand { side: @mover(), arm } })
    }
    :wait => none
  }
}

// Where the clubs are just after a move, before the next beat comes.
pub fn Bout.booked(self, move: Move) -> Places {
  var places = @places
  if @flight_of(move) is some((club, flight)) { places[club] = :flying(flight) }
  places
}

// Makes a move, and goes on to the next beat.
pub fn Bout.after(self, move: Move) -> Bout {
  require @allows(move)
  claim result.beat == @beat + 1

  // The catcher is charged for each club that falls on this beat, and the mover for none.
  claim result.juggler(@mover()).drops == @juggler(@mover()).drops
  spec charged = result.juggler(@mover().other()).drops - @juggler(@mover().other()).drops
  claim charged == clubs.miss_count(@booked(move), result.beat)
  claim charged
    == clubs.all.count(club => @places[club] is :flying(_) and result.places[club] is :floor(_))

  var mover = copy @juggler(@mover()), catcher = copy @juggler(@mover().other())
  if move is :throw(_, height, _) { mover.rack.spend(height) }
  if move is :steal(_, _) { mover.rack.widen() }

  beat = @beat + 1
  sent = @booked(move)
  catcher.drops += clubs.miss_count(sent, beat)
  var places = clubs.landed(sent, beat)
  clubs.kick_up(edit places, side_on(beat))
  prove every club in clubs.all {
    clubs.is_missed(sent, club, beat) == (@places[club] is :flying(_) and places[club] is :floor(_))
  }

  (home, away) = if @mover() == :home { (mover, catcher) } else { (catcher, mover) }
  Bout { beat, places, home, away }
}

// Goes on to the next beat of the finish. Clubs only come down, and nobody is charged for one.
pub fn Bout.collect(edit self) {
  require @is_over()

  @beat += 1
  @places = clubs.landed(@places, @beat)
}
