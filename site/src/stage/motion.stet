// Turns a game's beats into continuous juggling. The middle of the floor is at (0, 0).
import math { pi, tau }
import ../bout { Move }
import ../clubs { Club, Flight, Place, Places }
import ../finish
import ../game { Game }
import ../hands { Hand, Side, side_on }
import ../point { Point }

// A throwing hand spends this share of a beat on its scoop before it lets go.
const wind_up = 0.3
const lunge_length = 165.0

// An angle of zero is a club that stands on its handle.
pub data Pose { center: Point, angle: F64 }

// A time on or between two beats, with what happens from the first of them to the second.
pub data Instant {
  beat: Int,
  progress: F64,
  before: Places,
  after: Places,
  move: Move,
  // A hand that steals from the rival crosses the ring on one beat, and goes back on the next.
  lunging: Hand?,
  retreating: Hand?,
}

pub fn Instant.new(game: Game, time: F64) -> Instant {
  last_beat = finish.last_beat(game)
  beat = time.floor().to_int_clamped(1, last_beat)
  before = finish.bout_on(game, beat).places
  Instant {
    beat,
    progress: time - F64(beat),
    before,
    after: if beat < last_beat { finish.bout_on(game, beat + 1).places } else { before },
    move: game.moves.get(beat - 1) else :wait,
    lunging: raiding_hand(game, beat),
    retreating: raiding_hand(game, beat - 1),
  }
}

fn raiding_hand(game: Game, beat: Int) -> Hand? {
  some(:steal(club, arm)) = game.moves.get(beat - 1) else return none
  hand = Hand { side: side_on(beat), arm }
  if game.bouts[beat].places[club] == :held(hand) { hand } else { none }
}

pub fn Instant.time(self) -> F64 { F64(@beat) + @progress }

fn Instant.eased(self) -> F64 { @progress * @progress * (3.0 - 2.0 * @progress) }

// This is 1 for the juggler who faces right, and -1 for the other.
pub fn facing(side: Side) -> F64 {
  if side == :home { 1.0 } else { -1.0 }
}

pub fn outward(hand: Hand) -> F64 {
  if hand.arm == :right { 1.0 } else { -1.0 }
}

pub fn mark_x(side: Side) -> F64 { -190.0 * facing(side) }

fn resting_grip(hand: Hand) -> Point { Point(mark_x(hand.side) + 54.0 * outward(hand), -94.0) }

// How far a hand is through a lunge, from 0 at rest to 1 at full stretch.
fn Instant.reach(self, hand: Hand) -> F64 {
  if @lunging == hand { return @eased() }
  if @retreating == hand { 1.0 - @eased() } else { 0.0 }
}

pub fn Instant.lunge(self, side: Side) -> F64 {
  @reach(Hand { side, arm: :left }) + @reach(Hand { side, arm: :right })
}

pub fn Instant.body_x(self, side: Side) -> F64 {
  mark_x(side) + facing(side) * lunge_length * @lunge(side)
}

pub fn Instant.grip(self, hand: Hand) -> Point {
  stretch = Point(facing(hand.side) * 14.0, -62.0) * @reach(hand)
  resting_grip(hand) + Point(@body_x(hand.side) - mark_x(hand.side), @swing(hand)) + stretch
}

// A hand dips to throw and then follows through, or rises to meet a catch.
fn Instant.swing(self, hand: Hand) -> F64 {
  if @move is :throw(club, _, _) and @before[club] == :held(hand) {
    if @progress < wind_up { return 14.0 * (pi * @progress / wind_up).sin() }
    return -22.0 * (pi * (@progress - wind_up) / (1.0 - wind_up)).sin()
  }

  is_catching = @before.any(place => place.is_due(hand, @beat + 1))
  if is_catching { -16.0 * (pi * @progress * @progress).sin() } else { 0.0 }
}

fn held_pose(hand: Hand, grip: Point) -> Pose {
  angle = 0.35 * outward(hand)
  Pose { center: grip + Point(angle.sin(), -angle.cos()) * 19.0, angle }
}

fn resting_pose(hand: Hand) -> Pose { held_pose(hand, resting_grip(hand)) }

pub fn floor_pose(hand: Hand, club: Club) -> Pose {
  x = resting_grip(hand).x + outward(hand) * (12.0 + 30.0 * F64(club % 2))
  Pose { center: Point(x, -12.0 + 8.0 * F64(club)), angle: outward(hand) * pi / 2.0 }
}

// The arc peaks halfway between the two beats, which is when the rules say that it starts to
// descend.
pub fn flight_pose(flight: Flight, time: F64) -> Pose {
  (from, to) = (resting_pose(flight.from), resting_pose(flight.to))
  height = F64(flight.height)
  age = max(time - F64(flight.thrown_on), wind_up)
  share = (age - wind_up) / (height - wind_up)

  half = height / 2.0
  from_peak = (age - half) / (if age < half { half - wind_up } else { half })
  rise = (26.0 * height - 18.0) * (1.0 - from_peak * from_peak)

  spin = -facing(flight.from.side) * tau * F64((flight.height + 1) / 3)
  Pose {
    center: from.center.toward(to.center, share) - Point(0.0, rise),
    angle: from.angle + (to.angle + spin - from.angle) * share,
  }
}

fn Instant.pose_in(self, place: Place, club: Club) -> Pose {
  match place {
    :held(hand) => held_pose(hand, @grip(hand))
    :floor(hand) => floor_pose(hand, club)
    :flying(flight) => flight_pose(flight, @time())
  }
}

// Adds a share of the way from `planned` to `actual`.
fn Pose.diverted(self, planned: Pose, actual: Pose, share: F64) -> Pose {
  Pose {
    center: @center + (actual.center - planned.center) * share,
    angle: @angle + (actual.angle - planned.angle) * share,
  }
}

pub fn Instant.pose(self, club: Club) -> Pose {
  (leaving, joining) = (@pose_in(@before[club], club), @pose_in(@after[club], club))
  match (@before[club], @after[club]) {
    (:held(_), :flying(_)) => if @progress < wind_up { leaving } else { joining }
    (:flying(flight), :floor(_)) =>
      leaving.diverted(resting_pose(flight.to), joining, @progress.powi(3))
    (:flying(flight), :held(_)) => {
      caught = Instant { ..self, progress: 1.0 }.pose_in(@after[club], club)
      leaving.diverted(resting_pose(flight.to), caught, @eased())
    }
    (:floor(_), :held(hand)) => {
      hop = Point(0.0, -60.0 * (pi * @progress).sin())
      flipped = Pose {
        center: leaving.center + hop,
        angle: leaving.angle - outward(hand) * tau * @eased(),
      }

      flipped.diverted(leaving, joining, @eased())
    }
    else => leaving.diverted(leaving, joining, @eased())
  }
}
