import ../helpers { away_left, home_left, played_out }
import ../rack

test "no club or hand jumps as one beat gives way to the next" (seed: u32, picks: [u8; 30]) {
  game = played_out(seed, picks)
  for beat in 1..finish.last_beat(game) {
    for time in [F64(beat) + wind_up, F64(beat + 1)] {
      (earlier, later) = (Instant(game, time - 0.0001), Instant(game, time + 0.0001))
      expect (earlier.grip(home_left) - later.grip(home_left)).length() < 0.5
      for club in clubs.all {
        expect (earlier.pose(club).center - later.pose(club).center).length() < 0.5
        expect (earlier.pose(club).angle - later.pose(club).angle).cos() > 0.999
      }
    }
  }
}

test "on every beat, each club is shown where the rules say it is" (seed: u32, picks: [u8; 30]) {
  game = played_out(seed, picks)
  for beat in 1..=finish.last_beat(game) {
    bout = game.bouts.get(beat - 1) else finish.bout_on(game, beat)
    instant = Instant(game, F64(beat))
    for club in clubs.all {
      center = instant.pose(club).center
      expect match bout.places[club] {
        :held(hand) => (center - instant.grip(hand)).length() < 20.0
        :floor(hand) => center.y > -15.0 and center.x * facing(hand.side) < 0.0
        :flying(_) => -350.0 < center.y < -130.0
      }
    }
  }
}

test "a club is drawn falling just when the rules call it descending" (height: rack.Height) {
  flight = Flight { from: home_left, to: away_left, thrown_on: 0, height }
  for beat in 1..height {
    is_falling =
      flight_pose(flight, F64(beat) + 0.01).center.y > flight_pose(flight, F64(beat)).center.y
    expect is_falling == flight.is_descending(beat)
  }
}

test "each dropped club lies on a spot of its own" (a: Hand, b: Hand) {
  for club in clubs.all {
    for other in clubs.all[..club] {
      expect (floor_pose(a, club).center - floor_pose(b, other).center).length() > 15.0
    }
  }
}
