import ../clubs { Flight }
import ../finish
import ../hands { Hand }
import ../helpers { away_left, away_right, home_left, home_right, played_out }
import ../rack { Height }
import ./motion { Pose, flight_pose }

// These discs cover the club that props.stet draws, at its knob, its belly and its tip's corners.
const outline = [
  (Point(0.0, 28.0), 4.85),
  (Point(0.0, -13.0), 10.0),
  (Point(-4.0, -29.0), 1.25),
  (Point(4.0, -29.0), 1.25),
]

fn is_whole(pose: Pose) -> Bool {
  (sine, cosine) = (pose.angle.sin(), pose.angle.cos())
  outline.all(((offset, radius)) => {
    at = pose.center + Point(cosine, sine) * offset.x + Point(-sine, cosine) * offset.y
    at.x.abs() + radius < view_width / 2.0
      and floor_depth - view_height + radius < at.y < floor_depth - radius
  })
}

fn poses(from: Hand, to: Hand, height: Height) -> List<Pose> {
  flight = Flight { from, to, thrown_on: 0, height }
  List.filled_by(50 * height + 1, step => flight_pose(flight, F64(step) / 50.0))
}

test "every throw is whole all through its flight, and a higher one goes higher" {
  four_hands = [home_left, home_right, away_left, away_right]
  for from in four_hands {
    for to in four_hands {
      var lower_peak = 0.0
      for height in rack.lowest..=rack.highest {
        path = poses(from, to, height)
        expect path.all(is_whole)
        peak = path.map(pose => -pose.center.y).max() else panic("a flight has poses")
        expect peak > lower_peak + 20.0
        lower_peak = peak
      }
    }
  }
}

test "a club is whole while it's stolen, dropped, kicked up or collected too" (
  seed: u32,
  picks: [u8; 30],
) {
  game = played_out(seed, picks)
  for step in 20..=20 * finish.last_beat(game) {
    instant = Instant(game, F64(step) / 20.0)
    for club in clubs.all { expect is_whole(instant.pose(club)) }
  }
}
