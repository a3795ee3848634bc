import ./helpers { away_left, away_right, home_left, home_right, linked, played_out }
import ./sample_bouts {
  empty_handed, none_in_the_air, one_in_the_air, one_slip_each, shared_slip, two_land_together,
}

fn final_places(code: Str) -> clubs.Places {
  game = linked(code)
  bout_on(game, last_beat(game)).places
}

test "a club stays up until its beat, and the finish ends when it's caught" {
  game = linked(one_in_the_air)
  expect game.bouts.size == 12 and last_beat(game) == 17
  expect bout_on(game, 16).places == game.latest().places
  expect bout_on(game, 17).places[3] == :held(home_right)
}

test "there's no finish if nothing is in the air, or if the bout isn't over" {
  expect last_beat(linked(none_in_the_air)) == 16
  expect last_beat(linked("pip-7-19l")) == 2
}

test "empty hands kick nothing up" {
  places = final_places(empty_handed)
  expect (places[0], places[1], places[4])
    == (:held(home_left), :floor(home_right), :held(home_right))
}

test "a club falls below a hand that was full at the last drop, or has been filled since" {
  expect final_places(one_slip_each)[1] == :held(away_left)
  expect final_places(one_slip_each)[5] == :floor(away_left)

  // Blue was thrown before green, but comes down four beats after it.
  expect final_places(shared_slip)[2..=3] == [:floor(home_left), :held(home_left)]
}

test "of two clubs that come down together, the one that was thrown first is collected" {
  places = final_places(two_land_together)
  expect (places[0], places[4], places[5])
    == (:floor(away_left), :held(away_right), :held(away_left))
}

test "every finish brings all the clubs down, one to a hand, and charges nobody" (
  seed: u32,
  picks: [u8; 30],
) {
  game = played_out(seed, picks)
  ending = bout_on(game, last_beat(game))
  expect not ending.places.any(place => place is :flying(_))
  for hand in [home_left, home_right, away_left, away_right] {
    is_wanted = game.latest().places
      .any(place => place == :held(hand) or (place is :flying(flight) and flight.to == hand))
    expect ending.places.count(place => place == :held(hand)) == (if is_wanted { 1 } else { 0 })
    expect ending.juggler(hand.side) == game.latest().juggler(hand.side)
  }
}
