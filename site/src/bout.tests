import ./helpers { away_left, away_right, due, home_left, home_right }
import ./outlook { most_urgent }

// It's home's move on beat 11, and both jugglers may throw a 2, a 3 or a 9.
fn position(first: Place, second: Place, third: Place, away_drops: Int = 0) -> Bout {
  rack = Rack([2, 3, 9, 4, 5, 6, 7, 8])
  places: Places = [
    first,
    second,
    third,
    due(home_left, 17, 8),
    due(home_right, 19, 9),
    due(home_right, 17, 9),
  ]
  Bout { beat: 11, places, home: Juggler { rack }, away: Juggler { rack, drops: away_drops } }
}

test "an even height comes back to the thrower, and an odd one goes to the rival" {
  bout = position(:held(home_left), :held(home_right), :held(away_left))
  expect bout.after(:throw(0, 2, :right)).places[0].is_due(home_right, 13)
  expect bout.after(:throw(0, 9, :left)).places[0].is_due(away_left, 20)
  expect bout.after(:throw(0, 9, :left)).home.rack.choices() == [2, 3, 4]
}

test "a juggler throws only a club in their own hand, at a height that's on offer" {
  bout = position(:held(home_left), :floor(home_right), :held(away_left))
  expect clubs.all.filter(club => bout.allows(:throw(club, 3, :left))) == [0]
  expect not bout.allows(:throw(0, 4, :left))
}

test "only a juggler with nothing to throw may wait" {
  expect not position(:held(home_left), :held(away_left), :held(away_right)).allows(:wait)
  expect position(due(home_left, 13, 4), :held(away_left), :held(away_right)).allows(:wait)
}

test "a club that's stolen from the rival lands on time, and earns a height" {
  bout = position(due(away_left, 12, 5), :held(home_left), :held(away_right))
  after = bout.after(:steal(0, :right))
  expect after.beat == 12 and after.places[0] == :held(home_right)
  expect after.home.rack.choices() == [2, 3, 9, 4]
  expect after.away.rack.choices() == [2, 3, 9]
}

test "a steal from one's own other hand saves a double booking" {
  bout = position(due(home_left, 13, 5), due(home_left, 13, 3), due(away_left, 16, 7))
  expect bout.after(:wait).after(:wait).home.drops == 1
  expect bout.after(:steal(0, :right)).after(:wait).home.drops == 0
}

test "two in one hand still drop one if a third club is stolen, but not if either of them is" {
  bout = position(due(away_left, 12, 3), due(away_left, 12, 5), due(away_right, 12, 7))
  expect bout.after(:steal(2, :left)).places[..3]
    == [:floor(away_left), :held(away_left), :held(home_left)]
  expect bout.after(:steal(1, :left)).places[..3]
    == [:held(away_left), :held(home_left), :held(away_right)]
}

test "a hand that's full or booked can't steal" {
  bout = position(due(away_left, 12, 5), :held(home_left), due(home_right, 13, 4))
  expect not bout.allows(:steal(0, :left)) and not bout.allows(:steal(0, :right))
}

test "a club that's still rising, or more than two beats away, can't be stolen" {
  bout = position(due(home_left, 13, 3), due(away_left, 14, 9), due(home_left, 13, 4))
  expect clubs.all.filter(club => bout.allows(:steal(club, :right))) == [2]
}

test "a juggler who's robbed of their only catch kicks up the first of their dropped clubs" {
  bout = position(:floor(away_right), :floor(away_left), due(away_left, 12, 5))
  expect bout.after(:wait).places[..3] == [:floor(away_right), :floor(away_left), :held(away_left)]
  expect bout.after(:steal(2, :left)).places[..3]
    == [:held(away_right), :floor(away_left), :held(home_left)]
}

test "the third drop loses, and then nobody moves" {
  (held, falling) = (Place.held(away_left), due(away_left, 12, 5))
  expect position(held, falling, :held(away_right), away_drops: 1).after(:wait).loser() is none
  lost = position(held, falling, :held(away_right), away_drops: 2).after(:wait)
  expect lost.loser() == :away and lost.places[1] == :floor(away_left)
  expect not lost.allows(:throw(0, 2, :left))
}

test "the most urgent club to throw is in the hand that has the next catch" {
  (left, right) = (Place.held(home_left), Place.held(home_right))
  expect most_urgent(position(left, right, due(home_right, 15, 8))) == 1
  expect most_urgent(position(left, right, due(home_left, 15, 8))) == 0
  expect most_urgent(position(:held(away_left), :floor(home_left), :floor(home_right))) is none
}
