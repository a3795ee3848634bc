import ./helpers { away_left, away_right, due, home_left, home_right }

const spare = Place.floor(away_right)

test "a club is caught on its beat, and not before" {
  places: Places = [due(home_left, 9, 4), spare, spare, spare, spare, spare]
  expect landed(places, 8) == places
  expect landed(places, 9)[0] == :held(home_left)
}

test "of two clubs due in one hand, the one that was thrown later drops" {
  places: Places = [due(home_left, 9, 3), due(home_left, 9, 6), spare, spare, spare, spare]
  expect landed(places, 9)[..2] == [:floor(home_left), :held(home_left)]
  expect miss_count(places, 9) == 1
}

test "a full hand drops all that's due in it, while the other hand still catches" {
  places: Places = [
    :held(home_left),
    due(home_left, 9, 3),
    due(home_left, 9, 6),
    due(home_right, 9, 5),
    spare,
    spare,
  ]
  expect landed(places, 9)[..4]
    == [:held(home_left), :floor(home_left), :floor(home_left), :held(home_right)]
  expect miss_count(places, 9) == 2
}

test "one club is kicked up, and only by a juggler whose hands are both empty" {
  var places: Places = [
    :held(away_left),
    :floor(home_right),
    :floor(home_left),
    spare,
    spare,
    spare,
  ]
  kick_up(edit places, :away)
  kick_up(edit places, :home)
  expect places == [:held(away_left), :held(home_right), :floor(home_left), spare, spare, spare]
}
