import ./helpers { home_left }

test "the first move is one of two clubs, at one of three heights, to one of two hands" {
  expect legal_moves(Bout(7)).size == 12
}

test "with a club due in a full hand, the safe moves empty that hand or steal the club" {
  var bout = Bout(7)
  for club in [1, 3] {
    pass = bout.juggler(bout.mover()).rack.choices().first_where(height => height is 5 | 7 | 9)
    bout = bout.after(:throw(club, pass else panic("a rack starts with two passes"), :right))
  }

  // The opening pass is due in home's left hand on beat 5, and club 0 is still there.
  expect is_in_trouble(bout, home_left, 5) and not is_in_trouble(Bout(7), home_left, 5)
  expect drops_risked(bout, :steal(4, :right)) == 1
  expect drops_risked(bout, :steal(5, :right)) == 0
  expect Set.of(safest_moves(bout).filter_map(move => move.club())) == Set.of([0, 5])
}
