import ./helpers { played }

fn floor_count(bout: Bout) -> Int { bout.places.count(place => place is :floor(_)) }

test "a drop or a kick-up is told on its own beat, and on no other" (seed: u32, picks: [u8; 30]) {
  game = played(:friend, seed, picks)
  for beat in 2..=game.bouts.size {
    (before, after) = (game.bouts[beat - 2], game.bouts[beat - 1])
    has_dropped = after.juggler(after.mover()).drops > before.juggler(after.mover()).drops
    expect report(game, beat).contains(" dropped ") == has_dropped
    expect report(game, beat).contains(" kicked up ") == (floor_count(after) < floor_count(before))
  }
}

test "a fifth steal opens the last height, and a sixth isn't said to earn one" {
  code = "friend-755-15r-34r-5sr-45r-07l-23r-4sl-16l-54l-37r-5sr-09l-55l-18l-47r-w-5sl-w-56l-w"
    + "-09r-42r-34l-43l-3sr-14l-33r-w-0sr"
  game = Game.from_code(code) else panic("its moves should be legal")
  expect report(game, 26) == "Gold stole green, and earned the 4."
  expect report(game, 30) == "Gold stole orange."
}

test "of the clubs at a juggler's feet, just one is said to be next" {
  game =
    Game.from_code("friend-7-02l-35r-14r-27r-05r-49r-36l") else panic("its moves should be legal")
  expect whereabouts(:friend, game.latest(), 1)
    == "The pink club is on the floor below Gold’s right hand, and is next to be kicked up."
  expect whereabouts(:friend, game.latest(), 5)
    == "The violet club is on the floor below Gold’s left hand."
}
