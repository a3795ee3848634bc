import ./helpers { linked, played }
import ./sample_bouts { every_height_open, two_on_the_floor }

fn floor_count(bout: Bout) -> Int { bout.places.count(place => place is :floor(_)) }

test "a drop or a kick-up is told on its own beat, and on no other" (seed: u32, picks: [u8; 30]) {
  game = played(:friend, seed, picks)
  for beat in 2..=game.bouts.size {
    (before, after) = (game.bouts[beat - 2], game.bouts[beat - 1])
    has_dropped = after.juggler(after.mover()).drops > before.juggler(after.mover()).drops
    expect report(game, beat).contains(" dropped ") == has_dropped
    expect report(game, beat).contains(" kicked up ") == (floor_count(after) < floor_count(before))
  }
}

test "a fifth steal opens the last height, and a sixth isn't said to earn one" {
  game = linked("{every_height_open}-33r-w-0sr")
  expect report(game, 26) == "Gold stole green, and earned the 4."
  expect report(game, 30) == "Gold stole orange."
}

test "of the clubs at a juggler's feet, just one is said to be next" {
  game = linked(two_on_the_floor)
  expect whereabouts(:friend, game.latest(), 1)
    == "The pink club is on the floor below Gold’s right hand, and is next to be kicked up."
  expect whereabouts(:friend, game.latest(), 5)
    == "The violet club is on the floor below Gold’s left hand."
}
