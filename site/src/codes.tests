import ./helpers { played }

test "a game is read back from its code" (rival: Rival, seed: u32, picks: List<u8>) {
  game = played(rival, seed, picks)
  expect game_from(code_of(game)) == game
}

test "a damaged code, or one with an illegal move, is refused" {
  code = each("", "pip", "bob-7", "pip-x", "pip-99999999999", "pip-7-", "pip-7-w", "pip-7-25l")
  expect game_from(code) is none
}
