import ./codes { move_code }
import ./helpers { linked, played }
import ./sample_bouts { both_in_trouble, nothing_in_hand }

test "an illegal move changes nothing" {
  var game = Game(:pip, 7)
  expect not game.play(:wait)
  expect game == Game(:pip, 7)
}

test "taking back undoes the computer's reply too, but only one move between friends" {
  (rival, made, left) =
    each((Rival.pip, 4, 2), (Rival.pip, 3, 2), (Rival.friend, 4, 3), (Rival.pip, 0, 0))
  var game = played(rival, 7, List.filled(made, u8(0)))
  game.take_back()
  expect game == played(rival, 7, List.filled(left, u8(0)))
}

test "the computer moves only on its own beat, and never for a friend" {
  expect played(:pip, 7, []).computer_move() is none
  expect played(:pip, 7, [0]).computer_move() is not none
  expect played(:friend, 7, [0]).computer_move() is none
}

test "a wait that wins is chosen over a steal that's as safe, but would spare the rival" {
  home_to_win = linked(nothing_in_hand)
  expect outlook.safest_moves(home_to_win.latest()).map(move_code) == ["w", "0sl", "0sr"]
  expect home_to_win.hint() == :wait

  away_to_win = linked("{each("pip", "marlo", "vesper")}-698-14l-35l-4sr-28r-47l")
  expect outlook.safest_moves(away_to_win.latest()).map(move_code) == ["w", "3sl", "3sr"]
  expect away_to_win.computer_move() == :wait
}

test "the hint takes a win that's forecast a drop, and is none once the bout is over" {
  var game = linked(both_in_trouble)
  move = game.hint() else panic("the bout isn't over")
  expect outlook.drops_risked(game.latest(), move) > 0
  expect game.play(move)
  expect game.latest().loser() == :away and game.hint() is none
}

test "each rival looks as far ahead as its card says" (seed: u32, pick: u8) {
  for (rival, beats) in [(Rival.pip, 1), (Rival.marlo, 3), (Rival.vesper, 5)] {
    game = played(rival, seed, [pick])
    expect game.computer_move() == opponent.choose(game.latest(), beats, seed)
  }
}

test "the hint is the move that Vesper would make" (seed: u32, pick: u8) {
  expect played(:friend, seed, [pick]).hint() == played(:vesper, seed, [pick]).computer_move()
}
