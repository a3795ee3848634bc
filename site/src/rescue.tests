import ./codes { move_code }
import ./helpers { is_sure_by_trying_everything, linked, played }
import ./sample_bouts { nothing_in_hand }

fn saving_code(code: Str, beat: Size, allowed_drops: goal.AllowedDrops) -> Text? {
  saving_move(linked(code).latest(), Goal { beat, allowed_drops }).map(move_code)
}

test "a saving move may be a throw, a steal or a wait" {
  expect saving_code("marlo-3308-03l-34l", 9, 0) == "17l"
  expect saving_code("marlo-55-03l-39r-16l-44l-57l-27r", 13, 1) == "4sr"
  expect saving_code("marlo-635-13r-33l-5sr-26l-06l-47l-54r-18l-39r-25l-05l", 18, 2) == "w"
}

test "nothing saves once the drop is settled" {
  expect saving_code("marlo-3308-03l-34l-14l-25r", 9, 0) is none
}

test "a win on the next beat comes before any other saving move" {
  expect saving_code(nothing_in_hand, 7, 2) == "w"
}

test "the search agrees with trying everything" (seed: u16, picks: [u8; 16], spare: Bool) {
  set_time_limit(120s)
  game = played(:friend, seed, picks)
  for bout in game.bouts[..game.moves.size] {
    allowed_drops = min(bout.juggler(bout.mover()).drops + (if spare { 1 } else { 0 }), 2)
    goal = Goal { beat: bout.beat + 2 + 2 * (picks[bout.beat - 1] % 2), allowed_drops }
    match saving_move(bout, goal) {
      some(move) => expect is_sure_by_trying_everything(bout.after(move), goal)
      none => expect not is_sure_by_trying_everything(bout, goal)
    }
  }
}
