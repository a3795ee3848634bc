import ./codes { code_of, move_code }
import ./helpers { linked, played }
import ./outlook
import ./sample_bouts { double_drop, one_slip_each, shared_slip, won_against_pip }

fn try_of(code: Str, position: Int) -> Practice {
  finished = linked(code)
  Practice(finished, review.entries(finished)[position - 1])
}

// Makes a person's moves, each followed by any reply from the computer.
fn play(edit practice: Practice, codes: Str) {
  for code in codes.split('-') {
    move = outlook.legal_moves(practice.game.latest()).first_where(move => move_code(move) == code)
    practice.play_for_person(move else panic("{code} should be legal"))
    practice.play_for_computer()
  }
}

test "only a person's slip can be tried" {
  (code, offered) =
    each((one_slip_each, "no yes no"), (shared_slip, "yes yes"), (won_against_pip, "no no"))
  finished = linked(code)
  answers =
    review.entries(finished).map(entry => if can_be_tried(finished, entry) { "yes" } else { "no" })
  expect answers.join(" ") == offered
}

test "a try's hint saves where a duel's is the slip itself" {
  practice = try_of(one_slip_each, 2)
  expect code_of(practice.game) == "marlo-3308-03l-34l"
  expect practice.game.hint() == :throw(1, 4, :left)
  expect practice.hint() == Hint { move: :throw(1, 7, :left) }
}

test "once nothing saves, the hint is a duel's, and the try stops at the drop" {
  var practice = try_of(one_slip_each, 2)
  play(edit practice, "14l")
  expect practice.hint()?.is_hopeless == true and practice.hint()?.move == practice.game.hint()
  play(edit practice, "1sr-56l")
  expect practice.standing() == :missed and practice.hint() is none

  play(edit practice, "17l")
  expect practice.game.latest().beat == 9
  for beat in [7, 5, 3, 3] {
    practice.take_back()
    expect practice.game.latest().beat == beat
  }
}

test "a drop that the goal allows doesn't miss it" {
  var practice = try_of(double_drop, 1)
  play(edit practice, "15l-58l-0sl-06l")
  expect code_of(practice.game) == "marlo-1669-07l-39l-15l-27l-58l-43r-0sl-18l-06l-w"
  expect practice.game.fallen_on(11) == [2] and practice.standing() == :met
}

test "between friends, the other juggler gets a duel's hint, and a take-back is one move" {
  var practice = try_of(shared_slip, 2)
  play(edit practice, "33l")
  expect practice.hint()?.is_hopeless == false and practice.hint()?.move == practice.game.hint()
  for _ in 0..2 {
    practice.take_back()
    expect code_of(practice.game) == "friend-8-13r"
  }
}

test "following the hint meets the goal, whatever the rival does" (
  seed: u16,
  picks: [u8; 40],
  replies: [u8; 4],
) {
  set_time_limit(120s)
  finished = played(:friend, seed, picks)
  for entry in review.entries(finished).filter(entry => entry.slip is not none) {
    var practice = Practice(finished, entry)
    for reply in replies {
      hint = practice.hint() else break
      expect not hint.is_hopeless
      practice.play_for_person(hint.move)
      moves = outlook.legal_moves(practice.game.latest())
      if not moves.is_empty() { practice.play_for_person(moves[reply % moves.size]) }
    }

    expect practice.standing() == :met
  }
}
