import ./codes { code_of, move_code }
import ./goal { Standing }
import ./helpers { linked, played }
import ./outlook
import ./sample_bouts { double_drop, one_slip_each, shared_slip, won_against_pip }

fn try_of(code: Str, position: Int) -> Contest {
  finished = linked(code)
  Contest.new_try(finished, review.entries(finished)[position - 1])
}

fn standing(contest: Contest) -> Standing {
  current = contest.as_try else panic("it should be a try")
  current.entry.goal.standing(contest.game.latest())
}

// Makes a person's moves, each followed by any reply from the computer.
fn play(edit contest: Contest, codes: Str) {
  for code in codes.split('-') {
    move = outlook.legal_moves(contest.game.latest()).first_where(move => move_code(move) == code)
    _ = contest.play_for_person(move else panic("{code} should be legal"))
    _ = contest.play_for_computer()
  }
}

test "only a person's slip can be tried" {
  (code, offered) =
    each((one_slip_each, "no yes no"), (shared_slip, "yes yes"), (won_against_pip, "no no"))
  finished = linked(code)
  answers =
    review.entries(finished).map(entry => if can_be_tried(finished, entry) { "yes" } else { "no" })
  expect answers.join(" ") == offered
}

test "a try's hint saves where a duel's is the slip itself" {
  contest = try_of(one_slip_each, 2)
  expect code_of(contest.game) == "marlo-3308-03l-34l"
  expect contest.game.hint() == :throw(1, 4, :left)
  expect contest.hint() == Hint { move: :throw(1, 7, :left) }
}

test "once nothing saves, the hint is a duel's, and the try stops at the drop" {
  var contest = try_of(one_slip_each, 2)
  play(edit contest, "14l")
  expect contest.hint()?.is_hopeless == true and contest.hint()?.move == contest.game.hint()
  play(edit contest, "1sr-56l")
  expect standing(contest) == :missed and contest.hint() is none

  play(edit contest, "17l")
  expect contest.game.latest().beat == 9
  for beat in [7, 5, 3, 3] {
    contest.take_back()
    expect contest.game.latest().beat == beat
  }
}

test "a drop that the goal allows doesn't miss it" {
  var contest = try_of(double_drop, 1)
  play(edit contest, "15l-58l-0sl-06l")
  expect code_of(contest.game) == "marlo-1669-07l-39l-15l-27l-58l-43r-0sl-18l-06l-w"
  expect contest.game.fallen_on(11) == [2] and standing(contest) == :met
}

test "between friends, the other juggler gets a duel's hint, and a take-back is one move" {
  var contest = try_of(shared_slip, 2)
  play(edit contest, "33l")
  expect contest.hint()?.is_hopeless == false and contest.hint()?.move == contest.game.hint()
  for _ in 0..2 {
    contest.take_back()
    expect code_of(contest.game) == "friend-8-13r"
  }
}

test "following the hint meets the goal, whatever the rival does" (
  seed: u16,
  picks: [u8; 40],
  replies: [u8; 4],
) {
  set_time_limit(120s)
  finished = played(:friend, seed, picks)
  for entry in review.entries(finished).filter(entry => entry.slip is not none) {
    var contest = Contest.new_try(finished, entry)
    for reply in replies {
      hint = contest.hint() else break
      expect not hint.is_hopeless
      _ = contest.play_for_person(hint.move)
      moves = outlook.legal_moves(contest.game.latest())
      if not moves.is_empty() { _ = contest.play_for_person(moves[reply % moves.size]) }
    }

    expect standing(contest) == :met
  }
}

test "a duel is its own real game, is saved, and can be taken back to its start" {
  var duel = Contest.new_duel(linked("friend-7-19l"))
  play(edit duel, "28l")
  expect duel.real_game() == duel.game and duel.code_to_save() == "friend-7-19l-28l"
  expect duel.hint()?.move == duel.game.hint() and duel.hint()?.is_hopeless == false
  for _ in 0..2 { duel.take_back() }
  expect duel.code_to_save() == "friend-7" and not duel.can_take_back()
}

test "a try leaves its finished game as it was, and has nothing to save" {
  var contest = try_of(one_slip_each, 2)
  play(edit contest, "17l")
  expect code_of(contest.real_game()) == one_slip_each and contest.code_to_save() is none
}
