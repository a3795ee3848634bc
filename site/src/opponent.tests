// This plays the two beats out, and so doesn't rely on the computer's own forecast. A reply that
// steals the doomed club is a gift, which the mover can't count on.
fn can_lead_to_a_drop(bout: Bout, move: Move) -> Bool {
  (side, next) = (bout.mover(), bout.after(move))
  outlook.legal_moves(next)
    .any(reply => next.after(reply).juggler(side).drops > bout.juggler(side).drops)
}

test "the computer drops on its next beat only if every move would" (seed: u16, picks: [u8; 24]) {
  var bout = Bout(seed)
  for pick in picks {
    if bout.is_over() { return }
    moves = outlook.legal_moves(bout)
    if can_lead_to_a_drop(bout, choose(bout, 1 + pick % 2, seed)) {
      expect moves.all(move => can_lead_to_a_drop(bout, move))
    }

    bout = bout.after(moves[pick % moves.size])
  }
}

fn does_away_win(home: Foresight, away: Foresight, seed: Int) -> Bool {
  var bout = Bout(seed)
  while not bout.is_over() {
    bout = bout.after(choose(bout, if bout.mover() == :home { home } else { away }, seed))
  }

  bout.loser() == :home
}

test "the juggler who looks further ahead usually wins, even moving second" {
  seeds = [1, 2, 3, 4, 5, 6, 7, 8]
  expect seeds.count(seed => does_away_win(1, 3, seed)) >= 6
  expect seeds.count(seed => does_away_win(3, 5, seed)) >= 6
}
