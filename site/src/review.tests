import ./codes { move_code }
import ./helpers { is_sure_by_trying_everything, linked, played }
import ./outlook
import ./sample_bouts {
  double_drop, four_entries, one_slip_each, saved_by_a_steal, saved_by_a_wait, shared_slip,
}
import ./words

// Each entry's beat and clubs, the drops that its goal allows, and its slip's beat or else 0.
fn outline(code: Str) -> List<(Int, Text, Int, Int)> {
  entries(linked(code)).map(
    entry => (
      entry.goal.beat,
      entry.fallen.map(words.color).join(" "),
      entry.goal.allowed_drops,
      entry.slip?.beat else 0,
    )
  )
}

// Every move that saves at this drop's slip, by the slow model. The entry's own has to be one.
fn saving_moves(code: Str, drop: Int) -> List<Text> {
  game = linked(code)
  entry = entry_for(game, drop)
  slip = entry.slip else return []
  bout = game.bouts[slip.beat - 1]
  moves = outlook.legal_moves(bout)
    .filter(move => is_sure_by_trying_everything(bout.after(move), entry.goal))
  expect moves.has(slip.saving)
  moves.map(move_code).sorted()
}

test "each drop has an entry, and only pink as a 7 saves the one slip of yours" {
  expect outline(one_slip_each)
    == [(4, "orange", 0, 0), (9, "blue", 0, 3), (16, "blue green", 2, 10)]
  expect saving_moves(one_slip_each, 9) == ["17l", "17r"]
}

test "a double drop's goal allows one, and its slip may be eight beats back" {
  expect outline(double_drop) == [(11, "pink blue", 1, 3), (13, "violet", 2, 9)]
  expect saving_moves(double_drop, 11).all(code => code.starts_with("15"))
}

test "a goal never allows a third drop, even if the juggler went on to four" {
  found = outline(four_entries)
  expect found.map(entry => (entry.0, entry.3)) == [(6, 0), (11, 5), (18, 0), (23, 15)]
  expect found[3].2 == 2 and saving_moves(four_entries, 23) == ["33r"]
}

test "the one saving move may be another steal, or a wait" {
  expect outline(saved_by_a_steal).any(entry => entry.0 == 13 and entry.3 == 7)
  expect saving_moves(saved_by_a_steal, 13) == ["4sr"]
  expect outline(saved_by_a_wait).any(entry => entry.0 == 18 and entry.3 == 12)
  expect saving_moves(saved_by_a_wait, 18) == ["w"]
}

test "entries may share a slip, and each has its own saving moves" {
  expect outline(shared_slip) == [(4, "pink white", 1, 2), (10, "violet", 2, 2)]
  throws = [4, 10].map(drop => saving_moves(shared_slip, drop).map(code => Text(code[..2])))
  expect Set.of(throws[0]) == Set.of(["33", "37"])
  expect Set.of(throws[1]) == Set.of(["27", "33", "37"])
}

test "a bout with no drops has no entries" {
  expect outline("pip-7") == [] and outline("pip-7-19l-28l") == []
}

test "the slips of any bout are those that trying everything finds" (seed: u16, picks: [u8; 30]) {
  set_time_limit(120s)
  game = played(:friend, seed, picks)
  for entry in entries(game) {
    beats = [8, 6, 4, 2].map(back => entry.goal.beat - back).filter(beat => beat >= 1)
    expect entry.slip?.beat
      == beats.last_where(beat => is_sure_by_trying_everything(game.bouts[beat - 1], entry.goal))
  }
}
