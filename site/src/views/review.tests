import test_tabs { wait }
import ../page_helpers { entry_parts, make_move, open_bout, open_review }
import ../sample_bouts {
  a_wait_from_winning, double_drop, four_entries, one_slip_each, saved_by_a_steal, shared_slip,
  won_against_pip,
}

with test_tabs

test "a review gives each drop, its slip and its goal" {
  tab = open_review(one_slip_each)
  expect entry_parts(tab, "h3") == [
    "Beat 4: Marlo dropped orange.",
    "Beat 9: You dropped blue.",
    "Beat 16: Marlo dropped blue and green.",
  ]
  expect entry_parts(tab, "p") == [
    "There was no sure way out in the eight beats before.",
    "The slip was pink as a 4 to your left hand, on beat 3.",
    "The slip was green as a 6 to Marlo’s right hand, on beat 10.",
  ]
  expect entry_parts(tab, "small") == [
    "Marlo’s goal: get through beat 4 without a drop.",
    "Your goal: get through beat 9 without a drop.",
    "Marlo’s goal: get through beat 16 with at most two drops in all.",
  ]
}

test "a goal says how many drops it allows in all" {
  expect entry_parts(open_review(double_drop), "small")[0]
    == "Your goal: get through beat 11 with at most one drop in all."
  expect entry_parts(open_review(four_entries), "small")[3]
    == "Your goal: get through beat 23 with at most two drops in all."
}

test "a slip may be a steal" {
  expect entry_parts(open_review(saved_by_a_steal), "p")
    .has("The slip was stealing pink with your right hand, on beat 7.")
}

test "a friend's or the computer's entries are named for them, and may share a slip" {
  (code, name) = each((shared_slip, "Teal"), (won_against_pip, "Pip"))
  tab = open_review(code)
  expect entry_parts(tab, "h3")
    == ["Beat 4: {name} dropped pink and white.", "Beat 10: {name} dropped violet."]
  slip = "The slip was blue as a 2 to {name}’s left hand, on beat 2."
  expect entry_parts(tab, "p") == [slip, slip]
}

test "a bout gets its review when it ends, and a saved one gets its own" {
  tab = open_bout(a_wait_from_winning)
  expect not tab.is_visible("Review")
  make_move(tab, "Wait a beat")
  tab.click("Review")
  expect entry_parts(tab, "h3").size == 2
  tab.click("Close")

  tab.click("New bout")
  tab.store(:local, "bout", "\"{one_slip_each}\"")
  tab.click("Replay your last bout")
  tab.click("Review")
  wait(100ms)
  expect entry_parts(tab, "h3").size == 3
}

test "the replay runs on under the review" {
  tab = open_review(one_slip_each)
  wait(4s)
  expect entry_parts(tab, "h3").size == 3
  tab.press("escape")
  expect tab.is_visible("Pause") and tab.value("Beat") == "5" and tab.is_focused("Review")
}
