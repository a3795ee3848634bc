import test_tabs { BrowserTab, css, wait }
import ../page_helpers { board_color, board_spot, click_in_entry, open_review, prompt }
import ../sample_bouts { one_slip_each, saved_by_a_steal, saved_by_a_wait, shared_slip }

with test_tabs

fn frames(tab: BrowserTab) -> List<Text> { tab.texts(css(".frame")) }

fn is_framed(tab: BrowserTab, mark: Str, lane: Int, ahead: Int) -> Bool {
  (board, frame) = (tab.bounding_box(css("#board")), tab.bounding_box(css(".frame.{mark}")))
  spot = board_spot(tab, lane, ahead, 0.5)
  frame.x < board.x + spot.x < frame.x + frame.width
    and frame.y < board.y + spot.y < frame.y + frame.height
}

test "Show me pauses at the drop if there's no slip" {
  tab = open_review(one_slip_each)
  click_in_entry(tab, 1, "Show me")
  wait(4s)
  expect tab.value("Beat") == "4" and tab.is_visible("Play") and frames(tab) == []
  expect prompt(tab)
    == "Beat 4: Marlo dropped orange. There was no sure way out in the eight beats before."
}

test "Show me pauses at a slip, and names and frames both moves" {
  tab = open_review(one_slip_each)
  click_in_entry(tab, 2, "Show me")
  wait(4s)
  expect tab.value("Beat") == "3" and tab.is_visible("Play")
  expect tab.is_focused(css(".prompt"))
  expect prompt(tab)
    == "◆ The slip was pink as a 4 to your left hand, on beat 3. ✓ To save beat 9: pink as a 7 to Marlo’s left hand."
  expect frames(tab) == ["◆ 4", "✓ 7"]
  expect is_framed(tab, "slip", 2, 4) and is_framed(tab, "saving", 0, 7)
  expect board_color(tab, 2, 4) != "#42302f" and board_color(tab, 0, 7) != "#233848"
}

test "a steal and a wait are shown too" {
  tab = open_review(saved_by_a_steal)
  tab.click(
    test_tabs.in_row("The slip was stealing pink with your right hand, on beat 7.", "Show me")
  )
  expect prompt(tab).ends_with("To save beat 13: stealing white with your right hand.")
  expect frames(tab) == ["◆ steal", "✓ steal"]
  labels = tab.bounding_boxes(css(".frame b"))
  expect not labels[0].overlaps(labels[1])

  other = open_review(saved_by_a_wait)
  other.click(css(".review li:last-child button", text: "Show me"))
  expect other.value("Beat") == "12" and prompt(other).ends_with("To save beat 18: waiting.")
  expect frames(other)[1] == "✓ wait"
  expect is_framed(other, "saving", 0, 0) and is_framed(other, "saving", 1, 0)
}

test "entries that share a slip each show it for their own goal" {
  tab = open_review(shared_slip)
  for (position, drop) in [(1, 4), (2, 10)] {
    click_in_entry(tab, position, "Show me")
    expect tab.value("Beat") == "2" and prompt(tab).contains("To save beat {drop}: ")
    tab.click("Review")
  }
}

test "the moves are shown only while the replay is paused at their slip" {
  tab = open_review(one_slip_each)
  click_in_entry(tab, 2, "Show me")
  tab.type("Beat", "5")
  expect frames(tab) == [] and prompt(tab).starts_with("You win!")
  tab.type("Beat", "3")
  expect frames(tab).size == 2
  tab.click("Play")
  expect frames(tab) == []

  // Nor do they carry over to another bout.
  tab.click("New bout")
  tab.store(:local, "bout", "\"{shared_slip}\"")
  tab.click("Replay your last bout")
  tab.type("Beat", "3")
  expect frames(tab) == []
}
