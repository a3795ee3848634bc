import test_tabs { BoundingBox, BrowserTab, css, open_blank_tab, wait }
import ./boxes { box_in_ring, is_inside }
import ./codes { code_of }
import ./game { Game }
import ./outlook
import ./page_helpers { Screen, click_in_entry, open_bout, open_page, prompt }
import ./point { Point }
import ./sample_bouts {
  both_in_trouble, crowded, four_entries, one_slip_each, two_in_a_cell, won_against_pip,
}

with test_tabs

const sideways_phone = Screen { width: 844, height: 390 }

const sideways_phones = [
  Screen { width: 667, height: 375 },
  sideways_phone,
  Screen { width: 932, height: 430 },
]

// Every match is inside the window, and none covers another.
fn expect_in_view(tab: BrowserTab, screen: Screen, selector: Str) {
  window = BoundingBox { x: 0.0, y: 0.0, width: F64(screen.width), height: F64(screen.height) }
  boxes = tab.bounding_boxes(css(selector))
  for index, box in boxes {
    expect is_inside(box, window)
    expect not boxes[..index].any(other => other.overlaps(box))
  }
}

test "a phone held sideways shows the board, its line, the buttons and the drops" {
  tab = open_bout("friend-132-17l-36l")
  tab.resize(844, 390)
  expect tab.count(css(".choices button")) == 3 and tab.count(css(".drops")) == 2
  expect_in_view(tab, sideways_phone, "#board, .prompt, .choices button, .drops")
}

test "a phone held sideways shows a replay's ring and its play button together" {
  tab = open_bout(won_against_pip)
  tab.resize(844, 390)
  expect_in_view(tab, sideways_phone, "#stage, .transport button")
}

test "sideways, all of a duel is in view, however many buttons and heights it has" {
  set_time_limit(120s)
  screen = sideways_phones[each(0..sideways_phones.size)]
  tab = open_page("/", phone: screen)
  parts = "header button, .corner, #stage, .commentary, #board, .prompt, .choices button, .legend"

  // The lobby has to be scrolled to reach a rival, and the duel mustn't open scrolled.
  tab.click(css("#vesper"))
  expect_in_view(tab, screen, parts)

  for code in [crowded, code_of(drawn_out_game())] {
    tab.visit("/?bout={code}")
    wait(400ms)
    board = tab.bounding_box(css("#board"))
    tab.click("Hint")
    expect_in_view(tab, screen, parts)
    expect tab.bounding_box(css("#board")) == board and board.height >= 160.0
    expect not tab.overflows_horizontally(css("html, .choices, .corner"))
  }
}

test "sideways, a replay's ring and controls are in view, however long the bout was" {
  set_time_limit(120s)
  screen = sideways_phones[each(0..sideways_phones.size)]
  var game = drawn_out_game()
  while outlook.legal_moves(game.latest()).first() is some(move) { _ = game.play(move) }

  tab = open_page("/", phone: screen)
  tab.store(:local, "bout", "\"{code_of(game)}\"")
  tab.click("Replay your last bout")
  expect_in_view(tab, screen, ".drops, #stage, #board, .prompt, .transport > *, .row button")

  // The marks are all at the end of so long a bout, and still mustn't cover each other.
  wait(100ms)
  expect_in_view(tab, screen, ".marks .sign, .notation, .legend")
}

const replay_parts = "header button, .corner, #stage, .commentary, #board, .prompt, .transport > *, .row button, .notation, .legend"
const try_parts = "header button, .corner, #stage, .commentary, #board, .goal > *, .prompt, .choices button, .legend"

test "every entry of a review can be reached and read, on a desktop and on a phone" {
  set_time_limit(120s)
  (width, height) = each((1280, 800), (390, 800), (844, 390), (667, 375))
  screen = Screen { width, height }
  tab = open_bout(four_entries, phone: screen)
  for position, beat in ["6", "5", "18", "15"] {
    tab.click("Review")
    entry = ".review li:nth-child({position + 1})"
    tab.focus(css("{entry} button", text: "Show me"))
    expect_in_view(tab, screen, "{entry} :is(h3, p, small, button)")
    expect not tab.overflows_horizontally(css(".review"))
    tab.press("enter")
    expect tab.value("Beat") == beat
    if height < 400 { expect_in_view(tab, screen, replay_parts) }
  }
}

test "sideways, a replay and a try are in view, during the try and once it has stopped" {
  set_time_limit(120s)
  screen = sideways_phones[each(0..2)]
  tab = open_bout(four_entries, phone: screen)
  expect_in_view(tab, screen, replay_parts)
  tab.click("Review")
  click_in_entry(tab, 4, "Try again")

  // The first slot doesn't save, so the hints that follow have the longest line.
  tab.press("right")
  for _ in 0..4 {
    expect_in_view(tab, screen, try_parts)
    tab.press("enter")
    wait(4s)
    tab.press("h")
  }

  expect prompt(tab).starts_with("Goal missed.")
  expect_in_view(tab, screen, try_parts)
}

test "a small phone held sideways shows all of a duel, a replay and a try" {
  set_time_limit(120s)
  screen = each(Screen { width: 568, height: 320 }, Screen { width: 800, height: 304 })
  tab = open_bout(two_in_a_cell, phone: screen)
  expect_in_view(tab, screen, try_parts)
  tab.visit("/?bout={one_slip_each}")
  wait(400ms)
  expect_in_view(tab, screen, replay_parts)
  tab.click("Review")
  click_in_entry(tab, 2, "Try again")
  expect_in_view(tab, screen, try_parts)
  expect tab.is_visible("Throw pink") and tab.is_visible("Back to the review")
}

test "the scores never cover the part of the ring that clubs fly through" {
  set_time_limit(120s)
  tab = open_bout(each("pip-7", won_against_pip))
  for width in 800..=1300 by 50 {
    for height in 400..=1100 by 100 {
      tab.resize(width, height)
      stage = tab.bounding_box(css("#stage"))

      // Above an outside hand, a spinning club reaches 283 from the middle of the ring.
      reach = box_in_ring(stage, Point(0.0, 0.0), 2.0 * 283.0, 0.0)
      air = BoundingBox { ..stage, x: reach.x, width: reach.width }
      expect not tab.bounding_boxes(css(".corner")).any(corner => corner.overlaps(air))
    }
  }
}

test "an upright phone shows the wait that wins, beside five steals" {
  tab = open_bout(both_in_trouble)
  tab.resize(360, 740)
  expect tab.count(css(".choices button")) == 6
  expect_in_view(tab, Screen { width: 360, height: 740 }, "#slot-w")
}

test "at any width, the wait and every club can be picked with no scrolling sideways" {
  tab = open_bout(crowded)
  expect tab.count(css("#slot-w, .halo")) == 7
  for width in 320..=1400 by 60 {
    tab.resize(width, 900)
    board = tab.bounding_box(css("#board"))
    for box in tab.bounding_boxes(css(".halo")) { expect is_inside(box, board) }
    expect is_inside(tab.bounding_box(css("#slot-w")), tab.bounding_box(css(".choices")))
  }
}

// Both jugglers keep out of each other's way for 120 beats, and steal until every height is open.
fn drawn_out_game() -> Game {
  var game = Game(:friend, 1)
  for _ in 0..120 {
    bout = copy game.latest()
    move = outlook.safest_moves(bout)
      .min_by(move => (outlook.verdict(bout, move) != :quiet, move is not :steal(_, _)))
    _ = game.play(move else panic("the bout ended early"))
  }

  game
}
