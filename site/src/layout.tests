import test_tabs { BoundingBox, BrowserTab, css, open_blank_tab, wait }
import ./game { Game }
import ./outlook
import ./page_helpers { finished, open_bout }

with test_tabs

// This has the most buttons that there can be: six steals and a wait.
const crowded = "friend-282-19l-28l-07l-36l-55l-43r-w"

data Screen { width: Int, height: Int }

const sideways_phone = Screen { width: 844, height: 390 }

const sideways_phones = [
  Screen { width: 667, height: 375 },
  sideways_phone,
  Screen { width: 932, height: 430 },
]

fn open_on_phone(screen: Screen, address: Str) -> BrowserTab {
  tab = open_blank_tab()
  tab.add_touch_screen()
  tab.set_frame_rate(5)
  tab.resize(screen.width, screen.height)
  tab.visit(address)
  wait(400ms)
  tab
}

// Every match is inside the window, and none covers another.
fn expect_in_view(tab: BrowserTab, screen: Screen, selector: Str) {
  boxes = tab.bounding_boxes(css(selector))
  for index, box in boxes {
    expect box.x >= 0.0 and box.x + box.width <= F64(screen.width)
    expect box.y >= 0.0 and box.y + box.height <= F64(screen.height)
    expect not boxes[..index].any(other => other.overlaps(box))
  }
}

test "a phone held sideways shows the board, its line, the buttons and the drops" {
  tab = open_bout("friend-132-17l-36l")
  tab.resize(844, 390)
  expect tab.count(css(".choices button")) == 3 and tab.count(css(".drops")) == 2
  expect_in_view(tab, sideways_phone, "#board, .prompt, .choices button, .drops")
}

test "a phone held sideways shows a replay's ring and its play button together" {
  tab = open_bout("pip-{finished}")
  tab.resize(844, 390)
  expect_in_view(tab, sideways_phone, "#stage, .transport button")
}

test "sideways, all of a duel is in view, however many buttons and heights it has" {
  set_time_limit(120s)
  screen = sideways_phones[each(0..sideways_phones.size)]
  tab = open_on_phone(screen, "/")
  parts = "header button, .corner, #stage, .commentary, #board, .prompt, .choices button, .legend"

  // The lobby has to be scrolled to reach a rival, and the duel mustn't open scrolled.
  tab.click(css("#vesper"))
  expect_in_view(tab, screen, parts)

  for code in [crowded, drawn_out_game().code()] {
    tab.visit("/?bout={code}")
    wait(400ms)
    board = tab.bounding_box(css("#board"))
    tab.click("Hint")
    expect_in_view(tab, screen, parts)
    expect tab.bounding_box(css("#board")) == board and board.height >= 160.0
    expect not tab.overflows_horizontally(css("html, .choices, .corner"))
  }
}

test "sideways, a replay's ring and controls are in view, however long the bout was" {
  set_time_limit(120s)
  screen = sideways_phones[each(0..sideways_phones.size)]
  var game = drawn_out_game()
  while outlook.legal_moves(game.latest()).first() is some(move) { _ = game.play(move) }

  tab = open_on_phone(screen, "/")
  tab.store(:local, "bout", "\"{game.code()}\"")
  tab.click("Replay your last bout")
  expect_in_view(tab, screen, ".drops, #stage, #board, .prompt, .transport > *, .row button")
}

test "the scores never cover the part of the ring that clubs fly through" {
  set_time_limit(120s)
  tab = open_bout(each("pip-7", "pip-{finished}"))
  for width in 800..=1300 by 50 {
    for height in 400..=1100 by 100 {
      tab.resize(width, height)
      stage = tab.bounding_box(css("#stage"))

      // Above an outside hand, a spinning club reaches 283 from the middle of the ring.
      reach = 283.0 * min(stage.width / 640.0, stage.height / 410.0)
      air = BoundingBox { ..stage, x: stage.x + stage.width / 2.0 - reach, width: 2.0 * reach }
      expect not tab.bounding_boxes(css(".corner")).any(corner => corner.overlaps(air))
    }
  }
}

test "an upright phone shows the wait that wins, beside five steals" {
  tab = open_bout("friend-8-07l-27r-16r-34l-53l-43r")
  tab.resize(360, 740)
  expect tab.count(css(".choices button")) == 6
  expect_in_view(tab, Screen { width: 360, height: 740 }, "#slot-w")
}

test "at any width, the wait and every club can be picked with no scrolling sideways" {
  tab = open_bout(crowded)
  expect tab.count(css("#slot-w, .ring")) == 7
  for width in 320..=1400 by 60 {
    tab.resize(width, 900)
    board = tab.bounding_box(css("#board"))
    for box in tab.bounding_boxes(css(".ring")) { expect spans(board, box) }
    expect spans(tab.bounding_box(css(".choices")), tab.bounding_box(css("#slot-w")))
  }
}

fn spans(outer: BoundingBox, inner: BoundingBox) -> Bool {
  outer.x <= inner.x and inner.x + inner.width <= outer.x + outer.width
}

// Both jugglers keep out of each other's way for 120 beats, and steal until every height is open.
fn drawn_out_game() -> Game {
  var game = Game(:friend, 1)
  for _ in 0..120 {
    bout = copy game.latest()
    move = outlook.safest_moves(bout)
      .min_by(move => (outlook.verdict(bout, move) != :quiet, move is not :steal(_, _)))
    _ = game.play(move else panic("the bout ended early"))
  }

  game
}
