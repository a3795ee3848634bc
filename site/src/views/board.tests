import test_tabs { BrowserTab, css, wait }
import ../board/grid
import ../clubs { Club }
import ../codes { code_of }
import ../colors
import ../helpers { linked }
import ../page_helpers {
  board_color, board_spot, hex, make_move, open_bout, picked_club, prompt, resize_and_redraw,
  saved_game,
}
import ../point { Point }
import ../sample_bouts { crowded, four_in_a_cell, two_in_a_cell }

with test_tabs

test "a double booking of one's own hand is warned of, and its cell turns red" {
  tab = open_bout("friend-7-19l")
  tab.hover("Throw an 8 to Teal’s left hand")
  expect prompt(tab) == "Throw an 8 to Teal’s left hand. Careful: that double books your own hand."
  expect board_color(tab, 0, 8, across: 0.95) == "#233848"
  make_move(tab, "Throw an 8 to Teal’s left hand")
  expect board_color(tab, 0, 7, across: 0.95) == "#a3203a"
}

test "a slot shows a ghost of the club for as long as it's pointed at" {
  tab = open_bout("friend-7")
  tab.hover("Throw a 5 to Teal’s right hand")
  expect board_color(tab, 1, 5) != "#233848" and board_color(tab, 0, 5) == "#233848"
  tab.hover(css("h1"))
  expect board_color(tab, 1, 5) == "#233848"
}

test "a steal's slot lies in the thief's lane, on the beat when the club was already due" {
  tab = open_bout("friend-7-19l-28l")
  tab.click("Steal white")
  (box, slot) = (tab.bounding_box(css("#board")), tab.bounding_box(css(".slot")))
  expect (slot.x - box.x).is_near(box.width * 2.0 / 11.0, 1.0)
  expect (slot.y + slot.height / 2.0 - box.y).is_near(box.height * 0.88, 1.0)
}

test "on a phone, a long warning doesn't move the board from under the finger" {
  tab = open_bout("friend-7-19l")
  tab.resize(360, 900)
  before = tab.bounding_box(css("#board"))
  tab.hover("Throw an 8 to Teal’s left hand")
  expect tab.bounding_box(css("#board")) == before
}

// Clicks the middle of what the board shows of this color, in one cell.
fn click_club(tab: BrowserTab, color: Str, lane: Int, ahead: Int) {
  shares = List
    .filled_by(25, step => F64(step) / 25.0)
    .filter(across => board_color(tab, lane, ahead, across: across) == color)
  click_board(tab, board_spot(tab, lane, ahead, shares[shares.size / 2]))
}

fn click_board(tab: BrowserTab, spot: Point) {
  tab.point_at(css(".board"), spot.x, spot.y)
  tab.pointer_down()
  tab.pointer_up()
}

test "a click on the first of five clubs in a cell picks that club" {
  tab = open_bout(crowded)
  click_club(tab, "#ff8f3f", 0, 2)
  expect picked_club(tab) == ["Steal orange"]
}

test "every club that can be picked is picked by a click on its color, however full its cell" {
  set_time_limit(120s)

  // Their fullest cells have from one club to five.
  code = each(
    "friend-7-19l-28l",
    "friend-8-13l-32r",
    "friend-141-13r-32r",
    "friend-5991-14l-23l-02l",
    crowded,
  )
  bout = linked(code).latest()
  tab = open_bout(code)
  for (width, height) in [(360, 740), (800, 900), (1280, 800)] {
    resize_and_redraw(tab, width, height)
    for club in Set.of(outlook.legal_moves(bout).filter_map(move => move.club())) {
      (hand, ahead) = match bout.places[club] {
        :flying(flight) => (flight.to, flight.lands_on() - bout.beat)
        :held(holder) | :floor(holder) => (holder, 0)
      }

      lane = (if hand.side == :home { 2 } else { 0 }) + Int(hand.arm)
      click_club(tab, colors.of_club(club), lane, ahead)
      expect tab.has_text(css(".choices [aria-pressed=true]"), words.color(club))
    }
  }
}

// On a wide board, a club's parts are this many pixels from its center.
const head = Point(20.5, -13.0)
const belly = Point(4.0, -2.0)
const handle = Point(-13.0, 7.5)

fn expect_click_picks(tab: BrowserTab, code: Str, club: Club, part: Point) {
  (bout, box) = (linked(code).latest(), tab.bounding_box(css("#board")))
  middle = grid.token(bout.places, club, bout.beat) else panic("the club should be on the board")
  spot = Point(middle.x * box.width, middle.y * box.height) + part
  color = if part == handle { colors.cream } else { colors.of_club(club) }
  expect hex(tab.color_at(css("#board"), spot.x, spot.y)) == color
  click_board(tab, spot)
  tab.hover(css("h1"))
  expect prompt(tab).ends_with("Pick the slot of the hand that steals {words.color(club)}.")
  expect tab.stored(:local, "bout") is none
}

test "of two clubs in a cell, each is picked by its head, its middle or its handle" {
  tab = open_bout(two_in_a_cell)
  (width, height) = each((1280, 800), (1024, 768), (768, 1024))
  resize_and_redraw(tab, width, height)
  for part in [head, belly, handle] {
    for club in [Club(1), Club(2)] { expect_click_picks(tab, two_in_a_cell, club, part) }
  }
}

test "of four clubs in a cell, each is picked by its head" {
  tab = open_bout(four_in_a_cell)
  for club in [Club(1), Club(3), Club(4), Club(5)] {
    expect_click_picks(tab, four_in_a_cell, club, head)
  }
}

test "a slot's number throws, though clubs that can be stolen are due there" {
  tab = open_bout(two_in_a_cell)
  (width, is_tap) = each((1280, false), (390, false), (390, true))
  resize_and_redraw(tab, width, 800)
  tab.click("Throw violet")
  (board, number) = (tab.bounding_box(css("#board")), tab.bounding_box(css("#slot-52l b")))
  spot = Point(number.x - board.x, number.y - board.y) + Point(number.width, number.height) * 0.6
  if is_tap {
    tab.finger_down(css(".board"), spot.x, spot.y)
    tab.finger_up()
  } else {
    click_board(tab, spot)
  }

  wait(1200ms)
  expect tab.texts(css(".commentary"))[0].starts_with("Gold threw violet as a self at height 2.")
  expect code_of(saved_game(tab)) == "{two_in_a_cell}-52l"
}

test "each slot has the mark that goes with its line" {
  (code, slot, mark) = each(
    ("friend-7", "02l", "quiet"),
    ("friend-7", "02r", "drops_self"),
    ("friend-7-19l", "38l", "crowds_self"),
    ("friend-8-07r", "33l", "attack"),
  )
  expect open_bout(code).count(css("#slot-{slot}.{mark}")) == 1
}
