import test_tabs { BrowserTab, TestColor, css, open_blank_tab, wait }
import ./boxes { box_in_ring }
import ./game { Game }
import ./helpers { linked }
import ./point { Point }

pub data Screen { width: Int, height: Int }

// A `phone` is a touch screen of that size. A low frame rate keeps long waits cheap.
pub fn open_page(address: Str, phone: Screen? = none) -> BrowserTab {
  tab = open_blank_tab()
  if phone is some(screen) {
    tab.add_touch_screen()
    tab.resize(screen.width, screen.height)
  }

  tab.set_frame_rate(5)
  tab.visit(address)
  wait(400ms)
  tab
}

pub fn open_bout(code: Str, phone: Screen? = none) -> BrowserTab {
  open_page("/?bout={code}", phone: phone)
}

pub fn resize_and_redraw(tab: BrowserTab, width: Int, height: Int) {
  tab.resize(width, height)
  wait(400ms)
}

pub fn open_review(code: Str) -> BrowserTab {
  tab = open_bout(code)
  tab.click("Review")
  tab
}

pub fn entry_parts(tab: BrowserTab, tag: Str) -> List<Text> { tab.texts(css(".review li {tag}")) }

// Entries count from 1.
pub fn click_in_entry(tab: BrowserTab, position: Int, button: Str) {
  tab.click(css(".review li:nth-child({position}) button", text: button))
}

pub fn make_move(tab: BrowserTab, button: Str) {
  tab.click(button)
  wait(1200ms)
}

pub fn prompt(tab: BrowserTab) -> Text { tab.texts(css(".prompt")).join("") }

// The picked club's button, if there is one.
pub fn picked_club(tab: BrowserTab) -> List<Text> { tab.texts(css(".choices [aria-pressed=true]")) }

pub fn saved_game(tab: BrowserTab) -> Game {
  linked((tab.stored(:local, "bout") else "").replace("\"", ""))
}

// Lanes count from 0 at the top: the rival's left and right, and then home's left and right.
pub fn board_spot(tab: BrowserTab, lane: Int, ahead: Int, across: F64) -> Point {
  box = tab.bounding_box(css("#board"))
  y = [0.22, 0.43, 0.67, 0.88][lane] * box.height - 2.0
  Point((F64(ahead) + 1.0 + across) * box.width / 11.0, y)
}

pub fn board_color(tab: BrowserTab, lane: Int, ahead: Int, across: F64 = 0.53) -> Text {
  spot = board_spot(tab, lane, ahead, across)
  hex(tab.color_at(css("#board"), spot.x, spot.y))
}

// This takes the ring's own coordinates.
pub fn stage_color(tab: BrowserTab, x: F64, y: F64) -> Text {
  stage = tab.bounding_box(css("#stage"))
  spot = box_in_ring(stage, Point(x, y), 0.0, 0.0)
  hex(tab.color_at(css("#stage"), spot.x - stage.x, spot.y - stage.y))
}

pub fn hex(color: TestColor) -> Text { "#{color.r.hex(2)}{color.g.hex(2)}{color.b.hex(2)}" }
