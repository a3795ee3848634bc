import test_tabs { BrowserTab, css }
import ./page_helpers { finished, open_bout }

with test_tabs

data Screen { width: Int, height: Int }

const sideways_phone = Screen { width: 844, height: 390 }

// Every match is inside the window, and none covers another.
fn expect_in_view(tab: BrowserTab, screen: Screen, selector: Str) {
  boxes = tab.bounding_boxes(css(selector))
  for index, box in boxes {
    expect box.x >= 0.0 and box.x + box.width <= F64(screen.width)
    expect box.y >= 0.0 and box.y + box.height <= F64(screen.height)
    expect not boxes[..index].any(other => other.overlaps(box))
  }
}

test "a phone held sideways shows the board, its line, the buttons and the drops" {
  tab = open_bout("friend-132-17l-36l")
  tab.resize(844, 390)
  expect tab.count(css(".choices button")) == 3 and tab.count(css(".drops")) == 2
  expect_in_view(tab, sideways_phone, "#board, .prompt, .choices button, .drops")
}

test "a phone held sideways shows a replay's ring and its play button together" {
  tab = open_bout("pip-{finished}")
  tab.resize(844, 390)
  expect_in_view(tab, sideways_phone, "#stage, .transport button")
}
