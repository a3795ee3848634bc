import test_tabs { css, wait }
import ./page_helpers { board_color, make_move, open_bout, prompt, stage_color }
import ./sample_bouts { a_wait_from_winning, won_against_pip }

with test_tabs

const orange = "#ff8f3f"
const pink = "#ff7ac3"
const white = "#f5f0ff"
const violet = "#b38bff"

test "README.md's first move goes as it says" {
  tab = open_bout("pip-7")
  expect prompt(tab) == "It’s your beat. Pick a numbered slot for orange to land in."
  tab.click("Throw pink")
  make_move(tab, "Throw a 9 to Pip’s left hand")
  expect tab.texts(css(".commentary")) == ["You passed pink at height 9."]
  wait(2s)
  tab.hover(css("h1"))
  expect tab.texts(css(".commentary")) == ["Pip passed green at height 7."]
  expect prompt(tab).starts_with("It’s your beat.")
}

test "the jugglers stand in the ring in their own colors" {
  tab = open_bout("pip-7")
  expect stage_color(tab, -190.0, -103.0) == "#ffc247"
  expect stage_color(tab, 190.0, -103.0) == "#45dcc8"
}

test "the board shows each club in its hand's lane, at the beat when it lands" {
  tab = open_bout("friend-7")
  expect board_color(tab, 2, 0) == orange and board_color(tab, 3, 0) == pink
  expect board_color(tab, 1, 3) == white and board_color(tab, 2, 4) == violet
  expect tab.texts(css(".slot")).sorted() == ["2", "2", "5", "5", "9", "9"]

  tab.click("Throw pink")
  make_move(tab, "Throw a 9 to Teal’s left hand")
  expect board_color(tab, 0, 8) == pink and board_color(tab, 3, 0) != pink
  expect board_color(tab, 1, 2) == white and board_color(tab, 2, 3) == violet
}

test "the computer answers a throw, and a double click throws only once" {
  tab = open_bout("pip-7")
  tab.double_click("Throw a 9 to Pip’s left hand")
  tab.hover(css("h1"))
  expect tab.count(css(".slot")) == 0
  wait(3s)
  expect prompt(tab) == "It’s your beat. Pick a numbered slot for pink to land in."
  expect tab.texts(css(".slot")).sorted() == ["2", "2", "4", "4", "5", "5"]
}

test "a slot warns of a drop before it's pressed, and its cell is red afterward" {
  tab = open_bout("friend-7")
  tab.hover("Throw a 2 to Gold’s left hand")
  expect prompt(tab) == "Throw a 2 to Gold’s left hand."
  tab.hover("Throw a 2 to Gold’s right hand")
  expect prompt(tab) == "Throw a 2 to Gold’s right hand. Careful: you’d drop on your next beat."
  make_move(tab, "Throw a 2 to Gold’s right hand")
  expect board_color(tab, 3, 1, across: 0.92) == "#a3203a"
  expect board_color(tab, 2, 1, across: 0.92) == "#42302f"
}

test "a slot that would double book the rival says so, unless the thrower would drop first" {
  tab = open_bout("friend-8-03r")
  tab.hover("Throw a 3 to Gold’s left hand")
  expect prompt(tab) == "Throw a 3 to Gold’s left hand. Careful: you’d drop on your next beat."
  other = open_bout("friend-8-07r")
  other.hover("Throw a 3 to Gold’s left hand")
  expect prompt(other) == "Throw a 3 to Gold’s left hand. That makes two due in one hand!"
}

test "a descending club is picked on the board, and stolen by the free hand" {
  tab = open_bout("friend-7-19l-28l")
  expect tab.texts(css(".choices button")) == ["Throw orange", "Steal white", "Steal violet"]
  tab.click(css("[data-club=white]"))
  expect tab.texts(css(".slot")) == ["steal"]
  make_move(tab, "Steal white with Gold’s right hand")
  expect board_color(tab, 3, 0) == white
}

test "while the rules are open, the game's keys do nothing" {
  tab = open_bout("friend-7-19l")
  tab.click("Rules")
  expect tab.is_visible("Got it")
  tab.press("u")
  tab.press("escape")
  expect not tab.is_visible("Got it")
  expect tab.texts(css(".commentary")) == ["Gold passed pink at height 9."]
}

test "each screen fits a phone" {
  tab = open_bout(each("", "pip-7-19l-28l", won_against_pip))
  tab.resize(360, 740)
  expect not tab.overflows_horizontally(css("html"))
}

test "random clicks and keys never break the page" {
  set_time_limit(120s)
  open_bout(each("pip-7", a_wait_from_winning)).run_random_steps(40)
}
