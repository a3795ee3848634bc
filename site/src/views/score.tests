import test_tabs { css }
import ../page_helpers { make_move, open_bout }
import ../sample_bouts { won_in_a_lunge }

with test_tabs

test "a throw replaces its height, and a steal adds one" {
  tab = open_bout("friend-7-19l")
  expect tab.texts(css(".commentary")) == ["Gold passed pink at height 9."]
  make_move(tab, "Throw an 8 to Teal’s left hand")
  expect tab.texts(css(".commentary")) == ["Teal threw green as a self at height 8."]
  tab.click("Steal white")
  make_move(tab, "Steal white with Gold’s right hand")
  expect tab.texts(css(".commentary")) == ["Gold stole white, and earned the 3."]
  expect tab.texts(css(".home .heights li")) == ["2", "3", "4", "5"]
  expect tab.texts(css(".away .heights li")) == ["5", "6", "7"]
  expect tab.texts(css(".corner small")) == ["Next up: 6 · 7 · 8 · 9", "Next up: 9 · 4 · 3 · 2 · 8"]
}

test "a drop is marked against the juggler who made it, and the board is told in words" {
  tab = open_bout("friend-7-19l-28l")
  make_move(tab, "Throw a 4 to Gold’s right hand")
  expect tab.texts(css(".commentary"))
    == ["Gold threw orange as a self at height 4. Teal dropped white!"]
  expect tab.count(css(".away .dropped")) == 1 and tab.count(css(".home .dropped")) == 0
  expect tab.texts(css(".board li")) == [
    "The orange club is due in Gold’s right hand in 3 beats.",
    "The pink club is due in Teal’s left hand in 6 beats.",
    "The blue club is due in Teal’s left hand in 6 beats.",
    "The green club is in Teal’s right hand.",
    "The white club is on the floor below Teal’s right hand, and is next to be kicked up.",
    "The violet club is due in Gold’s left hand in 1 beat.",
  ]
}

test "a juggler whose beat finds both hands empty kicks up a dropped club" {
  tab = open_bout("friend-7-19l-28l-04r-35l-55r")
  expect tab.texts(css(".commentary")) == ["Gold passed violet at height 5. Teal kicked up white."]
  expect tab.is_visible("Throw white") and tab.count(css(".away .dropped")) == 1
}

test "the mover's corner is lit, and each corner's drops are named" {
  tab = open_bout("friend-7-19l-28l-04r")
  expect tab.texts(css(".moving h2")) == ["Teal"]
  expect tab.name_of(css(".home .drops")) == "0 drops"
  expect tab.name_of(css(".away .drops")) == "1 drop"
}

test "a fourth drop gets no cross, but is counted and named" {
  tab = open_bout(won_in_a_lunge)
  expect tab.texts(css(".banner")) == ["Teal wins! 1 drop to 4, in 20 beats."]
  expect tab.texts(css(".home .dropped")) == ["✕", "✕", "✕"]
  expect tab.name_of(css(".home .drops")) == "4 drops"
}
