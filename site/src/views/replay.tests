import test_tabs { BrowserTab, becomes_true, css, wait }
import ../page_helpers { board_color, make_move, open_bout, prompt, stage_color }
import ../sample_bouts {
  a_wait_from_winning, one_in_the_air, won_against_pip, won_by_vesper, won_in_a_lunge,
}

with test_tabs

test "the third drop ends the bout, which then replays from its first beat to its last" {
  tab = open_bout(a_wait_from_winning)
  expect tab.count(css(".away .dropped")) == 2 and tab.count(css(".banner")) == 0
  make_move(tab, "Wait a beat")
  expect prompt(tab) == "Gold wins! 0 drops to 3, in 9 beats."
  expect tab.texts(css(".notation li")) == ["3", "2", "7", "4", "5", "7", "0", "9", "0"]
  expect becomes_true(3s, () => tab.value("Beat") == "1")
  expect tab.count(css(".dropped")) == 0 and tab.count(css(".slot")) == 0
  wait(4s)
  expect tab.value("Beat") == "10" and tab.count(css(".banner")) == 1 and tab.is_visible("Pause")

  // Its finish takes seven beats more.
  wait(2500ms)
  expect tab.value("Beat") == "10" and tab.count(css(".banner")) == 1 and tab.is_visible("Play")
}

test "the slider shows any beat as it was, and holds it there" {
  tab = open_bout(won_against_pip)
  expect prompt(tab) == "You win! 0 drops to 3, in 9 beats."
  tab.type("Beat", "4")
  wait(4s)
  expect tab.texts(css(".commentary"))
    == ["You passed orange at height 7. Pip dropped pink and white!"]
  expect tab.texts(css(".notation .current")) == ["4"]
  expect board_color(tab, 1, 6) == "#ff8f3f"

  // The pink club lies below Pip's right hand, which still holds the green one.
  expect stage_color(tab, 303.0, -2.0) == "#ff7ac3" and stage_color(tab, 259.0, -128.0) == "#a4e84f"
  tab.type("Beat", "3")
  expect stage_color(tab, 303.0, -2.0) != "#ff7ac3"
}

test "a replay's red cells are those of the beat on show" {
  tab = open_bout(won_against_pip)
  tab.type("Beat", "3")
  expect board_color(tab, 1, 1, across: 0.95) == "#a3203a"
  expect board_color(tab, 0, 1, across: 0.95) == "#233848"
}

test "a replay keeps the chosen tempo, and pauses" {
  tab = open_bout(won_against_pip)
  tab.type("Tempo", "Slow motion")
  tab.click("Play")
  wait(2200ms)
  tab.click("Pause")
  wait(3s)
  expect tab.value("Beat") == "3"
}

test "a rematch during the applause isn't taken over by the old replay" {
  tab = open_bout(won_against_pip)
  tab.click("Rematch")
  wait(4s)
  expect tab.count(css(".slot")) == 6 and tab.count(css(".dropped")) == 0
  expect prompt(tab).starts_with("It’s your beat.")
}

test "a replay runs to its end with the sound on" {
  tab = open_bout(won_against_pip)
  tab.click("Sound")
  expect tab.attribute("Sound", "aria-pressed") == "true"
  tab.click("Play")
  wait(5s)
  expect tab.value("Beat") == "10"
}

test "the notation tells a steal from a wait" {
  tab = open_bout("friend-63-05r-22r-18r-5sl-w")
  expect tab.texts(css(".notation li")) == ["5", "2", "8", "S", "0"]
}

test "a rematch is against the same rival" {
  (code, names) = each((won_in_a_lunge, "Gold Teal"), (won_by_vesper, "You Vesper"))
  tab = open_bout(code)
  tab.click("Rematch")
  expect tab.texts(css(".corner h2")).join(" ") == names
  expect tab.texts(css(".commentary")) == ["Six clubs, four hands. Three drops lose."]
}

fn is_read_aloud(tab: BrowserTab) -> Bool {
  match tab.attribute(css(".commentary"), "aria-live") else "" {
    "polite" => true
    "off" => false
    else => panic("the commentary should be a live region")
  }
}

test "until its last drop, a replay is captioned, and its commentary is read only while paused" {
  tab = open_bout(one_in_the_air)
  tab.click("Play")
  tab.click("Pause")
  expect tab.texts(css(".caption")) == ["Replay"] and is_read_aloud(tab)
  tab.click("Play")
  while tab.value("Beat") != "12" {
    expect tab.texts(css(".caption")) == ["Replay"] and not is_read_aloud(tab)
    wait(200ms)
  }

  // That's at the last drop, during the finish and after it.
  for _ in 0..3 {
    expect tab.texts(css(".caption")) == ["You win! 0 drops to 3, in 11 beats."]
    expect is_read_aloud(tab)
    wait(1200ms)
  }
}
