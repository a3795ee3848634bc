import test_tabs { BrowserTab, becomes_true, css, wait }
import ./helpers {
  a_steal_from_winning, empty_handed, none_in_the_air, one_in_the_air, three_in_the_air,
}
import ./page_helpers { board_color, entry_parts, open_bout, prompt, saved_game, stage_color }

with test_tabs

const green = "#a4e84f"

// What a screen reader is told of a club, such as "in your left hand".
fn place_of(tab: BrowserTab, color: Str) -> Text {
  line = tab.texts(css(".board li", showing: "The {color} club")).join("")
  line.replace("The {color} club is ", "").replace(".", "")
}

fn places(tab: BrowserTab) -> List<Text> { tab.texts(css(".board li")) }

fn count_in_the_air(tab: BrowserTab) -> Int { places(tab).count(line => line.contains(" is due ")) }

// The words and marks that stay as they were at the last drop.
fn verdict(tab: BrowserTab) -> List<Text> {
  tab.texts(css(".corner, .dropped, .commentary, .banner, .prompt, .notation"))
}

// The slider is at its end already, so this takes it away and back.
fn pause_on_last_drop(code: Str) -> BrowserTab {
  tab = open_bout(code)
  end = tab.value("Beat")
  tab.type("Beat", "1")
  tab.type("Beat", end)
  tab
}

test "a replay goes on to bring green down, in the ring, on the board and for a screen reader" {
  set_time_limit(120s)
  tab = open_bout(one_in_the_air)
  tab.click("Play")
  expect becomes_true(6s, () => tab.value("Beat") == "12")
  expect place_of(tab, "green") == "due in your right hand in 5 beats"
  expect stage_color(tab, -121.0, -128.0) != green and board_color(tab, 3, 0) != green
  expect tab.attribute(css(".commentary"), "aria-live") == "polite"
  at_the_drop = verdict(tab)

  wait(2s)
  expect stage_color(tab, -121.0, -128.0) == green and board_color(tab, 3, 0) == green
  expect places(tab) == [
    "The orange club is on the floor below Pip’s right hand, and is next to be kicked up.",
    "The pink club is in Pip’s right hand.",
    "The blue club is in Pip’s left hand.",
    "The green club is in your right hand.",
    "The white club is on the floor below Pip’s left hand.",
    "The violet club is on the floor below Pip’s right hand.",
  ]
  expect verdict(tab) == at_the_drop and prompt(tab) == "You win! 0 drops to 3, in 11 beats."
  tab.click("Review")
  expect entry_parts(tab, "h3").size == 1
}

test "the slider's end is the last drop, from which Play runs the finish, and then beat 1" {
  tab = pause_on_last_drop(one_in_the_air)
  wait(4s)
  expect tab.value("Beat") == "12" and tab.attribute("Beat", "max") == "12"
  expect place_of(tab, "green") == "due in your right hand in 5 beats"
  tab.click("Play")
  expect tab.value("Beat") == "12" and tab.is_visible("Pause")
  wait(6s)
  expect tab.value("Beat") == "12" and place_of(tab, "green") == "in your right hand"
  tab.click("Play")
  expect tab.value("Beat") == "1" and tab.is_visible("Pause")
}

test "the clubs come down in their own order, and Pause holds them" {
  tab = pause_on_last_drop(three_in_the_air)
  tab.click("Play")
  expect becomes_true(2s, () => place_of(tab, "pink") == "in Vesper’s right hand")
  tab.click("Pause")
  wait(5s)
  expect place_of(tab, "orange") == "due in your left hand in 3 beats"
  expect place_of(tab, "blue") == "due in your right hand in 5 beats"
  tab.click("Play")
  expect becomes_true(2s, () => place_of(tab, "orange") == "in your left hand")
  expect place_of(tab, "blue") == "due in your right hand in 2 beats"
  expect becomes_true(2s, () => place_of(tab, "blue") == "in your right hand")
}

test "a replay's finish goes at the chosen tempo" {
  (tempo, five_beats) = each(("Slow motion", 4s), ("Steady", 1800ms), ("Showtime", 1100ms))
  tab = pause_on_last_drop(one_in_the_air)
  tab.set_frame_rate(10)
  tab.type("Tempo", tempo)
  tab.click("Play")
  wait(five_beats - 100ms)
  expect count_in_the_air(tab) == 1
  wait(400ms)
  expect count_in_the_air(tab) == 0
}

fn win_by_a_steal() -> BrowserTab {
  tab = open_bout(a_steal_from_winning)
  tab.click("Steal blue")
  tab.click("Steal blue with your right hand")
  expect becomes_true(2s, () => tab.count(css(".banner")) == 1)
  tab
}

test "a duel's banner and buttons come at the last drop, and its clubs are down before the replay" {
  tab = win_by_a_steal()
  expect count_in_the_air(tab) == 3 and tab.is_visible("Play") and tab.is_visible("Rematch")
  wait(2200ms)
  expect ["blue", "pink", "white"].map(color => place_of(tab, color))
    == ["in your right hand", "in Marlo’s left hand", "in your left hand"]
  expect tab.value("Beat") == "14" and saved_game(tab).code() == "{a_steal_from_winning}-2sr"
  wait(300ms)
  expect tab.value("Beat") == "1"
}

test "a take-back during the finish puts every club back, and starts no replay" {
  tab = win_by_a_steal()
  expect becomes_true(2s, () => count_in_the_air(tab) == 1)
  tab.click("Take back")
  wait(4s)
  expect count_in_the_air(tab) == 6 and prompt(tab).starts_with("It’s your beat.")
  expect saved_game(tab).code() == a_steal_from_winning
}

test "nobody kicks up in the finish" {
  tab = pause_on_last_drop(empty_handed)
  tab.click("Play")
  wait(4s)
  expect place_of(tab, "pink").starts_with("on the floor below your right hand")
  expect place_of(tab, "orange") == "in your left hand"
  expect place_of(tab, "white") == "in your right hand"
}

test "with nothing in the air, no club moves, and Play starts from beat 1" {
  tab = pause_on_last_drop(none_in_the_air)
  at_the_drop = places(tab)
  tab.click("Play")
  expect tab.value("Beat") == "1"
  wait(7s)
  expect places(tab) == at_the_drop and count_in_the_air(tab) == 0
}
