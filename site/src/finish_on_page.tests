// How the page plays the finish. Its rules are tested in finish.tests.
import test_tabs { BrowserTab, becomes_true, css, wait }
import ./clubs
import ./codes { code_of }
import ./commentary
import ./helpers { linked }
import ./page_helpers {
  board_color, click_in_entry, entry_parts, make_move, open_bout, open_page, open_review, prompt,
  saved_game, stage_color,
}
import ./sample_bouts {
  a_steal_from_winning, against, empty_handed, longest_finish, none_in_the_air, one_in_the_air,
  one_slip_each, three_in_the_air,
}

with test_tabs

const orange = "#ff8f3f"
const green = "#a4e84f"

// What a screen reader is told of a club, such as "in your left hand".
fn place_of(tab: BrowserTab, color: Str) -> Text {
  line = tab.texts(css(".board li", showing: "The {color} club")).join("")
  line.replace("The {color} club is ", "").replace(".", "")
}

fn places(tab: BrowserTab) -> List<Text> { tab.texts(css(".board li")) }

fn count_in_the_air(tab: BrowserTab) -> Int { places(tab).count(line => line.contains(" is due ")) }

// The words and marks that stay as they were at the last drop.
fn verdict(tab: BrowserTab) -> List<Text> {
  tab.texts(css(".corner, .dropped, .commentary, .banner, .prompt, .notation"))
}

// The slider is at its end already, so this takes it away and back.
fn pause_on_last_drop(code: Str) -> BrowserTab {
  tab = open_bout(code)
  end = tab.value("Beat")
  tab.type("Beat", "1")
  tab.type("Beat", end)
  tab
}

test "a replay goes on to bring green down, in the ring, on the board and for a screen reader" {
  set_time_limit(120s)
  tab = open_bout(one_in_the_air)
  tab.click("Play")
  expect becomes_true(6s, () => tab.value("Beat") == "12")
  expect place_of(tab, "green") == "due in your right hand in 5 beats"
  expect stage_color(tab, -121.0, -128.0) != green and board_color(tab, 3, 0) != green
  expect tab.attribute(css(".commentary"), "aria-live") == "polite"
  at_the_drop = verdict(tab)

  wait(2s)
  expect stage_color(tab, -121.0, -128.0) == green and board_color(tab, 3, 0) == green
  expect places(tab) == [
    "The orange club is on the floor below Pip’s right hand, and is next to be kicked up.",
    "The pink club is in Pip’s right hand.",
    "The blue club is in Pip’s left hand.",
    "The green club is in your right hand.",
    "The white club is on the floor below Pip’s left hand.",
    "The violet club is on the floor below Pip’s right hand.",
  ]
  expect verdict(tab) == at_the_drop and prompt(tab) == "You win! 0 drops to 3, in 11 beats."
  tab.click("Copy link")
  expect (tab.copied() else "").ends_with("/?bout={one_in_the_air}")
  tab.click("Review")
  expect entry_parts(tab, "h3").size == 1
}

test "the slider's end is the last drop, from which Play runs the finish, and then beat 1" {
  tab = pause_on_last_drop(one_in_the_air)
  wait(4s)
  expect tab.value("Beat") == "12" and tab.attribute("Beat", "max") == "12"
  expect place_of(tab, "green") == "due in your right hand in 5 beats"
  tab.click("Play")
  expect tab.value("Beat") == "12" and tab.is_visible("Pause")
  wait(6s)
  expect tab.value("Beat") == "12" and place_of(tab, "green") == "in your right hand"
  tab.click("Play")
  expect tab.value("Beat") == "1" and tab.is_visible("Pause")
}

test "the clubs come down in their own order, and Pause holds them" {
  tab = pause_on_last_drop(three_in_the_air)
  tab.click("Play")
  expect becomes_true(2s, () => place_of(tab, "pink") == "in Vesper’s right hand")
  tab.click("Pause")
  wait(5s)
  expect place_of(tab, "orange") == "due in your left hand in 3 beats"
  expect place_of(tab, "blue") == "due in your right hand in 5 beats"
  tab.click("Play")
  expect becomes_true(2s, () => place_of(tab, "orange") == "in your left hand")
  expect place_of(tab, "blue") == "due in your right hand in 2 beats"
  expect becomes_true(2s, () => place_of(tab, "blue") == "in your right hand")
}

test "a replay's finish goes at the chosen tempo" {
  set_time_limit(120s)
  (tempo, five_beats) = each(("Slow motion", 4s), ("Steady", 1800ms), ("Showtime", 1100ms))
  tab = pause_on_last_drop(one_in_the_air)
  tab.set_frame_rate(10)
  tab.type("Tempo", tempo)
  tab.click("Play")
  wait(five_beats - 100ms)
  expect count_in_the_air(tab) == 1
  wait(400ms)
  expect count_in_the_air(tab) == 0
}

fn win_by_a_steal() -> BrowserTab {
  tab = open_bout(a_steal_from_winning)
  tab.click("Steal blue")
  tab.click("Steal blue with your right hand")
  expect becomes_true(2s, () => tab.count(css(".banner")) == 1)
  tab
}

test "a duel's banner and buttons come at the last drop, and its clubs are down before the replay" {
  tab = win_by_a_steal()
  expect count_in_the_air(tab) == 3 and tab.is_visible("Play") and tab.is_visible("Rematch")
  wait(2200ms)
  expect ["blue", "pink", "white"].map(color => place_of(tab, color))
    == ["in your right hand", "in Marlo’s left hand", "in your left hand"]
  expect tab.value("Beat") == "14" and code_of(saved_game(tab)) == "{a_steal_from_winning}-2sr"
  wait(300ms)
  expect tab.value("Beat") == "1"
}

test "a take-back during the finish puts every club back, and starts no replay" {
  tab = win_by_a_steal()
  expect becomes_true(2s, () => count_in_the_air(tab) == 1)
  tab.click("Take back")
  wait(4s)
  expect count_in_the_air(tab) == 6 and prompt(tab).starts_with("It’s your beat.")
  expect code_of(saved_game(tab)) == a_steal_from_winning
}

test "nobody kicks up in the finish" {
  tab = pause_on_last_drop(empty_handed)
  tab.click("Play")
  wait(4s)
  expect place_of(tab, "pink").starts_with("on the floor below your right hand")
  expect place_of(tab, "orange") == "in your left hand"
  expect place_of(tab, "white") == "in your right hand"
}

test "with nothing in the air, no club moves, and Play starts from beat 1" {
  tab = pause_on_last_drop(none_in_the_air)
  at_the_drop = places(tab)
  tab.click("Play")
  expect tab.value("Beat") == "1"
  wait(7s)
  expect places(tab) == at_the_drop and count_in_the_air(tab) == 0
}

test "a club that finds its hand full falls below it, and isn't counted, shouted or reviewed" {
  set_time_limit(120s)

  // Marlo's left hand holds pink, and violet is due there in six beats.
  tab = pause_on_last_drop(one_slip_each)
  at_the_drop = verdict(tab)
  expect board_color(tab, 0, 6, across: 0.1) == "#233848"
  tab.click("Play")
  expect becomes_true(3s, () => place_of(tab, "violet") == "due in Marlo’s left hand in 2 beats")

  // The cell is sliding by now, and this spot of it is clear of the club.
  expect board_color(tab, 0, 2, across: 0.45) == "#a3203a"
  wait(2s)
  expect place_of(tab, "violet") == "on the floor below Marlo’s left hand"
  expect place_of(tab, "pink") == "in Marlo’s left hand"
  expect stage_color(tab, 77.0, 26.0) == "#b38bff"
  expect verdict(tab) == at_the_drop and stage_color(tab, 190.0, -260.0) == "#ff5d5d"
  tab.click("Review")
  expect entry_parts(tab, "h3").size == 3
}

test "a finished save's longest finish is over before its replay, even if frames are slow" {
  set_time_limit(120s)
  tab = open_page("/")
  tab.set_frame_rate(each(1, 20))
  tab.store(:local, "bout", "\"{longest_finish}\"")
  tab.click("Replay your last bout")
  expect place_of(tab, "orange").ends_with("in 8 beats") and tab.count(css(".banner")) == 1
  wait(2100ms)
  expect count_in_the_air(tab) == 0 and tab.value("Beat") == "8"
  wait(450ms)
  expect tab.value("Beat") == "1"
}

test "a link's finish keeps the duel's pace, unless that would take over two seconds" {
  set_time_limit(120s)

  // These take eight, three and two beats. Partway through, the last club has so many to go.
  (code, color, partway, left) = each(
    (longest_finish, "orange", 1200ms, "in 4 beats"),
    ("{a_steal_from_winning}-2sr", "white", 1100ms, "in 2 beats"),
    ("friend-15-09r-23r-16l-2sl-53l-32l-w", "orange", 900ms, "in 1 beat"),
  )
  tab = open_bout(code)
  tab.set_frame_rate(20)
  tab.reload()
  wait(partway)
  expect place_of(tab, color).ends_with(left)
}

test "Show me for the last drop pauses with the clubs still up, and Play runs the finish" {
  tab = open_review("friend-24-03l-25r-12l-02r-54l-2sl-15l-28l-57l-37l-w-19l-w-06l-w")
  wait(2s)
  expect count_in_the_air(tab) == 0
  click_in_entry(tab, 4, "Show me")
  wait(4s)
  expect tab.value("Beat") == "16" and prompt(tab).starts_with("Beat 16: ")
  expect count_in_the_air(tab) > 0
  tab.click("Play")
  wait(4s)
  expect tab.value("Beat") == "16" and count_in_the_air(tab) == 0
}

test "Rematch, New bout, Try again and Play each cut a duel's finish short" {
  set_time_limit(120s)
  tab = open_bout(one_slip_each)
  expect count_in_the_air(tab) == 1
  button = each("Rematch", "New bout", "Try again", "Play")
  if button == "Try again" { tab.click("Review") }
  tab.click(button)
  if button == "New bout" { tab.click(css("#pip")) }
  expect count_in_the_air(tab) == (if button == "Try again" { 4 } else { 2 })
  if button == "Play" { tab.click("Pause") }
  cut_short = places(tab)
  wait(4s)
  expect places(tab) == cut_short and tab.count(css(".banner")) == 0
}

// Teal's slip is made again, with the same moves after it.
fn lose_a_try() -> BrowserTab {
  tab = open_review(against(:friend, one_in_the_air))
  click_in_entry(tab, 1, "Try again")
  for (club, slot) in [
    ("Steal green", "Steal green with Teal’s left hand"),
    ("Throw white", "Throw a 3 to Teal’s left hand"),
    ("Throw green", "Throw a 7 to Gold’s right hand"),
  ] {
    tab.click(club)
    make_move(tab, slot)
  }

  make_move(tab, "Wait a beat")
  tab.hover(css("h1"))
  expect prompt(tab) == "Goal missed. The try stopped on beat 12." and count_in_the_air(tab) == 1
  tab
}

test "a try that ends its bout has a finish, and still no replay" {
  set_time_limit(120s)
  tab = lose_a_try()
  wait(5s)
  expect place_of(tab, "green") == "in Gold’s right hand"
  expect prompt(tab) == "Goal missed. The try stopped on beat 12."
  expect tab.has_text(css("#goal"), "It’s beat 12.") and tab.stored(:local, "bout") is none
}

test "Take back, Try again and Back to the review each cut a try's finish short" {
  set_time_limit(120s)
  (button, beat) = each(("Take back", 11), ("Try again", 8), ("Back to the review", 8))
  tab = lose_a_try()
  tab.click(button)
  if button == "Back to the review" { tab.click("Close") }
  wait(3s)
  bout = linked(one_in_the_air).bouts[beat - 1]
  expect places(tab) == clubs.all.map(club => commentary.whereabouts(:friend, bout, club))
}

test "a try that stops before its bout is over has no finish, and Play on goes on from there" {
  set_time_limit(120s)
  tab = open_review(one_slip_each)
  click_in_entry(tab, 2, "Try again")
  for _ in 0..3 {
    for key in ["h", "enter"] { tab.press(key) }
    wait(3s)
  }

  expect prompt(tab) == "Goal met! The try stopped on beat 9."
  expect place_of(tab, "pink").starts_with("due") and place_of(tab, "violet").starts_with("due")
  stopped = places(tab)
  wait(4s)
  expect places(tab) == stopped
  tab.click("Play on")
  wait(3s)
  expect places(tab) == stopped and prompt(tab).starts_with("It’s your beat.")
}

test "the lobby's show has its finish before it goes round again" {
  set_time_limit(120s)
  tab = open_page("/")

  // Its last drop comes after 15.1 seconds, with orange and green due in the two right hands.
  wait(15s)
  expect stage_color(tab, 259.0, -128.0) != green
  wait(2200ms)
  expect stage_color(tab, -121.0, -128.0) == orange and stage_color(tab, 259.0, -128.0) == green
  expect becomes_true(1s, () => stage_color(tab, -121.0, -128.0) == "#ff7ac3")
}
