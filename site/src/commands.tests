import test_tabs { css, wait }
import ./codes { code_of }
import ./page_helpers { make_move, open_bout, picked_club, prompt, saved_game }
import ./sample_bouts {
  a_wait_from_winning, against, nothing_in_hand, shared_slip, won_against_pip,
}

with test_tabs

test "the arrow keys pick a club and a slot, and Enter throws" {
  tab = open_bout("friend-7")
  for key in ["down", "right", "right", "right", "right", "left"] { tab.press(key) }
  expect prompt(tab) == "Throw a 5 to Teal’s left hand."
  tab.press("enter")
  wait(1200ms)
  expect tab.texts(css(".commentary")) == ["Gold passed pink at height 5."]

  // A juggler with a club in hand can't wait.
  tab.press("w")
  wait(1200ms)
  expect prompt(tab).starts_with("It’s Teal’s beat.")
}

test "a person who follows the hints beats Pip" {
  set_time_limit(120s)
  tab = open_bout("pip-7")
  while tab.count(css(".banner")) == 0 {
    tab.click("Hint")
    expect prompt(tab).starts_with("Hint: ") and tab.count(css(".hinted")) == 1
    tab.press("enter")
    wait(3s)
  }

  expect prompt(tab).starts_with("You win!")
}

test "taking back a move while it's still in the air leaves the computer nothing to answer" {
  tab = open_bout("pip-7")
  expect tab.is_disabled("Take back")
  tab.click("Throw pink")
  tab.click("Throw a 9 to Pip’s left hand")
  expect tab.is_disabled("Hint")
  wait(400ms)
  tab.click("Take back")
  wait(3s)
  expect tab.texts(css(".commentary")) == ["Six clubs, four hands. Three drops lose."]
  expect tab.count(css(".slot")) == 6
}

test "taking back from a replay reopens the bout at its last move" {
  tab = open_bout(won_against_pip)
  tab.type("Beat", "2")
  tab.click("Take back")
  expect tab.count(css(".away .dropped")) == 2
  expect tab.stored(:local, "bout") == "\"{against(:pip, a_wait_from_winning)}\""
  make_move(tab, "Wait a beat")
  expect prompt(tab).starts_with("You win!")
}

test "the arrow keys go on from their slot after Down, when there's just one club to pick" {
  tab = open_bout("friend-7-09l-37l")
  for key in ["right", "down", "right"] { tab.press(key) }
  expect prompt(tab) == "Throw a 2 to Gold’s right hand."
}

test "the keyboard's slot keeps its warning after the pointer has crossed the board" {
  tab = open_bout("friend-7")
  for key in ["right", "right"] { tab.press(key) }
  tab.hover("Throw a 9 to Teal’s left hand")
  tab.hover(css("h1"))
  expect prompt(tab) == "Throw a 2 to Gold’s right hand. Careful: you’d drop on your next beat."
}

test "a hint is shown although the pointer rests where one of its club's slots appears" {
  tab = open_bout("friend-7")
  tab.hover("Throw a 9 to Teal’s left hand")
  tab.press("h")
  wait(1s)
  expect prompt(tab) == "Hint: Throw a 5 to Teal’s left hand."
}

test "a move that's taken back in the air is no longer named" {
  tab = open_bout("pip-7")
  for key in ["right", "enter", "u"] { tab.press(key) }
  expect prompt(tab) == "It’s your beat. Pick a numbered slot for orange to land in."
}

test "holding U takes back one move, and the next press takes back another" {
  tab = open_bout("friend-7-02l-35r-14r-27r-05r-49r")
  tab.click("Throw green")
  make_move(tab, "Throw a 6 to Gold’s left hand")
  tab.key_down("u")
  for _ in 0..15 { tab.key_repeat("u") }
  expect tab.stored(:local, "bout") == "\"friend-7-02l-35r-14r-27r-05r-49r\""
  tab.key_up("u")
  tab.press("u")
  expect tab.stored(:local, "bout") == "\"friend-7-02l-35r-14r-27r-05r\""
}

test "a held arrow key goes on from slot to slot" {
  tab = open_bout("friend-7")
  tab.key_down("right")
  for _ in 0..2 { tab.key_repeat("right") }
  expect prompt(tab) == "Throw a 5 to Teal’s left hand."
}

test "wherever the keyboard is, a held key takes back just as much as a short press" {
  set_time_limit(120s)
  key = each("u", "enter", "space")
  (duel, replay) = (a_wait_from_winning, shared_slip)
  tab = open_bout(duel)
  for (code, control) in [
    (duel, "Take back"),
    (duel, "Hint"),
    (duel, "Wait a beat"),
    (replay, "Take back"),
  ] {
    tab.store(:local, "bout", "\"{code}\"")
    tab.visit("/?bout={code}")
    earlier = saved_game(tab).moves.size
    tab.focus(control)
    tab.key_down(key)
    for _ in 0..3 { tab.key_repeat(key) }
    tab.key_up(key)

    takes_back = if key == "u" { code == duel } else { control == "Take back" }
    expect max(earlier - saved_game(tab).moves.size, 0) == (if takes_back { 1 } else { 0 })
  }
}

test "on a slot, Enter and Space play the one that's pointed at" {
  tab = open_bout("friend-7")
  for key in ["right", "right"] { tab.press(key) }
  tab.hover("Throw a 5 to Teal’s left hand")
  expect prompt(tab) == "Throw a 5 to Teal’s left hand."
  tab.press(each("enter", "space"))
  expect code_of(saved_game(tab)) == "friend-7-05l"
}

test "Enter plays the keyboard's slot again once the pointer has left" {
  tab = open_bout("friend-7")
  for key in ["right", "right"] { tab.press(key) }
  tab.hover("Throw a 5 to Teal’s left hand")
  tab.hover(css("h1"))
  expect prompt(tab) == "Throw a 2 to Gold’s right hand. Careful: you’d drop on your next beat."
  tab.press("enter")
  expect code_of(saved_game(tab)) == "friend-7-02r"
}

test "after a hint, Enter throws the hint's club to the slot that's pointed at" {
  tab = open_bout("friend-7")
  tab.press("h")
  expect prompt(tab) == "Hint: Throw a 5 to Teal’s left hand."
  expect picked_club(tab) == ["Throw pink"]
  tab.hover("Throw a 9 to Teal’s right hand")
  tab.press("enter")
  expect code_of(saved_game(tab)) == "friend-7-19r"
}

test "on a club's button, Enter picks that club although a slot is pointed at" {
  tab = open_bout("friend-7")
  tab.hover("Throw a 5 to Teal’s left hand")
  tab.press_in("Throw pink", "enter")
  expect picked_club(tab) == ["Throw pink"]
  expect tab.stored(:local, "bout") is none
}

test "a click plays its own slot although the line names the keyboard's" {
  tab = open_bout("friend-7")
  tab.hover("Throw a 5 to Teal’s left hand")
  tab.press("right")
  expect prompt(tab) == "Throw a 5 to Teal’s right hand."
  tab.pointer_down()
  tab.pointer_up()
  expect code_of(saved_game(tab)) == "friend-7-05l"
}

test "Up and Down go round the clubs" {
  tab = open_bout("friend-7-19l-28l")
  expect picked_club(tab) == ["Throw orange"]
  tab.press("up")
  expect picked_club(tab) == ["Steal violet"]
  tab.press("down")
  expect picked_club(tab) == ["Throw orange"]
}

test "Left and Right go round the slots" {
  tab = open_bout("friend-7")
  for (key, line) in [
    ("left", "Throw a 2 to Gold’s left hand."),
    ("left", "Throw a 9 to Teal’s right hand."),
    ("right", "Throw a 2 to Gold’s left hand."),
  ] {
    tab.press(key)
    expect prompt(tab) == line
  }
}

test "with nothing in hand, no club is picked, and W waits" {
  tab = open_bout(nothing_in_hand)
  expect prompt(tab) == "It’s Gold’s beat. There’s nothing in hand to throw."
  expect tab.texts(css(".choices button")) == ["Wait a beat", "Steal orange"]
  expect picked_club(tab) == [] and tab.count(css(".slot")) == 0
  tab.press("w")
  wait(1200ms)
  expect tab.texts(css(".banner")) == ["Gold wins! 0 drops to 3, in 5 beats."]
}
