import random
import test_tabs { BrowserTab, css, wait }
import ../codes { code_of }
import ../page_helpers {
  click_in_entry, entry_parts, make_move, open_bout, open_review, picked_club, prompt, saved_game,
}
import ../sample_bouts { double_drop, four_entries, one_slip_each, shared_slip, won_against_pip }

with test_tabs

const other_save = "friend-7-05l"

fn start_try(code: Str, position: Int) -> BrowserTab {
  tab = open_review(code)
  tab.store(:local, "bout", "\"{other_save}\"")
  click_in_entry(tab, position, "Try again")
  tab
}

// Picks a club and a slot, and waits for the computer's reply to play out. The pointer moves off
// the board, where it would take over the line.
fn play(tab: BrowserTab, club: Str, slot: Str) {
  tab.click(club)
  tab.click(slot)
  tab.hover(css("h1"))
  wait(4s)
}

fn goal(tab: BrowserTab) -> Text { tab.texts(css("#goal strong")).join("") }

fn save_beat_9(tab: BrowserTab) {
  play(tab, "Throw pink", "Throw a 7 to Marlo’s left hand")
  play(tab, "Throw violet", "Throw a 5 to Marlo’s left hand")
  tab.click("Wait a beat")
  wait(4s)
}

test "Try again is offered for a person's slips, and not for the computer's" {
  tab = open_review(one_slip_each)
  expect entry_parts(tab, ".row") == ["Show me", "Show me Try again", "Show me"]
  expect entry_parts(open_review(shared_slip), ".row") == ["Show me Try again", "Show me Try again"]
  expect entry_parts(open_review(won_against_pip), ".row") == ["Show me", "Show me"]
}

test "a try that meets its goal stops, and nothing is saved until a move after Play on" {
  tab = start_try(one_slip_each, 2)
  expect goal(tab) == "Your goal: get through beat 9 without a drop."
  expect tab.has_text(css("#goal"), "It’s beat 3.")
  expect tab.is_focused(css("#goal")) and tab.is_disabled("Take back")
  tab.press("h")
  expect prompt(tab).starts_with("Hint: Throw a 7 to Marlo’s left hand.")
  expect picked_club(tab) == ["Throw pink"]

  save_beat_9(tab)
  expect prompt(tab) == "Goal met! The try stopped on beat 9."
  expect tab.count(css(".slot, .halo")) == 0 and tab.is_disabled("Hint") and goal(tab) != ""
  expect code_of(saved_game(tab)) == other_save and tab.address() == "/?bout={one_slip_each}"

  tab.click("Play on")
  wait(3s)
  expect code_of(saved_game(tab)) == other_save and goal(tab) == ""
  play(tab, "Throw white", "Throw a 6 to your left hand")
  expect code_of(saved_game(tab)).starts_with("marlo-3308-03l-34l-17l-25r-55l-43l-w-1sr-46l")
  expect tab.address() == "/"
}

test "a try that misses its goal can be taken back to its slip, and left for the review" {
  tab = start_try(one_slip_each, 2)
  play(tab, "Throw pink", "Throw a 4 to your left hand")
  expect not prompt(tab).contains("Nothing saves")
  tab.click("Hint")
  expect prompt(tab).starts_with("Nothing saves any more. Hint: ")
  play(tab, "Steal pink", "Steal pink with your right hand")
  expect prompt(tab).starts_with("It’s your beat.")
  play(tab, "Throw violet", "Throw a 6 to your left hand")
  expect prompt(tab) == "Goal missed. The try stopped on beat 9."
  expect tab.texts(css(".choices button")) == ["Try again", "Play on"]

  for last_move in [
    "Marlo passed white at height 3.",
    "Marlo passed blue at height 5.",
    "Marlo threw green as a self at height 4.",
    "Marlo threw green as a self at height 4.",
  ] {
    tab.press("u")
    expect tab.texts(css(".commentary")) == [last_move]
  }

  expect tab.is_disabled("Take back")
  tab.click("Back to the review")
  expect entry_parts(tab, "h3").size == 3
  tab.press("escape")
  expect tab.value("Beat") == "3" and tab.is_focused("Review")
  tab.click("Copy link")
  expect (tab.copied() else "").ends_with("/?bout={one_slip_each}")
  expect code_of(saved_game(tab)) == other_save
}

test "a try may meet its goal with a drop, and Try again starts it afresh" {
  tab = start_try(double_drop, 1)
  play(tab, "Throw pink", "Throw a 5 to Marlo’s left hand")
  play(tab, "Throw violet", "Throw an 8 to your left hand")
  play(tab, "Steal orange", "Steal orange with your left hand")
  play(tab, "Throw orange", "Throw a 6 to your left hand")
  expect tab.texts(css(".commentary")) == ["Marlo waited. You dropped blue!"]
  expect prompt(tab) == "Goal met! The try stopped on beat 11."
  tab.click("Try again")
  expect tab.texts(css(".commentary")) == ["Marlo passed green at height 9."]
  expect tab.is_disabled("Take back") and tab.is_focused(css("#goal"))
}

test "a friend's try is played by hand, and if it ends the bout there's no replay or Play on" {
  tab = start_try(shared_slip, 2)
  expect goal(tab) == "Teal’s goal: get through beat 10 with at most two drops in all."
  expect prompt(tab).starts_with("It’s Teal’s beat.")
  play(tab, "Throw blue", "Throw a 2 to Teal’s left hand")
  expect prompt(tab).starts_with("It’s Gold’s beat.")
  play(tab, "Throw orange", "Throw a 7 to Teal’s right hand")
  play(tab, "Throw blue", "Throw a 4 to Teal’s right hand")
  play(tab, "Throw violet", "Throw a 5 to Teal’s right hand")
  play(tab, "Throw green", "Throw a 7 to Gold’s left hand")
  make_move(tab, "Wait a beat")
  play(tab, "Throw blue", "Throw a 9 to Gold’s left hand")
  tab.click("Wait a beat")
  wait(6s)
  expect prompt(tab) == "Goal missed. The try stopped on beat 10."
  expect tab.texts(css(".choices button")) == ["Try again"] and tab.count(css(".banner")) == 1
  tab.hover(css("h1"))
  tab.press("u")
  expect prompt(tab).starts_with("It’s Gold’s beat.")
}

test "leaving while the computer thinks, or reloading, ends a try and changes nothing" {
  tab = start_try(one_slip_each, 2)
  tab.click("Throw a 7 to Marlo’s left hand")
  wait(1200ms)
  expect prompt(tab) == "It’s Marlo’s beat."
  if each(true, false) {
    tab.click("Back to the review")
    tab.click("Close")
  } else {
    tab.reload()
  }

  wait(2s)
  expect goal(tab) == "" and tab.count(css(".notation li")) == 15
  expect code_of(saved_game(tab)) == other_save and tab.address() == "/?bout={one_slip_each}"
}

type Step = hint | first_slot | take_back | try_again | show_me

// An empty save and the bout's own are the two that a duel's take-back or reply would write to.
test "whatever is done in a review and its tries, the bout, the save and the address stay put" {
  set_time_limit(120s)
  (code, saved) = each<(Str, Text?)>(
    (one_slip_each, none),
    (one_slip_each, some("\"{one_slip_each}\"")),
    (shared_slip, none),
  )
  tab = open_review(code)
  tab.store(:local, "bout", saved)
  entries = entry_parts(tab, "p")
  click_in_entry(tab, 2, "Try again")

  var rng = random.new(1), steps = Step.all.repeat(3)
  rng.shuffle(edit steps)
  for step in steps {
    match step {
      :hint => for key in ["h", "enter"] { tab.press(key) }
      :first_slot => for key in ["right", "enter"] { tab.press(key) }
      :take_back => tab.press("u")
      :try_again | :show_me => {
        tab.click("Back to the review")
        expect entry_parts(tab, "p") == entries
        if step == :show_me {
          click_in_entry(tab, 2, "Show me")
          tab.click("Review")
        }

        click_in_entry(tab, 2, "Try again")
      }
    }

    if step is :hint | :first_slot { wait(3s) }
    expect tab.stored(:local, "bout") == saved and tab.address() == "/?bout={code}"
  }

  tab.click("Back to the review")
  tab.click("Close")
  tab.click("Copy link")
  expect (tab.copied() else "").ends_with("/?bout={code}")
}

test "by the keys alone, a try that follows its hints meets its goal" {
  set_time_limit(120s)
  tab = open_bout(four_entries)
  tab.press_in("Review", "enter")

  // That's past Close, and the five buttons before the last entry's Try again.
  for _ in 0..6 { tab.press("tab") }
  tab.press("enter")
  expect goal(tab) == "Your goal: get through beat 23 with at most two drops in all."
  for _ in 0..4 {
    if prompt(tab).starts_with("Goal") { break }
    tab.press("h")
    expect prompt(tab).starts_with("Hint: ")
    tab.press("enter")
    wait(4s)
  }

  expect tab.texts(css(".prompt[role=alert] strong")) == ["Goal met!"]
}

test "after Play on, a take-back may go before the slip, and the new ending gets its own review" {
  set_time_limit(120s)
  tab = start_try(shared_slip, 1)
  play(tab, "Throw blue", "Throw a 2 to Teal’s left hand")
  play(tab, "Throw orange", "Throw a 7 to Teal’s right hand")
  tab.click("Play on")
  for _ in 0..3 { tab.click("Take back") }
  expect tab.texts(css(".commentary")) == ["Six clubs, four hands. Three drops lose."]
  expect code_of(saved_game(tab)) == other_save

  while tab.count(css(".banner")) == 0 {
    for key in ["right", "enter", "w"] { tab.press(key) }
    wait(1200ms)
  }

  tab.click("Review")
  ending = saved_game(tab)
  expect code_of(ending) != shared_slip
  expect entry_parts(tab, "p")
    == review.entries(ending).map(entry => words.slip_line(ending, entry))
}
