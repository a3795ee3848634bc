import random
import test_tabs { css, wait }
import ./codes { code_of }
import ./commentary
import ./game { Rival }
import ./page_helpers { make_move, open_bout, open_page, prompt, saved_game }
import ./sample_bouts { against, shared_slip, won_against_pip }

with test_tabs

test "a bout that's reloaded while the computer is to move carries on from there" {
  tab = open_bout("marlo-7")
  tab.click("Throw a 9 to Marlo’s left hand")
  tab.reload()
  tab.click("Continue with Marlo, on beat 2")
  expect tab.texts(css(".commentary")) == ["You passed orange at height 9."]
  wait(2s)
  expect prompt(tab).starts_with("It’s your beat.")
}

test "each rival makes the one steal that avoids a drop, and the one move that wins" {
  rival = each("pip", "marlo", "vesper")
  (moves, only_move) =
    each(("907-15r-25l-08r-37l-1sr-42l-54r-44r-13r", "4sl"), ("698-14l-35l-4sr-28r-47l", "w"))
  tab = open_bout("{rival}-{moves}")
  wait(2s)
  expect tab.stored(:local, "bout") == "\"{rival}-{moves}-{only_move}\""
}

test "a person can't move for the computer while it thinks" {
  tab = open_bout("pip-698-14l-35l-4sr-28r-47l")
  expect prompt(tab) == "It’s Pip’s beat."
  expect tab.is_disabled("Hint") and tab.count(css(".choices button, .slot")) == 0
}

test "a person can't move for the computer while their own move plays out" {
  tab = open_bout("pip-698-14l-35l-4sr-28r")
  tab.click("Throw white")
  tab.click("Throw a 7 to Pip’s left hand")

  // Pip has nothing in hand, so a wait would be legal.
  tab.press("w")
  expect tab.stored(:local, "bout") == "\"pip-698-14l-35l-4sr-28r-47l\""
}

test "leaving for the lobby stops the computer, and a new bout replaces the old only once it's begun" {
  tab = open_bout("marlo-7")
  tab.click("Throw a 9 to Marlo’s left hand")
  tab.click("New bout")
  wait(3s)
  tab.click(css("#pip"))
  tab.click("New bout")
  expect tab.is_visible("Continue with Marlo, on beat 2")
}

test "two tabs keep to their own bouts, and the latest move is the one that's saved" {
  (first, second) = (open_bout("friend-7"), open_bout("friend-8-07r"))
  make_move(first, "Throw a 9 to Teal’s left hand")
  make_move(second, "Throw a 3 to Gold’s left hand")
  expect first.texts(css(".commentary")) == ["Gold passed orange at height 9."]
  first.reload()
  expect first.is_visible("Continue with a friend, on beat 3")
}

test "a finished bout's link has all its moves" {
  tab = open_bout(won_against_pip)
  tab.click("Copy link")
  expect (tab.copied() else "").ends_with("/?bout={won_against_pip}")
}

test "a damaged link or a damaged save leads to the lobby" {
  tab = open_bout("pip-7-w")
  expect tab.is_visible("That link doesn’t lead to a bout.") and tab.count(css(".rival")) == 4
  tab.store(:local, "bout", "\"pip-7-09l\"")
  expect tab.count(css(".lobby .primary")) == 1
  tab.store(:local, "bout", "\"pip-7-w\"")
  expect tab.count(css(".lobby .primary")) == 0
}

test "looking at someone else's bout doesn't replace the one that you moved in" {
  tab = open_bout("friend-7")
  make_move(tab, "Throw a 9 to Teal’s left hand")
  if each(true, false) {
    tab.visit("/?bout={won_against_pip}")
    tab.click("Take back")
  } else {
    tab.visit("/?bout=pip-7-19l")
  }

  wait(2s)
  expect prompt(tab).starts_with("It’s your beat.")
  expect tab.stored(:local, "bout") == "\"friend-7-09l\""
}

test "the computer's late reply in one tab doesn't replace the bout that you moved in since" {
  first = open_bout("marlo-7")
  first.click("Throw a 9 to Marlo’s left hand")
  first.hide()
  make_move(open_bout("friend-7"), "Throw a 9 to Teal’s left hand")
  first.show()
  wait(3s)
  expect prompt(first).starts_with("It’s your beat.")
  expect first.stored(:local, "bout") == "\"friend-7-09l\""
}

type Step = move | take_back | hide | open_replay | open_unanswered

// Each bout here has a rival or a seed of its own.
fn identity(code: Str) -> Text { code.split('-').list()[..2].join("-") }

test "the save follows the last bout that you moved in, and no other" {
  set_time_limit(120s)
  var rng = random.new(each(1, 2))
  var links: List<Text> = ["marlo-7", "friend-7"]
  tabs = [open_bout(links[0]), open_bout(links[1])]
  tabs[0].click("Throw a 9 to Marlo’s left hand")
  var last_moved_in = "marlo-7", its_tab: Int? = 0

  for _ in 0..30 {
    (at, step) = (rng.below(2), Step.all[rng.below(Step.all.size)])
    (tab, rival) = (tabs[at], [Rival.vesper, Rival.pip][at])
    if step != :hide {
      tab.show()
      wait(3s)
      saved = saved_game(tab)
      expect identity(code_of(saved)) == identity(last_moved_in)
      if its_tab == at {
        expect tab.texts(css(".commentary")) == [commentary.report(saved, saved.bouts.size)]
      }
    }

    match step {
      :hide => tab.hide()
      :take_back => if tab.is_enabled("Take back") { tab.click("Take back") }
      :move => if tab.is_enabled("Hint") {
        tab.click("Hint")
        tab.press("enter")
        (last_moved_in, its_tab) = (links[at], at)
      }
      :open_replay | :open_unanswered => {
        links[at] = if step == :open_replay {
          against(rival, shared_slip)
        } else {
          "{rival.name}-7-19l"
        }

        tab.visit("/?bout={links[at]}")
        if its_tab == at { its_tab = none }
      }
    }
  }
}

test "after leaving a linked bout, a reload shows the lobby and the save is untouched" {
  tab = open_bout("friend-7")
  tab.click("Throw a 5 to Teal’s left hand")
  tab.visit("/?bout={won_against_pip}")
  tab.click(each("Rematch", "New bout"))
  tab.reload()
  expect tab.count(css(".rival")) == 4 and tab.is_visible("Continue with a friend, on beat 2")
  expect tab.stored(:local, "bout") == "\"friend-7-05l\""
}

test "whichever button is pressed, the address has a link just while its bout is on show" {
  set_time_limit(120s)
  code = each("friend-7-19l-28l", won_against_pip)
  tab = open_bout(code)
  link = tab.address()
  buttons = tab.texts(css("header button, .desk button:not(.icon)"))
  expect buttons.has("New bout") and buttons.has("Rematch") == (code == won_against_pip)
  for button in buttons {
    tab.store(:local, "bout", "\"friend-7-05l\"")
    tab.visit(link)
    if tab.is_disabled(button) { continue }
    tab.click(button)

    // Only a new bout has nothing to take back, since both links have several moves.
    has_left = tab.count(css(".lobby")) == 1
      or tab.count(css("header [aria-label='Take back']:disabled")) == 1
    expect tab.address() == (if has_left { "/" } else { link })
    expect tab.stored(:local, "bout") == "\"friend-7-05l\""
  }
}

test "the computer's reply in a linked bout is saved only if there's no other to lose" {
  (before, after, address) = each<(Text?, Str, Str)>(
    (none, "\"pip-7-19l-37l\"", "/"),
    (some("\"friend-7-05l\""), "\"friend-7-05l\"", "/?bout=pip-7-19l"),
  )
  tab = open_page("/")
  tab.store(:local, "bout", before)
  tab.visit("/?bout=pip-7-19l")
  wait(2s)
  expect tab.texts(css(".commentary")) == ["Pip passed green at height 7."]
  expect tab.stored(:local, "bout") == after and tab.address() == address
}
