import test_tabs { css }
import ../page_helpers { make_move, open_bout, prompt }
import ../sample_bouts { both_in_trouble }

with test_tabs

test "a wait that ends the bout is said to win it" {
  tab = open_bout(both_in_trouble)
  tab.hover("Wait a beat")
  expect prompt(tab) == "Wait a beat. That wins the bout!"
  make_move(tab, "Wait a beat")
  expect prompt(tab).starts_with("Gold wins!")
}

test "a hint that ends the bout is said to win it" {
  tab = open_bout(both_in_trouble)
  tab.click("Hint")
  expect prompt(tab) == "Hint: Steal pink with Gold’s left hand. That wins the bout!"
}

test "a steal that spares the rival their third drop keeps its warning" {
  tab = open_bout(both_in_trouble)
  tab.click("Steal orange")
  tab.hover("Steal orange with Gold’s left hand")
  expect prompt(tab) == "Steal orange with Gold’s left hand. Careful: you’d drop on your next beat."
  expect tab.count(css("#slot-0sl.drops_self")) == 1
}

test "a throw that ends the bout is said to win it, and its slot isn't marked as risky" {
  tab = open_bout("friend-111-13l-33l-5sr-28l-06l-46r-55l-17r-37l-w-4sr-25l-43l-59l")
  tab.click("Throw orange")
  tab.hover("Throw a 2 to Gold’s right hand")
  expect prompt(tab) == "Throw a 2 to Gold’s right hand. That wins the bout!"
  expect tab.count(css(".slot.drops_self, .slot.crowds_self")) == 0
  make_move(tab, "Throw a 2 to Gold’s right hand")
  expect prompt(tab) == "Gold wins! 1 drop to 3, in 15 beats."
}

test "Teal is told of a winning move too" {
  tab = open_bout("friend-997-14l-37r-02l-48r-55l-23r-03l")
  tab.hover("Wait a beat")
  expect prompt(tab) == "Wait a beat. That wins the bout!"
  make_move(tab, "Wait a beat")
  expect prompt(tab).starts_with("Teal wins!")
}

test "a pass onto other landings says how many clubs that makes" {
  (code, slot, number) = each(
    ("friend-8-07r", "Throw a 3 to Gold’s left hand", "two"),
    ("friend-132-17l-36l", "Throw a 5 to Teal’s left hand", "three"),
    ("friend-7-09r-28r-14l-36r", "Throw a 5 to Teal’s right hand", "four"),
    ("friend-379-17r-33r-09l-48l-52l-26l-35l-14l", "Throw a 3 to Teal’s left hand", "six"),
  )
  tab = open_bout(code)
  tab.hover(slot)
  expect prompt(tab) == "{slot}. That makes {number} due in one hand!"
}

test "a warning that the thrower would drop comes before a count of three" {
  tab = open_bout("friend-190-09l-32l-17l-25l-52l-43l")
  tab.hover("Throw a 3 to Teal’s left hand")
  expect prompt(tab) == "Throw a 3 to Teal’s left hand. Careful: you’d drop on your next beat."
}

test "a club's button has that club's color" {
  tab = open_bout("friend-7")
  style = tab.attribute(css("[aria-pressed=true] .swatch"), "style") else ""
  expect style.contains("rgb(255, 143, 63)")
}
