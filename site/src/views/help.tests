import test_tabs { role }
import ../clubs
import ../page_helpers { open_bout }
import ../words

with test_tabs

test "the rules say which club is caught, and give the kick-up's order as the clubs have it" {
  tab = open_bout("pip-7")
  tab.click("Rules")
  expect tab.has_text(role(:dialog), "An empty hand catches the one that was thrown first.")
  expect tab.has_text(role(:dialog), "in the order {clubs.all.map(words.color).join(", ")}.")
}

test "the rules describe the review and trying again" {
  tab = open_bout("pip-7")
  tab.click("Rules")
  for term in ["Its goal is", "A move saves if", "The slip is", "Show me", "Try again", "Play on"] {
    expect tab.has_text(role(:dialog), term)
  }
}

test "the rules say that a club that falls in the finish doesn't count" {
  tab = open_bout("pip-7")
  tab.click("Rules")
  expect tab.has_text(role(:dialog), "falls to the floor, but doesn’t count as a drop.")
}
