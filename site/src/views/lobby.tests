import test_tabs { css, wait }
import ../page_helpers { open_slowly }

with test_tabs

test "each card starts a fresh bout with its own rival" {
  tab = open_slowly("/")
  for (card, names) in [
    ("pip", "You Pip"), ("marlo", "You Marlo"), ("vesper", "You Vesper"), ("friend", "Gold Teal"),
  ] {
    wait(1s)
    expect tab.count(css(".target")) == 0
    tab.click(css("#{card}"))
    expect tab.texts(css(".corner h2")).join(" ") == names
    expect tab.count(css(".target")) == 6
    tab.click("New bout")
  }
}

test "the exhibition goes round again, and never turns into a bout or a replay" {
  tab = open_slowly("/")
  wait(20s)
  expect tab.count(css(".rival")) == 4 and tab.count(css(".banner")) == 0
}
