import test_tabs { css, open_blank_tab, wait }
import ../page_helpers { open_page, prompt, stage_color }

with test_tabs

test "each card starts a fresh bout with its own rival" {
  tab = open_page("/")
  for (card, names) in [
    ("pip", "You Pip"), ("marlo", "You Marlo"), ("vesper", "You Vesper"), ("friend", "Gold Teal"),
  ] {
    wait(1s)
    expect tab.count(css(".slot")) == 0
    tab.click(css("#{card}"))
    expect tab.texts(css(".corner h2")).join(" ") == names
    expect tab.count(css(".slot")) == 6
    tab.click("New bout")
  }
}

test "each card names its rival, and says how they play" {
  expect open_page("/").texts(css(".rival > *")).chunks(3).map(card => card.join(" / ")) == [
    "Gentle / Play Pip / Lives for the moment",
    "Crafty / Play Marlo / Sees three beats ahead",
    "Merciless / Play Vesper / Sees five beats ahead",
    "Two players / Play a friend / Take turns on this screen",
  ]
}

test "the lobby's show goes round again, and never turns into a bout or a replay" {
  tab = open_page("/")
  wait(20s)
  expect tab.count(css(".rival")) == 4 and tab.count(css(".banner")) == 0
}

test "with reduced motion, the show stands still, and a duel still plays" {
  set_time_limit(120s)
  is_reduced = each(true, false)
  tab = open_blank_tab()
  tab.set_reduced_motion(is_reduced)
  tab.set_frame_rate(5)
  tab.visit("/")

  // Your right hand starts with pink.
  var is_still = true
  for _ in 0..10 {
    wait(400ms)
    if stage_color(tab, -121.0, -128.0) != "#ff7ac3" { is_still = false }
  }

  expect is_still == is_reduced
  tab.click(css("#pip"))
  for key in ["right", "enter"] { tab.press(key) }
  wait(4s)
  expect tab.texts(css(".commentary"))[0].starts_with("Pip ")
  expect prompt(tab).starts_with("It’s your beat.")
}
