import random
import test_tabs { BrowserTab, css, wait }
import ./codes { move_code }
import ./helpers { linked }
import ./page_helpers { open_bout, picked_club, prompt, saved_game }
import ./sample_bouts { every_height_open, nothing_in_hand }
import ./words

with test_tabs

test "the page offers every legal move, and no other" {
  // The opening, a throw or a steal, a wait or a steal by either hand, and all eight heights.
  code = each("friend-7", "friend-7-19l-28l", nothing_in_hand, every_height_open)
  game = linked(code)
  legal = outlook.legal_moves(game.latest())
  tab = open_bout(code)
  expect tab.is_visible("Wait a beat") == legal.has(:wait)

  var slot_count = 0, offered = List<Move>()
  for choice in tab.texts(css(".choices [aria-pressed]")) {
    tab.click(choice)
    slot_count += tab.count(css(".slot"))
    offered += legal.filter(move => tab.count(css(".slot#slot-{move_code(move)}")) == 1)
  }

  expect offered.sorted_by(move_code) == legal.filter(move => move != :wait).sorted_by(move_code)
  expect slot_count == offered.size
}

// The name of the slot or the wait that's in this state, such as ":focus".
fn move_in_state(tab: BrowserTab, state: Str) -> Text? {
  button = css("[id^=slot-]{state}")
  if tab.count(button) == 0 { none } else { tab.name_of(button) }
}

const steps = ["point", "point", "leave", "right", "right", "left", "down", "tab", "h", "take back"]

fn take_step(tab: BrowserTab, step: Str, edit rng: random.Rng) {
  slot_count = tab.count(css(".slot"))
  match step {
    "point" if slot_count == 0 => tab.hover("Wait a beat")
    "point" => tab.hover(css(".slot:nth-of-type({1 + rng.below(slot_count)})"))
    "leave" => tab.hover(css("h1"))
    "take back" => for key in ["h", "enter", "u"] { tab.press(key) }
    else => tab.press(step)
  }

  wait(200ms)
}

test "however keys and pointer are mixed, the line names the move that was last aimed at" {
  set_time_limit(120s)
  (seed, code) = each((1, "friend-7-09l-37l"), (2, nothing_in_hand))
  tab = open_bout(code)
  var rng = random.new(seed)
  for _ in 0..80 {
    (step, earlier) = (steps[rng.below(steps.size)], prompt(tab))
    slot_count = tab.count(css(".slot"))
    take_step(tab, step, edit rng)
    (hovered, focused) = (move_in_state(tab, ":hover"), move_in_state(tab, ":focus"))
    if (if step == "point" { hovered } else { focused }) is some(name) {
      expect prompt(tab).contains("{name}.")
    } else if hovered is none {
      hinted = move_in_state(tab, ".hinted")
      expect prompt(tab).starts_with(hinted.map(name => "Hint: {name}.") else "It’s Gold’s beat.")
    }

    if step == "h" { expect prompt(tab).starts_with("Hint: ") }
    if step is "right" | "left" and slot_count > 1 { expect prompt(tab) != earlier }
  }
}

test "however keys and pointer are mixed, a key plays the move that the line names" {
  set_time_limit(120s)
  (seed, code) = each((1, "friend-7"), (2, nothing_in_hand))
  game = linked(code)
  tab = open_bout(code)
  has_wait = game.latest().allows(:wait)
  var rng = random.new(seed), played_from_elsewhere = 0
  for round in 0..20 {
    for _ in 0..2 { take_step(tab, steps[rng.below(steps.size)], edit rng) }
    if tab.count(css(".slot")) == 0 { tab.press("down") }
    if move_in_state(tab, ":focus") is none { tab.press("right") }
    if has_wait and rng.below(2) == 0 { tab.focus("Wait a beat") }
    focused = move_in_state(tab, ":focus") else panic("the keyboard should be on a move")

    // Space plays when it's let go, and the pointer may have moved since it went down.
    key = ["enter", "space", "shift+enter", "held space"][round % 4]
    if key == "held space" { tab.key_down("space") }
    if has_wait and rng.below(3) == 0 {
      tab.hover("Wait a beat")
    } else {
      take_step(tab, ["point", "point", "leave"][rng.below(3)], edit rng)
    }

    (line, picked) = (prompt(tab), picked_club(tab).join(""))
    if key == "held space" { tab.key_up("space") } else { tab.press(key) }
    [move] = saved_game(tab).moves[game.moves.size..] else panic("one move should be played")
    name = words.order(:friend, game.latest(), move)
    expect line.contains("{name}.")
    if move.club() is some(club) { expect picked.ends_with(words.color(club)) }
    if name != focused { played_from_elsewhere += 1 }
    tab.press("u")
  }

  expect played_from_elsewhere >= 4
}
