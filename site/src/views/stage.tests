import test_tabs { BoundingBox, BrowserTab, css, wait }
import ../boxes { box_in_ring, is_inside }
import ../clubs
import ../collecting
import ../game { move_code }
import ../helpers { linked }
import ../page_helpers { click_in_entry, make_move, open_bout, stage_color }
import ../point { Point }
import ../review
import ../sample_bouts {
  one_in_the_air, shared_slip, two_land_together, won_against_pip, won_by_vesper, won_in_a_lunge,
}
import ../stage/motion { Instant }
import ../words

with test_tabs

test "a 9 stays below the top of the picture, whichever juggler threw it" {
  set_time_limit(120s)

  // In each of these, a 9 comes to the top of its arc during the next move.
  tab = open_bout(each("friend-1-03l-29l-19l-02l-0sr", "friend-1-19l-37l-5sr-42r"))
  center = tab.bounding_box(css("#stage")).width / 2.0
  tab.set_frame_rate(10)
  tab.click("Hint")
  tab.press("enter")
  for _ in 0..7 {
    wait(100ms)
    for across in -80..=80 by 4 {
      // The roof is much darker than any part of a club.
      color = tab.color_at(css("#stage"), center + F64(across), 0.0)
      expect color.r + color.g + color.b < 400
    }
  }
}

test "a drop or a steal is shouted over the juggler who made it" {
  (code, x, color) =
    each(("friend-7-19l-28l-04r", 190.0, "#ff5d5d"), ("friend-7-19l-28l-4sr", -25.0, "#ffc247"))
  expect stage_color(open_bout(code), x, -260.0) == color
}

// The burst is 136 by 64 in the ring's own coordinates, above a loser who stands at `loser_x`.
fn expect_banner_clear_of_burst(tab: BrowserTab, loser_x: F64) {
  (stage, banner) = (tab.bounding_box(css("#stage")), tab.bounding_box(css(".banner")))
  burst = box_in_ring(stage, Point(loser_x, -242.0), 136.0, 64.0)
  expect stage_color(tab, loser_x + 12.0, -225.0) == "#ff5d5d"
  expect not banner.overlaps(burst)
  expect is_inside(banner, tab.bounding_box(css(".arena"))) and is_inside(burst, stage)
  expect not tab.overflows_horizontally(css(".banner"))
}

test "on a phone, the winner's banner and the last DROP! are both whole" {
  tab = open_bout(won_against_pip)
  expect tab.texts(css(".banner strong")) == ["You win!"]
  (width, height) = each((667, 375), (844, 390), (390, 800))
  tab.resize(width, height)
  wait(200ms)
  expect_banner_clear_of_burst(tab, 190.0)
}

test "at any size, whoever wins, the banner is whole and clear of DROP!" {
  set_time_limit(120s)

  // These have the longest name that each side's banner can show.
  (code, loser_x) = each((shared_slip, 190.0), (two_land_together, -190.0))
  tab = open_bout(code)
  for width in [320, 390, 568, 667, 844, 900, 1100, 1400] {
    for height in [320, 375, 544, 550, 800, 1100] {
      tab.resize(width, height)
      expect_banner_clear_of_burst(tab, loser_x)
    }
  }
}

test "the banner hides no club, from the last drop until they're all down" {
  set_time_limit(120s)
  (code, result, sizes) = each(
    (
      one_in_the_air,
      "You win! 0 drops to 3, in 11 beats.",
      [(1280, 720), (1366, 650), (390, 800), (844, 390)].list(),
    ),
    (won_by_vesper, "Vesper wins! 0 drops to 3, in 16 beats.", [(1280, 800)].list()),
  )
  (game, tab) = (linked(code), open_bout(code))
  tab.type("Beat", "1")
  tab.type("Beat", "{game.bouts.size}")
  for (width, height) in sizes {
    tab.resize(width, height)
    expect tab.texts(css(".banner[role=alert]")) == [result]
    (stage, banner) = (tab.bounding_box(css("#stage")), tab.bounding_box(css(".banner")))
    for step in 10 * game.bouts.size..=10 * collecting.last_beat(game) {
      for club in clubs.all {
        pose = Instant(game, F64(step) / 10.0).pose(club)
        (across, down) =
          (20.0 + 44.0 * pose.angle.sin().abs(), 20.0 + 44.0 * pose.angle.cos().abs())
        expect not banner.overlaps(box_in_ring(stage, pose.center, across, down))
      }
    }
  }
}

test "the banner hides no part of a winner who's left in a lunge, or of STOLEN!" {
  (game, tab) = (linked(won_in_a_lunge), open_bout(won_in_a_lunge))
  (width, height) = each((1280, 800), (390, 800))
  tab.resize(width, height)
  expect tab.texts(css(".banner strong")) == ["Teal wins!"]
  (stage, banner) = (tab.bounding_box(css("#stage")), tab.bounding_box(css(".banner")))
  x = Instant(game, F64(game.bouts.size)).body_x(:away)
  expect not banner.overlaps(box_in_ring(stage, Point(x, -137.0), 160.0, 274.0))
  expect_banner_clear_of_burst(tab, -190.0)
}

// Whatever happens in a bout is drawn on the two canvases, so this holds for every finish.
test "in a duel, a replay or a try, at any size, the banner covers no picture, words or control" {
  set_time_limit(120s)
  ending = each("duel", "replay", "try")
  tab = open_bout(if ending == "try" { shared_slip } else { won_by_vesper })
  if ending == "replay" {
    for beat in ["1", "17"] { tab.type("Beat", beat) }
  }

  if ending == "try" {
    tab.click("Review")
    click_in_entry(tab, 2, "Try again")
    game = linked(shared_slip)
    for move in game.moves[review.entries(game)[1].beat_to_show() - 1..] {
      if move.club() is some(club) { tab.click("Throw {words.color(club)}") }
      make_move(tab, css("#slot-{move_code(move)}"))
    }
  }

  for width in [320, 568, 844, 900, 1400] {
    for height in [304, 544, 550, 1100] {
      tab.resize(width, height)
      banner = tab.bounding_box(css(".banner"))
      others = tab.bounding_boxes(css("canvas, .corner, .commentary, .desk, header"))
      expect not others.any(other => other.overlaps(banner))
      expect tab.bounding_boxes(css(".banner strong")).all(winner => is_inside(winner, banner))
      expect not tab.overflows_horizontally(css(".banner"))
    }
  }
}

test "a replay's ring and board stay put when the banner comes" {
  tab = open_bout(one_in_the_air)
  (width, height) = each((1280, 720), (390, 800), (844, 390))
  tab.resize(width, height)
  tab.type("Beat", "11")
  before = tab.bounding_boxes(css("canvas"))
  tab.type("Beat", "12")
  expect tab.count(css(".banner")) == 1 and tab.bounding_boxes(css("canvas")) == before
}
