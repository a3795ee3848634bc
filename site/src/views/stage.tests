import test_tabs { BrowserTab, css, wait }
import ../boxes { box_in_ring, is_inside }
import ../codes { move_code }
import ../hands { Side }
import ../helpers { linked }
import ../page_helpers { click_in_entry, make_move, open_bout, stage_color }
import ../point { Point }
import ../review
import ../sample_bouts {
  one_in_the_air, shared_slip, two_land_together, won_against_pip, won_by_vesper, won_in_a_lunge,
}
import ../words

with test_tabs

test "a 9 stays below the top of the picture, whichever juggler threw it" {
  set_time_limit(120s)

  // In each of these, a 9 comes to the top of its arc during the next move.
  tab = open_bout(each("friend-1-03l-29l-19l-02l-0sr", "friend-1-19l-37l-5sr-42r"))
  center = tab.bounding_box(css("#stage")).width / 2.0
  tab.set_frame_rate(10)
  tab.click("Hint")
  tab.press("enter")
  for _ in 0..7 {
    wait(100ms)
    for across in -80..=80 by 4 {
      // The roof is much darker than any part of a club.
      color = tab.color_at(css("#stage"), center + F64(across), 0.0)
      expect color.r + color.g + color.b < 400
    }
  }
}

test "a drop or a steal is shouted over the juggler who made it" {
  (code, x, color) =
    each(("friend-7-19l-28l-04r", 190.0, "#ff5d5d"), ("friend-7-19l-28l-4sr", -25.0, "#ffc247"))
  expect stage_color(open_bout(code), x, -260.0) == color
}

type Ending = duel | replay | try_again

// Shows a finished bout's last drop. A try makes its second entry's slip again, and all that
// followed.
fn reach_banner(code: Str, ending: Ending) -> BrowserTab {
  (game, tab) = (linked(code), open_bout(code))
  match ending {
    :duel => {}
    :replay => for beat in [1, game.bouts.size] { tab.type("Beat", "{beat}") }
    :try_again => {
      tab.click("Review")
      click_in_entry(tab, 2, "Try again")
      for move in game.moves[review.entries(game)[1].beat_to_show() - 1..] {
        if move.club() is some(club) { tab.click("Throw {words.color(club)}") }
        make_move(tab, css("#slot-{move_code(move)}"))
      }
    }
  }

  tab
}

// Every club, juggler and shout is drawn on a canvas, so a banner that's off both hides none.
fn expect_banner_whole_and_clear(tab: BrowserTab) {
  banner = tab.bounding_box(css(".banner"))
  others = tab.bounding_boxes(css("canvas, .corner, .commentary, .desk, header"))
  expect not others.any(other => other.overlaps(banner))
  expect is_inside(banner, tab.bounding_box(css(".arena")))
  expect is_inside(tab.bounding_box(css(".banner strong")), banner)
  expect not tab.overflows_horizontally(css(".banner"))
}

// The burst is 136 by 64 in the ring's own coordinates, and is above the loser.
fn expect_last_drop_whole(tab: BrowserTab, loser: Side) {
  x = if loser == :home { -190.0 } else { 190.0 }
  stage = tab.bounding_box(css("#stage"))
  expect is_inside(box_in_ring(stage, Point(x, -242.0), 136.0, 64.0), stage)
  expect stage_color(tab, x + 12.0, -225.0) == "#ff5d5d"
}

fn sizes_of(widths: [Int], heights: [Int]) -> List<(Int, Int)> {
  widths.flat_map(width => heights.map(height => (width, height)))
}

const fine_grid =
  sizes_of([320, 390, 568, 667, 844, 900, 1100, 1400], [320, 375, 544, 550, 800, 1100])

const coarse_grid = sizes_of([320, 568, 844, 900, 1400], [304, 544, 550, 1100])

const common_sizes: List<(Int, Int)> = [
  (390, 800), (667, 375), (844, 390), (1280, 720), (1280, 800), (1366, 650),
]

test "however a bout ends, the banner covers nothing, and it and the last DROP! are whole" {
  set_time_limit(120s)

  // Gold and Vesper are the longest names that each side's banner can show.
  (code, ending, result, sizes) = each<(Str, Ending, Str, List<(Int, Int)>)>(
    (shared_slip, :duel, "Gold wins! 0 drops to 3, in 9 beats.", fine_grid),
    (two_land_together, :duel, "Vesper wins! 0 drops to 3, in 8 beats.", fine_grid),
    (shared_slip, :try_again, "Gold wins! 0 drops to 3, in 9 beats.", coarse_grid),
    (won_by_vesper, :duel, "Vesper wins! 0 drops to 3, in 16 beats.", coarse_grid),
    (
      won_by_vesper,
      :replay,
      "Vesper wins! 0 drops to 3, in 16 beats.",
      coarse_grid + [(1280, 800)],
    ),
    (won_against_pip, :duel, "You win! 0 drops to 3, in 9 beats.", common_sizes),
    (one_in_the_air, :replay, "You win! 0 drops to 3, in 11 beats.", common_sizes),
    (won_in_a_lunge, :duel, "Teal wins! 1 drop to 4, in 20 beats.", common_sizes),
  )
  loser = linked(code).latest().loser() else panic("the bout should be over")
  tab = reach_banner(code, ending)
  expect tab.texts(css(".banner strong")) == ["{result.cut('!').0}!"]
  for (width, height) in sizes {
    tab.resize(width, height)
    expect tab.texts(css(".banner[role=alert]")) == [result]
    expect_banner_whole_and_clear(tab)
    expect_last_drop_whole(tab, loser)
  }
}

test "a replay's ring and board stay put when the banner comes" {
  tab = open_bout(one_in_the_air)
  (width, height) = each((1280, 720), (390, 800), (844, 390))
  tab.resize(width, height)
  tab.type("Beat", "11")
  before = tab.bounding_boxes(css("canvas"))
  tab.type("Beat", "12")
  expect tab.count(css(".banner")) == 1 and tab.bounding_boxes(css("canvas")) == before
}
