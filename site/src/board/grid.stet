// Where things go on the timeline, as shares of its width and height. The canvas and the buttons
// that lie over it both use this, so they line up at any size.
import ../clubs { Club, Places }
import ../hands { Hand, Side }
import ../point { Point }

// One column has the names, one is for now, and nine are for the coming beats.
pub const column_width = 1.0 / 11.0
pub const lane_height = 0.21
pub const ruler_height = 0.115
const gap_between_sides = 0.03
const halo_width = 0.065

pub fn column_x(beats_ahead: F64) -> F64 { (beats_ahead + 1.5) * column_width }

pub fn cell(hand: Hand, beats_ahead: F64) -> Point {
  top = ruler_height
    + (if hand.side == :home { 2.0 * lane_height + gap_between_sides } else { 0.0 })
  Point(column_x(beats_ahead), top + lane_height * (F64(Int(hand.arm)) + 0.5))
}

pub fn between_hands(side: Side) -> Point {
  cell(Hand { side, arm: :left }, 0.0).toward(cell(Hand { side, arm: :right }, 0.0), 0.5)
}

// Clubs that are due in one cell stand side by side in it. A club on the floor isn't on the board.
pub fn token(places: Places, club: Club, beat: Int) -> Point? {
  match places[club] {
    :held(hand) => cell(hand, 0.0)
    :floor(_) => none
    :flying(flight) => {
      sharing = clubs.due_in(places, flight.to, flight.lands_on())
      shift = (F64(sharing.count(other => other < club)) + 0.5) / F64(sharing.size) - 0.5
      cell(flight.to, F64(flight.lands_on() - beat)) + Point(0.6 * shift * column_width, 0.0)
    }
  }
}

// The center and the width of a club's halo, which is the dotted outline by which it's picked. It
// stops halfway to any other club in its cell, so that no halo covers another.
pub fn halo(places: Places, club: Club, beat: Int) -> (Point, F64)? {
  own = try token(places, club, beat)
  var left = own.x - halo_width / 2.0, right = own.x + halo_width / 2.0
  for other in clubs.all.filter_map(other => token(places, other, beat)) {
    halfway = (own.x + other.x) / 2.0
    if other.y == own.y and other.x < own.x { left = max(left, halfway) }
    if other.y == own.y and other.x > own.x { right = min(right, halfway) }
  }

  (Point((left + right) / 2.0, own.y), right - left)
}
