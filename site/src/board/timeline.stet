// The board: a lane for each hand, and a column for each of the next nine beats.
import browser
import ../bout { Bout, Move }
import ../clubs { Club, Flight }
import ../colors
import ../finish
import ../game { Game }
import ../hands { Arm, Hand, Side, side_on }
import ../ink { Sheet }
import ../outlook
import ../point { Point }
import ../rack
import ../stage/motion { Instant, Pose }
import ../stage/props
import ./grid

pub fn draw(sheet: Sheet, game: Game, time: F64, pickable: [Club]) {
  instant = Instant(game, time)
  draw_cells(sheet, game, instant)
  for club in clubs.all {
    place = if instant.progress > 0.0 { instant.after[club] } else { instant.before[club] }
    if place is :flying(flight) and token_at(instant, club) is some(end) {
      ink.line(sheet.pen, arc(sheet, flight, time, end), 2.0, "{colors.of_club(club)}70")
    }
  }

  draw_margin(sheet, instant)

  // A club that can't be picked takes no clicks, so it mustn't hide one that does.
  for club in clubs.all.sorted_by(club => pickable.has(club)) {
    if token_at(instant, club) is some(center) { draw_token(sheet, club, center) }
  }
}

pub fn draw_preview(sheet: Sheet, bout: Bout, move: Move, is_solid: Bool = false) {
  (club, flight) = bout.flight_of(move) else return
  start = grid.token(bout.places, club, bout.beat) else return
  end = grid.token(bout.booked(move), club, bout.beat) else return
  path: List<Point> = if move is :steal(_, _) {
    [on(sheet, start), on(sheet, end)]
  } else {
    arc(sheet, flight, F64(bout.beat), end)
  }

  if is_solid {
    ink.line(sheet.pen, path, 3.5, colors.of_club(club))
  } else {
    ink.dotted_line(sheet.pen, path, 3.5, colors.of_club(club))
  }

  sheet.pen.global_alpha = 0.65
  draw_token(sheet, club, end)
  sheet.pen.global_alpha = 1
}

fn on(sheet: Sheet, shares: Point) -> Point {
  Point(shares.x * sheet.width, shares.y * sheet.height)
}

fn fill_cell(sheet: Sheet, center: Point, color: Str) {
  size = on(sheet, Point(grid.column_width, grid.lane_height)) - Point(4.0, 4.0)
  corner = on(sheet, center) - size / 2.0
  sheet.pen.fill_style = color
  sheet.pen.begin_path()
  sheet.pen.round_rect(corner.x, corner.y, size.x, size.y, 8)
  sheet.pen.fill()
}

fn draw_cells(sheet: Sheet, game: Game, instant: Instant) {
  bout = finish.bout_on(game, instant.beat)
  for beat in instant.beat + 1..=instant.beat + rack.highest + 1 {
    for arm in Arm.all {
      hand = Hand { side: side_on(beat), arm }
      color = if outlook.is_in_trouble(bout, hand, beat) {
        colors.trouble
      } else {
        colors.of_cell(hand.side)
      }

      fill_cell(sheet, grid.cell(hand, F64(beat) - instant.time()), color)
    }
  }
}

// The coming beats slide under the margin, which shows what the hands hold now.
fn draw_margin(sheet: Sheet, instant: Instant) {
  sheet.pen.fill_style = colors.margin
  sheet.pen.fill_rect(0, 0, 2.0 * grid.column_width * sheet.width, sheet.height)
  for side in Side.all {
    for arm in Arm.all {
      hand = Hand { side, arm }
      strength = if side == side_on(instant.beat) { "58" } else { "1c" }
      fill_cell(sheet, grid.cell(hand, 0.0), "{colors.of_side(side)}{strength}")
    }
  }
}

fn token_at(instant: Instant, club: Club) -> Point? {
  from = try grid.token(instant.before, club, instant.beat)
  to = grid.token(instant.after, club, instant.beat + 1) else (from - Point(grid.column_width, 0.0))
  from.toward(to, instant.progress)
}

// A canvas knows its width only to the nearest pixel.
pub fn token_angle_and_scale(board_width: F64) -> (F64, F64) {
  if board_width.round() < 700.0 { (0.25, 0.62) } else { (1.05, 0.9) }
}

fn draw_token(sheet: Sheet, club: Club, center: Point) {
  (angle, scale) = token_angle_and_scale(sheet.width)
  props.draw_club(sheet.pen, club, Pose { center: on(sheet, center), angle }, scale: scale)
}

// The line from a club's throw to its token, as in a juggler's ladder diagram.
fn arc(sheet: Sheet, flight: Flight, time: F64, end: Point) -> List<Point> {
  start = grid.cell(flight.from, F64(flight.thrown_on) - time)
  List.filled_by(33, step => {
    share = F64(step) / 32.0
    on(sheet, start.toward(end, share) - Point(0.0, 0.42 * share * (1.0 - share)))
  })
}
