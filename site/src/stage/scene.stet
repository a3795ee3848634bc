// The ring, with both jugglers and every club, at any time in a game.
import browser
import math
import ../bout { Bout, Move }
import ../clubs
import ../colors
import ../game { Game }
import ../hands { Side }
import ../ink { Pen, Sheet }
import ../point { Point }
import ./figure { Mood }
import ./motion { Instant }
import ./props
import ./tent

// This much of the ring is always in view, whatever the canvas's shape.
const view_width = 640.0
const view_height = 410.0
const floor_depth = 42.0

pub fn draw(sheet: Sheet, game: Game, time: F64, preview: Move?) {
  pen = sheet.pen
  scale = min(sheet.width / view_width, sheet.height / view_height)
  pen.translate(sheet.width / 2.0, sheet.height - floor_depth * scale)
  pen.scale(scale, scale)

  instant = Instant(game, time)

  // All through the finish, the faces and the shout are those of the last drop.
  scored = Instant(game, min(time, F64(game.bouts.size)))
  tent.draw(pen)
  for side in Side.all {
    tent.draw_spotlight(pen, -motion.mark_x(side), instant.body_x(side))
  }

  for side in Side.all {
    figure.draw(
      pen,
      instant,
      side,
      figure.costume_for(side, game.rival),
      mood(game, scored.beat, side),
    )
  }

  draw_shouts(pen, game, instant, scored)
  if preview is some(move) { draw_preview(pen, game.latest(), move) }
  draw_trails(pen, game, time)
  for club in clubs.all { props.draw_club(pen, club, instant.pose(club)) }
  for side in Side.all { figure.draw_gloves(pen, instant, side) }
}

fn mood(game: Game, beat: Int, side: Side) -> Mood {
  if not game.fallen_on(beat).is_empty() {
    return if hands.side_on(beat) == side { :dismayed } else { :delighted }
  }

  :intent
}

fn draw_preview(pen: Pen, bout: Bout, move: Move) {
  if move is not :throw(_, _, _) { return }
  (club, flight) = bout.flight_of(move) else return
  path = List.filled_by(
    41,
    step => motion.flight_pose(flight, F64(bout.beat) + F64(flight.height * step) / 40.0).center,
  )
  ink.dotted_line(pen, path, 4.5, colors.of_club(club))
}

// A trail follows where the club really was, so it bends when the club is stolen.
fn draw_trails(pen: Pen, game: Game, time: F64) {
  past = List.filled_by(10, step => Instant(game, max(time - 0.06 * F64(step), 1.0)))
  pen.save()
  pen.line_cap = :butt
  for club in clubs.all {
    if past[0].before[club] is not :flying(_) and past[0].progress == 0.0 { continue }
    path = past.map(instant => instant.pose(club).center)
    for step in 1..path.size {
      fade = 1.0 - F64(step) / F64(path.size)
      pen.global_alpha = 0.4 * fade
      ink.line(pen, path[step - 1..=step], 2.0 + 9.0 * fade, colors.of_club(club))
    }
  }

  pen.restore()
}

fn draw_shouts(pen: Pen, game: Game, instant: Instant, scored: Instant) {
  if instant.retreating is some(hand) {
    draw_shout(pen, "STOLEN!", instant, hand.side, colors.of_side(hand.side))
  }

  if not game.fallen_on(scored.beat).is_empty() {
    draw_shout(pen, "DROP!", scored, hands.side_on(scored.beat), colors.danger)
  }
}

fn draw_shout(pen: Pen, word: Str, instant: Instant, side: Side, color: Str) {
  center = Point(instant.body_x(side), -242.0 - 24.0 * instant.progress)
  burst = List.filled_by(28, spike => {
    angle = math.tau * F64(spike) / 28.0
    center
      + Point(68.0 * angle.cos(), 32.0 * angle.sin()) * (if spike % 2 == 0 { 1.0 } else { 0.78 })
  })

  pen.global_alpha = 1.0 - instant.progress.powi(3)
  ink.shape(pen, burst, color)
  ink.label(pen, word, center, 18.0, colors.night)
  pen.global_alpha = 1
}
