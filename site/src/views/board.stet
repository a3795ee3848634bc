// The timeline's canvas, and the buttons that lie over it.
import browser
import page
import ../aiming
import ../board/grid
import ../board/timeline
import ../bout { Move }
import ../clock
import ../clubs { Club }
import ../commentary
import ../ink
import ../outlook
import ../reviewing
import ../session
import ../stage/props
import ../words
import ./labels { Labels }
import ./lesson { SlipFrames }
import ./move_button { MoveButton }

pub view Board() {
  var size: page.Rect? = none

  task measure { await page.watch_rect("#board", rect => @size = rect) }

  task paint {
    restart on clock.time,
      session.game,
      aiming.usable_clubs,
      aiming.preview,
      reviewing.lesson,
      @size

    if @size is none { return }
    canvas = document.element("canvas#board")
    sheet = ink.fresh_sheet(canvas) else return
    timeline.draw(sheet, session.game, clock.time, aiming.usable_clubs)
    if aiming.preview is some(move) { timeline.draw_preview(sheet, clock.bout, move) }
    if reviewing.lesson?.slip is some(slip) {
      timeline.draw_preview(sheet, clock.bout, session.game.moves[slip.beat - 1])
      timeline.draw_preview(sheet, clock.bout, slip.saving, is_solid: true)
    }
  }

  <div class="board">
    <canvas id="board" role="img" aria-label="The next nine beats"></canvas>
    if @size is some(size) { <Labels board_width={size.width}/> }
    if reviewing.lesson?.slip is some(slip) { <SlipFrames slip={slip}/> }
    <ul class="sr-only">
      for club in clubs.all {
        <li>{commentary.whereabouts(session.game.rival, clock.bout, club)}</li>
      }
    </ul>
    for move in aiming.slots key move { <Slot move={move}/> }
    if @size is some(size) {
      // These are in the order that they're drawn, so that the one in front gets a click.
      for club in aiming.usable_clubs.sorted() { <Pickable club={club} board={size}/> }
    }
  </div>
}

// Chromium pulls a tap that's just outside a leaning shape's box into it. These empty strokes take
// no clicks, but stretch that box past any finger.
const far_corners = "M-999-999h0M999 999h0"

// This is a shortcut for the pointer. The keyboard has the buttons below the board.
view Pickable(club: Club, board: page.Rect) {
  token = grid.token(clock.bout.places, club, clock.beat) else return
  (center, width) = grid.halo(clock.bout.places, club, clock.beat) else return
  (angle, scale) = timeline.token_angle_and_scale(board.width)

  // A mouse is at the top left corner of the pixel that it points at.
  (x, y) = (token.x * board.width - 0.5, token.y * board.height - 0.5)

  <span class="club" role="presentation" on.click={aiming.choose(club)}>
    <span
      class="halo"
      class.picked={aiming.club == club}
      data-club={words.color(club)}
      style.left="{100.0 * center.x}%"
      style.top="{100.0 * center.y}%"
      style.width="{100.0 * width}%"
    ></span>
    // This ends halfway through the club's dark edge.
    <svg aria-hidden="true">
      <path
        d="{far_corners}{props.outline}"
        stroke-width={props.edge_width / 2.0}
        transform="translate({x} {y}) rotate({angle.to_degrees()}) scale({scale})"
      />
    </svg>
  </span>
}

view Slot(move: Move) {
  (_, flight) = clock.bout.flight_of(move) else return
  center = grid.cell(flight.to, F64(flight.lands_on() - clock.beat))

  <MoveButton
    move={move}
    class="plain slot {outlook.verdict(clock.bout, move).name}"
    aria-label={words.order(session.game.rival, clock.bout, move)}
    style.left="{100.0 * (center.x - grid.column_width / 2.0)}%"
    style.top="{100.0 * (center.y - grid.lane_height / 2.0)}%"
    style.width="{100.0 * grid.column_width}%"
    style.height="{100.0 * grid.lane_height}%"
  >
    <b>
      if move is :steal(_, _) { "steal" } else { "{flight.height}" }
    </b>
  </MoveButton>
}
