// The board's words and kick-up marks. They lie over its canvas, where a test can read them.
import ../board/grid
import ../clock
import ../clubs
import ../colors
import ../hands { Arm, Hand, Side }
import ../point { Point }
import ../rack
import ../session
import ../words

// A screen reader is told all this along with each club and slot, so it skips these.
pub view Labels(board_width: F64) {
  <div class="labels" aria-hidden="true">
    for ahead in 0..=rack.highest {
      <Label class="column" center={Point(grid.column_x(F64(ahead)), grid.ruler_height * 0.55)}>
        if ahead == 0 { "now" } else { "+{ahead}" }
      </Label>
    }
    for side in [Side.away, Side.home] {
      for arm in Arm.all {
        <Lane hand={Hand { side, arm }} is_narrow={board_width < 1100.0}/>
      }
    }
  </div>
}

view Lane(hand: Hand, is_narrow: Bool) {
  <Label class="lane {hand.side.name}" center={grid.cell(hand, -1.0)}>
    if is_narrow {
      {hand.arm.initial}
    } else {
      "{words.whose(session.game.rival, hand.side)} {hand.arm.name}"
    }
    if clubs.next_kick_up(clock.bout.places, hand.side) is some((club, filled)) and filled == hand {
      <KickUpMark color={colors.of_club(club)}/>
    }
  </Label>
}

// A club that lies flat below an arrow, where those in play stand up and have a pale handle.
pub view KickUpMark(color: Literal) {
  <svg class="kick-up" viewBox="0 0 28 14" aria-hidden="true">
    <path fill={color} d="M2 9a2 2 0 1 0 0 4l1-1h9q8 3 15 1v-5q-7-3-15 2h-9z"/>
    <path fill="none" stroke={colors.cream} stroke-width="1.5" d="M7.5 8V1.5M4.5 4.5l3-3 3 3"/>
  </svg>
}

view Label(center: Point, children: view(), ...span) {
  <span style.left="{100.0 * center.x}%" style.top="{100.0 * center.y}%" ...>children()</span>
}
