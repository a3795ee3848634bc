// The words on the board. They lie over its canvas, where a test can read them.
import ../board/grid
import ../hands { Arm, Hand, Side }
import ../point { Point }
import ../rack
import ../session
import ../words

// A screen reader is told the hand and the beat along with each club and slot, so it skips these.
pub view Labels(board_width: F64) {
  <div class="labels" aria-hidden="true">
    for ahead in 0..=rack.highest {
      <Label class="column" center={Point(grid.column_x(F64(ahead)), grid.ruler_height * 0.55)}>
        if ahead == 0 { "now" } else { "+{ahead}" }
      </Label>
    }
    for side in [Side.away, Side.home] {
      for arm in Arm.all {
        <Lane hand={Hand { side, arm }} is_narrow={board_width < 1100.0}/>
      }
    }
  </div>
}

view Lane(hand: Hand, is_narrow: Bool) {
  <Label class="lane {hand.side.name}" center={grid.cell(hand, -1.0)}>
    if is_narrow {
      {hand.arm.initial}
    } else {
      "{words.whose(session.game.rival, hand.side)} {hand.arm.name}"
    }
  </Label>
}

view Label(center: Point, children: view(), ...span) {
  <span style.left="{100.0 * center.x}%" style.top="{100.0 * center.y}%" ...>children()</span>
}
