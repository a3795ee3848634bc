// A button that makes a move, and has the line explain it while it's aimed at.
import ../aiming
import ../bout { Move }

pub view MoveButton(move: Move, children: view(), ...button) {
  <button
    class.hinted={aiming.hint == move}
    id={aiming.slot_id(move)}
    on.pointerenter={aiming.meet_pointer(move)}
    on.pointermove={aiming.point_at(move)}
    on.pointerleave={aiming.point_at(none)}
    on.focus={aiming.gain_focus(move)}
    on.blur={aiming.lose_focus()}
    on.click={aiming.press(move, event)}
    ...
  >
    children()
  </button>
}
