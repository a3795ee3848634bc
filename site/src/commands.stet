// The keyboard's shortcuts.
import widgets/shortcuts { Command }
import ./aiming
import ./session

pub type Action = next_slot | previous_slot | next_club | previous_club | wait | hint | take_back

pub const all: List<Command<Action>> = [
  Command { id: Action.next_slot, label: "Next slot", keys: "right" },
  Command { id: Action.previous_slot, label: "Previous slot", keys: "left" },
  Command { id: Action.next_club, label: "Next club", keys: "down" },
  Command { id: Action.previous_club, label: "Previous club", keys: "up" },
  Command { id: Action.wait, label: "Wait a beat", keys: "w" },
  Command { id: Action.hint, label: "Hint", keys: "h" },
  Command { id: Action.take_back, label: "Take back", keys: "u" },
]

var listener = shortcuts.Listener()

pub fn press(event: KeyEvent) {
  // Once a bout is over, the arrow keys belong to the replay's slider.
  if not session.phase.is_in_play { return }
  action_pressed = @listener.press(event, all) else return
  match action_pressed {
    :next_slot => aiming.step_slot(1)
    :previous_slot => aiming.step_slot(-1)
    :next_club => aiming.step_club(1)
    :previous_club => aiming.step_club(-1)
    :wait => session.play(:wait)
    :hint => aiming.show_hint()
    // A take-back is saved and has no Redo, so a held key mustn't run through the whole bout.
    :take_back => if not event.repeat { session.take_back() }
  }
}
