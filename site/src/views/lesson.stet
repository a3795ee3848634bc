// What Show me has to say, on the board and in the line under it.
import ../board/grid
import ../bout { Move }
import ../clock
import ../review { Entry, Slip }
import ../session
import ../words

pub table Mark | sign: Str {
  drop         | "✕"
  slip         | "◆"
  saving       | "✓"
}

pub view Sign(mark: Mark) {
  <span class="sign {mark.name}" aria-hidden="true">{mark.sign}</span>
}

pub view Lesson(entry: Entry) {
  if entry.slip is some(slip) {
    saving = words.deed(session.game.rival, clock.bout, slip.saving)

    <span class="sentence"><Sign mark={:slip}/>" {words.slip_line(session.game, entry)}"</span>
    " "
    <span class="sentence"><Sign mark={:saving}/>" To save beat {entry.goal.beat}: {saving}."</span>
  } else {
    "{words.drop_line(session.game.rival, entry)} {words.slip_line(session.game, entry)}"
  }
}

// A screen reader gets both moves from the line, so it skips these.
pub view SlipFrames(slip: Slip) {
  <div aria-hidden="true">
    <Frame mark={:slip} move={session.game.moves[slip.beat - 1]}/>
    <Frame mark={:saving} move={slip.saving}/>
  </div>
}

// A wait has no slot, so its frame goes round both of the juggler's empty hands.
view Frame(mark: Mark, move: Move) {
  bout = clock.bout
  (center, lanes) = match bout.flight_of(move) {
    some((_, flight)) => (grid.cell(flight.to, F64(flight.lands_on() - bout.beat)), 1.0)
    none => (grid.between_hands(bout.mover()), 2.0)
  }

  <span
    class="frame {mark.name}"
    class.waiting={move == :wait}
    style.left="{100.0 * center.x}%"
    style.top="{100.0 * center.y}%"
    style.width="{100.0 * grid.column_width}%"
    style.height="{100.0 * lanes * grid.lane_height}%"
  >
    <b>
      match move {
        :throw(_, height, _) => "{mark.sign} {height}"
        :steal(_, _) => "{mark.sign} steal"
        :wait => "{mark.sign} wait"
      }
    </b>
  </span>
}
