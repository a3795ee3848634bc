// The move that a person is putting together: first a club, and then where it lands.
import ./bout { Move }
import ./clubs { Club }
import ./game { move_code }
import ./outlook
import ./session

var chosen_club: Club? = none
var pointed_move: Move? = none
pub var hint: Move? = none

pub live moves = if session.awaits_person {
  outlook.legal_moves(session.bout)
} else {
  List<Move>()
}

// The clubs to throw come before the clubs to steal.
pub live usable_clubs = clubs.all
  .filter(candidate => @moves.any(move => move.club() == candidate))
  .sorted_by(candidate => not session.bout.is_in_movers_hand(candidate))

// Until the person chooses, the club is the one that most needs throwing.
pub live club = if @chosen_club is none { outlook.most_urgent(session.bout) } else { @chosen_club }

pub live targets =
  @moves.filter(move => move != :wait and move.club() == @club).sorted_by(move_code)

pub live preview =
  @moves.first_where(move => (if @pointed_move is none { @hint } else { @pointed_move }) == move)

pub fn slot_id(move: Move) -> HtmlName { "slot-{move_code(move)}" }

pub fn choose(choice: Club?) {
  @chosen_club = choice
  @pointed_move = none
  @hint = none
}

pub fn point_at(move: Move?) { @pointed_move = move }

pub fn show_hint() {
  if not session.awaits_person { return }
  move = session.game.hint() else return
  choose(move.club())
  @hint = move
  Window.focus(slot_id(move))
}

pub fn step_slot(step: Int) {
  if neighbor(@targets, @preview, step) is some(move) { Window.focus(slot_id(move)) }
}

pub fn step_club(step: Int) { choose(neighbor(@usable_clubs, @club, step)) }

fn neighbor<T: Copy + Equal>(items: [T], current: T?, step: Int) -> T? {
  index = items.find_where(item => current == item) else return items.first()
  items[(index + step).floor_mod(items.size)]
}

task start_afresh {
  restart on session.bout

  choose(none)
}
