// The move that a person is putting together: first a club, and then where it lands.
import ./bout { Move }
import ./clock
import ./clubs { Club }
import ./codes { move_code }
import ./outlook
import ./session

var chosen_club: Club? = none
var pointed_move: Move? = none
var focused_move: Move? = none
pub var hint: Move? = none
pub var is_hopeless = false

pub live moves = if session.awaits_person { outlook.legal_moves(clock.bout) } else { List<Move>() }

// The clubs to throw come before the clubs to steal.
pub live usable_clubs = clubs.all
  .filter(candidate => @moves.any(move => move.club() == candidate))
  .sorted_by(candidate => not clock.bout.is_in_movers_hand(candidate))

// Until the person chooses, the club is the one that most needs throwing.
pub live club = if @chosen_club is none { outlook.most_urgent(clock.bout) } else { @chosen_club }

pub live slots = @moves.filter(move => move != :wait and move.club() == @club).sorted_by(move_code)

pub live preview = [@pointed_move, @focused_move, @hint]
  .filter_map(move => move)
  .first_where(move => @moves.has(move))

pub fn slot_id(move: Move) -> HtmlName { "slot-{move_code(move)}" }

pub fn choose(choice: Club?) {
  @chosen_club = choice
  @pointed_move = none
  @hint = none
  @is_hopeless = false

  // A slot that's removed gets no blur.
  if @focused_move is some(move) and not has_button(move) { lose_focus() }
}

fn has_button(move: Move) -> Bool { @slots.has(move) or (move == :wait and @moves.has(move)) }

pub fn point_at(move: Move?) { @pointed_move = move }

// A slot can appear under a pointer that's at rest, which mustn't take the line from the keyboard.
pub fn meet_pointer(move: Move) {
  if @focused_move is none { point_at(move) }
}

pub fn gain_focus(move: Move) {
  @focused_move = move
  @pointed_move = none
}

pub fn lose_focus() { @focused_move = none }

// Enter and Space click the keyboard's button, with a count of zero, while the line may be naming
// the pointer's. They play what the line names, and any other click plays its own button.
pub fn press(button: Move, event: PointerEvent) {
  is_by_key = event.click_count == 0 and @focused_move == button
  aimed_at = if is_by_key { @preview } else { button }
  if aimed_at is some(move) { session.play(move) }
}

// There's no event if the slot has the focus already.
fn go_to(move: Move) {
  gain_focus(move)
  Window.focus(slot_id(move))
}

pub fn show_hint() {
  if not session.awaits_person { return }
  given = session.hint() else return
  choose(given.move.club())
  @hint = given.move
  @is_hopeless = given.is_hopeless
  go_to(given.move)
}

pub fn step_slot(step: Int) {
  if neighbor(@slots, @preview, step) is some(move) { go_to(move) }
}

pub fn step_club(step: Int) { choose(neighbor(@usable_clubs, @club, step)) }

fn neighbor<T: Copy + Equal>(items: [T], current: T?, step: Int) -> T? {
  index = items.find_where(item => current == item) else return items.first()
  items[(index + step).floor_mod(items.size)]
}

task start_afresh {
  restart on clock.bout, session.awaits_person

  choose(none)
}
