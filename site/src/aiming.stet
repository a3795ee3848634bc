// The move that a person is putting together: first a club, and then where it lands.
import ./bout { Move }
import ./clubs { Club }
import ./outlook
import ./session

var chosen_club: Club? = none
var pointed_move: Move? = none

pub live moves = if session.awaits_person {
  outlook.legal_moves(session.bout)
} else {
  List<Move>()
}

pub live usable_clubs = clubs.all.filter(each_club => @moves.any(move => move.club() == each_club))

// Until the person chooses, the club is the one that most needs throwing.
pub live club = if @chosen_club is not none {
  @chosen_club
} else {
  outlook.most_urgent(session.bout)
}

pub live targets = @moves.filter(move => move != :wait and move.club() == @club)
pub live preview = @moves.first_where(move => @pointed_move == move)

pub fn choose(choice: Club) { @chosen_club = choice }
pub fn point_at(move: Move?) { @pointed_move = move }

task start_afresh {
  restart on session.bout

  @chosen_club = none
  @pointed_move = none
}
