// The proof that what the page says of a move, a cell or a dropped club is what would happen.
import ./bout { Bout, Move }
import ./clubs { Club }
import ./hands { Hand }
import ./outlook { drops_risked, landing_count, verdict }
import ./promises { leads_to }
import ./rulebook
import ./words { remark }

pub proof fn a_win_is_announced_just_when_it_comes(before: Bout, move: Move, after: Bout) {
  require leads_to(before, move, after)
  claim (remark(before, move) == "That wins the bout!") == (after.loser() == before.mover().other())
}

// Nobody is warned off a move because of a beat that will never come.
pub proof fn a_last_move_is_never_risky(before: Bout, move: Move, after: Bout) {
  require leads_to(before, move, after) and after.is_over()
  claim verdict(before, move) is not :crowds_self | :drops_self
}

// How many clubs are due just where and when the moved one is, counting that one.
spec fn stack_size(after: Bout, move: Move) -> Int {
  club = move.club() else return 0
  :flying(moved) = after.places[club] else return 0
  clubs.all.count(
    other => after.places[other] is :flying(flight)
      and flight.to == moved.to
      and flight.thrown_on + flight.height == moved.thrown_on + moved.height
  )
}

// The number that a player would read in a remark.
spec fn number_in(text: Str) -> Int? {
  match text {
    "That makes two due in one hand!" => 2
    "That makes three due in one hand!" => 3
    "That makes four due in one hand!" => 4
    "That makes five due in one hand!" => 5
    "That makes six due in one hand!" => 6
    else => none
  }
}

pub proof fn the_number_due_is_the_real_one(before: Bout, move: Move, after: Bout) {
  require leads_to(before, move, after)

  spec stated = number_in(remark(before, move))
  claim stated is none or stated == stack_size(after, move)

  // A pass onto another landing is always counted, unless there's a win or a drop to tell of.
  spec is_pass = move is :throw(_, height, _) and height % 2 == 1
  spec has_other_news = after.is_over() or drops_risked(before, move) > 0
  claim (stated is not none) == (is_pass and stack_size(after, move) > 1 and not has_other_news)

  the_count_comes_true(before, move, after)
}

// A stolen club may have been caught by the next beat, but it never shares its landing.
proof fn the_count_comes_true(before: Bout, move: Move, after: Bout) {
  require leads_to(before, move, after)
  claim landing_count(before, move)
    == (if move is :steal(_, _) { 1 } else { stack_size(after, move) })

  (club, flight) = before.flight_of(move) else return
  (booked, beat) = (before.booked(move), flight.lands_on())
  if move is :steal(_, _) {
    prove every other in clubs.all { booked[other].is_due(flight.to, beat) == (other == club) }
  } else {
    prove after.places[club] == :flying(flight)
    prove every other in clubs.all {
      booked[other].is_due(flight.to, beat) == after.places[other].is_due(flight.to, beat)
    }
  }
}

pub proof fn only_a_win_hides_a_coming_drop(before: Bout, move: Move, after: Bout) {
  require leads_to(before, move, after)
  claim (remark(before, move) == "Careful: you’d drop on your next beat.")
    == (drops_risked(before, move) > 0 and not after.is_over())
}

pub proof fn a_double_booking_is_warned_of_just_when_made(before: Bout, move: Move, after: Bout) {
  require leads_to(before, move, after)

  spec is_self = move is :throw(_, height, _) and height % 2 == 0
  spec has_other_news = after.is_over() or drops_risked(before, move) > 0
  claim (remark(before, move) == "Careful: that double books your own hand.")
    == (is_self and stack_size(after, move) > 1 and not has_other_news)

  the_count_comes_true(before, move, after)
}

// A cell is red just when two clubs are due in it, or one is due on a full hand's very next beat.
pub proof fn a_cell_is_red_just_when_a_drop_is_coming(bout: Bout, hand: Hand, beat: Int) {
  require promises.is_countable(bout)

  spec due = clubs.all.count(
    club => bout.places[club] is :flying(flight)
      and flight.to == hand
      and rulebook.due_beat(flight) == beat
  )
  claim outlook.is_in_trouble(bout, hand, beat)
    == (due >= 2 or (due == 1 and beat - bout.beat <= 2 and not rulebook.is_empty(bout, hand)))
}

// A club comes back just when it's marked as next and its juggler is left empty-handed.
pub proof fn the_marked_club_is_the_one_kicked_up(
  before: Bout,
  move: Move,
  after: Bout,
  club: Club,
) {
  require leads_to(before, move, after)

  spec is_marked =
    clubs.next_kick_up(before.places, after.mover()) is some((next, _)) and next == club
  claim rulebook.is_kicked_up(before, move, club)
    == (is_marked and rulebook.is_left_empty_handed(before, move))

  // No hand is ever filled from the floor unless the mark showed that club at that hand.
  claim if before.places[club] is :floor(_) and after.places[club] is :held(hand) {
    clubs.next_kick_up(before.places, hand.side) == (club, hand)
  }

  promises.a_club_at_rest_never_jumps(before, move, after, club)
}
