// Where each of a game's drops was decided.
import ./bout { Move, drops_to_lose }
import ./certainty { can_be_sure, saves }
import ./clubs { Club }
import ./game { Game }
import ./goal { Goal }
import ./hands { Side, side_on }
import ./promises { leads_to }
import ./rescue

// How long before a drop each of its juggler's last four beats was, the latest first.
const beats_back = [2, 4, 6, 8]

// The last beat on which a drop's goal could have been made sure of, and a move that would have.
pub data Slip { beat: Size, saving: Move }

// The clubs that fell on the goal's beat.
pub data Entry { goal: Goal, fallen: List<Club>, slip: Slip? }

pub fn Entry.beat_to_show(self) -> Int { @slip?.beat else @goal.beat }

pub fn entries(game: Game) -> List<Entry> {
  claim terminates
  claim result.map(entry => Int(entry.goal.beat))
    == range_list(2, game.bouts.size + 1).filter(beat => has_a_drop(game, beat))
  claim every entry in result { is_true_of(game, entry) }

  var found = List<Entry>()
  for beat in 2..game.bouts.size + 1 {
    if not game.fallen_on(beat).is_empty() { found.push(entry_for(game, beat)) }
  }

  found
}

fn entry_for(game: Game, beat: Int) -> Entry {
  proved require 2 <= beat <= game.bouts.size and has_a_drop(game, beat)
  claim result.goal.beat == beat and is_true_of(game, result)

  drops = game.bouts[beat - 1].juggler(side_on(beat)).drops
  goal = Goal { beat, allowed_drops: min(drops, drops_to_lose) - 1 }
  Entry { goal, fallen: game.fallen_on(beat), slip: find_slip(game, goal) }
}

fn find_slip(game: Game, goal: Goal) -> Slip? {
  proved require goal.beat <= game.bouts.size
  claim is_the_slip(game, goal, result)

  for back in beats_back {
    if back >= goal.beat { break }
    beat = goal.beat - back
    if rescue.saving_move(game.bouts[beat - 1], goal) is some(saving) {
      return Slip { beat, saving }
    }
  }

  none
}

// In order, and just once if entries share a slip.
pub fn slip_beats(all: [Entry]) -> List<Size> {
  var beats = all.filter_map(entry => entry.slip?.beat).sorted()
  beats.dedup()
  beats
}

spec fn has_a_drop(game: Game, beat: Int) -> Bool {
  2 <= beat <= game.bouts.size and any side: Side {
    game.bouts[beat - 1].juggler(side).drops > game.bouts[beat - 2].juggler(side).drops
  }
}

// The goal allows as many drops as it can, while that's fewer than the juggler then had, and fewer
// than three.
pub spec fn is_true_of(game: Game, entry: Entry) -> Bool {
  goal = entry.goal
  has_a_drop(game, goal.beat)
    and goal.allowed_drops + 1
      == min(game.bouts[goal.beat - 1].juggler(certainty.whose_goal(goal)).drops, 3)
    and entry.fallen == game.fallen_on(goal.beat)
    and is_the_slip(game, goal, entry.slip)
}

// The slip's move saves, and on no later one of the juggler's four beats could they be sure of the
// goal. With no slip, they couldn't on any of the four.
spec fn is_the_slip(game: Game, goal: Goal, found: Slip?) -> Bool {
  is_sound = if found is some(slip) {
    is_among_the_four(goal, slip.beat) and saves(game.bouts[slip.beat - 1], slip.saving, goal)
  } else {
    true
  }

  is_sound and every beat in 1..goal.beat {
    if is_among_the_four(goal, beat) and beat > (found?.beat else 0) {
      not can_be_sure(game.bouts[beat - 1], goal)
    }
  }
}

spec fn is_among_the_four(goal: Goal, beat: Int) -> Bool {
  1 <= beat and goal.beat - 8 <= beat < goal.beat and (goal.beat - beat) % 2 == 0
}

// Nobody is blamed for a good move: the one that was made at a slip didn't save.
pub proof fn a_slip_was_a_mistake(game: Game, entry: Entry, slip: Slip) {
  require is_true_of(game, entry) and entry.slip == slip
  claim not saves(game.bouts[slip.beat - 1], game.moves[slip.beat - 1], entry.goal)

  (between, next) = (game.bouts[slip.beat], game.bouts[slip.beat + 1])

  // The juggler's next beat was the drop itself, or a later one of the four.
  prove not can_be_sure(next, entry.goal)
  prove leads_to(between, game.moves[slip.beat], next)
  prove not saves(between, game.moves[slip.beat], entry.goal)
  prove not can_be_sure(between, entry.goal)
}
