// A try: a copy of a finished game, played again from a slip until its goal is met or missed.
import ./bout { Move }
import ./certainty { can_be_sure, saves }
import ./codes
import ./next_beat_win { misses_no_win }
import ./game { Game }
import ./goal { Standing }
import ./hands { side_on }
import ./rescue
import ./review { Entry }

// `kept` is how many moves came before the slip.
pub type Practice { pub readonly entry: Entry, pub readonly kept: Int, pub readonly game: Game }
  claim 0 <= @kept <= @game.moves.size
  // The slip is on a person's beat, which is where a take-back stops.
  claim @game.rival == :friend or @kept % 2 == 0
  // No move is ever made once the goal has been met or missed.
  claim every i in @kept..@game.moves.size { @entry.goal.standing(@game.bouts[i]) == :open }

pub fn can_be_tried(finished: Game, entry: Entry) -> Bool {
  claim result
    == (entry.slip is not none
      and (finished.rival == :friend or certainty.whose_goal(entry.goal) == :home))

  entry.slip is not none and not finished.is_computer(entry.goal.side())
}

pub fn Practice.new(finished: Game, entry: Entry) -> Practice {
  require can_be_tried(finished, entry) and 1 <= entry.beat_to_show() <= finished.bouts.size
  require side_on(entry.beat_to_show()) == entry.goal.side()
  claim result.entry == entry and result.kept + 1 == entry.slip?.beat
  claim result.game.rival == finished.rival and result.game.seed == finished.seed
  claim result.game.moves == finished.moves[..result.kept]

  kept = entry.beat_to_show() - 1
  Practice { entry, kept, game: finished.cut_short(kept) }
}

// It's a try of the same entry against the same rival, and the same as the other up to the slip.
pub spec fn is_same_try(a: Practice, b: Practice) -> Bool {
  a.entry == b.entry
    and a.kept == b.kept
    and a.game.rival == b.game.rival
    and a.game.seed == b.game.seed
    and every i in 0..a.kept { a.game.moves[i] == b.game.moves[i] }
}

pub fn Practice.standing(self) -> Standing { @entry.goal.standing(@game.latest()) }

pub fn Practice.play_for_person(edit self, move: Move) {
  claim is_same_try(self, old self)

  if @standing() == :open { _ = @game.play_for_person(move) }
}

pub fn Practice.play_for_computer(edit self) {
  claim is_same_try(self, old self)

  if @standing() == :open { _ = @game.play_for_computer() }
}

pub fn Practice.take_back(edit self) {
  claim is_same_try(self, old self)

  if @game.moves.size > @kept { @game.take_back() }
}

// `is_hopeless` is for the trying juggler, when nothing saves any more.
pub data Hint { move: Move, is_hopeless: Bool = false }

// This is none once the try has stopped.
pub fn Practice.hint(self) -> Hint? {
  spec bout = @game.bouts[@game.moves.size]
  spec is_own_beat = bout.mover() == @entry.goal.side()
  claim (result is none) == (@standing() != :open)
  claim if result is some(hint) {
    misses_no_win(bout, hint.move)
      and if is_own_beat and can_be_sure(bout, @entry.goal) {
        saves(bout, hint.move, @entry.goal) and not hint.is_hopeless
      } else {
        hint.move == @game.hint() and hint.is_hopeless == is_own_beat
      }
  }

  if @standing() != :open { return none }
  is_trying = @game.latest().mover() == @entry.goal.side()
  if is_trying and rescue.saving_move(@game.latest(), @entry.goal) is some(move) {
    return Hint { move }
  }

  Hint { move: try @game.hint(), is_hopeless: is_trying }
}

// On each of the trying juggler's beats so far, the move was the one that the hint gave then.
spec fn follows_the_hint(practice: Practice) -> Bool {
  every i in practice.kept..practice.game.moves.size {
    if side_on(i + 1) == practice.entry.goal.side() {
      Practice { ..practice, game: practice.game.cut_short(i) }.hint() is some(hint)
        and hint.move == practice.game.moves[i]
    }
  }
}

// Whatever the rival does, such a try is never missed, and so it's met by the goal's beat.
pub proof fn following_the_hint_meets_the_goal(finished: Game, entry: Entry, practice: Practice) {
  require review.is_true_of(finished, entry) and can_be_tried(finished, entry)
  require is_same_try(practice, Practice(finished, entry)) and follows_the_hint(practice)
  claim practice.standing() != :missed
  claim if practice.game.latest().beat >= entry.goal.beat { practice.standing() == :met }

  codes.the_codes_settle_the_bouts(finished, practice.game, practice.kept)
  the_goal_stays_sure(practice, practice.game.moves.size)
}

proof fn the_goal_stays_sure(practice: Practice, count: Int) {
  spec goal = practice.entry.goal

  require practice.kept <= count <= practice.game.moves.size and follows_the_hint(practice)
  require can_be_sure(practice.game.bouts[practice.kept], goal)

  claim can_be_sure(practice.game.bouts[count], goal)

  if count == practice.kept { return }
  the_goal_stays_sure(practice, count - 1)
  prove saves(practice.game.bouts[count - 1], practice.game.moves[count - 1], goal)
}
