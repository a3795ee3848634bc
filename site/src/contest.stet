// A game that's being played, either as a duel or as a try.
import ./bout { Bout, Move }
import ./certainty { can_be_sure, saves }
import ./codes { code_of }
import ./game { Game }
import ./hands { side_on }
import ./next_beat_win { misses_no_win }
import ./rescue
import ./review { Entry }

// A try plays a copy of `finished` again from the entry's slip, until its goal is met or missed.
pub data Try { finished: Game, entry: Entry }

// The first `kept` moves can't be taken back. A try keeps those before its slip, and a duel none.
pub type Contest { pub readonly game: Game, pub readonly kept: Int, pub readonly as_try: Try? }
  claim 0 <= @kept <= @game.moves.size
  // The slip is on a person's beat, which is where a take-back stops.
  claim @game.rival == :friend or @kept % 2 == 0
  // No move is ever made once the goal has been met or missed.
  claim if @as_try is some(current) {
    every i in @kept..@game.moves.size { current.entry.goal.standing(@game.bouts[i]) == :open }
  }

pub fn Contest.new_duel(take game: Game) -> Contest { Contest { game, kept: 0, as_try: none } }

pub fn can_be_tried(finished: Game, entry: Entry) -> Bool {
  claim result
    == (entry.slip is not none
      and (finished.rival == :friend or certainty.whose_goal(entry.goal) == :home))

  entry.slip is not none and not finished.is_computer(entry.goal.side())
}

pub fn Contest.new_try(finished: Game, entry: Entry) -> Contest {
  require can_be_tried(finished, entry) and 1 <= entry.beat_to_show() <= finished.bouts.size
  require side_on(entry.beat_to_show()) == entry.goal.side()
  claim identical(result.as_try, some(Try { finished, entry }))
    and result.kept + 1 == entry.slip?.beat
  claim result.game.rival == finished.rival and result.game.seed == finished.seed
  claim result.game.moves == finished.moves[..result.kept]

  kept = entry.beat_to_show() - 1
  Contest { game: finished.cut_short(kept), kept, as_try: Try { finished, entry } }
}

// Both are duels or both the same try, against the same rival, and their kept moves are the same.
pub spec fn is_same_contest(a: Contest, b: Contest) -> Bool {
  identical(a.as_try, b.as_try)
    and a.kept == b.kept
    and a.game.rival == b.game.rival
    and a.game.seed == b.game.seed
    and every i in 0..a.kept { a.game.moves[i] == b.game.moves[i] }
}

// A duel's own game, or the finished one that a try came from.
pub fn Contest.real_game(self) -> read Game {
  if @as_try is some(current) { current.finished } else { @game }
}

// A try is never saved.
pub fn Contest.code_to_save(self) -> Text? {
  claim (result is none) == (@as_try is not none)

  if @as_try is none { code_of(@game) } else { none }
}

// Whether this is a try whose goal has been met or missed by then.
pub fn Contest.has_stopped_by(self, bout: Bout) -> Bool {
  @as_try is some(current) and current.entry.goal.standing(bout) != :open
}

fn Contest.has_stopped(self) -> Bool { @has_stopped_by(@game.latest()) }

// Returns whether the move was made.
pub fn Contest.play_for_person(edit self, move: Move) -> Bool {
  claim is_same_contest(self, old self)

  not @has_stopped() and @game.play_for_person(move)
}

// Returns whether a move was made.
pub fn Contest.play_for_computer(edit self) -> Bool {
  claim is_same_contest(self, old self)

  not @has_stopped() and @game.play_for_computer()
}

pub fn Contest.can_take_back(self) -> Bool { @game.moves.size > @kept }

pub fn Contest.take_back(edit self) {
  claim is_same_contest(self, old self)

  if @can_take_back() { @game.take_back() }
}

// `is_hopeless` is for the trying juggler, when nothing saves any more.
pub data Hint { move: Move, is_hopeless: Bool = false }

// This is none once a duel is over, or a try has stopped.
pub fn Contest.hint(self) -> Hint? {
  spec bout = @game.bouts[@game.moves.size]
  claim (result is none) == match @as_try {
    some(current) => current.entry.goal.standing(bout) != :open
    none => bout.loser() is not none
  }

  claim if result is some(hint) {
    misses_no_win(bout, hint.move)
      and if @as_try?.entry.goal is some(goal) and bout.mover() == goal.side() {
        if can_be_sure(bout, goal) {
          saves(bout, hint.move, goal) and not hint.is_hopeless
        } else {
          hint.move == @game.hint() and hint.is_hopeless
        }
      } else {
        hint.move == @game.hint() and not hint.is_hopeless
      }
  }

  if @has_stopped() { return none }
  if @as_try?.entry.goal is some(goal) and @game.latest().mover() == goal.side() {
    saving = rescue.saving_move(@game.latest(), goal)
    return Hint { move: saving else try @game.hint(), is_hopeless: saving is none }
  }

  Hint { move: try @game.hint() }
}

// On each of the trying juggler's beats so far, the move was the one that the hint gave then.
spec fn follows_the_hint(contest: Contest, entry: Entry) -> Bool {
  every i in contest.kept..contest.game.moves.size {
    if side_on(i + 1) == entry.goal.side() {
      Contest { ..contest, game: contest.game.cut_short(i) }.hint() is some(hint)
        and hint.move == contest.game.moves[i]
    }
  }
}

// Whatever the rival does, such a try is never missed, and so it's met by the goal's beat.
pub proof fn following_the_hint_meets_the_goal(finished: Game, entry: Entry, contest: Contest) {
  require review.is_true_of(finished, entry) and can_be_tried(finished, entry)
  require is_same_contest(contest, Contest.new_try(finished, entry))
    and follows_the_hint(contest, entry)

  spec standing = entry.goal.standing(contest.game.latest())
  claim standing != :missed
  claim if contest.game.latest().beat >= entry.goal.beat { standing == :met }

  codes.the_codes_settle_the_bouts(finished, contest.game, contest.kept)
  the_goal_stays_sure(contest, entry, contest.game.moves.size)
}

proof fn the_goal_stays_sure(contest: Contest, entry: Entry, count: Int) {
  require contest.as_try is some(current) and current.entry == entry
  require contest.kept <= count <= contest.game.moves.size and follows_the_hint(contest, entry)
  require can_be_sure(contest.game.bouts[contest.kept], entry.goal)

  claim can_be_sure(contest.game.bouts[count], entry.goal)

  if count == contest.kept { return }
  the_goal_stays_sure(contest, entry, count - 1)
  prove saves(contest.game.bouts[count - 1], contest.game.moves[count - 1], entry.goal)
}
