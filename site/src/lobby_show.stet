// The bout that the lobby shows, in which the computer plays both jugglers.
import ./game { Game, Rival }
import ./opponent { Foresight }

// This only dresses the second juggler, in the ringmaster's top hat. It has no say in the moves.
const costume = Rival.vesper

// Together these give a bout that's worth watching: a rally of 42 beats, with eight steals in it.
const seed: u32 = 3
const foresight: Foresight = 2

// A constant is worked out by the build, so the page doesn't have to search before it opens.
pub const recording = play_show()

fn play_show() -> Game {
  var show = Game(costume, seed)
  while not show.latest().is_over() {
    _ = show.play(opponent.choose(show.latest(), foresight, seed))
  }

  show
}

expect recording.moves.size == 42 and recording.moves.count(move => move is :steal(_, _)) == 8
