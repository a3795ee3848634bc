// The game on the page, and the clock that plays it out.
import router
import ./bout { Move }
import ./game { Game }

const duel_beat_seconds = 0.7
const thinking_time = 450ms

pub var game = Game.from_code(router.query("bout") else "") else Game(:pip, new_seed())

// The time that's on show, in beats. It trails the game while a move plays out.
pub var clock = F64(@game.bouts.size)

pub live beat = @clock.floor().to_int_clamped(1, @game.bouts.size)
pub live bout = @game.bouts[@beat - 1]
pub live has_caught_up = @beat == @game.bouts.size

pub live awaits_person =
  @has_caught_up and not @bout.is_over() and not @game.is_computer(@bout.mover())

fn new_seed() -> u32 { u32(Random.below(1_000_000)) }

pub fn play(move: Move) {
  if @awaits_person { _ = @game.play(move) }
}

task run_clock {
  run while not @has_caught_up

  var last_frame = await Window.next_frame()
  loop {
    now = await Window.next_frame()

    // A hidden tab gets no frames, so a long gap counts as a short one.
    seconds = min(now - last_frame, 250.0) / 1000.0
    last_frame = now
    @clock = min(@clock + seconds / duel_beat_seconds, F64(@game.bouts.size))
  }
}

task answer {
  run while @has_caught_up and @game.is_computer(@bout.mover())

  await sleep(thinking_time)
  if @game.computer_move() is some(move) { _ = @game.play(move) }
}
