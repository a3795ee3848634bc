// Which moment of the session's game is on show, and the frames that move it on.
import ./finish
import ./pace
import ./session

// This is in beats. It trails the game while a move plays out, and runs on past it in the finish.
pub var time = 1.0
var is_paused = false

pub live last_beat = finish.last_beat(session.game)
live whole_beat = @time.floor().to_int_clamped(1, @last_beat)
pub live bout = finish.bout_on(session.game, @whole_beat)

// This stays at the last drop, while `bout` follows the clubs through the finish.
pub live beat = min(@whole_beat, session.game.bouts.size)
pub live has_caught_up = @beat == session.game.bouts.size
pub live has_played_out = @whole_beat == @last_beat
pub live is_running = not @has_played_out and not @is_paused

pub fn run_from(new_beat: Int) {
  @time = F64(new_beat)
  @is_paused = false
}

pub fn pause() { @is_paused = true }

pub fn toggle_pause() { @is_paused = not @is_paused }

pub fn is_paused_on(wanted: Int) -> Bool { @is_paused and @time == F64(wanted) }

task tick {
  run while @is_running

  var last_frame = await Window.next_frame()
  loop {
    now = await Window.next_frame()

    // A hidden tab gets no frames, so a long gap counts as a short one.
    seconds = min(now - last_frame, 250.0) / 1000.0
    last_frame = now
    @time = min(@time + seconds / pace.beat_seconds(), F64(@last_beat))
  }
}
