// How long a beat lasts in each phase, and the timing of what follows a bout's last drop.
import ./clock
import ./replaying
import ./session

const duel_beat_seconds = 0.7
const applause_time = 2500ms

// A duel's finish has to be over before the applause is.
const longest_finish = 2s

pub fn beat_seconds() -> F64 {
  if session.phase is :lobby | :replay { return replaying.tempo.beat_seconds }
  if not clock.has_caught_up { return duel_beat_seconds }
  min(duel_beat_seconds, F64(longest_finish.ms()) / 1000.0 / F64(clock.last_beat - clock.beat))
}

// The clock falls behind when frames are slow or the tab is hidden, and the replay won't wait.
task end_finish_on_time {
  run while session.phase == :applause

  await sleep(longest_finish)
  clock.run_from(clock.last_beat)
}

task replay_after_applause {
  run while session.phase == :applause

  await sleep(applause_time)
  session.replay_from(1)
}

task repeat_lobby_show {
  run while session.phase == :lobby and clock.has_played_out

  await sleep(1s)
  clock.run_from(1)
}
