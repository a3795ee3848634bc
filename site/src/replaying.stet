// The replay's controls.
import ./clock
import ./session

pub table Tempo | label: Str    | beat_seconds: F64 {
  slow          | "Slow motion" | 0.8
  steady        | "Steady"      | 0.36
  showtime      | "Showtime"    | 0.22
}

pub var tempo = Tempo.steady
pub live is_running = session.phase == :replay and clock.is_running

pub fn set_tempo(choice: Tempo) { @tempo = choice }

// The applause can't be paused, and Play goes straight to the replay.
pub fn play_or_pause() {
  if session.phase == :applause or clock.has_played_out {
    session.replay_from(1)
  } else {
    clock.toggle_pause()
  }
}

pub fn seek(beat: Int) {
  session.replay_from(beat)
  clock.pause()
}

pub fn is_paused_on(beat: Int) -> Bool { session.phase == :replay and clock.is_paused_on(beat) }
