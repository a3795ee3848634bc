// The band. Each height has its own note, so a replay plays the bout as a tune.
import browser
import ./clock
import ./rack
import ./session

// A pentatonic scale, in hertz, with a note for each height from 2 to 9.
const scale = [261.63, 293.66, 329.63, 392.0, 440.0, 523.25, 587.33, 659.25]

pub var is_on = false

// A browser allows sound only after a click, so this is made when the sound is turned on.
var audio: AudioContext? = none

pub fn toggle() {
  @is_on = not @is_on
  if @audio is none and window.supports("AudioContext") { @audio = AudioContext() }
}

task accompany_moves {
  run while @is_on and clock.is_running
  restart on clock.beat

  match session.game.moves.get(clock.beat - 1) {
    some(:throw(_, height, _)) => play_note(scale[height - rack.lowest])
    some(:steal(_, _)) => for step, note in scale[4..] {
      play_note(2.0 * note, delay: 0.04 * F64(step))
    }
    else => return
  }
}

task accompany_drops {
  run while @is_on
  restart on clock.beat

  if session.game.fallen_on(clock.beat).is_empty() { return }
  for step, note in [146.83, 138.59, 130.81, 98.0] { play_note(note, delay: 0.09 * F64(step)) }
}

fn play_note(frequency: F64, delay: F64 = 0.0) {
  context = @audio else return
  start = context.current_time + delay
  tone = OscillatorNode(context, frequency: frequency, type: :triangle)
  volume = GainNode(context)
  volume.gain.set_value_at_time(0.15, start)
  volume.gain.exponential_ramp_to_value_at_time(0.001, start + 0.45)
  tone.connect(volume)
  volume.connect(context.destination)
  tone.start(start)
  tone.stop(start + 0.45)
}
