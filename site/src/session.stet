// The game on the page, and the clock that plays it out.
import router
import storage
import widgets/toasts
import ./bout { Move }
import ./game { Game, Rival, play_exhibition }

const duel_beat_seconds = 0.7
const thinking_time = 450ms
const sulking_time = 1200ms
const applause_time = 2500ms

pub type Mode = lobby | duel | replay

pub table Tempo | label: Str    | beat_seconds: F64 {
  slow          | "Slow motion" | 0.8
  steady        | "Steady"      | 0.36
  showtime      | "Showtime"    | 0.22
}

const exhibition = play_exhibition()

pub var mode = Mode.lobby
pub var tempo = Tempo.steady
var is_paused = false

pub var game = exhibition

// The time that's on show, in beats. It trails the game while a move plays out.
pub var clock = 1.0

pub live beat = @clock.floor().to_int_clamped(1, @game.bouts.size)
pub live bout = @game.bouts[@beat - 1]
pub live has_caught_up = @beat == @game.bouts.size

pub live is_contested = @mode == :duel and not @bout.is_over()
pub live finished: Game? = if @mode != :lobby and @game.latest().is_over() { @game } else { none }
pub live is_running = not @has_caught_up and not @is_paused

pub live awaits_person =
  @has_caught_up and not @bout.is_over() and not @game.is_computer(@bout.mover())

live saved_code = storage.slot("bout", "")
pub live saved_game = Game.from_code(@saved_code.value)

fn new_seed() -> u32 { u32(Random.below(1_000_000)) }

pub fn start(rival: Rival) {
  @game = Game(rival, new_seed())
  show(:duel, 1)
  leave_link()
}

pub fn open_lobby() {
  show_exhibition()
  leave_link()
}

fn show_exhibition() {
  @game = exhibition
  show(:lobby, 1)
  @is_paused = Window.matches_media("(prefers-reduced-motion: reduce)")
}

task open_first_screen {
  show_exhibition()
  code = router.query("bout") else return
  match Game.from_code(code) {
    some(linked) => resume(linked)
    none => toasts.show("That link doesn’t lead to a bout.", kind: :error)
  }
}

pub fn resume(take earlier: Game) {
  show(:duel, earlier.bouts.size)
  @game = earlier
}

fn show(new_mode: Mode, new_beat: Int) {
  @mode = new_mode
  @clock = F64(new_beat)
  @is_paused = false
}

// A person's own move is all that can replace one saved bout with another.
pub fn play(move: Move) {
  if not @awaits_person or not @game.play_for_person(move) { return }
  @saved_code.set(@game.code())
  leave_link()
}

pub fn take_back() {
  if @game.moves.is_empty() { return }
  earlier = @game.code()
  @game.take_back()
  show(:duel, @game.bouts.size)
  update_save(earlier)
}

// Saves a change to the game whose code was `earlier`, unless that would lose some other bout.
fn update_save(earlier: Str) {
  latest = @game.code()
  @saved_code.change(it => if it == earlier or it.is_empty() { it = latest })
  if @saved_code.value == latest { leave_link() }
}

// Once a game is saved or left, a reload mustn't go back to the link that opened it.
fn leave_link() {
  if router.query("bout") is not none { router.replace("/") }
}

pub fn play_or_pause() {
  if @has_caught_up { show(:replay, 1) } else { @is_paused = not @is_paused }
}

pub fn seek(new_beat: Int) {
  show(:replay, new_beat)
  @is_paused = true
}

pub fn is_paused_on(wanted: Int) -> Bool {
  @mode == :replay and @is_paused and @clock == F64(wanted)
}

pub fn set_tempo(choice: Tempo) { @tempo = choice }

task run_clock {
  run while @is_running

  var last_frame = await Window.next_frame()
  loop {
    now = await Window.next_frame()

    // A hidden tab gets no frames, so a long gap counts as a short one.
    seconds = min(now - last_frame, 250.0) / 1000.0
    last_frame = now
    beat_seconds = if @mode == :duel { duel_beat_seconds } else { @tempo.beat_seconds }
    @clock = min(@clock + seconds / beat_seconds, F64(@game.bouts.size))
  }
}

task answer {
  run while @mode == :duel and @has_caught_up and @game.is_computer(@bout.mover())

  await sleep(if @game.fallen_on(@beat).is_empty() { thinking_time } else { sulking_time })
  earlier = @game.code()
  if @game.play_for_computer() { update_save(earlier) }
}

task replay_when_over {
  run while @mode == :duel and @bout.is_over()

  await sleep(applause_time)
  show(:replay, 1)
}

task loop_exhibition {
  run while @mode == :lobby and @has_caught_up

  await sleep(1s)
  @clock = 1.0
}
