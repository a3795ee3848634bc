// The game on the page, and the clock that plays it out.
import widgets/toasts
import ./address
import ./bout { Move }
import ./codes { game_from }
import ./contest { Contest, Hint }
import ./finish
import ./game { Game, Rival }
import ./lobby_show
import ./review { Entry }
import ./save

const duel_beat_seconds = 0.7
const thinking_time = 450ms
const sulking_time = 1200ms
const applause_time = 2500ms

// A duel's finish has to be over before the applause is.
const longest_finish = 2s

// What the page is doing. The applause is the wait between a duel's last drop and its replay.
// A phase that's in play takes the game's keys.
pub table Phase | is_in_play: Bool {
  lobby | false
  duel | true
  applause | false
  replay | false
  open_try | true
  stopped_try | true
}

// What a person last asked for. The bout on show settles the rest of the phase.
type Request = lobby | play | replay

table phase_of(request: Request, is_try: Bool, has_ended: Bool) -> Phase {
  :lobby | _ | _ => :lobby
  :replay | _ | _ => :replay
  :play | false | false => :duel
  :play | false | true => :applause
  :play | true | false => :open_try
  :play | true | true => :stopped_try
}

pub table Tempo | label: Str    | beat_seconds: F64 {
  slow          | "Slow motion" | 0.8
  steady        | "Steady"      | 0.36
  showtime      | "Showtime"    | 0.22
}

var request = Request.lobby
pub var tempo = Tempo.steady
var is_paused = false

var current = Contest.new_duel(lobby_show.recording)
pub live game = @current.game
pub live tried_entry = @current.as_try?.entry

// The time that's on show, in beats. It trails the game while a move plays out, and runs on past
// it in the finish.
pub var clock = 1.0

live last_beat = finish.last_beat(@game)
live clock_beat = @clock.floor().to_int_clamped(1, @last_beat)
pub live bout = finish.bout_on(@game, @clock_beat)

// This stays at the last drop, while `bout` follows the clubs through the finish.
pub live beat = min(@clock_beat, @game.bouts.size)
pub live has_caught_up = @beat == @game.bouts.size
live has_played_out = @clock_beat == @last_beat

pub live phase =
  phase_of(@request, @tried_entry is not none, @bout.is_over() or @current.has_stopped_by(@bout))

pub live finished: Game? = if @phase != :lobby and @current.real_game().latest().is_over() {
  @current.real_game()
} else {
  none
}

pub live is_running = not @has_played_out and not @is_paused
pub live is_replaying = @phase == :replay and @is_running

live awaits_move = @has_caught_up and @phase is :duel | :open_try
pub live awaits_person = @awaits_move and not @game.is_computer(@bout.mover())

pub live can_take_back = @current.can_take_back()

fn new_seed() -> u32 { u32(Random.below(1_000_000)) }

pub fn start(rival: Rival) {
  set_game(Game(rival, new_seed()))
  show(:play, 1)
  address.leave_link()
}

pub fn open_lobby() {
  show_exhibition()
  address.leave_link()
}

fn show_exhibition() {
  set_game(lobby_show.recording)
  show(:lobby, 1)
  @is_paused = Window.matches_media("(prefers-reduced-motion: reduce)")
}

task open_first_screen {
  show_exhibition()
  code = address.linked_code() else return
  match game_from(code) {
    some(linked) => resume(linked)
    none => toasts.show("That link doesn’t lead to a bout.", kind: :error)
  }
}

pub fn resume(take earlier: Game) {
  show(:play, earlier.bouts.size)
  set_game(earlier)
}

fn set_game(take new_game: Game) { @current = Contest.new_duel(new_game) }

fn show(new_request: Request, new_beat: Int) {
  @request = new_request
  @clock = F64(new_beat)
  @is_paused = false
}

pub fn play(move: Move) {
  if @awaits_person and @current.play_for_person(move) { save.replace_with(@current) }
}

fn play_for_computer() {
  earlier = @current.code_to_save()
  if @current.play_for_computer() { save.update(earlier, @current) }
}

pub fn take_back() {
  if not @can_take_back { return }
  earlier = @current.code_to_save()
  @current.take_back()
  save.update(earlier, @current)
  show(:play, @game.bouts.size)
}

pub fn hint() -> Hint? { @current.hint() }

pub fn start_try(entry: Entry) {
  @current = Contest.new_try(@current.real_game(), entry)
  show(:play, entry.beat_to_show())
}

pub fn leave_try() {
  entry = @tried_entry else return
  set_game(@current.real_game())
  seek(entry.beat_to_show())
}

pub fn play_on() { set_game(@game) }

// A duel's finish can't be paused, and Play goes straight to its replay.
pub fn play_or_pause() {
  if @phase == :applause or @has_played_out { show(:replay, 1) } else { @is_paused = not @is_paused }
}

pub fn seek(new_beat: Int) {
  show(:replay, new_beat)
  @is_paused = true
}

pub fn is_paused_on(wanted: Int) -> Bool {
  @phase == :replay and @is_paused and @clock == F64(wanted)
}

pub fn set_tempo(choice: Tempo) { @tempo = choice }

fn beat_seconds() -> F64 {
  if @phase is :lobby | :replay { return @tempo.beat_seconds }
  if not @has_caught_up { return duel_beat_seconds }
  min(duel_beat_seconds, F64(longest_finish.ms()) / 1000.0 / F64(@last_beat - @beat))
}

task run_clock {
  run while @is_running

  var last_frame = await Window.next_frame()
  loop {
    now = await Window.next_frame()

    // A hidden tab gets no frames, so a long gap counts as a short one.
    seconds = min(now - last_frame, 250.0) / 1000.0
    last_frame = now
    @clock = min(@clock + seconds / beat_seconds(), F64(@last_beat))
  }
}

task answer {
  run while @awaits_move and not @awaits_person

  await sleep(if @game.fallen_on(@beat).is_empty() { thinking_time } else { sulking_time })
  play_for_computer()
}

// The clock falls behind when frames are slow or the tab is hidden, and the replay won't wait.
task end_finish_on_time {
  run while @phase == :applause

  await sleep(longest_finish)
  @clock = F64(@last_beat)
}

task replay_when_over {
  run while @phase == :applause

  await sleep(applause_time)
  show(:replay, 1)
}

task loop_exhibition {
  run while @phase == :lobby and @has_played_out

  await sleep(1s)
  @clock = 1.0
}
