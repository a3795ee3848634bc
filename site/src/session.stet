// The contest on the page and its phase, and each way in which they change.
import widgets/toasts
import ./address
import ./bout { Move }
import ./clock
import ./codes { game_from }
import ./contest { Contest, Hint }
import ./game { Game, Rival }
import ./lobby_show
import ./phase { Mode, phase_of }
import ./review { Entry }
import ./save

const thinking_time = 450ms
const sulking_time = 1200ms

var mode = Mode.lobby
var current = Contest.new_duel(lobby_show.recording)

pub live game = @current.game
pub live tried_entry = @current.as_try?.entry
pub live can_take_back = @current.can_take_back()

live has_ended = clock.bout.is_over() or @current.has_stopped_by(clock.bout)
pub live phase = phase_of(@mode, @tried_entry is not none, @has_ended)

// The game to review. During a try, it's the one that the try came from.
pub live finished: Game? = if @mode != :lobby and @current.real_game().latest().is_over() {
  @current.real_game()
} else {
  none
}

live awaits_move = clock.has_caught_up and @phase is :duel | :open_try
pub live awaits_person = @awaits_move and not @game.is_computer(clock.bout.mover())

fn show(new_mode: Mode, beat: Int) {
  @mode = new_mode
  clock.run_from(beat)
}

task open_first_screen {
  show_lobby()
  code = address.linked_code() else return
  match game_from(code) {
    some(linked) => resume(linked)
    none => toasts.show("That link doesn’t lead to a bout.", kind: :error)
  }
}

fn show_lobby() {
  @current = Contest.new_duel(lobby_show.recording)
  show(:lobby, 1)
  if Window.matches_media("(prefers-reduced-motion: reduce)") { clock.pause() }
}

pub fn open_lobby() {
  show_lobby()
  address.leave_link()
}

pub fn start(rival: Rival) {
  resume(Game(rival, u32(Random.below(1_000_000))))
  address.leave_link()
}

pub fn resume(take earlier: Game) {
  show(:play, earlier.bouts.size)
  @current = Contest.new_duel(earlier)
}

pub fn replay_from(beat: Int) { show(:replay, beat) }

pub fn play(move: Move) {
  if @awaits_person and @current.play_for_person(move) { save.replace_with(@current) }
}

task play_for_computer {
  run while @awaits_move and not @awaits_person

  await sleep(if @game.fallen_on(clock.beat).is_empty() { thinking_time } else { sulking_time })
  earlier = @current.code_to_save()
  if @current.play_for_computer() { save.update(earlier, @current) }
}

pub fn take_back() {
  if not @can_take_back { return }
  earlier = @current.code_to_save()
  @current.take_back()
  save.update(earlier, @current)
  show(:play, @game.bouts.size)
}

pub fn hint() -> Hint? { @current.hint() }

pub fn start_try(entry: Entry) {
  @current = Contest.new_try(@current.real_game(), entry)
  show(:play, entry.beat_to_show())
}

// Goes back to the finished bout's replay, paused at the slip.
pub fn leave_try() {
  entry = @tried_entry else return
  @current = Contest.new_duel(@current.real_game())
  replay_from(entry.beat_to_show())
  clock.pause()
}

pub fn play_on() { @current = Contest.new_duel(@game) }
