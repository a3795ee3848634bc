import icons { Icon }
import widgets/toasts
import ./aiming
import ./clock
import ./codes { game_from }
import ./commands
import ./commentary
import ./game { Game }
import ./replaying
import ./reviewing
import ./session
import ./sound
import ./views/board { Board }
import ./views/help { Help }
import ./views/legend { Legend }
import ./views/lobby { Lobby }
import ./views/replay { Replay }
import ./views/review { Review }
import ./views/score { Score }
import ./views/stage { Stage }
import ./views/try_desk { TryDesk }
import ./views/turn { Turn }

// Short of reading a link or a save, nothing on the page can choose the computer's move for it.
claim never uses Game.play except [Game.play_for_person, Game.play_for_computer, game_from]

var shows_help = false

view Page() {
  <main class="dark" on.keydown={commands.press(event)}>
    <header>
      <h1>"Stolen in " <em>"Midair"</em></h1>
      <Tools/>
    </header>
    <Arena/>
    <div class="table" tabindex="-1">
      if session.phase == :lobby {
        <Lobby/>
      } else {
        <Commentary/>
        <Board/>
        if session.tried_entry is some(entry) {
          <TryDesk entry={entry}/>
        } else if session.phase == :duel {
          <Turn/>
        } else {
          <Replay/>
        }
      }
    </div>
    if session.phase != :lobby { <Legend/> }
    if reviewing.is_open and session.finished is some(finished) { <Review game={finished}/> }
    if @shows_help { <Help on.close={@shows_help = false}/> }
    <toasts.ToastList/>
  </main>
}

view Commentary() {
  // Until its last drop, a running replay goes by too fast to be read aloud.
  is_quiet = replaying.is_running and not clock.has_caught_up

  <p class="commentary" aria-live={if is_quiet { "off" } else { "polite" }}>
    {commentary.report(session.game, clock.beat)}
  </p>
}

view Arena() {
  <div class="arena">
    if session.phase != :lobby { <Score/> }
    <Stage/>
  </div>
}

view Tools() {
  if session.phase != :lobby {
    <Tool label="Hint" disabled={not session.awaits_person} on.click={aiming.show_hint()}>
      <Icon name={icons.lightbulb}/>
    </Tool>
    <Tool label="Take back" disabled={not session.can_take_back} on.click={session.take_back()}>
      <Icon name={icons.undo_2}/>
    </Tool>
    <Tool label="New bout" on.click={session.open_lobby()}><Icon name={icons.tent}/></Tool>
  }
  <Tool label="Sound" aria-pressed={sound.is_on} on.click={sound.toggle()}>
    <Icon name={if sound.is_on { icons.volume_2 } else { icons.volume_x }}/>
  </Tool>
  <Tool label="Rules" on.click={@shows_help = true}><Icon name={icons.book_open}/></Tool>
}

// A phone has room for just the icon.
view Tool(label: Str, children: view(), ...button) {
  <button class="ghost" aria-label={label} ...>
    children() <span class="wide-only">{label}</span>
  </button>
}
