// The result of a finished bout, and the controls of its replay.
import icons { Icon }
import widgets/toasts
import ../address
import ../clock
import ../hands { side_on }
import ../replaying { Tempo }
import ../reviewing
import ../session
import ../words
import ./lesson { Lesson }
import ./marks { Marks }

pub view Replay() {
  <div class="desk">
    <p class="prompt" id="replay-line" tabindex="-1">
      if reviewing.lesson is some(entry) { <Lesson entry={entry}/> } else { <Outcome/> }
    </p>
    <div class="transport">
      <button
        class="icon"
        aria-label={if replaying.is_running { "Pause" } else { "Play" }}
        on.click={replaying.play_or_pause()}
      >
        <Icon name={if replaying.is_running { icons.pause } else { icons.play }}/>
      </button>
      <div class="track">
        <input
          type="range"
          aria-label="Beat"
          min="1"
          max={session.game.bouts.size}
          value={clock.beat}
          on.input={replaying.seek(value)}
        />
        if reviewing.entries is some(entries) { <Marks entries={entries}/> }
      </div>
      <select aria-label="Tempo" value={replaying.tempo} on.change={replaying.set_tempo(value)}>
        for tempo in Tempo.all { <option value={tempo.name}>{tempo.label}</option> }
      </select>
    </div>
    <div class="row">
      <button id="open-review" aria-haspopup="dialog" on.click={reviewing.open()}>"Review"</button>
      <button on.click={await copy_link()}>"Copy link"</button>
      <button class="primary" on.click={session.start(session.game.rival)}>"Rematch"</button>
    </div>
    <Notation/>
  </div>
}

fn copy_link() {
  link = address.link_to(session.game)
  if await Clipboard.write(link) {
    toasts.show("Copied a link to this replay.", kind: :success)
  } else {
    toasts.show("This browser wouldn’t copy the link: {link}", kind: :error, duration: 0s)
  }
}

pub view Outcome() {
  last = session.game.latest()
  loser = last.loser() else return

  <strong class={loser.other().name}>{words.winner_line(session.game.rival, loser.other())}</strong>
  " {last.juggler(loser.other()).drops.with_noun("drop", "drops")} to {last.juggler(loser).drops}, in {session.game.moves.size} beats."
}

view Notation() {
  <ol class="notation" aria-label="The bout in siteswap, where S is a steal">
    for index, move in session.game.moves key index {
      <li class={side_on(index + 1).name} class.current={index + 1 == clock.beat}>
        match move {
          :throw(_, height, _) => "{height}"
          :steal(_, _) => "S"
          :wait => "0"
        }
      </li>
    }
  </ol>
}
