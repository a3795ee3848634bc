// Each juggler's drops and heights.
import ../bout { drops_to_lose }
import ../clock
import ../hands { Side }
import ../session
import ../words

pub view Score() {
  <div class="score">
    <Corner side={:home}/>
    <Corner side={:away}/>
  </div>
}

view Corner(side: Side) {
  juggler = clock.bout.juggler(side)
  drops = juggler.drops.with_noun("drop", "drops")

  <section
    class="corner {side.name}"
    class.moving={clock.has_caught_up and not clock.bout.is_over() and clock.bout.mover() == side}
  >
    <div class="billing">
      <h2>{words.name(session.game.rival, side)}</h2>
      <span class="drops" role="img" aria-label={drops} title={drops}>
        for mark in 0..drops_to_lose { <i class.dropped={mark < juggler.drops}>"✕"</i> }
      </span>
    </div>
    <ul class="heights" aria-label="Heights to choose from">
      for height in juggler.rack.choices().sorted() { <li>"{height}"</li> }
    </ul>
    waiting = juggler.rack.queue[juggler.rack.choice_count..].map(height => "{height}").join(" · ")
    <small>
      if waiting.is_empty() { "Every height is open" } else { "Next up: {waiting}" }
    </small>
  </section>
}
