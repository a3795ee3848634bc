// What a person can do on their beat, and what it would lead to.
import ../aiming
import ../clock
import ../colors
import ../outlook
import ../session
import ../words
import ./move_button { MoveButton }

pub view Turn() {
  <TurnDesk>
    <p class="prompt">
      <strong role="status">
        if aiming.is_hopeless { "Nothing saves any more. " }
      </strong>
      <Prompt/>
    </p>
    <Choices>
      // This row may scroll. The wait comes first, since the clubs can be picked on the board too.
      if aiming.moves.has(:wait) {
        <MoveButton move={:wait}>"Wait a beat"</MoveButton>
      }
      for club in aiming.usable_clubs {
        <button aria-pressed={aiming.club == club} on.click={aiming.choose(club)}>
          <i class="swatch" style.background-color={colors.of_club(club)}></i>
          if clock.bout.is_in_movers_hand(club) {
            "Throw {words.color(club)}"
          } else {
            "Steal {words.color(club)}"
          }
        </button>
      }
    </Choices>
  </TurnDesk>
}

// A stopped try shows its ending in these two as well, so that the board stays put.
pub view TurnDesk(children: view()) {
  <div class="desk turn">children()</div>
}

pub view Choices(children: view()) {
  <div class="row choices">children()</div>
}

view Prompt() {
  (rival, bout) = (session.game.rival, clock.bout)

  if aiming.preview is some(move) {
    if aiming.hint == move { <strong>"Hint: "</strong> }
    "{words.order(rival, bout, move)}. "
    <strong class={outlook.verdict(bout, move).name}>{words.remark(bout, move)}</strong>
  } else if session.awaits_person {
    <strong class={bout.mover().name}>"It’s {words.whose(rival, bout.mover())} beat. "</strong>
    match aiming.club {
      none => "There’s nothing in hand to throw."
      some(club)
        if bout.is_in_movers_hand(
          club
        ) => "Pick a numbered slot for {words.color(club)} to land in."
      some(club) => "Pick the slot of the hand that steals {words.color(club)}."
    }
  } else if session.game.is_computer(bout.mover()) {
    <strong class="away">"It’s {words.whose(rival, :away)} beat."</strong>
  }
}
