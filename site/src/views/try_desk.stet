// A try's goal, with its turn or, once it has stopped, how it went.
import ../clock
import ../review { Entry }
import ../reviewing
import ../session
import ../words
import ./turn { Choices, Turn, TurnDesk }

pub view TryDesk(entry: Entry) {
  <div class="try">
    <div class="desk goal {entry.goal.side().name}">
      <p id="goal" tabindex="-1">
        <strong>{words.goal_line(session.game.rival, entry.goal)}</strong>
        " It’s beat {clock.beat}."
      </p>
      <button class="small" on.click={reviewing.come_back()}>"Back to the review"</button>
    </div>
    if session.phase == :stopped_try { <Ending entry={entry}/> } else { <Turn/> }
  </div>
}

view Ending(entry: Entry) {
  is_met = entry.goal.standing(clock.bout) == :met

  <TurnDesk>
    <p class="prompt" role="alert">
      <strong class={if is_met { "met" } else { "missed" }}>
        if is_met { "Goal met!" } else { "Goal missed." }
      </strong>
      " The try stopped on beat {clock.beat}."
    </p>
    <Choices>
      <button class.primary={not is_met} on.click={reviewing.try_again(entry)}>"Try again"</button>
      if not clock.bout.is_over() {
        <button class.primary={is_met} on.click={session.play_on()}>"Play on"</button>
      }
    </Choices>
  </TurnDesk>
}
