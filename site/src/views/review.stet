// The list of a finished bout's drops, and of where each was decided.
import widgets/dialog
import ../contest
import ../game { Game }
import ../review { Entry }
import ../reviewing
import ../words

pub view Review(game: Game) {
  <dialog.Dialog class="review" aria-label="Review" on.close={reviewing.close()}>
    <div class="top">
      <h2>"Review"</h2>
      <button on.click={reviewing.close()}>"Close"</button>
    </div>
    <p role="status" class.sr-only={reviewing.entries is not none}>
      if reviewing.entries is none {
        "Working out where each drop was decided…"
      } else {
        "The review is ready."
      }
    </p>
    if reviewing.entries is some(entries) {
      <ol>
        for entry in entries key entry.goal.beat { <Item game={game} entry={entry}/> }
      </ol>
    }
  </dialog.Dialog>
}

view Item(game: Game, entry: Entry) {
  heading: HtmlName = "drop-{entry.goal.beat}"

  <li class={entry.goal.side().name}>
    <div>
      <h3 id={heading}>{words.drop_line(game.rival, entry)}</h3>
      <p>{words.slip_line(game, entry)}</p>
      <small>{words.goal_line(game.rival, entry.goal)}</small>
    </div>
    <div class="row">
      <button aria-describedby={heading} on.click={reviewing.show(entry)}>"Show me"</button>
      if contest.can_be_tried(game, entry) {
        <button class="primary" aria-describedby={heading} on.click={reviewing.try_again(entry)}>
          "Try again"
        </button>
      }
    </div>
  </li>
}
