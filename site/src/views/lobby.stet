// The first screen, where a person picks a rival.
import ../game { Rival }
import ../session

pub view Lobby() {
  <div class="lobby">
    <h2>"Give your rival more landings than hands."</h2>
    <p>
      "A turn-based juggling duel. Every throw books a catch up to nine beats ahead. "
      "Two clubs due in one hand force a drop, and three drops lose."
    </p>
    <div class="rivals">
      for rival in Rival.all {
        <button class="plain rival" id={rival.name} on.click={session.start(rival)}>
          <small>{rival.billing}</small>
          <strong>"Play {rival.title}"</strong>
          <span>{rival.manner}</span>
        </button>
      }
    </div>
    if session.saved_game is some(saved) {
      <button class="primary" on.click={session.resume(saved)}>
        if saved.latest().is_over() {
          "Replay your last bout"
        } else {
          "Continue with {saved.rival.title}, on beat {saved.latest().beat}"
        }
      </button>
    }
  </div>
}
