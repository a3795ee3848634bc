// The first screen, where a person picks a rival.
import ../game { Rival }
import ../save
import ../session
import ../words

// What a rival's card says above and below their name.
table card_words(rival: Rival) -> (Str, Str) {
  :pip    => ("Gentle", "Lives for the moment")
  :marlo  => ("Crafty", "Sees three beats ahead")
  :vesper => ("Merciless", "Sees five beats ahead")
  :friend => ("Two players", "Take turns on this screen")
}

pub view Lobby() {
  <div class="lobby">
    <h2>"Give your rival more landings than hands."</h2>
    <p>
      "A turn-based juggling duel. Every throw books a catch up to nine beats ahead. "
      "Two clubs due in one hand force a drop, and three drops lose."
    </p>
    <div class="rivals">
      for rival in Rival.all {
        (billing, manner) = card_words(rival)

        <button class="plain rival" id={rival.name} on.click={session.start(rival)}>
          <small>{billing}</small>
          <strong>"Play {words.title(rival)}"</strong>
          <span>{manner}</span>
        </button>
      }
    </div>
    if save.saved_game is some(saved) {
      <button class="primary" on.click={session.resume(saved)}>
        if saved.latest().is_over() {
          "Replay your last bout"
        } else {
          "Continue with {words.title(saved.rival)}, on beat {saved.latest().beat}"
        }
      </button>
    }
  </div>
}
