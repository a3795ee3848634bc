// The link to a bout, which is the page's address with `?bout=CODE`.
import browser
import router
import ./codes { code_of }
import ./game { Game }

pub fn link_to(game: Game) -> Text {
  "{window.location.origin}{window.location.pathname}?bout={code_of(game)}"
}

pub fn linked_code() -> Text? { router.query("bout") }

// Once a game is saved or left, a reload mustn't go back to the link that opened it.
pub fn leave_link() {
  if linked_code() is not none { router.replace("/") }
}
