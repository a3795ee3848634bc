// The one bout that's kept in the browser's storage, which is the last that a person moved in.
import storage
import ./address
import ./codes { game_from }
import ./contest { Contest }

live saved_code = storage.slot("bout", "")
pub live saved_game = game_from(@saved_code.value)

// This is for a person's own move, which is all that can replace one saved bout with another.
pub fn replace_with(changed: Contest) {
  latest = changed.code_to_save() else return
  @saved_code.set(latest)
  address.leave_link()
}

// Saves any other change to the game whose code was `earlier`, unless that would lose another bout.
pub fn update(earlier: Text?, changed: Contest) {
  latest = changed.code_to_save() else return
  @saved_code.change(it => if it == earlier or it.is_empty() { it = latest })
  if @saved_code.value == latest { address.leave_link() }
}
