// What the page is doing.

// The applause is the wait between a duel's last drop and its replay. A phase that's in play takes
// the game's keys.
pub table Phase | is_in_play: Bool {
  lobby         | false
  duel          | true
  applause      | false
  replay        | false
  open_try      | true
  stopped_try   | true
}

// Where the page was last sent. The bout on show settles the rest of the phase.
pub type Mode = lobby | play | replay

pub table phase_of(mode: Mode, is_try: Bool, has_ended: Bool) -> Phase {
  :lobby  | _     | _     => :lobby
  :replay | _     | _     => :replay
  :play   | false | false => :duel
  :play   | false | true  => :applause
  :play   | true  | false => :open_try
  :play   | true  | true  => :stopped_try
}
