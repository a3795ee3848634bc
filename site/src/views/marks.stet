// The marks of a bout's drops and slips, above and below the replay's slider.
import ../review { Entry }
import ../session
import ./lesson { Mark, Sign }

pub view Marks(entries: [Entry]) {
  slips = review.slip_beats(entries)

  <Strip mark={:drop} label="Drops" beats={entries.map(entry => entry.goal.beat)}/>
  if not slips.is_empty() { <Strip mark={:slip} label="Slips" beats={slips}/> }
}

// Each item is as wide as the beats since the one before, so marks that would overlap give way.
view Strip(mark: Mark, label: Str, beats: [Size]) {
  <ol class="marks {mark.name}" aria-label={label}>
    for at, beat in beats key at {
      <li style.flex-grow={beat - (beats.get(at - 1) else 1)}>
        <Sign mark={mark}/>
        <span class="sr-only">"Beat {beat}"</span>
      </li>
    }
    <li aria-hidden="true" style.flex-grow={session.game.bouts.size - (beats.last() else 1)}></li>
  </ol>
}
