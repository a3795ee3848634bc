// The review of the finished bout on the page.
import worker
import ./replaying
import ./review { Entry }
import ./session

// This is none until the review is ready, and while there's no finished bout.
pub var entries: List<Entry>? = none
pub var is_open = false

var shown: Entry? = none

// The entry that Show me was pressed for, while the replay is paused on its beat.
pub live lesson: Entry? = if @shown is some(entry)
    and replaying.is_paused_on(entry.beat_to_show()) {
  entry
} else {
  none
}

pub fn open() { @is_open = true }

// The button that opened the review may have been a try's, and have gone.
pub fn close() {
  @is_open = false
  Window.focus("open-review")
}

// The focus goes to the line that explains it, so that a screen reader reads that out.
pub fn show(entry: Entry) {
  @is_open = false
  replaying.seek(entry.beat_to_show())
  @shown = entry
  Window.focus("replay-line")
}

pub fn try_again(entry: Entry) {
  @is_open = false
  session.start_try(entry)
  Window.focus("goal")
}

pub fn come_back() {
  session.leave_try()
  open()
}

// The search runs in a worker, so that the replay doesn't stall. If none loads, it runs here.
task work_out_entries {
  restart on session.finished

  @entries = none
  @shown = none
  game = session.finished else return
  @entries = await worker.run(() => review.entries(game)) else review.entries(game)
}
