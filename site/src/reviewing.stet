// The review of the finished bout on the page.
import worker
import ./review { Entry }
import ./session

// This is none until the review is ready, and while there's no finished bout.
pub var entries: List<Entry>? = none
pub var is_open = false

pub fn open() { @is_open = true }

pub fn close() { @is_open = false }

// The search runs in a worker, so that the replay doesn't stall. If none loads, it runs here.
task work_out_entries {
  restart on session.finished

  @entries = none
  game = session.finished else return
  @entries = await worker.run(() => review.entries(game)) else review.entries(game)
}
