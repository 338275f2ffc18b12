// Runs searches off the main thread, and only a few at once, since one over the largest grid takes
// tens of megabytes.
import cores
import server/slots
import ./patch { Patch }
import ./rejection { Rejection }
import ./state { database, Header, Survey }

// Each has its own line, so that a crowd of watchers can't hold up the upload that they wait for,
// and a WIDEST, which is many searches, can't hold up an answer.
pub type Purpose = answering | measuring | steering

const max_at_once = 2  // for each purpose

// Calls `search` with the survey as it is when its turn comes. Fails if some other grid has the
// name by then.
pub fn run<R: Copy + Owned>(
  purpose: Purpose,
  header: Header,
  search: pure fn(Survey, [Patch]) -> R fails Rejection,
) -> R {
  slots.run_when_free(purpose.name, () => max_at_once, 1m, () => {
    (survey, patches) = database.state().snapshot(header.name)
    if not survey.has_header(header) { fail Rejection.missing }
    cores.compute(() => search(survey, patches)) else fail Rejection.busy
  }) else fail Rejection.busy
}
