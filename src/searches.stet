// Runs searches off the main thread, and only a few at once, since one over the largest grid takes
// tens of megabytes.
import cores
import server/slots
import ./patch { Patch }
import ./rejection { Rejection }
import ./state { database, Name, Survey }

const max_at_once = 2

// Calls `search` with the survey as it is when its turn comes.
pub fn run<R: Copy + Owned>(
  name: Name,
  search: pure fn(Survey, [Patch]) -> R fails Rejection,
) -> R {
  slots.run_when_free("search", () => max_at_once, 1m, () => {
    (survey, patches) = database.state().snapshot(name)
    cores.compute(() => search(survey, patches)) else fail Rejection.busy
  }) else fail Rejection.busy
}
