// How the two recounts share a core with each other and with requests.
import error
import semaphore
import tasks

// Background tasks share one core, so the public lists would take twice as long if the suggestions
// were counted at the same time. The publisher holds this while it works.
pub locked port Priority = semaphore.Semaphore

pub fn with_priority(work: fn() fails error.Error) {
  semaphore.with_permit(Priority, () => work()) catch tasks.CancelReason(_) {
    fail error.other("stopped while waiting to count")
  }
}

// Waits until no work that has priority is under way.
pub fn give_way() {
  with_priority(() => {})
}

// A background task is stopped if it runs for 5 s without a pause. Fails if the server is stopping.
pub fn pause() {
  if not tasks.yield_now() { fail error.other("stopped while counting") }
}

// On a busy site there's always more to count, so leave most of the core to requests. Returns false
// if the server is stopping.
pub fn rest_after(started: MonotonicTime) -> Bool {
  tasks.sleep(min(max((Clock.monotonic() - started) * 4, 1s), 10s)) is :woke
}
