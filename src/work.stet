// Keeps a request's work apart from its connection's task, which holds the client's draft.
import tasks

// If the work runs out of memory or panics, only it is stopped, and this fails with a StopReport.
pub fn stoppable<T: Copy + Owned, E: Copy>(work: concurrent fn() -> T fails E) -> T {
  tasks.isolated(work)
}
