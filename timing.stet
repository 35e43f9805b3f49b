// Telling the time. A task's deadline serves as the clock, since every program that imports the
// package has granted it `tasks`, and would have to grant it `Clock` as well.

import tasks

// A cleanup has this long after a cancel, so a cancel doesn't move a deadline that's this near.
const longest_timed = 5s

// Returns how long some work took, by a clock that ticks once a millisecond. The work runs as a
// cleanup, so it can wait and be timed even in a task that's canceled or past its deadline.
pub fn time_of(work: fn()) -> Duration {
  as_cleanup(() => tasks.limit_waits(longest_timed, () => {
    before = tasks.deadline_left()
    work()
    before - tasks.deadline_left()
  }))
}

// Keeps the thread busy for a little longer than another takes to wake up, which is about 0.1 ms.
// That's too short to time, so it reads the clock a fixed number of times.
pub fn spin() {
  tasks.limit_waits(longest_timed, () => for _ in 0..5000 { _ = tasks.deadline_left() })
}
