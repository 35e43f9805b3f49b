// Telling the time. A task's deadline serves as the clock, since every program that imports the
// package has granted it `tasks`, and would have to grant it `Clock` as well.

import tasks

// A cleanup has this long after a cancel, so a cancel doesn't move a deadline that's this near.
const longest_timed = 5s

// Returns how long some work took, by a clock that ticks once a millisecond. The work runs as a
// cleanup, so it can wait and be timed even in a task that's canceled or past its deadline.
pub fn time_of(work: fn()) -> Duration {
  as_cleanup(() => tasks.limit_waits(longest_timed, () => {
    before = tasks.deadline_left()
    work()
    before - tasks.deadline_left()
  }))
}

// Keeps the thread busy for a little longer than another takes to wake up, which is about 0.1 ms.
// That's too short to time, so it reads the clock a fixed number of times.
pub fn spin() {
  tasks.limit_waits(longest_timed, () => for _ in 0..5000 { _ = tasks.deadline_left() })
}

// Returns how many values of a type can be copied in about 30 us, or none if `most` can. A package
// can't ask for a type's size, so this tries ever larger copies, which takes about 10 ms if
// it gets to one that's too slow.
pub fn quick_copy_limit<T: Plain>(most: Size) -> Size? {
  var count = 1, room = List<T?>()
  while count < most {
    room.grow_to(4 * count, none)
    if not is_quick_to_copy(edit room) { return count }
    count *= 2
  }

  none
}

// Returns whether half of the room can be copied 32 times within one tick. A try can be interrupted
// or begin just before a tick, but nothing can make a slow copy look quick.
fn is_quick_to_copy<T: Plain>(edit room: [T]) -> Bool {
  half = room.size / 2
  for _ in 0..4 {
    if time_of(() => for _ in 0..32 { room.copy_items(0, half, half) }) == 0s { return true }
  }

  false
}
