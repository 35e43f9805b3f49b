// Has two consoles acknowledge a flood of alarms on real threads, with enough names that the others
// run during every delivery. One has a short alarm queue, and the other a very long one.

import ../tests/shift { Method, Plan }

fn main() {
  for method in Method.all {
    update_count = shift.run(Plan {
      frame_count: 1000,
      frame_size: 100,
      round_count: 200,
      alarm_capacities: [64, 1_000_000],
      methods: [method, :by_list],
    })

    Console.print(
      "{method}: acknowledging published {update_count} updates, and left no raise waiting"
    )
  }
}
