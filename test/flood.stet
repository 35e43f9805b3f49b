// Checks the rules on real threads, with enough names that publishers run during every picture.

import ../tests/flood { ConsolePlan, Plan }

fn main() {
  overflow_count = flood.run(Plan {
    publisher_count: 2,
    sensor_count: 10_000,
    round_count: 5000,
    noisy_count: 3,
    alarm_period: 4,
    consoles: [
      ConsolePlan { publishers: [0, 1], alarm_capacity: 10_000 },
      ConsolePlan { publishers: [0, 1], alarm_capacity: 2 },
      ConsolePlan { publishers: [1], alarm_capacity: 16, pause: 20ms },
    ],
  })

  if overflow_count == 0 { panic("a frame of 3 alarm changes fitted in a queue of 2") }
  Console.print("the rules held through {overflow_count} overflows")
}
