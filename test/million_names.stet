// Checks the rules on real threads with a million names, where a picture takes over a hundred
// steps.

import ../tests/flood { ConsolePlan, Plan }

fn main() {
  overflow_count = flood.run(Plan {
    publisher_count: 2,
    sensor_count: 500_000,
    round_count: 40,
    noisy_count: 1000,
    alarm_period: 2,
    consoles: [
      ConsolePlan { publishers: [0, 1], alarm_capacity: 100_000 },
      ConsolePlan { publishers: [1], alarm_capacity: 999 },
    ],
  })

  if overflow_count == 0 {
    panic("a frame of 1,000 alarm changes fitted in a queue of 999")
  }

  Console.print("the rules held through {overflow_count} overflows")
}
