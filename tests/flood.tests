test "the rules hold however the threads take turns" {
  plan = Plan {
    publisher_count: 2,
    sensor_count: 2,
    round_count: 6,
    noisy_count: 1,
    alarm_period: 2,
    consoles: [
      ConsolePlan { publishers: [0, 1], alarm_capacity: 1 },
      ConsolePlan { publishers: [1], alarm_capacity: 3 },
      ConsolePlan { publishers: [0, 1], alarm_capacity: 0, pause: 1s },
    ],
  }

  // Each console makes its own checks, and one that's never woken would hang the run.
  overflow_count = simulate(only: [], () => run(plan))
  expect overflow_count > 0
}
