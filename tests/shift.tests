test "every raise ends up acknowledged, however the threads take turns" {
  plan = Plan { frame_count: 2, frame_size: 2, round_count: 5, alarm_capacities: [1, 8] }

  // Each name is raised, so each needs at least one acknowledgement.
  expect simulate(only: [], () => run(plan)) >= plan.name_count()
}

test "every raise ends up acknowledged when one console or both do it by branch" {
  methods = [each(Method.all), :by_branch]
  plan = Plan { frame_count: 2, frame_size: 2, round_count: 5, alarm_capacities: [1, 8], methods }
  expect simulate(only: [], () => run(plan)) >= plan.name_count()
}
