fn table_of_two_pages() -> Table<Int> {
  var values = Table<Int>.new(2 * page_size)
  for _ in 0..2 { values.add_page() }
  values
}

test "a value is quiet only if neither it nor the one before it is an alarm change" {
  var values = table_of_two_pages()
  (first, second, third) = (each(Level.all), each(Level.all), each(Level.all))
  expect not values.store_if_quiet(70, 0, first)
  for level in [first, second] { values.store(values.next_update(70, 0, level)) }

  var copied = List<Update<Int>>()
  values.copy_newer(Group { page: 1, members: u64.max_value() }, 0, edit copied)
  expect copied == [
    Update {
      topic_id: 70,
      sequence: 2,
      value: 0,
      level: second,
      previous_level: first,
      unacknowledged_level: Level.all[max(Int(first), Int(second))],
    },
  ]

  expect values.store_if_quiet(70, 0, third) == (first == second and second == third)
}

test "no value of an armed topic is quiet" (to_arm: u64, to_disarm: u64) {
  var values = table_of_two_pages()
  values.store(values.next_update(127, 0, :normal))
  values.arm(Group { page: 1, members: to_arm })
  values.disarm(Group { page: 1, members: to_disarm })
  for k in 0..page_size {
    expect values.store_if_quiet(u32(k), 0, :normal)
    expect values.store_if_quiet(u32(64 + k), 0, :normal) == (((to_arm & ~to_disarm) >> k) & 1 == 0)
  }
}
