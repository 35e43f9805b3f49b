test is_name {
  "sat1"               => true
  "sat1/power/battery" => true
  "sat1/température °" => true
  ""                   => false
  "/"                  => false
  "/sat1"              => false
  "sat1/"              => false
  "sat1//battery"      => false
}

test is_branch {
  ""           => true
  "sat1/power" => true
  "/"          => false
  "sat1/"      => false
}

test "a branch has itself and what's below it, but not a name that only starts the same" {
  branches = Set<Text>.of(["sat1/power"])
  expect is_in_branches(each("sat1/power", "sat1/power/bus", "sat1/power/é/volts"), branches)
  expect not is_in_branches(each("sat1", "sat1/powered", "sat10/power", "x/sat1/power"), branches)
}

test "the empty branch has every name, and no branches have none" {
  expect is_in_branches("sat1/power", Set<Text>.of([""]))
  expect not is_in_branches("sat1/power", Set<Text>())
}

// One of these starts with the other, which is where comparing text would go wrong.
type Part = sat | sat1
type Parts = List<Part> where it.size <= 3

fn spelled(parts: [Part]) -> Text { parts.map(part => part.name).join("/") }

test "a name is in a branch if its first parts are the branch's" (
  first: Part,
  rest: Parts,
  branches: List<Parts>,
) {
  var name: List<Part> = [first]
  name.extend(rest)
  expected = branches.any(branch => name.first_items(branch.size) == branch)
  expect is_in_branches(spelled(name), Set.of(branches.map(branch => spelled(branch)))) == expected
}
