import random

fn ids_below(directory: Directory, branch: Str) -> List<Int> {
  ids_of(directory.topics_below(branch))
}

fn ids_of(groups: [Group]) -> List<Int> {
  var ids = List<Int>()
  for group in groups {
    for k in 0..64 {
      if (group.members >> k) & 1 == 1 { ids.push(Int(group.page) * 64 + k) }
    }
  }

  ids
}

test "a branch may be a name too, and a name that only starts the same isn't below it" {
  var directory = Directory.new(4)
  for name in ["sat/power/bus", "sat/powered", "sat/power", "power/sat"] { _ = directory.add(name) }
  expect directory.id_of("sat/power") == 2 and ids_below(directory, "sat/power") == [0]
  expect directory.id_of(each("", "sat", "power", "sat/", "/sat/power", "sat//power")) is none
  expect ids_below(directory, "") == [0, 1, 2, 3] and ids_below(directory, "sat/powered") == []
}

test "a branch's own name takes its place among those below it, on any page" {
  own = each(0, 64, 70, 100, 127, 128, 200, 300)
  var directory = Directory.new(301)
  for id in 0..=300 {
    parent = if id is 65 | 80 | 199 { "sat" } else { "other" }
    _ = directory.add(if id == own { "sat" } else { "{parent}/{id}" })
  }

  expect ids_of(directory.topics_in("sat")) == [65, 80, 199, own].sorted()
  expect ids_of(directory.topics_in("sat/80")) == [80] and directory.topics_in("sa").is_empty()
}

fn random_name(edit rng: random.Rng) -> Text {
  List.filled_by(1 + rng.below(5), _ => ["a", "ab", "b", "é"][rng.below(4)]).join("/")
}

test "it answers as a plain list of names does" (seed: u64) {
  var rng = random.new(seed), directory = Directory.new(200), plain = List<Text>()
  for _ in 0..200 {
    name = random_name(edit rng)
    expect directory.id_of(name) == plain.find(name).map(at => u32(at))
    if not plain.has(name) {
      expect directory.add(name) == plain.size
      plain.push(name)
    }
  }

  for id in 0..=plain.size { expect directory.name_of(u32(id)) == copy plain.get(id) }
  for _ in 0..10 {
    branch = random_name(edit rng)
    expect ids_below(directory, branch)
      == List.filled_by(plain.size, id => id).filter(id => plain[id].starts_with("{branch}/"))
    expect ids_of(directory.topics_in(branch))
      == List.filled_by(plain.size, id => id).filter(id => "{plain[id]}/".starts_with("{branch}/"))
  }
}
