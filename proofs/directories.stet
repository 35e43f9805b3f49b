// How the tree stands for the names. A *path* is a name's parts, and the root's is empty.

part of directories

spec fn path_of(name: [u8]) -> [[u8]] {
  claim result.size >= 1

  name.parts('/')
}

spec fn branch_path(branch: [u8]) -> [[u8]] {
  if branch.size == 0 { [] } else { path_of(branch) }
}

spec fn is_above(branch: [[u8]], path: [[u8]]) -> Bool {
  branch.size < path.size and path[..branch.size] == branch
}

spec fn is_known(link: Link, paths: [[[u8]]], parts: Set<Text>) -> Bool {
  link.parent < paths.size and link.part < parts.size
}

spec fn spelling(link: Link, paths: [[[u8]]], parts: Set<Text>) -> [[u8]] {
  require is_known(link, paths, parts)

  paths[link.parent] + [parts.key_at(link.part).bytes]
}

spec fn spells(link: Link, path: [[u8]], paths: [[[u8]]], parts: Set<Text>) -> Bool {
  is_known(link, paths, parts) and path == spelling(link, paths, parts)
}

// It isn't in the middle of adding a name.
pub spec fn Directory.is_settled(self) -> Bool {
  every groups in @members {
    every id: Int {
      if any_has(groups, id) { id < @names.size }
    }
  }
}

pub spec fn Directory.groups_below(self, branch: [u8]) -> [Group] {
  opaque
  if @paths.find_where(path => path == branch_path(branch)) is some(at) { @members[at] } else { [] }
}

// Each branch's groups are where they were, and have gained nothing but the next topic.
pub spec fn Directory.has_grown_from(self, before: Directory) -> Bool {
  before.paths.is_prefix_of(@paths) and every branch, groups in before.members {
    have_grown(groups, @members[branch], before.names.size)
  }
}

pub spec fn have_grown(before: [Group], after: [Group], new_id: Int) -> Bool {
  before.size <= after.size and every at, was in before {
    every id: Int { id == new_id or after[at].has(id) == was.has(id) }
  }
}

pub proof fn groups_stay(before: Directory, after: Directory, branch: [u8]) {
  require after.has_grown_from(before)
  claim have_grown(before.groups_below(branch), after.groups_below(branch), before.names.size)
}

proof fn paths_differ(name: [u8], others: [[u8]]) {
  claim every other in others {
    if path_of(other) == path_of(name) { other == name }
  } by {
    parts_rejoin(name, path_of(name), ['/'])
  }
}

proof fn below_by_parts(name: [u8], branch: [u8]) {
  claim is_below(name, branch) == is_above(branch_path(branch), path_of(name))

  if branch.size == 0 { return }

  // Splitting at the slash after the branch gives the branch's parts, and then the rest.
  if is_below(name, branch) { parts_join(branch, '/', name[branch.size + 1..]) }
}

proof fn same_path_same_link(directory: Directory, path: [[u8]]) {
  claim every a: Link {
    every b: Link {
      if spells(a, path, directory.paths, directory.parts)
          and spells(b, path, directory.paths, directory.parts) {
        a == b
      }
    }
  }
}

// Every start of a branch's path is a branch too.
proof fn has_ancestor(directory: Directory, branch: Int, size: Int) {
  require 0 <= branch < directory.paths.size, 0 <= size <= directory.paths[branch].size
  decreases branch
  claim directory.paths.has(directory.paths[branch][..size])

  if size < directory.paths[branch].size {
    has_ancestor(directory, directory.branches.all[branch - 1].parent, size)
  }
}

// If some link spells a path, then each start of it is a branch, and each part of it is known.
proof fn has_every_start(directory: Directory, path: [[u8]], size: Int) {
  require 0 <= size < path.size
  claim every link: Link {
    if spells(link, path, directory.paths, directory.parts) {
      directory.paths.has(path[..size])
        and any at in 0..directory.parts.size { directory.parts.key_at(at).bytes == path[size] }
    }
  } by {
    if size + 1 < path.size { has_ancestor(directory, link.parent, size + 1) }
  }
}

proof fn nothing_is_below(directory: Directory, branch: [[u8]]) {
  require not directory.paths.has(branch)
  claim every id, name in directory.names { not is_above(branch, path_of(name)) } by {
    has_ancestor(directory, directory.topics.all[id].parent, branch.size)
  }
}
