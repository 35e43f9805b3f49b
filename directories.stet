// A bus's names, kept as a tree. Each part is spelled out only once, however many names have it,
// and a branch's topics are found without looking at any other name.

part proofs/directories

import ./groups { Group, any_has, are_in_order }
import ./links { Link, Links }
import ./names { is_below, is_in_branch, separator }
import ./updates { TopicId }

// The branch "" is the root. Any other is numbered one more than its position in `branches`.
type BranchId = u32

const root: BranchId = 0

pub type Directory {
  // A link has a part's position here.
  parts: Set<Text> = Set(),
  // A topic's position here is its id.
  topics: Links,
  // The branches that have names below them.
  branches: Links,
  // The topics below each branch, in the order of their pages.
  members: List<List<Group>> = [[]],
  // Each topic's name, and each branch's parts.
  pub readonly names: ProofOnly<List<List<u8>>> = proof_only([]),
  paths: ProofOnly<List<List<List<u8>>>> = proof_only([[]]),
}
  // No name has two topics.
  claim @names.size == @topics.all.size and @names.all_distinct(name => name)

  // The rest are for the proofs, and their words are in proofs/directories.stet.
  claim @paths.size == @members.size == @branches.all.size + 1
  claim @paths[0].size == 0 and @paths.all_distinct(path => path)
  claim every at, link in @branches.all {
    link.parent <= at and spells(link, @paths[at + 1], @paths, @parts)
  }
  claim every id, link in @topics.all { spells(link, path_of(@names[id]), @paths, @parts) }
  claim every branch, groups in @members {
    every id in 0..@names.size {
      any_has(groups, id) == is_above(@paths[branch], path_of(@names[id]))
    }
  }
  claim every groups in @members {
    are_in_order(groups) and every group in groups { group.page <= @names.size / 64 }
  }

pub fn Directory.new(max_names: Size) -> Directory {
  claim result.names.is_empty() and result.is_settled()

  var directory = Directory { topics: Links.new(max_names), branches: Links.new(max_names) }

  // Growing these later would hold up every publisher while they were moved.
  directory.parts.reserve(max_names)
  directory.members.reserve_exact(max_names)
  directory
}

pub fn Directory.count(self) -> Size {
  claim result == @names.size

  @topics.count()
}

pub fn Directory.id_of(self, name: Str) -> TopicId? {
  claim if result is some(id) {
    id < @names.size and @names[id] == name.bytes
  } else {
    not @names.has(name.bytes)
  }

  proof paths_differ(name.bytes, @names)
  proof same_path_same_link(self, path_of(name.bytes))
  @topics.position_of(try @link_of(name))
}

fn Directory.link_of(self, name: Str) -> Link? {
  spec path = path_of(name.bytes)

  claim if result is some(link) {
    spells(link, path, @paths, @parts)
  } else {
    every link: Link { not spells(link, path, @paths, @parts) }
  }

  var link: Link? = none
  spec var done = 0
  for part in name.split(separator) {
    invariant 0 <= done <= path.size and _rest.remaining() == path[done..]
    invariant if link is some(last) {
      done > 0 and spells(last, path[..done], @paths, @parts)
    } else {
      done == 0
    }

    proof has_every_start(self, path, done)
    parent = if link is some(above) { try @branch_of(above) } else { root }
    link = Link { parent, part: u32(try @parts.position(part)) }
    spec done += 1
  }

  link
}

fn Directory.branch_of(self, link: Link) -> BranchId? {
  proved require is_known(link, @paths, @parts)
  claim if result is some(branch) {
    branch < @paths.size and @paths[branch] == spelling(link, @paths, @parts)
  } else {
    not @paths.has(spelling(link, @paths, @parts))
  }

  proof same_path_same_link(self, spelling(link, @paths, @parts))
  (try @branches.position_of(link)) + 1
}

// Adds a name that isn't there yet, and returns its id.
internal fn Directory.add(edit self, name: Str) -> TopicId {
  spec path = path_of(name.bytes)

  proved require @is_settled() and not @names.has(name.bytes)
  claim result == old @names.size and @names == old @names + [name.bytes] and @is_settled()
  claim @has_grown_from(old self)

  topic = Group.of(u32(@count()))
  var link: Link? = none
  spec var done = 0
  for part in name.split(separator) {
    invariant 0 <= done <= path.size and _rest.remaining() == path[done..]
    invariant if link is some(last) {
      done > 0 and spells(last, path[..done], @paths, @parts)
    } else {
      done == 0
    }

    invariant every branch, groups in @members {
      every id: Int {
        if id >= @names.size {
          any_has(groups, id) == (id == @names.size and is_above(@paths[branch], path[..done]))
        }
      }
    }

    parent = if link is some(above) { @branch_of(above) else @add_branch(above) } else { root }
    prove @paths[parent] == path[..done]
    append(edit @members[parent], topic)
    link = Link { parent, part: u32(@parts.position(part) else @add_part(part)) }
    spec done += 1
  }

  id = @topics.add(link else panic("a name has at least one part"))
  @names = proof_only(@names + [name.bytes])
  id
}

fn Directory.add_branch(edit self, link: Link) -> BranchId {
  spec path = spelling(link, old @paths, old @parts)

  proved require is_known(link, @paths, @parts) and not @paths.has(path)
  claim result == old @paths.size
    and @paths == old @paths + [path]
    and @members == old @members + [[]]

  proof nothing_is_below(self, path)
  @paths = proof_only(@paths + [path])
  @members.push([])
  @branches.add(link) + 1
}

fn Directory.add_part(edit self, part: Str) -> Size {
  proved require not @parts.has(part)
  claim result == old @parts.size and @parts.keys() == (old @parts).keys() + [part]

  @parts.add(part)
  @parts.size - 1
}

fn append(edit groups: List<Group>, group: Group) {
  proved require are_in_order(groups) and every other in groups { other.page <= group.page }
  claim are_in_order(groups) and every other in groups { other.page <= group.page }
  claim every id: Int {
    any_has(groups, id) == (any_has(old groups, id) or group.has(id))
  }

  claim groups.size >= old groups.size and every at, was in old groups {
    every id: Int {
      groups[at].has(id) == was.has(id) or groups[at].has(id) and group.has(id)
    }
  }

  if edit groups.last() is some(last) and last.page == group.page {
    last.members |= group.members
  } else {
    groups.push(group)
  }
}

pub fn Directory.name_of(self, id: TopicId) -> Text? {
  claim if result is some(name) { @names.get(id) == name.bytes } else { id >= @names.size }

  if id >= @count() { return none }
  var link = @topics.at(id), parts = List<Str>()
  loop {
    invariant spelling(link, @paths, @parts) + parts.reversed().map(part => part.bytes)
      == path_of(@names[id])

    parts.push(@parts.key_at(link.part))
    if link.parent == root { break }
    link = @branches.at(link.parent - 1)
  }

  parts.reverse()
  prove parts.map(part => part.bytes) == path_of(@names[id])
  proof parts_rejoin(@names[id], path_of(@names[id]), ['/'])
  parts.join("/")
}

// Returns the topics below a branch, which leaves out the one that has the branch's own name. New
// names only ever change the last group, or add more after it.
pub fn Directory.topics_below(self, branch: Str) -> [Group] {
  claim result == @groups_below(branch.bytes)

  if branch.is_empty() { return @members[root] }
  link = @link_of(branch) else return []
  @members[@branch_of(link) else return []]
}

// Returns all of a branch's topics, in the order of their pages, with one group for each page.
internal fn Directory.topics_in(self, branch: Str) -> List<Group> {
  proved require @is_settled()
  claim are_in_order(result)
  claim every id: TopicId {
    any_has(result, id) == (id < @names.size and is_in_branch(@names[id], branch.bytes))
  }

  proof groups_are_below(self, branch.bytes)
  var groups = copy @topics_below(branch)
  if @id_of(branch) is some(id) { insert_in_order(edit groups, Group.of(id)) }
  groups
}

fn insert_in_order(edit groups: List<Group>, group: Group) {
  proved require are_in_order(groups)
  claim are_in_order(groups)
  claim every id: Int {
    any_has(groups, id) == (any_has(old groups, id) or group.has(id))
  }

  at = groups.find_where(other => other.page >= group.page) else groups.size
  if at < groups.size and groups[at].page == group.page {
    groups[at].members |= group.members
  } else {
    groups.insert(at, group)
  }
}

// A branch's groups have just the names that are below it.
pub proof fn groups_are_below(directory: Directory, branch: [u8]) {
  require directory.is_settled()
  claim every id: TopicId {
    any_has(directory.groups_below(branch), id)
      == (id < directory.names.size and is_below(directory.names[id], branch))
  }

  prove every name in directory.names {
    is_below(name, branch) == is_above(branch_path(branch), path_of(name))
  } by {
    below_by_parts(name, branch)
  }

  if not directory.paths.has(branch_path(branch)) {
    nothing_is_below(directory, branch_path(branch))
  }
}
