// A bus's names, kept as a tree. Each part is spelled out only once, however many names have it,
// and a branch's topics are found without looking at any other name.

import ./groups { Group }
import ./links { Link, Links }
import ./names { separator }
import ./updates { TopicId }

// The branch "" is the root. Any other is numbered one more than its position in `branches`.
type BranchId = u32

const root: BranchId = 0

pub type Directory {
  // A link has a part's position here.
  parts: Set<Text> = Set(),
  // A topic's position here is its id.
  topics: Links,
  // The branches that have names below them.
  branches: Links,
  // The topics below each branch, in the order of their pages.
  members: List<List<Group>> = [[]],
}

pub fn Directory.new(max_names: Size) -> Directory {
  var directory = Directory { topics: Links.new(max_names), branches: Links.new(max_names) }

  // Growing these later would hold up every publisher while they were moved.
  directory.parts.reserve(max_names)
  directory.members.reserve_exact(max_names)
  directory
}

pub fn Directory.count(self) -> Size { @topics.count() }

pub fn Directory.id_of(self, name: Str) -> TopicId? { @topics.position_of(try @link_of(name)) }

fn Directory.link_of(self, name: Str) -> Link? {
  var link: Link? = none
  for part in name.split(separator) {
    parent = if link is some(above) { try @branch_of(above) } else { root }
    link = Link { parent, part: u32(try @parts.position(part)) }
  }

  link
}

fn Directory.branch_of(self, link: Link) -> BranchId? { (try @branches.position_of(link)) + 1 }

// Adds a name that isn't there yet, and returns its id.
pub fn Directory.add(edit self, name: Str) -> TopicId {
  topic = Group.of(u32(@count()))
  var link: Link? = none
  for part in name.split(separator) {
    parent = if link is some(above) { @branch_of(above) else @add_branch(above) } else { root }
    append(edit @members[parent], topic)
    link = Link { parent, part: u32(@parts.position(part) else @add_part(part)) }
  }

  @topics.add(link else panic("a name has at least one part"))
}

fn Directory.add_branch(edit self, link: Link) -> BranchId {
  @members.push([])
  @branches.add(link) + 1
}

fn Directory.add_part(edit self, part: Str) -> Size {
  @parts.add(part)
  @parts.size - 1
}

fn append(edit groups: List<Group>, group: Group) {
  if edit groups.last() is some(last) and last.page == group.page {
    last.members |= group.members
  } else {
    groups.push(group)
  }
}

pub fn Directory.name_of(self, id: TopicId) -> Text? {
  if id >= @count() { return none }
  var link = @topics.at(id), parts = List<Str>()
  loop {
    parts.push(@parts.key_at(link.part))
    if link.parent == root { break }
    link = @branches.at(link.parent - 1)
  }

  parts.reverse()
  parts.join("/")
}

// Returns the topics below a branch, which leaves out the one that has the branch's own name. New
// names only ever change the last group, or add more after it.
pub fn Directory.topics_below(self, branch: Str) -> [Group] {
  if branch.is_empty() { return @members[root] }
  link = @link_of(branch) else return []
  @members[@branch_of(link) else return []]
}
