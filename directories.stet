// A bus's names, kept as a tree. Each part is spelled out only once, however many names have it,
// and a branch's topics are found without looking at any other name.

import ./groups { Group }
import ./names { separator }
import ./updates { TopicId }

// A branch, by its position in `branches`.
type BranchId = u32

const root: BranchId = 0

// Stands for the name that's the parent branch and then one more part, by its position in `parts`.
data Link { parent: BranchId, part: u32 }

pub type Directory {
  parts: Set<Text> = Set(),
  // The topics below each branch that has any, in the order of their pages.
  branches: Map<Link?, List<Group>> = Map.of_pairs([(none, [])]),
  // A topic's position here is its id.
  topics: Set<Link> = Set(),
}

pub fn Directory.new(max_names: Size) -> Directory {
  var directory = Directory {}

  // Growing these later would hold up every publisher while they were moved.
  directory.parts.reserve(max_names)
  directory.branches.reserve(max_names)
  directory.topics.reserve(max_names)
  directory
}

pub fn Directory.count(self) -> Size { @topics.size }

pub fn Directory.id_of(self, name: Str) -> TopicId? {
  u32(try @topics.position(try @link_of(name)))
}

fn Directory.link_of(self, name: Str) -> Link? {
  var link: Link? = none
  for part in name.split(separator) {
    parent = if link is none { root } else { u32(try @branches.position(link)) }
    link = Link { parent, part: u32(try @parts.position(part)) }
  }

  link
}

// Adds a name that isn't there yet, and returns its id.
pub fn Directory.add(edit self, name: Str) -> TopicId {
  id = u32(@topics.size)
  var link: Link? = none
  for part in name.split(separator) {
    parent = @branches.position_or_insert(link, [])
    append(edit @branches.value_at(parent), Group.of(id))
    @parts.add(part)
    link = Link {
      parent: u32(parent),
      part: u32(@parts.position(part) else panic("it was just added")),
    }
  }

  @topics.add(link else panic("a name has at least one part"))
  id
}

fn append(edit groups: List<Group>, group: Group) {
  if edit groups.last() is some(last) and last.page == group.page {
    last.members |= group.members
  } else {
    groups.push(group)
  }
}

pub fn Directory.name_of(self, id: TopicId) -> Text? {
  if id >= @topics.size { return none }
  var parts = List<Str>(), next: Link? = @topics.key_at(id)
  while next is some(link) {
    parts.push(@parts.key_at(link.part))
    next = @branches.key_at(link.parent)
  }

  parts.reverse()
  parts.join("/")
}

// Returns the topics below a branch, which leaves out the one that has the branch's own name. New
// names only ever change the last group, or add more after it.
pub fn Directory.topics_below(self, branch: Str) -> [Group] {
  if branch.is_empty() { return @branches.value_at(root) }
  link = @link_of(branch) else return []
  @branches.get(link) else return []
}
