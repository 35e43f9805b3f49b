// Sets of topics, as bits. Ids are divided into pages, so that one word covers a page.

import ./updates { TopicId }

pub const page_size = 64

pub type Page = u32 where it < (1 << 32) / page_size

// Some of the topics of one page. Bit k of members stands for topic page * page_size + k.
pub data Group { page: Page, members: u64 }

pub spec fn Group.has(self, id: Int) -> Bool { id / 64 == @page and has_bit(@members, id % 64) }

// Returns the group that has only this topic.
pub fn Group.of(id: TopicId) -> Group {
  claim result.page == id / 64 and result.members == u64(1) << (id % 64)
  claim every other: Int { result.has(other) == (other == id) }

  Group { page: id / page_size, members: 1 << (id % page_size) }
}

// Adds a group's topics to a set that has none of them, looking at the first `count` of its page.
pub spec fn with_group(topics: SpecSet<TopicId>, group: Group, count: Int) -> SpecSet<TopicId> {
  require 0 <= count <= 64, every id: TopicId { not (topics.has(id) and group.has(id)) }
  decreases count
  claim every id: TopicId {
    result.has(id) == (topics.has(id) or group.has(id) and id % 64 < count)
  }

  claim result.size() == topics.size() + count_ones(group.members, count)

  if count == 0 { return topics }
  rest = with_group(topics, group, count - 1)
  if has_bit(group.members, count - 1) {
    rest.with_key(u32(group.page * 64 + count - 1))
  } else {
    rest
  }
}

pub spec fn any_has(groups: [Group], id: Int) -> Bool {
  any group in groups { group.has(id) }
}

// Whether each group is of a later page than those before it.
pub spec fn are_in_order(groups: [Group]) -> Bool {
  every at, group in groups {
    every earlier in 0..at { groups[earlier].page < group.page }
  }
}
