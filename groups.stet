// Sets of topics, as bits. Ids are divided into pages, so that one word covers a page.

import masks
import ./updates { TopicId }

pub const page_size = 64

// Some of the topics of one page. Bit k of members stands for topic page * page_size + k.
pub data Group { page: u32, members: u64 }

// Returns the group that has only this topic.
pub fn Group.of(id: TopicId) -> Group {
  claim result.page == id / 64 and result.members == u64(1) << (id % 64)

  Group { page: id / page_size, members: 1 << (id % page_size) }
}

// Visits the topics in the order of their ids.
pub inline fn Group.each(self, visit: fn(Size)) {
  var rest = @members
  while rest != 0 {
    visit(Int(@page) * page_size + masks.first_set_bit(rest))
    rest = masks.clear_first_set_bit(rest)
  }
}
