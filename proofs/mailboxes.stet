// How a mailbox's fields agree with each other, and lemmas about that.

part of mailboxes

// The watch of a topic's page, which is empty if there's none.
spec fn watch_of(positions: SpecMap<Page, u32>, watches: [Watch], id: TopicId) -> Watch {
  if positions.get(id / 64) is some(at) and at < watches.size {
    watches[at]
  } else {
    Watch { page: 0 }
  }
}

// So no page has two watches.
spec fn are_positions(positions: SpecMap<Page, u32>, watches: [Watch]) -> Bool {
  (every at, watch in watches { positions.get(watch.page) is some(found) and found == at })
    and every page, at in positions { at < watches.size and watches[at].page == page }
}

spec fn are_members(
  topics: SpecSet<TopicId>,
  positions: SpecMap<Page, u32>,
  watches: [Watch],
) -> Bool {
  every id: TopicId {
    topics.has(id) == has_bit(watch_of(positions, watches, id).members, id % 64)
  }
}

spec fn are_distinct_below(listed: [u32], limit: Int) -> Bool {
  listed.all_distinct(at => at) and every at in listed { at < limit }
}

// Just the watches that have something unread are listed.
spec fn lists_unread(listed: [u32], watches: [Watch]) -> Bool {
  are_distinct_below(listed, watches.size)
    and (every at in listed { watches[at].unread != 0 })
    and every at, watch in watches {
      watch.unread == 0 or any k in 0..listed.size { listed[k] == at }
    }
}

// Every watch that's owed something is listed after those that have been visited.
spec fn lists_owed(listed: [u32], visited_count: Int, watches: [Watch]) -> Bool {
  are_distinct_below(listed, watches.size) and visited_count >= 0 and every at, watch in watches {
    watch.owed == 0 or any k in visited_count..listed.size { listed[k] == at }
  }
}

proof fn few_positions(listed: [u32], limit: Int) {
  require are_distinct_below(listed, limit), limit >= 0
  claim listed.size <= limit

  pigeonhole_in_range(listed, at => Int(at), 0, limit)
}
