// The words that claims use for the bus's rules. Nothing here is compiled.
//
// A *history* is every update that a bus has published, oldest first. The bus doesn't store its
// history, but proofs keep track of it, and each rule says how a delivery follows from it.

import ./updates { Level, TopicId, Update }

// A topic's value at the end of a history, if it has had one.
pub spec fn latest<T: Plain>(history: [Update<T>], id: TopicId) -> Update<T>? {
  decreases history.size

  if history.size == 0 { return none }
  last = history[history.size - 1]
  if last.topic_id == id { last } else { latest(history[..history.size - 1], id) }
}

// Whether an update can follow a history: it has the next number, and its topic's last level.
pub spec fn is_next<T: Plain>(update: Update<T>, history: [Update<T>]) -> Bool {
  update.sequence == history.size + 1
    and update.previous_level == (latest(history, update.topic_id)?.level else Level.normal)
}

pub spec fn is_history<T: Plain>(updates: [Update<T>]) -> Bool {
  decreases updates.size
  claim if result {
    every at, update in updates { update.sequence == at + 1 }
  }

  if updates.size == 0 { return true }
  earlier = updates[..updates.size - 1]
  is_history(earlier) and is_next(updates[updates.size - 1], earlier)
}

// Whether these are the latest values of the chosen topics, each once, apart from those that have
// had none after the given sequence.
pub spec fn are_latest<T: Plain>(
  updates: [Update<T>],
  history: [Update<T>],
  after: Int,
  is_chosen: fn(TopicId) -> Bool,
) -> Bool {
  updates.all_distinct(update => update.topic_id)
    and (every update in updates {
      is_chosen(update.topic_id)
        and update.sequence > after
        and identical(latest(history, update.topic_id), update)
    })
    and every id: TopicId {
      if is_chosen(id) and latest(history, id) is some(last) and last.sequence > after {
        any update in updates { update.topic_id == id }
      }
    }
}

pub proof fn after_next<T: Plain>(history: [Update<T>], update: Update<T>) {
  claim is_history(history + [update]) == (is_history(history) and is_next(update, history))
  claim every id: TopicId {
    identical(
      latest(history + [update], id),
      if update.topic_id == id { update } else { latest(history, id) },
    )
  }
}
