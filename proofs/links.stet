// Why a link is always in the chain where it's looked for.

part of links

// A link's bucket, when there are this many.
spec fn home(link: Link, count: Int) -> Int {
  opaque

  claim count < 1 or 0 <= result < count

  if 1 <= count <= 1 << 56 { hash_home(hash_of(link), count) } else { 0 }
}

spec fn round_start(count: Int) -> Int {
  require 1 <= count <= 1 << 56
  claim result <= count < 2 * result

  1 << (count.bit_width() - 1)
}

spec fn hash_home(hash: u64, count: Int) -> Int {
  require 1 <= count <= 1 << 56

  bucket = Int(hash & u64(2 * round_start(count) - 1))
  if bucket < count { bucket } else { bucket - round_start(count) }
}

proof fn only_one_bucket_moves(count: Int) {
  require 1 <= count < 1 << 56
  claim every link: Link {
    home(link, count + 1) == home(link, count) or home(link, count) == count - round_start(count)
  } by {
    only_one_hash_moves(hash_of(link), count)
  }
}

proof fn only_one_hash_moves(hash: u64, count: Int) {
  require 1 <= count < 1 << 56
  claim hash_home(hash, count + 1) == hash_home(hash, count)
    or hash_home(hash, count) == count - round_start(count)
}

spec fn is_chain(entries: [Entry], first: u32, positions: [u32]) -> Bool {
  first == (positions.get(0) else 0)
    and positions.all_distinct(position => position)
    and every k, position in positions {
      0 < position < entries.size and entries[position].next == (positions.get(k + 1) else 0)
    }
}

// Each position after the first is either pending, or in its own bucket's chain.
spec fn are_chains(entries: [Entry], chains: [u32], order: [[u32]], pending: [u32]) -> Bool {
  order.size == chains.size >= 1
    and (every bucket, positions in order {
      is_chain(entries, chains[bucket], positions) and every position in positions {
        home(entries[position].link, chains.size) == bucket and not pending.has(position)
      }
    })
    and every at in 1..entries.size {
      (any position in pending { position == at })
        or any position in order[home(entries[at].link, chains.size)] { position == at }
    }
}
