// A numbered set of links, in 16 bytes each. Unlike a Set, it grows a bucket at a time (linear
// hashing), so it has no empty room and never holds publishers up to be rebuilt.

part proofs/links

import splitmix

// Stands for the name that's a parent branch and then one more part.
pub data Link { parent: u32, part: u32 }

// A position of 0 ends a chain, so the link at that position isn't in one.
data Entry { link: Link, next: u32 = 0 }

pub type Links {
  entries: List<Entry> = [],
  chains: List<u32> = [0],
  // The links alone, and the positions in each chain.
  pub readonly all: ProofOnly<List<Link>> = proof_only([]),
  order: ProofOnly<List<List<u32>>> = proof_only([[]]),
}
  claim @all.size == @entries.size and every at, entry in @entries { entry.link == @all[at] }
  claim are_chains(@entries, @chains, @order, [])

// It can hold more than `expected`, but its lists are then moved.
pub fn Links.new(expected: Size) -> Links {
  claim result.all.is_empty()

  var links = Links {}
  links.entries.reserve_exact(expected)
  links.chains.reserve_exact(expected)
  links
}

pub fn Links.count(self) -> Size { @entries.size }

pub fn Links.at(self, position: u32) -> Link { @entries[position].link }

pub fn Links.position_of(self, link: Link) -> u32? {
  claim if result is some(at) { at < @all.size and @all[at] == link } else { not @all.has(link) }

  bucket = bucket_of(link, @chains.size)
  var position = @chains[bucket]
  spec var passed = 0
  while position != 0 and @entries[position].link != link {
    invariant 0 <= passed <= @order[bucket].size and position == (@order[bucket].get(passed) else 0)
    invariant every k in 0..passed { @all[@order[bucket][k]] != link }

    position = @entries[position].next
    spec passed += 1
  }

  if (try @entries.get(position)).link == link { position } else { none }
}

// Adds a link that isn't there yet, and returns its position.
pub fn Links.add(edit self, link: Link) -> u32 {
  claim result == old @all.size and @all == old @all + [link]

  position = u32(@entries.size)
  @entries.push(Entry { link })
  @all = proof_only(@all + [link])
  if position > 0 {
    put_in_chain(edit @entries, edit @chains, position, edit @order, proof_only([]))
  }

  if @entries.size > @chains.size { @split_bucket() }
  position
}

// Buckets are split in order. Those that have been use one more bit of the hash than the others.
inline fn bucket_of(link: Link, count: Size) -> Size {
  proved require count >= 1
  claim result == home(link, count)

  bucket_for(hash_of(link), count)
}

inline fn hash_of(link: Link) -> u64 { splitmix.mix((u64(link.parent) << 32) | link.part) }

inline fn bucket_for(hash: u64, count: Size) -> Size {
  unsplit = unsplit_count(count)
  bucket = Int(hash & u64(2 * unsplit - 1))
  if bucket < count { bucket } else { bucket - unsplit }
}

// Returns how many buckets there were when this round of splits began, which is a power of two.
inline fn unsplit_count(count: Size) -> Size { 1 << (count.bit_width() - 1) }

fn Links.split_bucket(edit self) {
  claim @all == old @all

  bucket = @chains.size - unsplit_count(@chains.size)
  proof only_one_bucket_moves(@chains.size)
  spec var pending = @order[bucket]
  var position = replace(edit @chains[bucket], 0)
  @chains.push(0)
  @order = proof_only(@order.with_item_at(bucket, []) + [[]])
  while position != 0 {
    invariant are_chains(@entries, @chains, @order, pending)
      and is_chain(@entries, position, pending)

    next = @entries[position].next
    spec pending = pending[1..]
    put_in_chain(edit @entries, edit @chains, position, edit @order, proof_only(pending))
    position = next
  }
}

// `pending` has the other positions that are in no chain.
inline fn put_in_chain(
  edit entries: [Entry],
  edit chains: [u32],
  position: u32,
  edit order: ProofOnly<List<List<u32>>>,
  pending: ProofOnly<List<u32>>,
) {
  proved require 0 < position < entries.size
    and not pending.has(position)
    and are_chains(entries, chains, order, [position] + pending)
  claim are_chains(entries, chains, order, pending)
  claim every at, was in old entries {
    entries[at].link == was.link and (at == position or entries[at] == was)
  }

  bucket = bucket_of(entries[position].link, chains.size)
  entries[position].next = replace(edit chains[bucket], position)
  order = proof_only(order.with_item_at(bucket, [position] + order[bucket]))
}
