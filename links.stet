// A numbered set of links, in 16 bytes each. Unlike a Set, it grows a bucket at a time (linear
// hashing), so it has no empty room and never holds publishers up to be rebuilt.

import splitmix

// Stands for the name that's a parent branch and then one more part.
pub data Link { parent: u32, part: u32 }

// A position of 0 ends a chain, so the link at that position isn't in one.
data Entry { link: Link, next: u32 = 0 }

pub type Links { entries: List<Entry> = [], chains: List<u32> = [0] }

// It can hold more than `expected`, but its lists are then moved.
pub fn Links.new(expected: Size) -> Links {
  var links = Links {}
  links.entries.reserve_exact(expected)
  links.chains.reserve_exact(expected)
  links
}

pub fn Links.count(self) -> Size { @entries.size }

pub fn Links.at(self, position: u32) -> Link { @entries[position].link }

pub fn Links.position_of(self, link: Link) -> u32? {
  var position = @chains[@bucket_of(link)]
  while position != 0 and @entries[position].link != link { position = @entries[position].next }
  if (try @entries.get(position)).link == link { position } else { none }
}

// Adds a link that isn't there yet, and returns its position.
pub fn Links.add(edit self, link: Link) -> u32 {
  position = u32(@entries.size)
  @entries.push(Entry { link })
  if position > 0 { @put_in_chain(position) }
  if @entries.size > @chains.size { @split_bucket() }
  position
}

// Buckets are split in order. Those that have been use one more bit of the hash than the others.
fn Links.bucket_of(self, link: Link) -> Size {
  hash = splitmix.mix((u64(link.parent) << 32) | link.part)
  unsplit_count = @unsplit_count()
  bucket = Int(hash & u64(2 * unsplit_count - 1))
  if bucket < @chains.size { bucket } else { bucket - unsplit_count }
}

// Returns how many buckets there were when this round of splits began, which is a power of two.
fn Links.unsplit_count(self) -> Size { 1 << (@chains.size.bit_width() - 1) }

fn Links.split_bucket(edit self) {
  bucket = @chains.size - @unsplit_count()
  var position = replace(edit @chains[bucket], 0)
  @chains.push(0)
  while position != 0 {
    next = @entries[position].next
    @put_in_chain(position)
    position = next
  }
}

fn Links.put_in_chain(edit self, position: u32) {
  bucket = @bucket_of(@entries[position].link)
  @entries[position].next = replace(edit @chains[bucket], position)
}
