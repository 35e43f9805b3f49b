test "it numbers links as a Set does, even past the size that was expected" (added: List<Link>) {
  var links = Links.new(2), plain = Set<Link>()
  for link in added + added {
    expect links.position_of(link) == plain.position(link).map(at => u32(at))
    if plain.add(link) { expect links.at(links.add(link)) == link }
  }

  expect links.count() == plain.size
}

test "links of small numbers, which are the usual kind, are spread over the buckets" {
  var links = Links.new(10_000)
  for n in 0..10_000 {
    _ = links.add(Link { parent: u32(n / 100), part: u32(n % 100) })
  }

  var sizes = Map<Size, Int>()
  for at, entry in links.entries {
    expect links.position_of(entry.link) == u32(at)
    sizes.increment(bucket_of(entry.link, links.chains.size))
  }

  expect sizes.all((_, size) => size <= 12)
}
