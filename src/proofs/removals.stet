part of removals

spec fn is_among_first(hashes: Set<Hash>, count: Int, hash: Hash) -> Bool {
  hashes.position(hash) is some(at) and at < count
}

spec fn have_same_start(a: Set<Hash>, b: Set<Hash>, count: Int) -> Bool {
  every hash: Hash {
    if is_among_first(a, count, hash) or is_among_first(b, count, hash) {
      a.position(hash) == b.position(hash)
    }
  }
}

spec fn are_found_for(
  commits: [Commit],
  links: [Size?],
  is_done: [Bool],
  found: Set<(Size, Hash)>,
) -> Bool {
  is_done.size == links.size and commits.size <= links.size and every number: Size {
    every hash: Hash {
      found.has((number, hash))
        == (number < commits.size
          and is_done[number]
          and picks_in(commits[number].trailers).has(hash)
          and is_removed_along(commits, links, number, hash))
    }
  }
}

spec fn is_waiting(waiting: [Visit], number: Int) -> Bool {
  any visit in waiting { visit.number == number }
}

// A commit that's linked to one that's done is either done too, or waiting.
spec fn is_left_in(links: [Size?], is_done: [Bool], waiting: [Visit]) -> Bool {
  is_done.size == links.size and is_closed(links) and every i in 0..links.size {
    if links[i] is some(next) and is_done[next] { is_done[i] or is_waiting(waiting, i) }
  }
}

// The first `count` hashes, with the commit's own, are just those that were taken away along its
// chain.
spec fn is_ready(
  commits: [Commit],
  links: [Size?],
  held: Set<Hash>,
  number: Size,
  count: Int,
) -> Bool {
  every hash: Hash {
    is_removed_along(commits, links, number, hash)
      == (is_among_first(held, count, hash)
        or (number < commits.size and is_removed_from(commits[number], hash)))
  }
}

spec fn are_ready(
  commits: [Commit],
  links: [Size?],
  is_done: [Bool],
  held: Set<Hash>,
  waiting: [Visit],
) -> Bool {
  every k, visit in waiting {
    visit.number < is_done.size
      and visit.inherited <= held.size
      and (is_done[visit.number] or is_ready(commits, links, held, visit.number, visit.inherited))
      and every j in 0..k { waiting[j].inherited <= visit.inherited }
  }
}

proof fn removed_step(commits: [Commit], links: [Size?], start: Size) {
  require start < links.size
  claim every hash: Hash {
    is_removed_along(commits, links, start, hash)
      == ((start < commits.size and is_removed_from(commits[start], hash))
        or (links[start] is some(next) and is_removed_along(commits, links, next, hash)))
  }

  prove every at in 0..commits.size {
    passes_through(links, start, at)
      == (start == at or (links[start] is some(next) and passes_through(links, next, at)))
  } by {
    chains.one_step(links, start, at)
  }
}

proof fn is_done_behind(links: [Size?], is_done: [Bool], start: Int, last: Size) {
  require is_left_in(links, is_done, []), 0 <= start < links.size, last < links.size
  require is_done[last], passes_through(links, start, last)
  claim is_done[start]

  prove every steps: Steps { follow(links, start, steps.count) != last or is_done[start] } by {
    is_done_within(links, is_done, start, steps.count, last)
  }
}

proof fn is_done_within(links: [Size?], is_done: [Bool], start: Int, count: Int, last: Size) {
  require is_left_in(links, is_done, []), 0 <= start < links.size, last < links.size, is_done[last]
  claim follow(links, start, count) != last or is_done[start]
  decreases count

  if count > 0 and links[start] is some(next) {
    is_done_within(links, is_done, next, count - 1, last)
  }
}
