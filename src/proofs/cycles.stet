part of chains

// The marked commits are only linked to each other.
spec fn is_shut(links: [Size?], marks: [Bool]) -> Bool {
  marks.size == links.size and every i in 0..links.size {
    if marks[i] and links[i] is some(next) { next < marks.size and marks[next] }
  }
}

proof fn follow_stays_marked(links: [Size?], marks: [Bool], start: Int, count: Int) {
  require is_shut(links, marks), 0 <= start < links.size, marks[start]
  claim 0 <= follow(links, start, count) < links.size and marks[follow(links, start, count)]
  decreases count

  if count > 0 and links[start] is some(next) { follow_stays_marked(links, marks, next, count - 1) }
}

proof fn stays_marked(links: [Size?], marks: [Bool], start: Int, at: Int) {
  require is_shut(links, marks), 0 <= start < links.size, marks[start]
  claim if passes_through(links, start, at) { 0 <= at < links.size and marks[at] }

  prove every steps: Steps {
    if follow(links, start, steps.count) == at { 0 <= at < links.size and marks[at] }
  } by {
    follow_stays_marked(links, marks, start, steps.count)
  }
}

pub proof fn passes_on(links: [Size?], start: Int, middle: Int, end: Int) {
  require passes_through(links, start, middle), passes_through(links, middle, end)
  claim passes_through(links, start, end)

  prove every first: Steps {
    every second: Steps {
      if follow(links, start, first.count) == middle
          and follow(links, middle, second.count) == end {
        passes_through(links, start, end)
      }
    }
  } by {
    follow_adds(links, start, max(first.count, 0), max(second.count, 0))
  }
}

proof fn next_on_cycle(links: [Size?], at: Int, member: Int) {
  require is_closed(links), is_on_cycle(links, at), passes_through(links, at, member)
  claim links[at] is some(next) and is_on_cycle(links, next) and passes_through(links, next, member)

  if links[at] is some(next) {
    passes_on(links, next, at, member)
    one_step(links, at, next)
  }
}

proof fn follow_stays_on_cycle(links: [Size?], start: Int, count: Int, member: Int) {
  require is_closed(links), is_on_cycle(links, start), passes_through(links, start, member)
  claim is_on_cycle(links, follow(links, start, count))
  claim passes_through(links, follow(links, start, count), member)
  decreases count

  next_on_cycle(links, start, member)
  if count > 0 and links[start] is some(next) {
    follow_stays_on_cycle(links, next, count - 1, member)
  }
}

// All that's reached from a cycle is on it, and leads back.
pub proof fn cycle_is_shared(links: [Size?], start: Int, at: Int) {
  require is_closed(links), is_on_cycle(links, start), passes_through(links, start, at)
  claim is_on_cycle(links, at) and passes_through(links, at, start)

  one_step(links, start, start)
  prove every steps: Steps {
    if follow(links, start, steps.count) == at {
      is_on_cycle(links, at) and passes_through(links, at, start)
    }
  } by {
    follow_stays_on_cycle(links, start, steps.count, start)
  }
}

// A walk around a cycle first meets a marked commit where it began. Otherwise the marked commits,
// less that one, would be shut, and could never lead back to it.
proof fn comes_back(links: [Size?], before: [Bool], marks: [Bool], members: [Size], end: Size) {
  require is_shut(links, before), marks.size == links.size, members.size > 0
  require is_path(links, members, end), members.all_distinct(member => member)
  require every i in 0..links.size { marks[i] == (before[i] or members.has(i)) }
  require end < links.size, marks[end], passes_through(links, end, members[0])
  require not before[members[0]]
  claim end == members[0] and is_shut(links, marks)

  if end != members[0] {
    stays_marked(links, marks.with_item_at(members[0], false), end, members[0])
  }
}

// A chain that hasn't ended after as many steps as there are commits has visited one twice, and
// repeats from there on.
proof fn goes_around(links: [Size?], start: Int, distance: Int) {
  require is_closed(links), 0 <= start < links.size, distance >= links.size
  claim is_root(links, follow(links, start, distance))
    or is_on_cycle(links, follow(links, start, distance))

  end = follow(links, start, distance)
  counts = range_list(0, distance + 1)
  prove every k in counts { 0 <= follow(links, start, k) < links.size } by {
    stays_inside(links, start, k)
  }

  if counts.all_distinct(k => follow(links, start, k)) {
    pigeonhole_in_range(counts, k => follow(links, start, k), 0, links.size)
  } else if links[end] is some(next) {
    prove every late in 0..distance + 1 {
      every early in 0..late {
        if follow(links, start, early) == follow(links, start, late) { is_on_cycle(links, end) }
      }
    } by {
      follow_adds(links, start, early, distance - early)
      follow_adds(links, start, late, distance - early)
      follow_adds(links, start, distance, late - early)
    }
  }
}

// A new link that doesn't lead back to its own commit is on no cycle.
proof fn cycle_is_old(a: [Size?], b: [Size?], at: Int, member: Int) {
  require is_closed(a), is_closed(b), differ_only_at(a, b, at), is_on_cycle(b, member)
  require if b[at] is some(next) { not passes_through(a, next, at) }
  claim is_on_cycle(a, member)

  arrivals_are_kept(a, b, at)
  one_step(b, member, at)
  if passes_through(b, member, at) {
    cycle_is_shared(b, member, at)
  } else if b[member] is some(next) {
    chain_is_kept(a, b, next)
  }
}

// A chain that passes through a commit passes through the one that it's linked to.
pub proof fn one_further(links: [Size?], at: Int) {
  require is_closed(links), 0 <= at < links.size
  claim if links[at] is some(next) {
    passes_through(links, next, next) and every start in 0..links.size {
      if passes_through(links, start, at) { passes_through(links, start, next) }
    }
  }

  if links[at] is some(next) {
    one_step(links, next, next)
    prove every start in 0..links.size {
      if passes_through(links, start, at) { passes_through(links, start, next) }
    } by {
      passes_on(links, start, at, next)
    }
  }
}

// A chain never leaves a cycle.
pub proof fn cycle_is_shut(links: [Size?], members: [Size], start: Size, at: Size) {
  require is_cycle(links, members), members.has(start), passes_through(links, start, at)
  claim members.has(at)

  marks = range_list(0, links.size).map(i => any member in members { member == i })
  stays_marked(links, marks, start, at)
}

spec fn is_linked_among(links: [Size?], members: Set<Size>, at: Size) -> Bool {
  at < links.size and if links[at] is some(next) { members.has(next) }
}

proof fn stays_among(links: [Size?], members: Set<Size>, start: Size) {
  require members.has(start), every at in members { is_linked_among(links, members, at) }
  claim every at: Size { not passes_through(links, start, at) or members.has(at) } by {
    prove every steps: Steps { follow(links, start, steps.count) != at or members.has(at) } by {
      follow_stays_among(links, members, start, steps.count, at)
    }
  }
}

proof fn follow_stays_among(
  links: [Size?],
  members: Set<Size>,
  start: Size,
  count: Int,
  end: Size,
) {
  require members.has(start), every at in members { is_linked_among(links, members, at) }
  claim follow(links, start, count) != end or members.has(end)
  decreases count

  if count > 0 and links[start] is some(next) {
    follow_stays_among(links, members, next, count - 1, end)
  }
}
