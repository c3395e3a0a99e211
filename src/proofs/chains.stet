part of chains

spec fn looks_ahead(links: [Size?], ahead: [Size], distance: Int) -> Bool {
  ahead.size == links.size and every i in 0..links.size {
    ahead[i] < links.size and ahead[i] == follow(links, i, distance)
  }
}

proof fn follow_adds(links: [Size?], start: Int, first: Int, second: Int) {
  require first >= 0, second >= 0
  claim follow(links, follow(links, start, first), second) == follow(links, start, first + second)
  decreases first

  if first > 0 and 0 <= start < links.size and links[start] is some(next) {
    follow_adds(links, next, first - 1, second)
  }
}

proof fn stays_inside(links: [Size?], start: Int, count: Int) {
  require is_closed(links), 0 <= start < links.size
  claim 0 <= follow(links, start, count) < links.size
  decreases count

  if count > 0 and links[start] is some(next) { stays_inside(links, next, count - 1) }
}

proof fn reached(links: [Size?], start: Int, steps: Steps) {
  claim passes_through(links, start, follow(links, start, steps.count))
}

proof fn doubling(links: [Size?], ahead: [Size], further: [Size], distance: Int) {
  require distance >= 1, looks_ahead(links, ahead, distance), further.size == ahead.size
  require every i in 0..ahead.size { further[i] == ahead[ahead[i]] }
  claim looks_ahead(links, further, 2 * distance)
  prove every i in 0..links.size { further[i] == follow(links, i, 2 * distance) } by {
    follow_adds(links, i, distance, distance)
  }
}

// A chain that reaches a root does so within as many steps as there are commits. Any longer way
// visits some commit twice, and the loop between the visits can be cut out.
proof fn root_is_near(links: [Size?], start: Int, count: Int, distance: Int) {
  require is_closed(links), 0 <= start < links.size, distance >= links.size
  require is_root(links, follow(links, start, count))
  claim follow(links, start, distance) == follow(links, start, count)
  decreases count

  if count <= 0 {} else if count <= distance {
    follow_adds(links, start, count, distance - count)
  } else {
    counts = range_list(0, count)
    prove every k in counts { 0 <= follow(links, start, k) < links.size } by {
      stays_inside(links, start, k)
    }

    if counts.all_distinct(k => follow(links, start, k)) {
      pigeonhole_in_range(counts, k => follow(links, start, k), 0, links.size)
    } else {
      prove every late in 0..count {
        every early in 0..late {
          if follow(links, start, early) == follow(links, start, late) {
            follow(links, start, distance) == follow(links, start, count)
          }
        }
      } by {
        follow_adds(links, start, early, count - late)
        follow_adds(links, start, late, count - late)
        root_is_near(links, start, early + count - late, distance)
      }
    }
  }
}

proof fn ends_in_time(links: [Size?], start: Int) {
  require is_closed(links), 0 <= start < links.size
  require any root in 0..links.size { resolves_to(links, start, root) }
  claim is_root(links, follow(links, start, links.size))

  prove every steps: Steps {
    if is_root(links, follow(links, start, steps.count)) {
      is_root(links, follow(links, start, links.size))
    }
  } by {
    root_is_near(links, start, steps.count, links.size)
  }
}

proof fn far_enough(links: [Size?], ahead: [Size], distance: Int) {
  require is_closed(links), distance >= links.size, looks_ahead(links, ahead, distance)
  claim every i in 0..links.size { passes_through(links, i, ahead[i]) }

  claim every i in 0..links.size {
    every root in 0..links.size {
      if resolves_to(links, i, root) { ahead[i] == root }
    }
  } by {
    prove every steps: Steps {
      if follow(links, i, steps.count) == root { ahead[i] == root }
    } by {
      root_is_near(links, i, steps.count, distance)
    }
  }
}

spec fn differ_only_at(a: [Size?], b: [Size?], at: Int) -> Bool {
  a.size == b.size and 0 <= at < a.size and every i in 0..a.size { i == at or a[i] == b[i] }
}

// Passing through a commit is being it, or being linked to a commit that passes through it.
pub proof fn one_step(links: [Size?], start: Int, at: Int) {
  require 0 <= start < links.size
  claim passes_through(links, start, at)
    == (start == at or (links[start] is some(next) and passes_through(links, next, at)))

  reached(links, start, Steps { count: 0 })
  if links[start] is some(next) {
    prove every steps: Steps {
      if follow(links, next, steps.count) == at { passes_through(links, start, at) }
    } by {
      reached(links, start, Steps { count: max(steps.count, 0) + 1 })
    }

    prove every steps: Steps {
      if follow(links, start, steps.count) == at { start == at or passes_through(links, next, at) }
    } by {
      reached(links, next, Steps { count: steps.count - 1 })
    }
  }
}

// A commit's own link has no effect on which chains arrive at it.
proof fn arrival_is_kept(a: [Size?], b: [Size?], at: Int, start: Int, count: Int) {
  require is_closed(a), differ_only_at(a, b, at), 0 <= start < a.size
  require follow(a, start, count) == at
  claim passes_through(b, start, at)
  decreases count

  one_step(b, start, at)
  if count > 0 and a[start] is some(next) { arrival_is_kept(a, b, at, next, count - 1) }
}

proof fn arrivals_are_kept(a: [Size?], b: [Size?], at: Int) {
  require is_closed(a), is_closed(b), differ_only_at(a, b, at)
  claim every i in 0..a.size { passes_through(a, i, at) == passes_through(b, i, at) } by {
    prove every steps: Steps {
      if follow(a, i, steps.count) == at { passes_through(b, i, at) }
    } by {
      arrival_is_kept(a, b, at, i, steps.count)
    }

    prove every steps: Steps {
      if follow(b, i, steps.count) == at { passes_through(a, i, at) }
    } by {
      arrival_is_kept(b, a, at, i, steps.count)
    }
  }
}

// A chain that avoids the changed commit takes the same steps as before.
proof fn avoiding_is_kept(a: [Size?], b: [Size?], at: Int, start: Int, count: Int) {
  require is_closed(a), differ_only_at(a, b, at), 0 <= start < a.size
  require not passes_through(a, start, at)
  claim follow(b, start, count) == follow(a, start, count)
  decreases count

  one_step(a, start, at)
  if count > 0 and a[start] is some(next) { avoiding_is_kept(a, b, at, next, count - 1) }
}

proof fn avoiding_keeps_root(a: [Size?], b: [Size?], at: Int, start: Int, root: Int) {
  require is_closed(a), differ_only_at(a, b, at), 0 <= start < a.size
  require not passes_through(a, start, at)
  claim resolves_to(b, start, root) == resolves_to(a, start, root)

  prove every steps: Steps {
    follow(b, start, steps.count) == follow(a, start, steps.count)
  } by {
    avoiding_is_kept(a, b, at, start, steps.count)
  }
}

// Every commit on a chain resolves as the chain's first commit does.
proof fn root_is_shared(links: [Size?], start: Int, count: Int, root: Int) {
  require is_closed(links), 0 <= start < links.size
  claim resolves_to(links, start, root) == resolves_to(links, follow(links, start, count), root)
  decreases count

  one_step(links, start, root)
  if count > 0 and links[start] is some(next) { root_is_shared(links, next, count - 1, root) }
}

pub proof fn same_root(links: [Size?], start: Int, at: Int, root: Int) {
  require is_closed(links), 0 <= start < links.size, resolves_to(links, start, root)
  claim if passes_through(links, start, at) { resolves_to(links, at, root) }

  prove every steps: Steps {
    if follow(links, start, steps.count) == at { resolves_to(links, at, root) }
  } by {
    root_is_shared(links, start, steps.count, root)
  }
}

proof fn answer_reaches(a: [Size?], b: [Size?], at: Int, original: Int, start: Int, root: Int) {
  require is_closed(a), is_closed(b), differ_only_at(a, b, at)
  require 0 <= start < a.size, 0 <= original < a.size
  require if original == at {
    b[at] is none
  } else {
    b[at] is some(next) and next == original and not passes_through(a, original, at)
  }

  claim resolves_to(b, start, root) == resolves_after_answer(a, at, original, start, root)

  if passes_through(a, start, at) {
    arrivals_are_kept(a, b, at)
    prove every steps: Steps {
      if follow(b, start, steps.count) == at {
        resolves_to(b, start, root) == resolves_to(b, at, root)
      }
    } by {
      root_is_shared(b, start, steps.count, root)
    }

    one_step(b, at, root)
    if original != at { avoiding_keeps_root(a, b, at, original, root) }
  } else {
    // A chain that never meets the answered commit isn't affected.
    avoiding_keeps_root(a, b, at, start, root)
  }
}

proof fn answer_carries(a: [Size?], b: [Size?], at: Int, original: Int) {
  require is_closed(a), is_closed(b), differ_only_at(a, b, at), 0 <= original < a.size
  require if original == at {
    b[at] is none
  } else {
    b[at] is some(next) and next == original and not passes_through(a, original, at)
  }

  claim every i in 0..a.size {
    every root in 0..a.size {
      resolves_to(b, i, root) == resolves_after_answer(a, at, original, i, root)
    }
  } by {
    answer_reaches(a, b, at, original, i, root)
  }
}

proof fn steps_are_kept(a: [Size?], b: [Size?], start: Int, count: Int) {
  require is_closed(a), a.size <= b.size, 0 <= start < a.size
  require every at in 0..a.size { not passes_through(a, start, at) or a[at] == b[at] }
  claim follow(b, start, count) == follow(a, start, count) and follow(a, start, count) < a.size
  decreases count

  one_step(a, start, start)
  if count > 0 and a[start] is some(next) { steps_are_kept(a, b, next, count - 1) }
}

// A chain only depends on the links of its own commits.
pub proof fn chain_is_kept(a: [Size?], b: [Size?], start: Int) {
  require is_closed(a), a.size <= b.size, 0 <= start < a.size
  require every at in 0..a.size { not passes_through(a, start, at) or a[at] == b[at] }
  claim is_same_chain(a, b, start)

  prove every steps: Steps {
    follow(b, start, steps.count) == follow(a, start, steps.count)
      and follow(a, start, steps.count) < a.size
  } by {
    steps_are_kept(a, b, start, steps.count)
  }
}
