part of chains

spec fn looks_ahead(links: [Size?], ahead: [Size], distance: Int) -> Bool {
  ahead.size == links.size and every i in 0..links.size {
    ahead[i] < links.size and ahead[i] == follow(links, i, distance)
  }
}

proof fn follow_adds(links: [Size?], start: Int, first: Int, second: Int) {
  require first >= 0, second >= 0
  claim follow(links, follow(links, start, first), second) == follow(links, start, first + second)
  decreases first

  if first > 0 and 0 <= start < links.size and links[start] is some(next) {
    follow_adds(links, next, first - 1, second)
  }
}

proof fn stays_inside(links: [Size?], start: Int, count: Int) {
  require is_closed(links), 0 <= start < links.size
  claim 0 <= follow(links, start, count) < links.size
  decreases count

  if count > 0 and links[start] is some(next) { stays_inside(links, next, count - 1) }
}

proof fn reached(links: [Size?], start: Int, steps: Steps) {
  claim passes_through(links, start, follow(links, start, steps.count))
}

proof fn doubling(links: [Size?], ahead: [Size], further: [Size], distance: Int) {
  require distance >= 1, looks_ahead(links, ahead, distance), further.size == ahead.size
  require every i in 0..ahead.size { further[i] == ahead[ahead[i]] }
  claim looks_ahead(links, further, 2 * distance)
  prove every i in 0..links.size { further[i] == follow(links, i, 2 * distance) } by {
    follow_adds(links, i, distance, distance)
  }
}

// A chain that reaches a root does so within as many steps as there are commits. Any longer way
// visits some commit twice, and the loop between the visits can be cut out.
proof fn root_is_near(links: [Size?], start: Int, count: Int, distance: Int) {
  require is_closed(links), 0 <= start < links.size, distance >= links.size
  require is_root(links, follow(links, start, count))
  claim follow(links, start, distance) == follow(links, start, count)
  decreases count

  if count <= 0 {} else if count <= distance {
    follow_adds(links, start, count, distance - count)
  } else {
    counts = range_list(0, count)
    prove every k in counts { 0 <= follow(links, start, k) < links.size } by {
      stays_inside(links, start, k)
    }

    if counts.all_distinct(k => follow(links, start, k)) {
      pigeonhole_in_range(counts, k => follow(links, start, k), 0, links.size)
    } else {
      prove every late in 0..count {
        every early in 0..late {
          if follow(links, start, early) == follow(links, start, late) {
            follow(links, start, distance) == follow(links, start, count)
          }
        }
      } by {
        follow_adds(links, start, early, count - late)
        follow_adds(links, start, late, count - late)
        root_is_near(links, start, early + count - late, distance)
      }
    }
  }
}

proof fn far_enough(links: [Size?], ahead: [Size], distance: Int) {
  require is_closed(links), distance >= links.size, looks_ahead(links, ahead, distance)
  claim every i in 0..links.size { passes_through(links, i, ahead[i]) } by {
    reached(links, i, Steps { count: distance })
  }

  claim every i in 0..links.size {
    every root in 0..links.size {
      if resolves_to(links, i, root) { ahead[i] == root }
    }
  } by {
    prove every steps: Steps {
      if follow(links, i, steps.count) == root { ahead[i] == root }
    } by {
      root_is_near(links, i, steps.count, distance)
    }
  }
}
