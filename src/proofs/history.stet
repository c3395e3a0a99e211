part of history

spec fn is_named(commits: [Commit], hash: Hash) -> Bool {
  any commit in commits { commit.trailers.has(Trailer.pick(hash)) }
}

spec fn is_end(links: [Size?], start: Int, end: End) -> Bool {
  every root in 0..links.size {
    resolves_to(links, start, root) == (end is :root(it) and it == root)
  } and if end is :root(root) { root < links.size }
}

spec fn are_ends(links: [Size?], ends: [End]) -> Bool {
  ends.size == links.size and every i in 0..links.size { is_end(links, i, ends[i]) }
}

// Follows at most this many links, and only those of hashes outside the log.
spec fn History.pass_lost(self, start: Int, count: Int) -> Int {
  decreases count

  if count <= 0 or not @is_answered_lost_hash(start) { return start }
  next = @chains.links[start] else return start
  @pass_lost(next, count - 1)
}

spec fn History.is_answered_lost_hash(self, number: Int) -> Bool {
  @commits.size <= number < @chains.links.size and @chains.links[number] is not none
}

spec fn History.is_nearest(self, start: Int, end: Int) -> Bool {
  not @is_answered_lost_hash(end) and any steps: Steps { @pass_lost(start, steps.count) == end }
}

// Only one block meets this, so it shows which parts of a history a block depends on.
spec fn History.is_exact_block(self, number: Int, block: [Trailer]) -> Bool {
  opaque

  commit = @commits.get(number) else return false
  if @is_resolved(number) {
    every hash in @numbered {
      if @has_original(number, hash) and @numbered.position(hash) is some(root) {
        block
          == if root == number {
            others_in(commit.trailers)
          } else {
            repicked(commit.trailers, [hash], other => @is_dropped(number, root, other))
          }
      }
    }
  } else {
    any hash in @numbered {
      @chains.links[number] is some(first)
        and @numbered.position(hash) is some(source)
        and @is_nearest(first, source)
        and block == repicked(commit.trailers, [hash], _ => false)
    }
  }
}

proof fn lost_passed(history: History, start: Int, steps: Steps) {
  claim history.is_answered_lost_hash(history.pass_lost(start, steps.count))
    or history.is_nearest(start, history.pass_lost(start, steps.count))
}

proof fn nearest_step(history: History, start: Int) {
  require 0 <= start < history.chains.links.size
  claim history.is_answered_lost_hash(start) or history.is_nearest(start, start)
  claim if history.is_answered_lost_hash(start) and history.chains.links[start] is some(next) {
    every end in 0..history.chains.links.size {
      not history.is_nearest(next, end) or history.is_nearest(start, end)
    }
  }

  lost_passed(history, start, Steps { count: 0 })
  if history.is_answered_lost_hash(start) and history.chains.links[start] is some(next) {
    prove every steps: Steps {
      history.is_answered_lost_hash(history.pass_lost(next, steps.count))
        or history.is_nearest(start, history.pass_lost(next, steps.count))
    } by {
      lost_passed(history, start, Steps { count: max(steps.count, 0) + 1 })
    }
  }
}

spec fn agree_on_chain(a: History, b: History, start: Int) -> Bool {
  a.chains.links.size <= b.chains.links.size and every at in 0..a.chains.links.size {
    not passes_through(a.chains.links, start, at) or a.chains.links[at] == b.chains.links[at]
  }
}

proof fn same_nearest(a: History, b: History, start: Int, in_a: Int, in_b: Int) {
  require a.commits.size == b.commits.size, 0 <= start < a.chains.links.size
  require agree_on_chain(a, b, start)
  require not a.is_answered_lost_hash(a.pass_lost(start, in_a)),
    not b.is_answered_lost_hash(b.pass_lost(start, in_b))
  claim a.pass_lost(start, in_a) == b.pass_lost(start, in_b)
  decreases in_a

  chains.one_step(a.chains.links, start, start)
  if a.is_answered_lost_hash(start) and a.chains.links[start] is some(next) {
    same_nearest(a, b, next, in_a - 1, in_b - 1)
  }
}

proof fn nearest_is_kept(a: History, b: History, number: Int, first: Int) {
  require a.commits.size == b.commits.size, 0 <= number < a.chains.links.size
  require agree_on_chain(a, b, number), a.chains.links[number] is some(next) and next == first
  claim every x in 0..a.chains.links.size {
    every y in 0..b.chains.links.size {
      not (a.is_nearest(first, x) and b.is_nearest(first, y)) or x == y
    }
  }

  prove every at in 0..a.chains.links.size {
    not passes_through(a.chains.links, first, at) or passes_through(a.chains.links, number, at)
  } by {
    chains.one_step(a.chains.links, number, at)
  }

  prove every in_a: Steps {
    every in_b: Steps {
      if not a.is_answered_lost_hash(a.pass_lost(first, in_a.count))
          and not b.is_answered_lost_hash(b.pass_lost(first, in_b.count)) {
        a.pass_lost(first, in_a.count) == b.pass_lost(first, in_b.count)
      }
    }
  } by {
    same_nearest(a, b, first, in_a.count, in_b.count)
  }
}

proof fn same_dropped(a: History, b: History, number: Int, root: Int, hash: Hash) {
  require b.has_same_log(a), 0 <= number < a.commits.size, 0 <= root < a.numbered.size
  require is_same_chain(a.chains.links, b.chains.links, number)
  claim a.is_dropped(number, root, hash) == b.is_dropped(number, root, hash)

  picks = picks_in(a.commits[number].trailers)
  prove every k in 0..picks.size {
    a.spelled(number, picks, k + 1) == b.spelled(number, picks, k + 1)
  }
}

// An answer for `at` changes no other link, and vouches for no other hash that was known.
spec fn differ_only_at(a: History, b: History, at: Int) -> Bool {
  b.has_same_log(a) and every i in 0..a.numbered.size {
    i == at or (a.chains.links[i] == b.chains.links[i] and a.vouched.has(i) == b.vouched.has(i))
  }
}

proof fn original_is_kept(a: History, b: History, at: Int, number: Int) {
  require differ_only_at(a, b, at), 0 <= number < a.numbered.size
  require not passes_through(a.chains.links, number, at)
  claim every hash: Hash { a.has_original(number, hash) == b.has_original(number, hash) }

  chains.chain_is_kept(a.chains.links, b.chains.links, number)
}

proof fn block_is_kept(a: History, b: History, at: Int, number: Int, x: [Trailer], y: [Trailer]) {
  require differ_only_at(a, b, at), 0 <= number < a.commits.size
  require not passes_through(a.chains.links, number, at)
  require a.is_exact_block(number, x), b.is_exact_block(number, y)
  claim x == y

  original_is_kept(a, b, at, number)
  chains.chain_is_kept(a.chains.links, b.chains.links, number)
  if a.numbered.keys().first_where(hash => a.has_original(number, hash)) is some(hash) {
    root = a.numbered.position(hash) else 0
    prove b.numbered.has(hash) and b.has_original(number, hash)
    prove every other: Hash {
      a.is_dropped(number, root, other) == b.is_dropped(number, root, other)
    } by {
      same_dropped(a, b, number, root, other)
    }

    blocks.same_drops(
      a.commits[number].trailers,
      [hash],
      other => a.is_dropped(number, root, other),
      other => b.is_dropped(number, root, other),
    )
  } else if a.chains.links[number] is some(first) {
    nearest_is_kept(a, b, number, first)
  }
}

proof fn others_are_kept(a: History, b: History, at: Int) {
  require differ_only_at(a, b, at)
  claim every i in 0..a.commits.size {
    passes_through(a.chains.links, i, at) or b.corrected()[i] == a.corrected()[i]
  } by {
    if not passes_through(a.chains.links, i, at) {
      block_is_kept(a, b, at, i, a.corrected()[i].trailers, b.corrected()[i].trailers)
    }
  }
}

proof fn only_roots_have_no_pick(history: History, number: Int, block: [Trailer]) {
  require 0 <= number < history.commits.size, history.is_repair(number, block)
  claim (picks_in(block).size == 0) == (history.chains.links[number] is none)
}

proof fn originals_are_shown(history: History, corrected: [Commit], hash: Hash) {
  require history.are_repairs(corrected)
  claim history.is_original(hash) == history.is_shown_as_original(corrected, hash)

  if history.numbered.position(hash) is some(number) and number < corrected.size {
    only_roots_have_no_pick(history, number, corrected[number].trailers)
  }
}

proof fn resolved_by_end(history: History, number: Int, end: End) {
  require is_end(history.chains.links, number, end)
  claim history.is_resolved(number) == (history.trusted_root(end) is not none)

  if history.trusted_root(end) is some(root) {
    prove history.has_original(number, history.hash(root))
  }
}
