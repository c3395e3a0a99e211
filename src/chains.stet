// Chains of links between numbered commits. A commit has at most one link, such as its trailer, and
// a commit with none is a root.
part proofs/chains, proofs/cycles

pub type Chains { pub readonly links: List<Size?> = [] }
  claim is_closed(@links)

// Where a chain leads. `cycle` holds a commit on the cycle that the chain runs into.
pub type End = root(Size) | cycle(Size)

// Every link leads to one of the commits.
pub spec fn is_closed(links: [Size?]) -> Bool {
  every i in 0..links.size {
    if links[i] is some(next) { next < links.size }
  }
}

pub spec fn is_root(links: [Size?], at: Int) -> Bool { 0 <= at < links.size and links[at] is none }

// The commit that's reached by following this many links, stopping early at a root.
pub spec fn follow(links: [Size?], start: Int, count: Int) -> Int {
  decreases count

  if count <= 0 or not 0 <= start < links.size { return start }
  next = links[start] else return start
  follow(links, next, count - 1)
}

pub spec data Steps { count: Int }

// A chain includes the commit that it starts from.
pub spec fn passes_through(links: [Size?], start: Int, at: Int) -> Bool {
  any steps: Steps { follow(links, start, steps.count) == at }
}

pub spec fn resolves_to(links: [Size?], start: Int, root: Int) -> Bool {
  passes_through(links, start, root) and is_root(links, root)
}

// The chain has the same commits with the same links in `before` as in `after`, which may have
// more.
pub spec fn is_same_chain(before: [Size?], after: [Size?], start: Int) -> Bool {
  before.size <= after.size and every at in 0..after.size {
    if passes_through(before, start, at) {
      at < before.size and passes_through(after, start, at) and before[at] == after[at]
    } else {
      not passes_through(after, start, at)
    }
  }
}

pub spec fn is_on_cycle(links: [Size?], at: Int) -> Bool {
  0 <= at < links.size and links[at] is some(next) and passes_through(links, next, at)
}

// Each of these commits is linked to the next, and the last is linked to the first.
pub spec fn is_cycle(links: [Size?], members: [Size]) -> Bool {
  members.size > 0 and is_path(links, members, members[0])
}

pub spec fn is_path(links: [Size?], members: [Size], end: Size) -> Bool {
  every k in 0..members.size {
    members[k] < links.size
      and links[members[k]] == (if k + 1 < members.size { members[k + 1] } else { end })
  }
}

pub spec fn is_in_any(cycles: [List<Size>], commit: Int) -> Bool {
  any n in 0..cycles.size {
    any k in 0..cycles[n].size { cycles[n][k] == commit }
  }
}

// No commit is in two of the lists, or in one of them twice.
pub spec fn are_distinct(cycles: [List<Size>]) -> Bool {
  every m in 0..cycles.size {
    every n in 0..cycles.size {
      every j in 0..cycles[m].size {
        every k in 0..cycles[n].size { cycles[m][j] != cycles[n][k] or (m == n and j == k) }
      }
    }
  }
}

pub fn Chains.of(take links: List<Size?>) -> Chains {
  proved require is_closed(links)
  claim result.links == old links

  Chains { links }
}

// Adds a commit that has no link yet, and returns its number.
pub fn Chains.add(edit self) -> Size {
  claim result == old @links.size and @links == old @links + [none]
  claim every i in 0..result { is_same_chain(old @links, @links, i) }
  claim every i in 0..@links.size { not is_on_cycle(@links, i) or is_on_cycle(old @links, i) }

  spec before = @links
  @links.push(none)
  prove every i in 0..before.size { is_same_chain(before, @links, i) } by {
    chain_is_kept(before, @links, i)
  }

  @links.size - 1
}

pub fn Chains.link(edit self, at: Size, next: Size?) {
  require at < @links.size
  require if next is some(commit) { commit < @links.size }
  claim @links == (old @links).with_item_at(at, next)

  @links[at] = next
}

// Returns where each commit's chain leads.
pub fn Chains.ends(self) -> List<End> {
  claim terminates
  claim result.size == @links.size
  claim every i in 0..@links.size {
    if result[i] is :root(root) { resolves_to(@links, i, root) }
  }

  // A root is found whenever there is one, so only an endless chain is called a cycle.
  claim every i in 0..@links.size {
    every root in 0..@links.size {
      if resolves_to(@links, i, root) { result[i] is :root(found) and found == root }
    }
  }

  claim every i in 0..@links.size {
    if result[i] is :cycle(member) {
      passes_through(@links, i, member) and is_on_cycle(@links, member)
    }
  }

  // A root is its own end, and a linked commit has the same root as the commit that it names.
  claim every i in 0..@links.size {
    if @links[i] is none { result[i] is :root(root) and root == i }
  }

  claim every i in 0..@links.size {
    if @links[i] is some(next) and result[i] is :root(_) { result[next] == result[i] }
  }

  // Each round doubles the distance that `ahead` looks along the chains, so long chains stay cheap.
  // After as many steps as there are commits, a chain is at its root or is going around a cycle.
  var ahead: List<Size> = List.filled_by(@links.size, i => @links[i] else i), distance = 1
  while distance < @links.size {
    // `ahead` has the commit that's `distance` links along each chain.
    invariant distance >= 1 and looks_ahead(@links, ahead, distance)
    decreases @links.size - distance

    further: List<Size> = List.filled_by(ahead.size, i => ahead[ahead[i]])
    proof doubling(@links, ahead, further, distance)
    ahead = further
    distance *= 2
  }

  proof far_enough(@links, ahead, distance)
  prove every i in 0..@links.size { @links[ahead[i]] is none or is_on_cycle(@links, ahead[i]) } by {
    goes_around(@links, i, distance)
  }

  List.filled_by(ahead.size, i => {
    if @links[ahead[i]] is none { End.root(ahead[i]) } else { End.cycle(ahead[i]) }
  })
}

// Returns each cycle once, as its commits in the order of their links.
pub fn Chains.cycles(self) -> List<List<Size>> {
  claim terminates
  claim every members in result { is_cycle(@links, members) }
  claim are_distinct(result)
  claim every i in 0..@links.size { is_on_cycle(@links, i) == is_in_any(result, i) }

  var cycles = List<List<Size>>(), is_listed = List.filled(@links.size, false)
  ends = @ends()
  for at, end in ends {
    invariant are_distinct(cycles)
    invariant every i in 0..@links.size { is_listed[i] == is_in_any(cycles, i) }
    invariant every i in 0..at {
      if ends[i] is :cycle(member) { is_listed[member] }
    }

    :cycle(first) = end else continue
    if is_listed[first] { continue }
    members = @list_cycle(first, edit is_listed)
    cycles.push(members)
  }

  prove every i in 0..@links.size {
    if is_on_cycle(@links, i) { is_listed[i] }
  } by {
    match ends[i] {
      :root(root) => cycle_is_shared(@links, i, root)
      :cycle(member) => { stays_marked(@links, is_listed, member, i) }
    }
  }

  cycles
}

// Returns the commits on the cycle that begins at `first`, and marks them as listed.
fn Chains.list_cycle(self, first: Size, edit is_listed: List<Bool>) -> List<Size> {
  proved require is_listed.size == @links.size and is_shut(@links, is_listed)
  proved require is_on_cycle(@links, first) and not is_listed[first]
  claim terminates
  claim is_cycle(@links, result) and result[0] == first and result.all_distinct(member => member)
  claim every member in result { is_on_cycle(@links, member) and not (old is_listed)[member] }
  claim is_listed.size == @links.size and is_shut(@links, is_listed)
  claim every i in 0..@links.size { is_listed[i] == ((old is_listed)[i] or result.has(i)) }

  var members = List<Size>(), at = first
  while not is_listed[at] {
    // The members are a path from `first` to `at`, which leads on to `first` again.
    invariant is_path(@links, members, at) and passes_through(@links, at, first)
    invariant (members.first() else at) == first

    decreases is_listed.count(listed => not listed)

    proof next_on_cycle(@links, at, first)
    is_listed[at] = true
    members.push(at)
    at = @links[at] else panic("a commit on a cycle has a link")
  }

  proof comes_back(@links, old is_listed, is_listed, members, at)
  members
}

// Returns, for each commit, whether its chain passes through `at`.
pub fn Chains.passing_through(self, at: Size) -> List<Bool> {
  require at < @links.size
  claim terminates
  claim result.size == @links.size
  claim every i in 0..@links.size { result[i] == passes_through(@links, i, at) }

  // With its own link cut, `at` is the root of just those chains.
  var cut = copy self
  cut.link(at, none)
  ends = cut.ends()
  proof arrivals_are_kept(@links, cut.links, at)
  List.filled_by(ends.size, i => ends[i] is :root(root) and root == at)
}

// Returns true if the chain from `start`, which has a root, passes through `at`.
pub fn Chains.reaches(self, start: Size, at: Size) -> Bool {
  proved require start < @links.size
    and any root in 0..@links.size { resolves_to(@links, start, root) }

  claim terminates
  claim result == passes_through(@links, start, at)

  proof ends_in_time(@links, start)
  var here = start
  spec var steps_left = @links.size
  while here != at {
    invariant here < @links.size and is_root(@links, follow(@links, here, steps_left))
    invariant passes_through(@links, here, at) == passes_through(@links, start, at)
    decreases steps_left

    proof one_step(@links, here, at)
    here = @links[here] else return false
    spec steps_left -= 1
  }

  true
}

// Returns the commits that the chain from `start` passes through, even if it's endless.
pub fn Chains.chain_from(self, start: Size) -> Set<Size> {
  require start < @links.size
  claim terminates
  claim every at: Size { result.has(at) == passes_through(@links, start, at) }

  var passed = Set.of([start]), here = start
  spec var is_passed = @links.map(_ => false)
  while @links[here] is some(next) and not passed.has(next) {
    invariant passed.has(start) and passed.has(here)
    invariant every at in passed {
      at < @links.size
        and passes_through(@links, start, at)
        and (at == here or is_linked_among(@links, passed, at))
    }

    invariant is_passed.size == @links.size
      and every at in 0..@links.size { not is_passed[at] or passed.has(Size(at)) }
    decreases is_passed.count(it => not it)

    proof one_further(@links, here)
    spec is_passed = is_passed.with_item_at(next, true)
    passed.add(next)
    here = next
  }

  proof stays_among(@links, passed, start)
  passed
}

// Returns, for each commit, those that are linked to it.
pub fn Chains.linked_to(self) -> List<List<Size>> {
  claim result.size == @links.size
  claim every at in 0..@links.size {
    every other: Size {
      result[at].has(other) == (other < @links.size and @links[other] is some(next) and next == at)
    }
  }

  var linked = List.filled(@links.size, List<Size>())
  for commit, link in @links {
    if link is some(next) { linked[next].push(commit) }
  }

  linked
}

// Records that `at` was picked from `original`, or, if they're the same, that it's a root. Returns
// false for an answer that would make a cycle.
pub fn Chains.answer(edit self, at: Size, original: Size) -> Bool {
  require at < @links.size and original < @links.size
  claim terminates
  claim result == (original == at or not passes_through(old @links, original, at))
  claim @links.size == old @links.size
  claim result or @links == old @links

  // No other commit's link changes.
  claim every i in 0..@links.size { i == at or @links[i] == (old @links)[i] }

  // An answer never makes a cycle.
  claim every i in 0..@links.size { not is_on_cycle(@links, i) or is_on_cycle(old @links, i) }

  // The chains that pass through `at` now resolve as the answer does, and the rest as they did.
  claim if result {
    every i in 0..@links.size {
      every root in 0..@links.size {
        resolves_to(@links, i, root) == resolves_after_answer(old @links, at, original, i, root)
      }
    }
  }

  if original != at and @passing_through(at)[original] { return false }
  spec before = @links
  @link(at, if original == at { none } else { original })
  proof answer_carries(before, @links, at, original)
  prove every i in 0..@links.size { not is_on_cycle(@links, i) or is_on_cycle(before, i) } by {
    if is_on_cycle(@links, i) { cycle_is_old(before, @links, at, i) }
  }

  true
}

// Whether `start` should resolve to `root` after an answer, in terms of the links before it.
pub spec fn resolves_after_answer(
  links: [Size?],
  at: Int,
  original: Int,
  start: Int,
  root: Int,
) -> Bool {
  if not passes_through(links, start, at) { return resolves_to(links, start, root) }
  if original == at { root == at } else { resolves_to(links, original, root) }
}
