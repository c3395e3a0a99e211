// Each commit's corrected block, and which of its earlier cherry-pick lines are dropped.
part of history

// Returns every commit with its trailer naming its root. An unresolved one keeps the link it has.
pub fn History.corrected(self) -> List<Commit> {
  claim terminates
  claim never panics
  claim result.size == @commits.size
  claim every i, commit in result {
    commit == Commit {
      ..@commits[i],
      trailers: commit.trailers,
      ambiguous_headers: commit.ambiguous_headers,
    }
      and @is_repair(i, commit.trailers)
      and commit.ambiguous_headers == @names.ambiguous_among(commit.picks())
  }

  ends = @chains.ends()
  exported_ends = @exported.ends()
  List.filled_by(@commits.size, number => {
    var commit = Commit {
      ..@commits[number],
      trailers: @corrected_block(number, ends, exported_ends),
    }

    commit.ambiguous_headers = @names.ambiguous_among(commit.picks())
    commit
  })
}

fn History.corrected_block(self, number: Size, ends: [End], exported_ends: [End]) -> List<Trailer> {
  proved require number < @commits.size
  proved require are_ends(@chains.links, ends) and are_ends(@exported.links, exported_ends)
  claim terminates
  claim @is_repair(number, result)
  claim @is_exact_block(number, result)

  trailers = @commits[number].trailers
  proof chains.one_step(@chains.links, number, number)
  root = @trusted_root(ends[number])
    else return with_picks(trailers, [@hash(@nearest_source(number))], _ => false)

  if root == number { return trailers.filter(trailer => trailer is :other(_)) }
  dropped = @hashes_to_drop(number, root, ends, exported_ends)
  with_picks(trailers, [@hash(root)], hash => dropped.has(hash))
}

// Returns the commit that an unresolved one names, passing over hashes that an answer replaced.
fn History.nearest_source(self, number: Size) -> Size {
  proved require number < @commits.size and @chains.links[number] is not none
  claim terminates
  claim result < @numbered.size
  claim @chains.links[number] is some(first) and @is_nearest(first, result)
  claim @chains.links[number] is some(first)
    and passes_through(@chains.links, first, result)
    and (result == first or first >= @commits.size)

  links = @chains.links
  first = links[number] else panic("a commit with no link is its own root")
  var source = first
  spec var is_passed = links.map(_ => false)
  while not @is_in_log(source) and links[source] is some(next) {
    invariant every end in 0..links.size { not @is_nearest(source, end) or @is_nearest(first, end) }
    invariant every i in 0..links.size {
      if is_passed[i] {
        links[i] is some(after) and passes_through(links, after, source)
      }
    }

    decreases is_passed.count(passed => not passed)

    proof chains.one_further(links, source)
    proof nearest_step(self, source)
    spec is_passed = is_passed.with_item_at(source, true)
    source = next
  }

  source
}

// Returns the hashes whose earlier lines a resolved commit loses: its root, those that spell out
// its exported chain, those that a note took away from that chain, and those that meet its chain
// now. Any other is kept, since a squashed commit names several changes.
fn History.hashes_to_drop(
  self,
  number: Size,
  root: Size,
  ends: [End],
  exported_ends: [End],
) -> Set<Hash> {
  proved require number < @commits.size and root < @numbered.size
  proved require resolves_to(@chains.links, number, root)
  proved require are_ends(@chains.links, ends) and are_ends(@exported.links, exported_ends)
  claim terminates
  claim result.has(@hash(root))
  claim every hash: Hash { result.has(hash) == @is_dropped(number, root, hash) }
  claim every hash in result { @may_be_dropped(number, @hash(root), hash) }
  claim every hash in picks_in(@commits[number].trailers) {
    result.has(hash) or not (@is_on_chain(number, hash) or @is_removed_by_note(number, hash))
  }

  picks = @commits[number].picks()
  proof chains.one_step(@exported.links, number, number)
  var dropped = Set.of([@hash(root)]), at = number
  for done, hash in reverse picks {
    invariant at == @spelled(number, picks, done)
    invariant every other: Hash {
      dropped.has(other) == (other == @hash(root) or @is_dropped_from(number, other, done))
    }

    invariant at < @exported.links.size and passes_through(@exported.links, number, at)
    invariant dropped.has(@hash(root))
    invariant every other in dropped { @may_be_dropped(number, @hash(root), other) }

    proof chains.one_further(@exported.links, at)

    // Each cherry-pick copies the trailers of the one before, so they spell out the chain.
    if @exported.links[at] is some(next) and @numbered.position(hash) == next {
      at = next
      dropped.add(hash)
    } else if @removed_by_notes.has((number, hash))
        or @meets_chain(number, hash, ends, exported_ends) {
      dropped.add(hash)
    }
  }

  dropped
}

// Returns true if the hash is on a resolved commit's chain, or its own root is. That root is the
// one it was exported with, so that an answer about another chain has no effect on this commit.
fn History.meets_chain(self, number: Size, hash: Hash, ends: [End], exported_ends: [End]) -> Bool {
  proved require are_ends(@chains.links, ends) and are_ends(@exported.links, exported_ends)
  proved require number < ends.size and ends[number] is :root(_)
  claim terminates
  claim result == @joins_chain(number, hash)

  named = @numbered.position(hash) else return false
  (exported_ends.get(named) is some(:root(end)) and @reaches(number, end, ends))
    or @reaches(number, named, ends)
}

// Returns true if a resolved commit's chain passes through `at`. The roots nearly always settle
// that, without a walk along the chain.
fn History.reaches(self, number: Size, at: Size, ends: [End]) -> Bool {
  proved require are_ends(@chains.links, ends) and number < ends.size and at < ends.size
  proved require ends[number] is :root(_)
  claim terminates
  claim result == passes_through(@chains.links, number, at)

  proof if ends[number] is :root(root) { chains.same_root(@chains.links, number, at, root) }
  ends[number] == :root(at) or (ends[number] == ends[at] and @chains.reaches(number, at))
}
