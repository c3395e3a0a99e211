part of rewrites

// Each rewrite's link, if it has one, is to the rewrite of its result.
spec fn links_rewrites(steps: Map<Hash, Hash>, links: [Size?]) -> Bool {
  links.size == steps.size and every i in 0..steps.size {
    if links[i] is some(next) {
      next < steps.size and steps.key_at(next) == steps.value_at(i)
    }
  }
}

proof fn rewriting_reaches(steps: Map<Hash, Hash>, hash: Hash, times: Steps) {
  claim rewrites_to(steps, hash, rewritten(steps, hash, times.count))
}

proof fn one_more_rewrite(steps: Map<Hash, Hash>, hash: Hash, count: Int) {
  require count >= 0
  claim rewritten(steps, hash, count + 1) == rewritten(steps, rewritten(steps, hash, count), 1)
  decreases count

  if count > 0 and steps.get(hash) is some(next) { one_more_rewrite(steps, next, count - 1) }
}

proof fn reaches_next(steps: Map<Hash, Hash>, hash: Hash, end: Hash) {
  require rewrites_to(steps, hash, end), steps.has(end)
  claim rewrites_to(steps, hash, steps[end])

  prove every times: Steps {
    if rewritten(steps, hash, times.count) == end { rewrites_to(steps, hash, steps[end]) }
  } by {
    one_more_rewrite(steps, hash, max(times.count, 0))
  }
}

proof fn reaches_from_before(steps: Map<Hash, Hash>, hash: Hash, end: Hash) {
  require steps.has(hash), rewrites_to(steps, steps[hash], end)
  claim rewrites_to(steps, hash, end)

  prove every times: Steps {
    if rewritten(steps, steps[hash], times.count) == end { rewrites_to(steps, hash, end) }
  } by {
    rewriting_reaches(steps, hash, Steps { count: max(times.count, 0) + 1 })
  }
}

proof fn following_is_rewriting(steps: Map<Hash, Hash>, links: [Size?], start: Int, count: Int) {
  require links_rewrites(steps, links), 0 <= start < links.size
  claim 0 <= chains.follow(links, start, count) < links.size
    and rewrites_to(steps, steps.key_at(start), steps.key_at(chains.follow(links, start, count)))
  decreases count

  if count > 0 and links[start] is some(next) {
    following_is_rewriting(steps, links, next, count - 1)
    reaches_from_before(
      steps,
      steps.key_at(start),
      steps.key_at(chains.follow(links, start, count)),
    )
  }
}

proof fn chain_is_rewrites(steps: Map<Hash, Hash>, links: [Size?], start: Int, end: Int) {
  require links_rewrites(steps, links), 0 <= start < links.size, 0 <= end < links.size
  require chains.passes_through(links, start, end)
  claim rewrites_to(steps, steps.key_at(start), steps.key_at(end))

  prove every times: Steps {
    if chains.follow(links, start, times.count) == end {
      rewrites_to(steps, steps.key_at(start), steps.key_at(end))
    }
  } by {
    following_is_rewriting(steps, links, start, times.count)
  }
}

proof fn root_gives_newest(steps: Map<Hash, Hash>, links: [Size?], start: Int, last: Int) {
  require links_rewrites(steps, links), 0 <= start < links.size
  require chains.resolves_to(links, start, last)
  claim rewrites_to(steps, steps.key_at(start), steps.value_at(last))

  chain_is_rewrites(steps, links, start, last)
  reaches_next(steps, steps.key_at(start), steps.key_at(last))
}

proof fn cycle_is_rewritten_to_itself(steps: Map<Hash, Hash>, links: [Size?], member: Int) {
  require links_rewrites(steps, links), chains.is_on_cycle(links, member)
  claim is_rewritten_to_itself(steps, steps.key_at(member))

  if links[member] is some(next) { chain_is_rewrites(steps, links, next, member) }
}

proof fn cycle_never_ends(steps: Map<Hash, Hash>, hash: Hash, count: Int) {
  claim if is_rewritten_to_itself(steps, hash) { steps.has(rewritten(steps, hash, count)) }
  decreases count

  if count > 0 and is_rewritten_to_itself(steps, hash) and steps.get(hash) is some(next) {
    // The next hash is on the cycle too.
    prove every times: Steps {
      if rewritten(steps, next, times.count) == hash { is_rewritten_to_itself(steps, next) }
    } by {
      if next != hash and steps.get(next) is some(after) { reaches_next(steps, after, hash) }
    }

    cycle_never_ends(steps, next, count - 1)
  }
}
