// The rewrite map, which says what each hash became when history was rewritten.
part proofs/rewrites

import ./chains { Chains, Steps }
import ./hashes { Hash }

// `newest` has the last rewrite of each hash in `steps`, in the same order.
pub type Rewrites { pub readonly steps: Map<Hash, Hash> = Map(), newest: List<Hash> = [] }
  claim @newest.size == @steps.size
  claim every hash in @newest { not @steps.has(hash) }
  claim every i in 0..@steps.size { @newest[i] == look_up(@steps, @newest, @steps.value_at(i)) }
  claim every hash, _ in @steps { rewrites_to(@steps, hash, look_up(@steps, @newest, hash)) }

pub type MapError = bad_line(Int) | endless(Hash)

spec fn look_up(steps: Map<Hash, Hash>, newest: [Hash], hash: Hash) -> Hash {
  if steps.position(hash) is some(i) and i < newest.size { newest[i] } else { hash }
}

// The hash after this many rewrites, or after all that it has if that's fewer.
pub spec fn rewritten(steps: Map<Hash, Hash>, hash: Hash, count: Int) -> Hash {
  decreases count

  if count <= 0 { return hash }
  next = steps.get(hash) else return hash
  rewritten(steps, next, count - 1)
}

pub spec fn rewrites_to(steps: Map<Hash, Hash>, hash: Hash, end: Hash) -> Bool {
  any times: Steps { rewritten(steps, hash, times.count) == end }
}

pub spec fn is_rewritten_to_itself(steps: Map<Hash, Hash>, hash: Hash) -> Bool {
  steps.get(hash) is some(next) and rewrites_to(steps, next, hash)
}

pub fn Rewrites.empty() -> Rewrites { Rewrites {} }

// Fails if the rewrites go around in a cycle, since then no hash is the newest.
pub fn Rewrites.new(take steps: Map<Hash, Hash>) -> Rewrites {
  claim terminates
  claim if succeeds { identical(result.steps, old steps) }

  // A map is only refused for a real cycle. `accepted_has_no_cycle` says the converse.
  claim succeeds or (fails MapError.endless(hash) and is_rewritten_to_itself(old steps, hash))

  // Each rewrite is linked to the one that replaces its result.
  chain = Chains.of(List.filled_by(steps.size, i => position_of(steps, steps.value_at(i))))
  ends = chain.ends()
  var newest = List<Hash>()
  for at, end in ends {
    invariant newest.size == at
    invariant every i in 0..at { ends[i] is :root(last) and newest[i] == steps.value_at(last) }

    match end {
      :root(last) => newest.push(steps.value_at(last))
      :cycle(member) => {
        proof cycle_is_rewritten_to_itself(steps, chain.links, member)
        fail MapError.endless(steps.key_at(member))
      }
    }
  }

  prove every i in 0..steps.size { rewrites_to(steps, steps.key_at(i), newest[i]) } by {
    if ends[i] is :root(last) { root_gives_newest(steps, chain.links, i, last) }
  }

  Rewrites { steps, newest }
}

fn position_of(steps: Map<Hash, Hash>, hash: Hash) -> Size? { Size(try steps.position(hash)) }

// Returns the newest rewrite of the hash, which is the hash itself if it was never rewritten.
pub fn Rewrites.apply(self, hash: Hash) -> Hash {
  claim rewrites_to(@steps, hash, result) and not @steps.has(result)

  if @steps.position(hash) is some(i) { @newest[i] } else { hash }
}

pub proof fn applied_until_nothing_changes(rewrites: Rewrites, hash: Hash) {
  claim if rewrites.steps.get(hash) is some(next) {
    rewrites.apply(hash) == rewrites.apply(next)
  } else {
    rewrites.apply(hash) == hash
  }
}

pub proof fn accepted_has_no_cycle(rewrites: Rewrites, hash: Hash) {
  claim not is_rewritten_to_itself(rewrites.steps, hash)

  if rewrites.steps.position(hash) is some(i) {
    prove every times: Steps {
      if rewritten(rewrites.steps, hash, times.count) == rewrites.newest[i] {
        not is_rewritten_to_itself(rewrites.steps, hash)
      }
    } by {
      cycle_never_ends(rewrites.steps, hash, times.count)
    }
  }
}

// Reads lines of "OLD NEW", as git's post-rewrite hook and git-filter-repo's commit-map have them.
pub fn parse(contents: [u8]) -> Rewrites {
  var steps = Map<Hash, Hash>(), line_number = 0
  for line in contents.split('\n') {
    line_number += 1
    words = line.words().list()
    if words.is_empty() or words[0].starts_with("#") { continue }
    [first, second] = words else fail MapError.bad_line(line_number)
    if first == "old" and second == "new" { continue }
    before = hashes.parse_full(first) else fail MapError.bad_line(line_number)
    after = hashes.parse_full(second) else fail MapError.bad_line(line_number)

    // A later line for the same hash is newer. All zeros means that the commit was dropped.
    if after == before or after.bytes.all(digit => digit == '0') {
      steps.swap_remove(before)
    } else {
      steps[before] = after
    }
  }

  Rewrites.new(steps)
}
