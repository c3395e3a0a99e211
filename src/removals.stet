// The hashes that notes took away. Git copies a message without its note, so their cherry-pick
// lines come back in later picks.
part proofs/removals

import ./chains { Chains, Steps, follow, is_closed, passes_through }
import ./commits { Commit, picks_in }
import ./hashes { Hash }

// The commit's message names the hash, and its note doesn't.
pub spec fn is_removed_from(commit: Commit, hash: Hash) -> Bool {
  commit.picks_before_note.has(hash) and not picks_in(commit.trailers).has(hash)
}

pub spec fn is_removed_along(commits: [Commit], links: [Size?], start: Int, hash: Hash) -> Bool {
  any at in 0..commits.size {
    passes_through(links, start, at) and is_removed_from(commits[at], hash)
  }
}

pub spec fn are_found(commits: [Commit], links: [Size?], found: Set<(Size, Hash)>) -> Bool {
  opaque

  every number, commit in commits {
    every hash in picks_in(commit.trailers) {
      found.has((number, hash)) == is_removed_along(commits, links, number, hash)
    }
  }
}

// A commit to visit, and how many of the hashes that are held were taken away further along its
// chain.
data Visit { number: Size, inherited: Size }

// Returns each commit's number with each hash that it names, and that a note took away from a
// commit on its chain.
pub fn find(commits: [Commit], exported: Chains) -> Set<(Size, Hash)> {
  proved require commits.size <= exported.links.size
  claim terminates
  claim never panics
  claim are_found(commits, exported.links, result)

  var found = Set<(Size, Hash)>()
  if commits.all(commit => commit.picks_before_note.is_empty()) { return found }

  // Following each chain by itself would be slow on long ones. So this works back from their ends,
  // depth first, and holds the hashes that were taken away along the chain that it's on.
  spec links = exported.links
  linked = exported.linked_to()
  ends = exported.ends()
  var is_done = List.filled(linked.size, false)
  for at, end in ends {
    invariant are_found_for(commits, links, is_done, found) and is_left_in(links, is_done, [])
    invariant every i in 0..at { is_done[i] }

    // A cycle has no end to begin from, so all that it took away is held from the start.
    (:root(last) | :cycle(last)) = end
    var held = Set<Hash>()
    if end is :cycle(_) and not is_done[last] { held = removed_along(commits, exported, last) }
    var waiting: List<Visit> = [Visit { number: last, inherited: held.size }]
    proof removed_step(commits, links, last)
    while waiting.pop() is some(visit) {
      invariant are_found_for(commits, links, is_done, found)
        and is_left_in(links, is_done, waiting)
      invariant every i in 0..at { is_done[i] }
      invariant is_done[last] or is_waiting(waiting, last)
      invariant are_ready(commits, links, is_done, held, waiting)
      decreases (is_done.count(done => not done), waiting.size)

      number = visit.number
      if is_done[number] { continue }
      is_done[number] = true
      keep_first(edit held, visit.inherited)
      if commits.get(number) is some(commit) {
        add_removed(edit held, commit)
        add_lines(edit found, number, commit, held)
      }

      prove every hash: Hash {
        held.has(hash) == is_removed_along(commits, links, number, hash)
      }

      prove every next in linked[number] { is_ready(commits, links, held, next, held.size) } by {
        removed_step(commits, links, next)
      }

      waiting.append(linked[number].map(next => Visit { number: next, inherited: held.size }))
    }

    proof is_done_behind(links, is_done, at, last)
  }

  found
}

fn removed_along(commits: [Commit], exported: Chains, start: Size) -> Set<Hash> {
  require start < exported.links.size
  claim every hash: Hash {
    result.has(hash) == is_removed_along(commits, exported.links, start, hash)
  }

  var hashes = Set<Hash>()
  chain = exported.chain_from(start)
  for number in chain {
    invariant every hash in hashes { is_removed_along(commits, exported.links, start, hash) }
    invariant every at in 0..commits.size {
      every hash: Hash {
        if chain.has(Size(at)) and not _rest.has(Size(at)) and is_removed_from(commits[at], hash) {
          hashes.has(hash)
        }
      }
    }

    if commits.get(number) is some(commit) { add_removed(edit hashes, commit) }
  }

  hashes
}

fn add_removed(edit hashes: Set<Hash>, commit: Commit) {
  claim every hash: Hash {
    hashes.has(hash) == ((old hashes).has(hash) or is_removed_from(commit, hash))
  }

  claim hashes.size >= old hashes.size and have_same_start(hashes, old hashes, old hashes.size)

  if commit.picks_before_note.is_empty() { return }
  kept = Set.of(commit.picks())
  for hash in commit.picks_before_note {
    if not kept.has(hash) { hashes.add(hash) }
  }
}

fn add_lines(edit found: Set<(Size, Hash)>, number: Size, commit: Commit, held: Set<Hash>) {
  claim every at: Size {
    every hash: Hash {
      found.has((at, hash))
        == ((old found).has((at, hash))
          or (at == number and held.has(hash) and picks_in(commit.trailers).has(hash)))
    }
  }

  picks = commit.picks()
  for done, pick in picks {
    invariant every at: Size {
      every hash: Hash {
        found.has((at, hash))
          == ((old found).has((at, hash))
            or (at == number and held.has(hash) and picks[..done].has(hash)))
      }
    }

    if held.has(pick) { found.add((number, pick)) }
  }
}

fn keep_first(edit hashes: Set<Hash>, count: Size) {
  require count <= hashes.size
  claim hashes.size == count and have_same_start(hashes, old hashes, count)

  for at in reverse count..hashes.size { hashes.swap_remove(hashes.key_at(at)) }
}
