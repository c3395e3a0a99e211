// The log's commits, linked by their trailers. The log's commits are numbered first, and after them
// come the hashes that trailers name but the log doesn't have.
part history/answers, history/corrections, history/checks, history/noting
part history/rules, history/guarantees, proofs/history

import ./blocks { all_but_last, repicked, with_picks }
import ./chains { Chains, End, Steps, is_on_cycle, is_same_chain, passes_through, resolves_to }
import ./commits { Commit, Trailer, others_in, picks_in }
import ./hashes { Hash }
import ./listing { Listing }
import ./names { Names }
import ./notes { Note }
import ./removals
import ./rewrites { Rewrites }

pub type History {
  pub readonly commits: List<Commit>,  // every hash in these is already rewritten
  pub readonly upstream: Text?,  // the branch that has the originals, if the maintainer named it
  pub readonly old_sources: Map<Size, Hash>,  // as in a Listing
  pub readonly exported: Chains,  // the links before any answer
  pub readonly chains: Chains,
  pub readonly vouched: Set<Size> = Set(),  // the roots that an answer or a note called originals
  needing_notes: Set<Size>,                 // as in a Listing
  // Each commit, with each hash that it names and that a note took away further along its chain.
  removed_by_notes: Set<(Size, Hash)>,
  names: Names,
  branches: Set<Text?>,  // in the order that they first appear in the log
  numbered: Set<Hash>,   // a hash's number is its position
}
  claim @commits.size <= @exported.links.size <= @chains.links.size
  claim every root in @vouched { root < @numbered.size }
  claim @chains.links.size == @numbered.size and listing.are_numbered(@commits, @numbered)
  claim are_linked(@commits, @numbered, @exported.links, @commits.size)
  claim listing.are_current(@names, @commits)
  claim removals.are_found(@commits, @exported.links, @removed_by_notes)
  claim every hash in @numbered { @names.is_current(hash) }

  // Only answers link the hashes outside the log, and they never make a cycle.
  claim every i in @commits.size..@chains.links.size { not is_on_cycle(@chains.links, i) }

pub fn History.new(log: [Commit], take map: Rewrites, take upstream: Text? = none) -> History {
  claim identical(result.names.map, old map)
  claim result.chains.links == result.exported.links
  claim every root: Size {
    result.vouched.has(root) == result.is_noted(root, result.commits.size)
  }

  claim listing.come_from(result.names, log, result.commits)
  claim listing.are_shown(result.names, log, result.commits, result.needing_notes)
  claim every listed in log {
    result.numbered.position(result.names.current(listed.hash)) is some(number)
      and number < result.commits.size
  }

  names = Names.new(log, map)
  Listing { commits, hashes: found, old_sources, needing_notes, branches } =
    take listing.merge(log, names, upstream)
  var numbered = found
  chains = link(commits, edit numbered)
  prove every hash in numbered { names.is_current(hash) }
  removed_by_notes = removals.find(commits, chains)
  var history = History {
    commits,
    upstream,
    old_sources,
    needing_notes,
    removed_by_notes,
    exported: chains,
    chains,
    names,
    branches,
    numbered,
  }

  history.vouched = history.noted_roots()
  history
}

// If there are several trailers, the last names the commit that this one was picked from.
fn link(commits: [Commit], edit numbered: Set<Hash>) -> Chains {
  proved require numbered.size == commits.size and listing.are_numbered(commits, numbered)
  claim result.links.size == numbered.size and numbered.size >= commits.size
  claim every hash in old numbered { numbered.position(hash) == (old numbered).position(hash) }
  claim are_linked(commits, numbered, result.links, commits.size)
  claim every hash in numbered { (old numbered).has(hash) or is_named(commits, hash) }

  var chains = Chains.of(List.filled(commits.size, none))
  for number, commit in commits {
    // The commits before this one have their links.
    invariant are_linked(commits, numbered, chains.links, number)

    // The prover can find these two itself, but takes much longer.
    invariant chains.links.size == numbered.size and numbered.size >= commits.size
    invariant every hash in old numbered {
      numbered.position(hash) == (old numbered).position(hash)
    }

    picks = commit.picks()
    source = number_for(picks.last() else continue, edit numbered, edit chains)
    chains.link(number, source)
  }

  chains
}

fn number_for(hash: Hash, edit numbered: Set<Hash>, edit chains: Chains) -> Size {
  if numbered.position(hash) is some(number) { return number }
  numbered.add(hash)
  chains.add()
}

pub fn History.is_upstream(self, commit: Commit) -> Bool { listing.is_on_branch(commit, @upstream) }

// Returns how many branches appear in the log before the commit's. Having no name counts as a
// branch.
pub fn History.branch_position(self, number: Size) -> Size {
  @branches.position(@commits[number].branch) else panic("every commit's branch was listed")
}

pub fn History.hash(self, number: Size) -> Hash { @numbered.key_at(number) }

pub fn History.is_in_log(self, number: Size) -> Bool { number < @commits.size }

pub fn History.is_ambiguous(self, number: Size) -> Bool { @names.is_ambiguous(@hash(number)) }

// A root counts as an original if it's in the log or was vouched for.
pub fn History.is_trusted(self, root: Size) -> Bool { @is_in_log(root) or @vouched.has(root) }

// Returns the root, or none if the chain is a cycle or leads to a commit that nothing is known of.
pub fn History.trusted_root(self, end: End) -> Size? {
  if end is :root(root) and @is_trusted(root) { root } else { none }
}
