// The log's commits, linked by their trailers. The log's commits are numbered first, and after them
// come the hashes that trailers name but the log doesn't have.
part history_rules, proofs/history

import ./blocks { all_but_last, repicked, with_pick }
import ./chains { Chains, End, Steps, is_on_cycle, is_same_chain, passes_through, resolves_to }
import ./git_log { Commit, Trailer, others_in, picks_in }
import ./hashes { Hash }
import ./listing { Listing }
import ./names { Names }
import ./notes { Note }
import ./removals
import ./rewrites { Rewrites }

pub type History {
  pub readonly commits: List<Commit>,  // every hash in these is already rewritten
  pub readonly upstream: Text?,  // the branch that has the originals, if the maintainer named it
  pub readonly stale: Map<Size, Hash>,  // what a trailer said before it was rewritten
  pub readonly exported: Chains,  // the links before any answer
  pub readonly chains: Chains,
  pub readonly vouched: Set<Size> = Set(),  // the roots that an answer or a note called originals
  outdated: Set<Size>,  // the commits that need a note even if their chains are sound
  removed: Set<(Size, Hash)>,  // each commit's lines that a note took away further along its chain
  names: Names,
  branches: Set<Text?>,  // in the order that they first appear in the log
  numbered: Set<Hash>,   // a hash's number is its position
}
  claim @commits.size <= @exported.links.size <= @chains.links.size
  claim every root in @vouched { root < @numbered.size }
  claim @chains.links.size == @numbered.size and listing.are_numbered(@commits, @numbered)
  claim are_linked(@commits, @numbered, @exported.links, @commits.size)
  claim listing.are_current(@names, @commits)
  claim removals.are_found(@commits, @exported.links, @removed)
  claim every hash in @numbered { @names.is_current(hash) }

  // Only answers link the hashes outside the log, and they never make a cycle.
  claim every i in @commits.size..@chains.links.size { not is_on_cycle(@chains.links, i) }

// The reasons to refuse an answer.
pub table Refusal | message: Str {
  unknown         | "No commit in the log begins with that. For one outside it, give the full hash."
  ambiguous       | "Several commits begin with that. Give more of the hash."
  makes_cycle     | "That commit was itself picked from this one, so it would make a cycle."
}

pub fn History.new(log: [Commit], take map: Rewrites, take upstream: Text? = none) -> History {
  claim identical(result.names.map, old map)
  claim result.chains.links == result.exported.links
  claim every root: Size {
    result.vouched.has(root) == result.is_noted(root, result.commits.size)
  }

  claim listing.come_from(result.names, log, result.commits)
  claim listing.are_shown(result.names, log, result.commits, result.outdated)
  claim every listed in log {
    result.numbered.position(result.names.current(listed.hash)) is some(number)
      and number < result.commits.size
  }

  names = Names.new(log, map)
  Listing { commits, hashes: found, stale, outdated, branches } =
    take listing.merge(log, names, upstream)
  var numbered = found
  chains = link(commits, edit numbered)
  prove every hash in numbered { names.is_current(hash) }
  removed = removals.find(commits, chains)
  var history = History {
    commits,
    upstream,
    stale,
    outdated,
    removed,
    exported: chains,
    chains,
    names,
    branches,
    numbered,
  }

  history.vouched = history.noted_roots()
  history
}

// Returns the commits whose notes say `(original)`, and the hashes that a note can and does
// confirm.
fn History.noted_roots(self) -> Set<Size> {
  claim every root: Size { result.has(root) == @is_noted(root, @commits.size) }

  var roots = Set<Size>()
  for number, commit in @commits {
    invariant every root: Size { roots.has(root) == @is_noted(root, number) }

    if commit.note == :original { roots.add(number) }
    if commit.note == :confirmed and @exported.links[number] is some(source) {
      if not @is_in_log(source) and not @is_ambiguous(source) { roots.add(source) }
    }
  }

  roots
}

// If there are several trailers, the last names the commit that this one was picked from.
fn link(commits: [Commit], edit numbered: Set<Hash>) -> Chains {
  proved require numbered.size == commits.size and listing.are_numbered(commits, numbered)
  claim result.links.size == numbered.size and numbered.size >= commits.size
  claim every hash in old numbered { numbered.position(hash) == (old numbered).position(hash) }
  claim are_linked(commits, numbered, result.links, commits.size)
  claim every hash in numbered { (old numbered).has(hash) or is_named(commits, hash) }

  var chains = Chains.of(List.filled(commits.size, none))
  for number, commit in commits {
    // The commits before this one have their links.
    invariant are_linked(commits, numbered, chains.links, number)

    // The prover can find these two itself, but takes much longer.
    invariant chains.links.size == numbered.size and numbered.size >= commits.size
    invariant every hash in old numbered {
      numbered.position(hash) == (old numbered).position(hash)
    }

    picks = commit.picks()
    source = number_for(picks.last() else continue, edit numbered, edit chains)
    chains.link(number, source)
  }

  chains
}

fn number_for(hash: Hash, edit numbered: Set<Hash>, edit chains: Chains) -> Size {
  if numbered.position(hash) is some(number) { return number }
  numbered.add(hash)
  chains.add()
}

pub fn History.is_upstream(self, commit: Commit) -> Bool { listing.is_on_branch(commit, @upstream) }

// Returns how many branches appear in the log before the commit's. Having no name counts as a
// branch.
pub fn History.branch_position(self, number: Size) -> Size {
  @branches.position(@commits[number].branch) else panic("every commit's branch was listed")
}

pub fn History.hash(self, number: Size) -> Hash { @numbered.key_at(number) }

pub fn History.is_in_log(self, number: Size) -> Bool { number < @commits.size }

pub fn History.is_ambiguous(self, number: Size) -> Bool { @names.is_ambiguous(@hash(number)) }

// Records that commit `at` was picked from `original`, or, if that's its own hash, that it's a
// root.
pub fn History.answer(edit self, at: Size, original: Hash) {
  require at < @chains.links.size
  claim fails == (old self).refuses(at, original)
  claim if fails { identical(self, old self) }
  claim @has_same_log(old self)

  // The answered commit is linked to the answer, and no other link changes.
  claim if succeeds {
    @numbered.position(@names.current(original)) is some(named)
      and if named == at {
        @chains.links[at] is none
      } else {
        @chains.links[at] is some(next) and next == named
      }
  }

  claim every i in 0..old @numbered.size { i == at or @chains.links[i] == (old @chains.links)[i] }

  // A commit in the log only comes to be called an original by an answer with its own hash.
  claim every i in 0..@commits.size {
    @vouched.has(i)
      == ((old @vouched).has(i) or (succeeds and i == at and @names.current(original) == @hash(i)))
  }

  // The commits whose chains pass through the answered one get the answer's original.
  claim if succeeds {
    every i in 0..@commits.size {
      every hash: Hash {
        if passes_through(old @chains.links, i, at) {
          @has_original(i, hash) == (old self).is_original_of_answer(at, original, hash)
        }
      }
    }
  }

  // Every other commit is printed just as it was.
  claim every i in 0..@commits.size {
    passes_through(old @chains.links, i, at) or @corrected()[i] == (old self).corrected()[i]
  }

  spec before = self
  hash = @names.current(original)
  is_new = not @numbered.has(hash)
  if @names.is_ambiguous(original) { fail Refusal.ambiguous }
  if is_new and not hashes.is_full(hash) { fail Refusal.unknown }
  number = number_for(hash, edit @numbered, edit @chains)
  proof chains.one_step(@chains.links, number, at)
  if not @chains.answer(at, number) { fail Refusal.makes_cycle }

  // A hash that other trailers name is left to its own question, or this would change them too.
  if is_new or number == at { @vouched.add(number) }
  proof others_are_kept(before, self, at)
}

// Returns the root, or none if the chain is a cycle or leads to a commit that nothing is known of.
pub fn History.trusted_root(self, end: End) -> Size? {
  if end is :root(root) and (@is_in_log(root) or @vouched.has(root)) { root } else { none }
}

// Returns every commit with its trailer naming its root. An unresolved one keeps the link it has.
pub fn History.corrected(self) -> List<Commit> {
  claim terminates
  claim never panics
  claim result.size == @commits.size
  claim every i, commit in result {
    commit == Commit { ..@commits[i], trailers: commit.trailers, ambiguous: commit.ambiguous }
      and @is_repair(i, commit.trailers)
      and commit.ambiguous == @names.ambiguous_among(commit.picks())
  }

  ends = @chains.ends()
  exported_ends = @exported.ends()
  List.filled_by(@commits.size, number => {
    var commit = Commit {
      ..@commits[number],
      trailers: @corrected_block(number, ends, exported_ends),
    }

    commit.ambiguous = @names.ambiguous_among(commit.picks())
    commit
  })
}

fn History.corrected_block(self, number: Size, ends: [End], exported_ends: [End]) -> List<Trailer> {
  proved require number < @commits.size
  proved require are_ends(@chains.links, ends) and are_ends(@exported.links, exported_ends)
  claim terminates
  claim @is_repair(number, result)
  claim @is_exact_block(number, result)

  trailers = @commits[number].trailers
  proof chains.one_step(@chains.links, number, number)
  root = @trusted_root(ends[number])
    else return with_pick(trailers, @hash(@nearest_source(number)), Set())

  if root == number { return trailers.filter(trailer => trailer is :other(_)) }
  with_pick(trailers, @hash(root), @repeats(number, root, ends, exported_ends))
}

// Returns the commit that an unresolved one names, passing over hashes that an answer replaced.
fn History.nearest_source(self, number: Size) -> Size {
  proved require number < @commits.size and @chains.links[number] is not none
  claim terminates
  claim result < @numbered.size
  claim @chains.links[number] is some(first) and @is_nearest(first, result)
  claim @chains.links[number] is some(first)
    and passes_through(@chains.links, first, result)
    and (result == first or first >= @commits.size)

  links = @chains.links
  first = links[number] else panic("a commit with no link is its own root")
  var source = first
  spec var is_passed = links.map(_ => false)
  while not @is_in_log(source) and links[source] is some(next) {
    invariant every end in 0..links.size { not @is_nearest(source, end) or @is_nearest(first, end) }
    invariant every i in 0..links.size {
      if is_passed[i] {
        links[i] is some(after) and passes_through(links, after, source)
      }
    }

    decreases is_passed.count(passed => not passed)

    proof chains.one_further(links, source)
    proof nearest_step(self, source)
    spec is_passed = is_passed.with_item_at(source, true)
    source = next
  }

  source
}

// Returns the hashes in the commit's trailers that only repeat its chain, or what a note took away
// from it. Any other is kept, since a squashed commit names several changes. It takes other chains
// as they were exported, so that an answer about one of them has no effect here.
fn History.repeats(self, number: Size, root: Size, ends: [End], exported_ends: [End]) -> Set<Hash> {
  proved require number < @commits.size and root < @numbered.size
  proved require resolves_to(@chains.links, number, root)
  proved require are_ends(@chains.links, ends) and are_ends(@exported.links, exported_ends)
  claim terminates
  claim result.has(@hash(root))
  claim every hash: Hash { result.has(hash) == @is_repeat(number, root, hash) }
  claim every hash in result { @is_redundant(number, @hash(root), hash) }
  claim every hash in picks_in(@commits[number].trailers) {
    result.has(hash) or not (@is_on_chain(number, hash) or @is_removed(number, hash))
  }

  picks = @commits[number].picks()
  proof chains.one_step(@exported.links, number, number)
  var repeats = Set.of([@hash(root)]), at = number
  for done, hash in reverse picks {
    invariant at == @spelled(number, picks, done)
    invariant every other: Hash {
      repeats.has(other) == (other == @hash(root) or @repeats_from(number, other, done))
    }

    invariant at < @exported.links.size and passes_through(@exported.links, number, at)
    invariant repeats.has(@hash(root))
    invariant every repeat in repeats { @is_redundant(number, @hash(root), repeat) }

    proof chains.one_further(@exported.links, at)
    if @removed.has((number, hash)) { repeats.add(hash) }
    named = @numbered.position(hash) else continue

    // Each cherry-pick copies the trailers of the one before, so they spell out the chain.
    if @exported.links[at] == named {
      at = named
      repeats.add(hash)
    } else if exported_ends.get(named) is some(:root(end)) and @reaches(number, end, ends) {
      repeats.add(hash)
    } else if @reaches(number, named, ends) {
      repeats.add(hash)
    }
  }

  repeats
}

// Returns true if a resolved commit's chain passes through `at`. The roots nearly always settle
// that, without a walk along the chain.
fn History.reaches(self, number: Size, at: Size, ends: [End]) -> Bool {
  proved require are_ends(@chains.links, ends) and number < ends.size and at < ends.size
  proved require ends[number] is :root(_)
  claim terminates
  claim result == passes_through(@chains.links, number, at)

  proof if ends[number] is :root(root) { chains.same_root(@chains.links, number, at, root) }
  ends[number] == :root(at) or (ends[number] == ends[at] and @chains.reaches(number, at))
}

// Returns each resolved commit's number with each hash in its block that isn't an original, in the
// order of the blocks. Only earlier lines can have one, since they aren't followed.
pub fn History.lines_to_check(self, corrected: [Commit]) -> Set<(Size, Hash)> {
  proved require @are_repairs(corrected)
  claim every number: Size {
    every hash: Hash {
      result.has((number, hash)) == @needs_check(corrected, number, hash)
    }
  }

  ends = @chains.ends()
  var found = Set<(Size, Hash)>()
  for at, commit in corrected {
    invariant every number: Size {
      every hash: Hash {
        found.has((number, hash)) == (number < at and @needs_check(corrected, number, hash))
      }
    }

    proof resolved_by_end(self, at, ends[at])
    if @trusted_root(ends[at]) is none { continue }
    picks = commit.picks()
    for done, pick in picks {
      invariant every number: Size {
        every hash: Hash {
          found.has((number, hash))
            == (@needs_check(corrected, number, hash)
              and (number < at or (number == at and picks[..done].has(hash))))
        }
      }

      proof originals_are_shown(self, corrected, pick)
      if not @is_original(pick) { found.add((at, pick)) }
    }
  }

  found
}

fn History.is_original(self, hash: Hash) -> Bool {
  number = @numbered.position(hash) else return false
  @chains.links[number] is none and (@is_in_log(number) or @vouched.has(number))
}

// Returns the note to set on each commit, or none if the log already says all that it would.
pub fn History.notes_to_set(self, corrected: [Commit]) -> List<Note?> {
  proved require @are_repairs(corrected)
  claim result.size == corrected.size

  // Each commit gets the right note, unless it's already as good as that in the log.
  claim every i, wanted in result {
    if wanted is some(note) {
      @is_right_note(i, corrected[i], note) and (@outdated.has(i) or note != @commits[i].as_note())
    } else {
      @is_right_note(i, corrected[i], @commits[i].as_note()) and not @outdated.has(i)
    }
  }

  ends = @chains.ends()
  List.filled_by(corrected.size, number => {
    note = Note { picks: corrected[number].picks(), kind: @note_kind(number, ends[number]) }
    if @outdated.has(number) or note != @commits[number].as_note() { note } else { none }
  })
}

// What's left ambiguous stays as it is in a run on the corrected commits, whatever its map.
pub proof fn stays_ambiguous(history: History, map: Rewrites, number: Size, hash: Hash) {
  require number < history.commits.size and history.names.is_ambiguous(hash)

  spec written = history.corrected()
  spec next = Names.new(written, map)
  claim if picks_in(written[number].trailers).has(hash) {
    next.is_ambiguous(hash) and next.current(hash) == hash
  }
}

// A right note can't send the next run to another original, or contradict itself.
pub proof fn note_keeps_original(
  history: History,
  number: Size,
  commit: Commit,
  note: Note,
  original: Hash,
) {
  require number < history.commits.size, history.is_repair(number, commit.trailers)
  require history.is_right_note(number, commit, note), history.has_original(number, original)
  claim if original == history.commits[number].hash {
    note.picks.size == 0 and note.kind != :confirmed
  } else {
    note.picks.last() == original and note.kind != :original
  }
}

fn History.note_kind(self, number: Size, end: End) -> notes.Kind {
  proved require number < @commits.size and is_end(@chains.links, number, end)
  claim @is_right_kind(number, result)

  root = @trusted_root(end) else return :plain
  prove @has_original(number, @hash(root))
  if not @is_in_log(root) { return :confirmed }
  if root == number and @vouched.has(number) { :original } else { :plain }
}
