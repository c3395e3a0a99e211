// The log's commits, each once and under its newest hash. A commit may be listed once for each
// branch, or both before and after a rewrite.
import ./commits { Commit }
import ./hashes { Hash }
import ./names { Names }

pub data Listing {
  commits: List<Commit> = [],
  hashes: Set<Hash> = Set(),  // those of the commits, in the same order
  // For each commit whose last cherry-pick line named a rewritten hash, that old hash.
  old_sources: Map<Size, Hash> = Map(),
  // The commits that need a note even if their chains are sound, since a line had an old or short
  // hash, or their note is on an old hash.
  needing_notes: Set<Size> = Set(),
  branches: Set<Text?> = Set(),  // in the order that they first appear in the log
}

pub spec fn are_numbered(commits: [Commit], hashes: Set<Hash>) -> Bool {
  every i in 0..commits.size { hashes.position(commits[i].hash) == i }
}

pub spec fn are_current(names: Names, commits: [Commit]) -> Bool {
  every commit in commits {
    names.is_current(commit.hash) and names.are_current(commit.trailers)
  }
}

// No commit is made up, and each has all the lines of one of its entries in the log.
pub spec fn come_from(names: Names, log: [Commit], commits: [Commit]) -> Bool {
  every commit in commits {
    any listed in log { names.is_update(listed, commit) }
  }
}

// But for those in `needing_notes`, the log shows each commit with just these lines, and any note
// under this hash.
pub spec fn are_shown(
  names: Names,
  log: [Commit],
  commits: [Commit],
  needing_notes: Set<Size>,
) -> Bool {
  every i, commit in commits {
    needing_notes.has(i) or any listed in log {
      listed.trailers == commit.trailers
        and listed.note == commit.note
        and names.current(listed.hash) == commit.hash
        and (listed.note is none or listed.hash == commit.hash)
    }
  }
}

pub fn is_on_branch(commit: Commit, wanted: Text?) -> Bool {
  wanted is some(name)
    and commit.branch is some(branch)
    and (branch == name or branch == "refs/heads/{name}")
}

pub fn merge(log: [Commit], names: Names, upstream: Text?) -> Listing {
  claim result.hashes.size == result.commits.size and are_numbered(result.commits, result.hashes)
  claim are_current(names, result.commits) and come_from(names, log, result.commits)
  claim are_shown(names, log, result.commits, result.needing_notes)
  claim every listed in log { result.hashes.has(names.current(listed.hash)) }

  (hashes, choices) = choose_entries(log, names, upstream)
  var listing = Listing { hashes }
  for listed in log { listing.branches.add(listed.branch) }
  for number, choice in choices {
    invariant listing.commits.size == number and are_numbered(listing.commits, listing.hashes)

    listed = log[choice.message]
    updated = names.update(listed, listing.hashes.key_at(number))
    listing.add(Commit { ..updated, branch: log[choice.branch].branch }, listed, names)
  }

  listing
}

// The positions in the log of the entries that give a commit its message, with any note, and its
// branch.
data Choice { message: Size, branch: Size }

// Each commit's message is from one of its own entries.
spec fn are_chosen(names: Names, log: [Commit], hashes: Set<Hash>, choices: [Choice]) -> Bool {
  hashes.size == choices.size and every i, choice in choices {
    choice.message < log.size and hashes.position(names.current(log[choice.message].hash)) == i
  }
}

// Returns the commits' newest hashes in the order that they first appear, and the choice for each.
// A commit's first entry is chosen unless one of the rules here prefers a later one.
fn choose_entries(log: [Commit], names: Names, upstream: Text?) -> (Set<Hash>, List<Choice>) {
  claim are_chosen(names, log, result.0, result.1)
  claim every listed in log { result.0.has(names.current(listed.hash)) }

  noted = find_notes(log)
  var hashes = Set<Hash>(), choices = List<Choice>()
  for at, listed in log {
    invariant are_chosen(names, log, hashes, choices)
    invariant every i in 0..at { hashes.has(names.current(log[i].hash)) }

    // A note belongs to a hash, so it counts even if another branch was exported without notes.
    message = noted.get(listed.hash) else at
    newest = names.current(listed.hash)
    number = hashes.position(newest) else {
      hashes.add(newest)
      choices.push(Choice { message, branch: at })
      continue
    }

    // A rewrite may have changed the message, so an entry under the newest hash wins.
    if listed.hash == newest { choices[number].message = message }

    // A commit that a stable branch shares with upstream is an original, whichever is listed first.
    if is_on_branch(listed, upstream) { choices[number].branch = at }
  }

  (hashes, choices)
}

// Returns the position of the last entry that shows a note, for each hash that has one.
fn find_notes(log: [Commit]) -> Map<Hash, Size> {
  claim every hash, at in result { at < log.size and log[at].hash == hash }

  var noted = Map<Hash, Size>()
  for at, listed in log {
    if listed.note is not none { noted[listed.hash] = at }
  }

  noted
}

// Adds the next commit, and records how it differs from the entry that it was `listed` as.
fn Listing.add(edit self, take commit: Commit, listed: Commit, names: Names) {
  number = @commits.size
  is_note_left_behind = listed.note is not none and commit.hash != listed.hash
  if is_note_left_behind or commit.trailers != listed.trailers { @needing_notes.add(number) }
  if listed.picks().last() is some(named) and names.is_rewritten(named) {
    @old_sources[number] = named
  }

  @commits.push(commit)
}
