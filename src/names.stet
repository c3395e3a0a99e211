// Finds the current name of a hash that may be abbreviated or rewritten.
import ./commits { Commit, Trailer }
import ./hashes { Hash }
import ./rewrites { Rewrites }

// `known` has every hash in the log and the map, and `before_notes` those in the lines that notes
// replace. Both are as `longest` returns them. `marked` has the abbreviations that the log's
// headers call ambiguous, and each shorter one of those.
pub type Names {
  known: List<Hash>,
  before_notes: List<Hash>,
  marked: Set<Hash>,
  pub readonly map: Rewrites,
}

pub fn Names.new(log: [Commit], take map: Rewrites) -> Names {
  claim identical(result.map, old map)
  claim every commit in log {
    every hash in commit.ambiguous_headers { hashes.is_full(hash) or result.is_ambiguous(hash) }
  }

  var known = map.steps.keys() + map.steps.values(), before_notes = List<Hash>()
  for commit in log {
    known.push(commit.hash)
    known.append(commit.picks())
    before_notes.extend(commit.picks_before_note)
  }

  Names {
    known: longest(known),
    before_notes: longest(before_notes),
    marked: find_marked(log),
    map,
  }
}

fn find_marked(log: [Commit]) -> Set<Hash> {
  claim every commit in log {
    every hash in commit.ambiguous_headers { hashes.is_full(hash) or result.has(hash) }
  }

  given = log.flat_map(commit => commit.ambiguous_headers).filter(hash => not hashes.is_full(hash))
  var marked = Set.of(given)
  for hash in given {
    for size in 4..hash.size { marked.add(Hash(hash[..size])) }
  }

  marked
}

// Returns the hashes sorted, each once, but for the abbreviations of others among them.
fn longest(take all: List<Hash>) -> List<Hash> {
  all.sort()
  all.dedup()

  // An abbreviation sorts just before the hashes that it may stand for.
  var shortened = Set<Hash>()
  for i in 1..all.size {
    hash = all[i - 1]
    if not hashes.is_full(hash) and all[i].starts_with(hash) { shortened.add(hash) }
  }

  all.retain(hash => not shortened.has(hash))
  all
}

fn first_two_with_start(sorted: [Hash], start: Hash) -> List<Hash> {
  first = sorted.partition_point(name => name < start)
  sorted[first..].first_items(2).filter(name => name.starts_with(start))
}

// Returns the hashes that this may stand for, stopping at two. Each is as long as it's known.
fn Names.expansions(self, hash: Hash) -> List<Hash> {
  if hashes.is_full(hash) { return [hash] }
  found = first_two_with_start(@known, hash)

  // Setting a note mustn't settle an ambiguous abbreviation that nobody has answered.
  rivals = first_two_with_start(@before_notes, hash)
  if not rivals.is_empty() and longest(found + rivals) is [first, second, ..] {
    return [first, second]
  }

  found
}

pub fn Names.is_ambiguous(self, hash: Hash) -> Bool {
  not hashes.is_full(hash) and (@marked.has(hash) or @expansions(hash).size > 1)
}

// Returns the ambiguous abbreviations among these, once each and in order.
pub fn Names.ambiguous_among(self, picks: [Hash]) -> List<Hash> {
  claim every hash: Hash {
    result.has(hash) == (picks.has(hash) and @is_ambiguous(hash))
  }

  Set.of(picks.filter(hash => @is_ambiguous(hash))).into_list()
}

// The map has no rewrite for this hash.
pub spec fn Names.is_current(self, hash: Hash) -> Bool {
  not (hashes.is_full(hash) and @map.steps.has(hash))
}

// Returns the hash's newest rewrite. An unknown or ambiguous abbreviation stays as it is.
pub fn Names.current(self, hash: Hash) -> Hash {
  claim if hashes.is_full(hash) { result == @map.apply(hash) }
  claim @is_current(result)
  claim if @is_ambiguous(hash) { result == hash }

  if @is_ambiguous(hash) { return hash }
  if @expansions(hash) is [only] { @map.apply(only) } else { hash }
}

pub fn Names.is_rewritten(self, hash: Hash) -> Bool { not @current(hash).starts_with(hash) }

// The same commit and the same lines, but for the current hashes.
pub spec fn Names.is_update(self, listed: Commit, commit: Commit) -> Bool {
  commit.hash == @current(listed.hash)
    and commit.subject == listed.subject
    and commit.note == listed.note
    and commit.picks_before_note == listed.picks_before_note.map(hash => @current(hash))
    and commit.trailers.size == listed.trailers.size
    and every k in 0..listed.trailers.size {
      match listed.trailers[k] {
        :pick(hash) => commit.trailers[k] is :pick(newest) and newest == @current(hash)
        :other(_) => commit.trailers[k] == listed.trailers[k]
      }
    }
}

pub spec fn Names.are_current(self, trailers: [Trailer]) -> Bool {
  every trailer in trailers {
    if trailer is :pick(hash) { @is_current(hash) }
  }
}

// Returns the commit with each of its hashes replaced by the current one. The caller passes the
// commit's own, since looking it up again in a large map would be slow.
pub fn Names.update(self, commit: Commit, newest: Hash) -> Commit {
  proved require newest == @current(commit.hash)
  claim @is_update(commit, result)
  claim @is_current(result.hash) and @are_current(result.trailers)

  picks_before_note = commit.picks_before_note.map(hash => @current(hash))
  var updated = Commit { ..commit, hash: newest, picks_before_note }
  for edit trailer in updated.trailers {
    if trailer is :pick(hash) { trailer = :pick(@current(hash)) }
  }

  updated
}
