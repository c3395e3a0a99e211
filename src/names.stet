// Finds the current name of a hash that may be abbreviated or rewritten.
import ./git_log { Commit }
import ./hashes { Hash }
import ./rewrites { Rewrites }

// `known` has every full hash in the log and the map, sorted.
pub type Names { known: List<Hash>, map: Rewrites }

pub fn Names.new(log: [Commit], take map: Rewrites) -> Names {
  var known = map.steps.keys() + map.steps.values()
  for commit in log {
    known.push(commit.hash)
    known.append(commit.picks().filter(hash => hashes.is_full(hash)))
  }

  known.sort()
  known.dedup()
  Names { known, map }
}

// Returns the full hashes that this may stand for, stopping at two.
pub fn Names.expansions(self, hash: Hash) -> List<Hash> {
  if hashes.is_full(hash) { return [hash] }
  first = @known.partition_point(name => name < hash)
  @known[first..].first_items(2).filter(name => name.starts_with(hash))
}

// Returns the hash's newest rewrite. An unknown or ambiguous abbreviation stays as it is.
pub fn Names.current(self, hash: Hash) -> Hash {
  if @expansions(hash) is [full] { @map.apply(full) } else { hash }
}

pub fn Names.is_rewritten(self, hash: Hash) -> Bool { not @current(hash).starts_with(hash) }

// Returns the commit with each of its hashes replaced by the current one.
pub fn Names.update(self, commit: Commit) -> Commit {
  var updated = Commit { ..commit, hash: @current(commit.hash) }
  for edit trailer in updated.trailers {
    if trailer is :pick(hash) { trailer = :pick(@current(hash)) }
  }

  updated
}
