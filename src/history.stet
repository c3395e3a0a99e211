// The log's commits, linked by their trailers. The log's commits are numbered first, and after them
// come the hashes that trailers name but the log doesn't have.
import ./chains { Chains, End }
import ./git_log { Commit, Trailer }
import ./hashes { Hash }
import ./names { Names }
import ./rewrites { Rewrites }

pub type History {
  pub readonly commits: List<Commit>,  // every hash in these is already rewritten
  pub readonly chains: Chains,
  names: Names,
  numbers: Map<Hash, Size>,  // in the order of the numbers
}

pub fn History.new(log: [Commit], take map: Rewrites) -> History {
  names = Names.new(log, map)
  var history = History { commits: [], chains: Chains.of([]), names, numbers: Map() }
  for commit in log { history.add_commit(commit) }

  // If there are several trailers, the last names the commit that this one was picked from.
  for number in 0..history.commits.size {
    picks = history.commits[number].picks()
    source = history.number_for(picks.last() else continue)
    history.chains.link(number, source)
  }

  history
}

// A commit may be listed once for each branch, or both before and after a rewrite.
fn History.add_commit(edit self, listed: Commit) {
  commit = @names.update(listed)
  number = @number_for(commit.hash)
  if number == @commits.size {
    @commits.push(commit)
  } else if commit.hash == listed.hash {
    @commits[number] = Commit { ..commit, branch: @commits[number].branch }
  }
}

fn History.number_for(edit self, hash: Hash) -> Size {
  if @numbers.get(hash) is some(number) { return number }
  number = @chains.add()
  @numbers[hash] = number
  number
}

pub fn History.hash(self, number: Size) -> Hash { @numbers.key_at(number) }

pub fn History.is_in_log(self, number: Size) -> Bool { number < @commits.size }

// Returns the root, or none if the chain is a cycle or leads to a commit that nothing is known of.
pub fn History.trusted_root(self, end: End) -> Size? {
  if end is :root(root) and @is_in_log(root) { root } else { none }
}

// Returns every commit with its trailer naming its root. An unresolved one keeps the link it has.
pub fn History.corrected(self) -> List<Commit> {
  ends = @chains.ends()
  List.filled_by(@commits.size, number => {
    commit = @commits[number]
    root = @trusted_root(ends[number]) else return commit
    if root == number { return commit }
    Commit {
      ..commit,
      trailers: with_pick(commit.trailers, @hash(root), @repeats(number, root, ends)),
    }
  })
}

// Returns the hashes in the commit's trailers that only repeat its chain. Any other is kept, since
// a squashed commit names several changes.
fn History.repeats(self, number: Size, root: Size, ends: [End]) -> Set<Hash> {
  picks = @commits[number].picks()
  var repeats = Set<Hash>(), at = number
  for hash in reverse picks {
    named = @numbers.get(hash) else continue

    // Each cherry-pick copies the trailers of the one before, so they spell out the chain.
    if @chains.links[at] == named {
      at = named
      repeats.add(hash)
    } else if ends[named] == :root(root) {
      repeats.add(hash)
    }
  }

  repeats
}

// Puts `original` in the last cherry-pick trailer, or in a new one, and drops the `unwanted` ones.
fn with_pick(trailers: [Trailer], original: Hash, unwanted: Set<Hash>) -> List<Trailer> {
  last = trailers.find_last_where(trailer => trailer is :pick(_))
  var result = List<Trailer>()
  for index, trailer in trailers {
    if index == last {
      result.push(:pick(original))
    } else if not (trailer is :pick(hash) and unwanted.has(hash)) {
      result.push(trailer)
    }
  }

  if last is none { result.push(:pick(original)) }
  result
}
