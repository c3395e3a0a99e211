// Edits the cherry-pick lines of a trailer block, and leaves its other lines alone.
import ./commits { Trailer, others_in, picks_in }
import ./hashes { Hash }

pub spec fn all_but_last(picks: [Hash]) -> [Hash] { picks[..max(picks.size - 1, 0)] }

pub spec fn repicked(trailers: [Trailer], original: Hash, drops: fn(Hash) -> Bool) -> [Trailer] {
  last = trailers.find_last_where(trailer => trailer is :pick(_)) else trailers.size
  trailers[..last].filter(trailer => not (trailer is :pick(hash) and drops(hash)))
    + [Trailer.pick(original)]
    + trailers[min(last + 1, trailers.size)..]
}

// Puts `original` in the last cherry-pick trailer, or in a new one, and drops the `unwanted` ones.
pub fn with_pick(trailers: [Trailer], original: Hash, unwanted: Set<Hash>) -> List<Trailer> {
  claim result == repicked(trailers, original, hash => unwanted.has(hash))
  claim others_in(result) == others_in(trailers)
  claim picks_in(result)
    == all_but_last(picks_in(trailers)).filter(hash => not unwanted.has(hash)) + [original]
  claim every trailer in result { trailer == :pick(original) or trailers.has(trailer) }

  last = trailers.find_last_where(trailer => trailer is :pick(_)) else trailers.size
  after = trailers[min(last + 1, trailers.size)..]
  var block = trailers[..last].filter(trailer => is_kept(trailer, unwanted))
  proof only_picks_go(trailers[..last], unwanted)
  proof splits_at_pick(block, original, after)
  proof if trailers.get(last) is some(:pick(hash)) {
    prove trailers == trailers[..last] + [Trailer.pick(hash)] + after
    splits_at_pick(trailers[..last], hash, after)
  }

  block.push(:pick(original))
  block.extend(after)
  block
}

fn is_kept(trailer: Trailer, unwanted: Set<Hash>) -> Bool {
  not (trailer is :pick(hash) and unwanted.has(hash))
}

proof fn only_picks_go(trailers: [Trailer], unwanted: Set<Hash>) {
  claim others_in(trailers.filter(trailer => is_kept(trailer, unwanted))) == others_in(trailers)
  claim picks_in(trailers.filter(trailer => is_kept(trailer, unwanted)))
    == picks_in(trailers).filter(hash => not unwanted.has(hash))
}

proof fn splits_at_pick(before: [Trailer], hash: Hash, after: [Trailer]) {
  require every trailer in after { trailer is :other(_) }
  claim others_in(before + [Trailer.pick(hash)] + after) == others_in(before) + after
  claim picks_in(before + [Trailer.pick(hash)] + after) == picks_in(before) + [hash]
}

pub proof fn same_drops(
  trailers: [Trailer],
  original: Hash,
  first: fn(Hash) -> Bool,
  second: fn(Hash) -> Bool,
) {
  require every hash: Hash { first(hash) == second(hash) }
  claim repicked(trailers, original, first) == repicked(trailers, original, second)

  last = trailers.find_last_where(trailer => trailer is :pick(_)) else trailers.size
  same_filter(trailers[..last], first, second)
}

proof fn same_filter(trailers: [Trailer], first: fn(Hash) -> Bool, second: fn(Hash) -> Bool) {
  require every hash: Hash { first(hash) == second(hash) }
  claim trailers.filter(trailer => not (trailer is :pick(hash) and first(hash)))
    == trailers.filter(trailer => not (trailer is :pick(hash) and second(hash)))

  if trailers.size > 0 { same_filter(trailers[..trailers.size - 1], first, second) }
}
