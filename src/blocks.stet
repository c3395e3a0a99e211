// Edits the cherry-pick lines of a trailer block, and leaves its other lines alone.
import ./commits { Trailer, others_in, picks_in }
import ./hashes { Hash }

pub spec fn all_but_last(picks: [Hash]) -> [Hash] { picks[..max(picks.size - 1, 0)] }

pub spec fn repicked(trailers: [Trailer], picks: [Hash], drops: fn(Hash) -> Bool) -> [Trailer] {
  last = trailers.find_last_where(trailer => trailer is :pick(_)) else trailers.size
  trailers[..last].filter(trailer => not (trailer is :pick(hash) and drops(hash)))
    + picks.map(hash => Trailer.pick(hash))
    + trailers[min(last + 1, trailers.size)..]
}

// Puts lines for `picks` in place of the last cherry-pick line, or else at the end, and leaves out
// each earlier one whose hash `drops` is true of.
pub fn with_picks(
  trailers: [Trailer],
  picks: [Hash],
  drops: pure fn(Hash) -> Bool,
) -> List<Trailer> {
  claim result == repicked(trailers, picks, drops)
  claim others_in(result) == others_in(trailers)
  claim picks_in(result) == all_but_last(picks_in(trailers)).filter(hash => not drops(hash)) + picks
  claim every trailer in result {
    trailers.has(trailer) or (trailer is :pick(hash) and picks.has(hash))
  }

  last = trailers.find_last_where(trailer => trailer is :pick(_)) else trailers.size
  after = trailers[min(last + 1, trailers.size)..]
  var block = trailers[..last].filter(trailer => not (trailer is :pick(hash) and drops(hash)))
  proof only_picks_go(trailers[..last], drops)
  proof splits_at_picks(block, picks, after)
  proof if trailers.get(last) is some(:pick(hash)) {
    prove trailers == trailers[..last] + [Trailer.pick(hash)] + after
    splits_at_picks(trailers[..last], [hash], after)
  }

  block.append(picks.map(hash => Trailer.pick(hash)))
  block.extend(after)
  block
}

proof fn only_picks_go(trailers: [Trailer], drops: fn(Hash) -> Bool) {
  spec kept = trailers.filter(trailer => not (trailer is :pick(hash) and drops(hash)))
  claim others_in(kept) == others_in(trailers)
  claim picks_in(kept) == picks_in(trailers).filter(hash => not drops(hash))
}

proof fn splits_at_picks(before: [Trailer], picks: [Hash], after: [Trailer]) {
  require every trailer in after { trailer is :other(_) }

  spec block = before + picks.map(hash => Trailer.pick(hash)) + after
  claim others_in(block) == others_in(before) + after
  claim picks_in(block) == picks_in(before) + picks
}

pub proof fn same_drops(
  trailers: [Trailer],
  picks: [Hash],
  first: fn(Hash) -> Bool,
  second: fn(Hash) -> Bool,
) {
  require every hash: Hash { first(hash) == second(hash) }
  claim repicked(trailers, picks, first) == repicked(trailers, picks, second)

  last = trailers.find_last_where(trailer => trailer is :pick(_)) else trailers.size
  same_filter(trailers[..last], first, second)
}

proof fn same_filter(trailers: [Trailer], first: fn(Hash) -> Bool, second: fn(Hash) -> Bool) {
  require every hash: Hash { first(hash) == second(hash) }
  claim trailers.filter(trailer => not (trailer is :pick(hash) and first(hash)))
    == trailers.filter(trailer => not (trailer is :pick(hash) and second(hash)))

  if trailers.size > 0 { same_filter(trailers[..trailers.size - 1], first, second) }
}
