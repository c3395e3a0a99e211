// Helpers that build test inputs from short names.
import ./hashes { Hash }

// Returns a full hash that begins with these digits.
pub fn full(digits: Str) -> Hash { Hash(digits.pad_end(40, '0')) }

// Returns a rewrite map with a line for each pair.
pub fn map_of(pairs: [(Str, Str)]) -> Text {
  pairs.map(((before, after)) => "{full(before)} {full(after)}\n").join("")
}
