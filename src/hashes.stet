// Commit hashes, and the lines of a message that name one.

// A hash or, as git allows, an abbreviation of at least four digits.
pub type Hash = Text where 4 <= it.size <= 64 and it.bytes.all(c => c is '0'..='9' | 'a'..='f')

const trailer_start = "(cherry picked from commit "
const trailer_end = ")"

// Reads a hash in either case.
pub fn parse(text: Str) -> Hash? { Hash.of(text.lower_ascii()) }

// Returns true for a whole SHA-1 or SHA-256 hash.
pub fn is_full(hash: Hash) -> Bool { hash.size == 40 or hash.size == 64 }

pub fn parse_full(text: [u8]) -> Hash? {
  hash = try parse(try text.utf8())
  if is_full(hash) { hash } else { none }
}

// Returns enough of the hash for a person to recognize it.
pub fn short(hash: Hash) -> Text { hash.first_bytes(12) }

// Returns the line that `git cherry-pick -x` writes.
pub fn trailer_line(hash: Hash) -> Text { "{trailer_start}{hash}{trailer_end}" }

// Returns the hash that the line names, or none if it isn't a cherry-pick trailer.
pub fn parse_trailer(line: Str) -> Hash? {
  rest = try line.strip_prefix(trailer_start)
  parse(try rest.strip_suffix(trailer_end))
}

// Returns the hash in a line with which a Linux stable branch names a backport's source, or none if
// it's any other line.
pub fn parse_upstream(line: Str) -> Hash? {
  if line.strip_prefix("commit ") is some(rest) {
    return parse(try (rest.strip_suffix(" upstream.") else rest.strip_suffix(" upstream")))
  }

  rest = try line.strip_prefix("[ Upstream commit ")
  parse(try rest.strip_suffix(" ]"))
}

pub proof fn trailer_reads_back(hash: Hash) {
  claim parse_trailer(trailer_line(hash)) == hash
  claim not trailer_line(hash).has('\n')
}

// Each form names just what a cherry-pick line would, whatever stands in the place of the hash.
pub proof fn upstream_reads_as_trailer(text: Str) {
  require text.size <= Size.max_items() - 28  // Each line has to fit in a string.

  spec named = parse_trailer("(cherry picked from commit {text})")
  claim parse_upstream("commit {text} upstream.") == named
  claim parse_upstream("commit {text} upstream") == named
  claim parse_upstream("[ Upstream commit {text} ]") == named
}
