// A git note under refs/notes/picks, which stands in for a commit's cherry-pick lines.
import ./hashes { Hash }

// A note is `confirmed` if its last hash is an original outside the log.
pub table Kind | last_line: Str? {
  plain        | none
  confirmed    | "(confirmed)"
  original     | "(original)"
}

// An original's note has no cherry-pick lines, and any other has at least one.
pub data Note { picks: List<Hash> = [], kind: Kind = :plain }

pub fn Note.is_empty(self) -> Bool { @picks.is_empty() and @kind == :plain }

// Returns false if the line can't come next in a note.
pub fn Note.add_line(edit self, line: [u8]) -> Bool {
  text = line.utf8() else return false
  if @kind != :plain { return false }
  if hashes.parse_trailer(text) is some(hash) {
    @picks.push(hash)
    return true
  }

  kind: Kind = if @picks.is_empty() { :original } else { :confirmed }
  if kind.last_line != text { return false }
  @kind = kind
  true
}
