// Helpers that build test inputs from short names.
import ./commits { Commit }
import ./hashes { Hash }

// Returns a full hash that begins with these digits.
pub fn full(digits: Str) -> Hash { Hash(digits.pad_end(40, '0')) }

// Returns a rewrite map with a line for each pair.
pub fn map_of(pairs: [(Str, Str)]) -> Text {
  pairs.map(((before, after)) => "{full(before)} {full(after)}\n").join("")
}

// Returns an entry of a log, in the form that the tool writes.
pub fn entry(digits: Str, branch: Str, subject: Str, picks: [Str] = []) -> Text {
  source = if branch.is_empty() { "" } else { "\t{branch}" }
  var text = "commit {full(digits)}{source}\n\n    {subject}\n"
  if not picks.is_empty() { text.add("\n") }
  for pick in picks { text.add("    (cherry picked from commit {full(pick)})\n") }
  text
}

pub fn pick_line(digits: Str) -> Text { "(cherry picked from commit {full(digits)})" }

// These are the two forms of an upstream line.
pub fn upstream_line(digits: Str) -> Text { "commit {full(digits)} upstream." }
pub fn bracketed_line(digits: Str) -> Text { "[ Upstream commit {full(digits)} ]" }

// Returns an entry as git prints it, with these lines as its message.
pub fn exported(digits: Str, branch: Str, message: [Str]) -> Text {
  source = if branch.is_empty() { "" } else { "\t{branch}" }
  headers = "Author: Ann <ann@example.com>\nDate:   Thu Jan 7 09:20:42 2027 +0000\n"
  "commit {full(digits)}{source}\n{headers}\n" + message.map(line => "    {line}\n").join("")
}

// Returns an entry as the tool writes it, with these lines as its trailer block.
pub fn written(digits: Str, branch: Str, subject: Str, block: [Str]) -> Text {
  gap = if block.is_empty() { "" } else { "\n" }
  entry(digits, branch, subject) + gap + block.map(line => "    {line}\n").join("")
}

// Puts these lines under the entry's first.
pub fn with_headers(entry_text: Str, headers: [Text]) -> Text {
  (first, rest) = entry_text.cut('\n')
  "{first}\n" + headers.map(line => "{line}\n").join("") + (rest else "")
}

// Returns a note as git prints it under an entry. Each line is a paragraph, as the script makes it.
pub fn noted(lines: [Str], heading: Str = "Notes (picks):") -> Text {
  "\n{heading}\n" + lines.map(line => "    {line}\n").join("    \n")
}

// Returns all that a written log keeps of the commit. It carries no notes, and its
// placeholder for a missing subject reads as a subject.
pub fn as_written(commit: Commit) -> Commit {
  Commit {
    hash: commit.hash,
    branch: commit.branch,
    subject: commit.subject,
    trailers: commit.trailers,
    ambiguous_headers: commit.ambiguous_headers,
  }
}
