// Helpers that build test inputs from short names.
import ./commits { Commit }
import ./git_log
import ./hashes { Hash }
import ./history { History }
import ./rewrites

// Returns a full hash that begins with these digits.
pub fn full(digits: Str) -> Hash { Hash(digits.pad_end(40, '0')) }

// Returns a rewrite map with a line for each pair.
pub fn map_of(pairs: [(Str, Str)]) -> Text {
  pairs.map(((before, after)) => "{full(before)} {full(after)}\n").join("")
}

// Returns the history of a log with these entries, and of a map with these pairs.
pub fn history_of(entries: [Text], pairs: [(Str, Str)] = [], upstream: Text? = none) -> History {
  History.new(git_log.parse(entries.join("\n")), rewrites.parse(map_of(pairs)), upstream)
}

// Returns a cherry-pick line that names just this, which may be an abbreviation.
pub fn line_naming(hash: Str) -> Text { "(cherry picked from commit {hash})" }

// Returns a cherry-pick line for the full hash that begins with these digits.
pub fn pick_line(digits: Str) -> Text { line_naming(full(digits)) }

// These are the two forms of an upstream line.
pub fn upstream_line(digits: Str) -> Text { "commit {full(digits)} upstream." }
pub fn bracketed_line(digits: Str) -> Text { "[ Upstream commit {full(digits)} ]" }

fn first_line(digits: Str, branch: Str) -> Text {
  source = if branch.is_empty() { "" } else { "\t{branch}" }
  "commit {full(digits)}{source}\n"
}

fn indented(lines: [Str]) -> Text { lines.map(line => "    {line}\n").join("") }

// Returns an entry as git prints it, with these lines as its message.
pub fn exported(digits: Str, branch: Str, message: [Str]) -> Text {
  headers = "Author: Ann <ann@example.com>\nDate:   Thu Jan 7 09:20:42 2027 +0000\n"
  first_line(digits, branch) + headers + "\n" + indented(message)
}

// Returns an entry as the tool writes it, with these lines as its trailer block.
pub fn written(digits: Str, branch: Str, subject: Str, block: [Str]) -> Text {
  gap = if block.is_empty() { "" } else { "\n" }
  first_line(digits, branch) + "\n" + indented([subject]) + gap + indented(block)
}

// This is short for `written`, if the block is just a `pick_line` for each of these.
pub fn entry(digits: Str, branch: Str, subject: Str, picks: [Str] = []) -> Text {
  lines = picks.map(pick_line)
  written(digits, branch, subject, lines.map(line => line[..]))
}

// Puts these lines under the entry's first.
pub fn with_headers(entry_text: Str, headers: [Text]) -> Text {
  (first, rest) = entry_text.cut('\n')
  "{first}\n" + headers.map(line => "{line}\n").join("") + (rest else "")
}

// Returns a note as git prints it under an entry. Each line is a paragraph, as the script makes it.
pub fn noted(lines: [Str], heading: Str = "Notes (picks):") -> Text {
  "\n{heading}\n" + lines.map(line => "    {line}\n").join("    \n")
}

// Returns all that a written log keeps of the commit. It carries no notes, and its
// placeholder for a missing subject reads as a subject.
pub fn as_written(commit: Commit) -> Commit {
  Commit {
    hash: commit.hash,
    branch: commit.branch,
    subject: commit.subject,
    trailers: commit.trailers,
    ambiguous_headers: commit.ambiguous_headers,
  }
}
