// The shell script that puts the repairs into the repository as notes.
import ./commits { Commit }
import ./hashes { Hash }
import ./notes { Note }
import ./printing

// `wanted` has the note to set on each commit, or none to leave it alone.
pub fn format(commits: [Commit], wanted: [Note?]) -> List<u8> {
  require wanted.size == commits.size

  var out = copy "set -e\n".bytes
  for number, commit in commits {
    note = wanted[number] else continue
    out.extend(command(commit.hash, note))
    out.extend(comment(commit))
    out.push('\n')
  }

  out
}

// A note's lines have only hex digits and fixed words, so none needs escaping.
fn command(hash: Hash, note: Note) -> Text {
  var text = "git notes --ref=picks add -f"
  for pick in note.picks { text.add(" -m '{hashes.trailer_line(pick)}'") }
  if note.kind.last_line is some(line) { text.add(" -m '{line}'") }
  "{text} {hash}"
}

// The subject is the only part of a message that reaches the script. A shell takes nothing in a
// comment as special but the end of the line, even after a backslash.
fn comment(commit: Commit) -> Text {
  claim result.is_empty() or result.starts_with(" # ")
  claim every byte in result.bytes { byte >= ' ' or byte == '\t' }

  if commit.has_subject { " # {printing.printable(commit.subject)}" } else { "" }
}
