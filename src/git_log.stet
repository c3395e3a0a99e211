// The exported log, in the default format of `git log`. Corrected trailers are written in the same
// format, so that a later run can carry on from them. This file reads the entries.
part git_log/messages, git_log/upstream_lines, git_log/writing

import ./blocks
import ./commits { Commit, Trailer, others_in, picks_in }
import ./hashes { Hash }
import ./notes { Note }

pub table Problem | message: Str {
  no_commit       | "expected a line that begins with \"commit\""
  bad_hash        | "expected a full hash, of 40 or 64 hex digits"
  stray_line      | "expected a header, or a line of the message indented by four spaces"
  bad_note        | "expected a note of cherry-pick lines and perhaps (confirmed), or just (original)"
}

pub data LogError { line_number: Int, problem: Problem }

const indent = "    "
const note_heading = "Notes (picks):"

// This header says that an entry's last paragraph is its trailer block, whatever it looks like.
const verbatim_header = "Trailers: verbatim"

// This one keeps an abbreviation ambiguous, though a written log may lack the hashes that made it
// so.
const ambiguous_key = "Ambiguous:"

type Section = headers | message | note | other_note

// A commit whose lines are still being read.
type Entry {
  hash: Hash,
  branch: Text?,
  section: Section = :headers,
  is_verbatim: Bool = false,
  has_author: Bool = false,
  ambiguous_headers: List<Hash> = [],
  message: List<[u8]> = [],
  note: Note? = none,
  note_line_number: Int = 0,
}

pub fn parse(contents: [u8]) -> List<Commit> {
  var commits = List<Commit>(), current: Entry? = none, line_number = 0
  for raw_line in contents.split('\n') {
    line_number += 1
    line = raw_line.trim_end()
    {
      if line.strip_prefix("commit ") is some(rest) {
        if current is some(entry) { commits.push(entry.finish()) }
        current = begin_entry(rest)
      } else if edit current is some(entry) {
        entry.add_line(line, line_number)
      } else if not line.is_empty() {
        fail Problem.no_commit
      }
    } catch Problem(problem) {
      fail LogError { line_number, problem }
    }
  }

  if current is some(entry) { commits.push(entry.finish()) }
  commits
}

// Reads "HASH BRANCH (DECORATIONS)", of which only the hash is required.
fn begin_entry(line: [u8]) -> Entry {
  words = line.words().list()
  hash = hashes.parse_full(words.first() else fail Problem.bad_hash) else fail Problem.bad_hash
  if words.get(1) is some(name) and not name.starts_with("(") {
    return Entry { hash, branch: name.utf8_lossy() }
  }

  Entry { hash, branch: none }
}

fn Entry.add_line(edit self, line: [u8], line_number: Int) {
  from line

  if line.is_empty() {
    if @section == :message { @message.push(line) }
  } else if line.strip_prefix(indent) is some(text) {
    if @section == :headers { @section = :message }
    if @section == :message { @message.push(text) }
    if @section == :note and edit @note is some(note) {
      if not note.add_line(text) { fail Problem.bad_note }
    }
  } else if line == note_heading {
    if @note is not none { fail Problem.bad_note }
    @section = :note
    @note = Note {}
    @note_line_number = line_number
  } else if line == "Notes:" or (line.starts_with("Notes (") and line.ends_with("):")) {
    @section = :other_note
  } else if @section != :headers or not has_key(line) {
    fail Problem.stray_line
  } else if line == verbatim_header {
    @is_verbatim = true
  } else if line.starts_with("Author:") {
    @has_author = true
  } else if ambiguous_hash(line) is some(hash) {
    @ambiguous_headers.push(hash)
  }
}

fn Entry.finish(self) -> Commit {
  message = read_message(@message, @is_verbatim)
  var commit = Commit {
    hash: @hash,
    branch: @branch,
    subject: message.subject.map(line => line.utf8_lossy()) else "(no subject)",
    has_subject: message.subject is not none,
    trailers: take message.trailers,
    ambiguous_headers: @ambiguous_headers,
  }

  if not @looks_written(commit.trailers) { add_upstream_pick(edit commit.trailers, @message) }
  note = @note else return commit
  if note.is_empty() {
    fail LogError { line_number: @note_line_number, problem: :bad_note }
  }

  with_note(commit, note)
}

// The note's cherry-pick lines stand in for all of the message's.
fn with_note(take commit: Commit, note: Note) -> Commit {
  claim picks_in(result.trailers) == note.picks
  claim others_in(result.trailers) == others_in(old commit.trailers)

  commit.note = note.kind
  commit.picks_before_note = commit.picks()
  commit.trailers = blocks.with_picks(commit.trailers, note.picks, _ => true)
  commit
}

// Returns true if this tool may have written the entry. Its block has to read back as it is, even
// if it has an upstream line and the commit was called an original.
fn Entry.looks_written(self, trailers: [Trailer]) -> Bool {
  not @has_author and @message.count(line => not line.is_empty()) == 1 + trailers.size
}

fn ambiguous_hash(header: [u8]) -> Hash? {
  hashes.parse(try (try header.strip_prefix(ambiguous_key)).trim().utf8())
}
