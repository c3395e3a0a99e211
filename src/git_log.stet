// The exported log, in the default format of `git log`. Corrected trailers are written in the same
// format, so that a later run can carry on from them.
import ./blocks
import ./commits { Commit, Trailer, others_in, picks_in }
import ./hashes { Hash }
import ./notes { Note }

pub table Problem | message: Str {
  no_commit       | "expected a line that begins with \"commit\""
  bad_hash        | "expected a full hash, of 40 or 64 hex digits"
  stray_line      | "expected a header, or a line of the message indented by four spaces"
  bad_note        | "expected a note of cherry-pick lines and perhaps (confirmed), or just (original)"
}

pub data LogError { line_number: Int, problem: Problem }

const indent = "    "
const note_heading = "Notes (picks):"
const key_bytes = ascii_set_where(c => c is 'a'..='z' | 'A'..='Z' | '0'..='9' | '-')

// This header says that an entry's last paragraph is its trailer block, whatever it looks like.
const verbatim_header = "Trailers: verbatim"

// This one keeps an abbreviation ambiguous, though a written log may lack the hashes that made it
// so.
const ambiguous_key = "Ambiguous:"

type Section = headers | message | note | other_note

// A commit whose lines are still being read.
type Entry {
  hash: Hash,
  branch: Text?,
  section: Section = :headers,
  is_verbatim: Bool = false,
  has_author: Bool = false,
  ambiguous_headers: List<Hash> = [],
  message: List<[u8]> = [],
  note: Note? = none,
  note_line_number: Int = 0,
}

pub fn parse(contents: [u8]) -> List<Commit> {
  var commits = List<Commit>(), current: Entry? = none, line_number = 0
  for raw_line in contents.split('\n') {
    line_number += 1
    line = raw_line.trim_end()
    {
      if line.strip_prefix("commit ") is some(rest) {
        if current is some(entry) { commits.push(entry.finish()) }
        current = begin_entry(rest)
      } else if edit current is some(entry) {
        entry.add_line(line, line_number)
      } else if not line.is_empty() {
        fail Problem.no_commit
      }
    } catch Problem(problem) {
      fail LogError { line_number, problem }
    }
  }

  if current is some(entry) { commits.push(entry.finish()) }
  commits
}

// Reads "HASH BRANCH (DECORATIONS)", of which only the hash is required.
fn begin_entry(line: [u8]) -> Entry {
  words = line.words().list()
  hash = hashes.parse_full(words.first() else fail Problem.bad_hash) else fail Problem.bad_hash
  if words.get(1) is some(name) and not name.starts_with("(") {
    return Entry { hash, branch: name.utf8_lossy() }
  }

  Entry { hash, branch: none }
}

fn Entry.add_line(edit self, line: [u8], line_number: Int) {
  from line

  if line.is_empty() {
    if @section == :message { @message.push(line) }
  } else if line.strip_prefix(indent) is some(text) {
    if @section == :headers { @section = :message }
    if @section == :message { @message.push(text) }
    if @section == :note and edit @note is some(note) {
      if not note.add_line(text) { fail Problem.bad_note }
    }
  } else if line == note_heading {
    if @note is not none { fail Problem.bad_note }
    @section = :note
    @note = Note {}
    @note_line_number = line_number
  } else if line == "Notes:" or (line.starts_with("Notes (") and line.ends_with("):")) {
    @section = :other_note
  } else if @section != :headers or not has_key(line) {
    fail Problem.stray_line
  } else if line == verbatim_header {
    @is_verbatim = true
  } else if line.starts_with("Author:") {
    @has_author = true
  } else if ambiguous_hash(line) is some(hash) {
    @ambiguous_headers.push(hash)
  }
}

fn Entry.finish(self) -> Commit {
  Parts { end, added } = if @is_verbatim {
    Parts { end: @message.size }
  } else {
    parts_of(@message)
  }

  message = @message[..end]
  paragraphs = message.split_where(line => line.is_empty()).filter(lines => not lines.is_empty())
  subject = message.first_where(can_be_subject) else added.first_where(can_be_subject)
  var trailers = List<Trailer>()
  for index, lines in paragraphs {
    is_last = index > 0 and index == paragraphs.size - 1
    is_block = is_last and (@is_verbatim or is_trailer_block(lines))
    for line in lines {
      // A cherry-pick line counts in any paragraph, since people add their remarks below it.
      if is_block or picked_hash(line) is not none { trailers.push(as_trailer(line)) }
    }
  }

  for line in added { trailers.push(as_trailer(line)) }
  if not @looks_written(trailers) { add_upstream_pick(edit trailers, @message) }
  commit = Commit {
    hash: @hash,
    branch: @branch,
    subject: subject.map(line => line.utf8_lossy()) else "(no subject)",
    has_subject: subject is not none,
    trailers,
    ambiguous_headers: @ambiguous_headers,
  }

  note = @note else return commit
  if note.is_empty() {
    fail LogError { line_number: @note_line_number, problem: :bad_note }
  }

  with_note(commit, note)
}

// The note's cherry-pick lines stand in for all of the message's.
fn with_note(take commit: Commit, note: Note) -> Commit {
  claim picks_in(result.trailers) == note.picks
  claim others_in(result.trailers) == others_in(old commit.trailers)

  commit.note = note.kind
  commit.picks_before_note = commit.picks()
  commit.trailers = blocks.with_picks(commit.trailers, note.picks, _ => true)
  commit
}

// Returns true if this tool may have written the entry. Its block has to read back as it is, even
// if it has an upstream line and the commit was called an original.
fn Entry.looks_written(self, trailers: [Trailer]) -> Bool {
  not @has_author and @message.count(line => not line.is_empty()) == 1 + trailers.size
}

spec fn has_no_upstream_line(message: [[u8]], end: Int) -> Bool {
  every at, line in message { at == 0 or at >= end or upstream_hash(line) is none }
}

spec fn has_no_revert_line(message: [[u8]], end: Int) -> Bool {
  every at, line in message { at >= end or not line.starts_with("This reverts commit") }
}

// If there's no cherry-pick line, the first upstream line under the subject stands for one. Below a
// revert's line, it would name the source of the commit that's reverted.
fn add_upstream_pick(edit trailers: List<Trailer>, message: [[u8]]) {
  claim every at in 1..message.size {
    if picks_in(old trailers).size == 0
        and has_no_upstream_line(message, at)
        and has_no_revert_line(message, at)
        and upstream_hash(message[at]) is some(hash) {
      trailers == old trailers + [Trailer.pick(hash)]
    }
  }

  // No cherry-pick line is overruled or made up, and no other line is lost or moved.
  claim if picks_in(old trailers).size > 0 or has_no_upstream_line(message, message.size) {
    trailers == old trailers
  }

  claim others_in(trailers) == others_in(old trailers)

  // A commit never gets its original from what it says about a commit that it reverts.
  claim trailers == old trailers or any at in 1..message.size {
    has_no_revert_line(message, at)
      and upstream_hash(message[at]) is some(hash)
      and trailers == old trailers + [Trailer.pick(hash)]
  }

  if trailers.any(trailer => trailer is :pick(_)) { return }
  for index, line in message {
    if line.starts_with("This reverts commit") { return }
    if index > 0 and upstream_hash(line) is some(hash) {
      trailers.push(:pick(hash))
      return
    }
  }
}

fn can_be_subject(line: [u8]) -> Bool { not line.is_empty() and picked_hash(line) is none }

fn as_trailer(line: [u8]) -> Trailer {
  if picked_hash(line) is some(hash) { :pick(hash) } else { :other(copy line) }
}

// A message is read as if it stopped at line `end`, and then come the trailers that were `added`
// under its lists of conflicts.
data Parts { end: Size, added: List<[u8]> = [] }

// Leaves out the leftovers that end the message, and those that only a trailer block follows.
fn parts_of(message: [[u8]]) -> Parts {
  var end = message.size, tried = end, blocks = List<[[u8]]>()
  for run in reverse find_leftovers(message) {
    lines = message[run.end..tried]
    if lines.any(line => line.is_empty()) { break }

    // The lines from `tried` to `end` have prose, so only git's own trailer can make them a block.
    is_block = if tried < end {
      lines.any(is_gits_own)
    } else {
      lines.is_empty() or is_trailer_block(lines)
    }

    if is_block {
      blocks.push(message[run.end..end])
      end = run.start
    }

    tried = min(run.end, end)
  }

  var added = List<[u8]>()
  for block in reverse blocks { added.extend(block) }
  Parts { end, added }
}

// A run of blank lines, comments and lists of conflicts, from line `start` up to `end`.
data Leftovers { start: Size, end: Size }

// Returns each run that has a list of conflicts or ends the message. The first line is the subject,
// so it's never in one.
fn find_leftovers(message: [[u8]]) -> List<Leftovers> {
  var runs = List<Leftovers>(), start: Size = 0, has_list = false, is_in_list = false
  for index, line in message {
    is_file_name = is_in_list and line.first() is some(' ' | '\t')
    if index > 0 and (line == "Conflicts:" or line == "# Conflicts:") {
      has_list = true
      if line == "Conflicts:" { is_in_list = true }
    } else if index == 0 or not (line.is_empty() or line.starts_with("#") or is_file_name) {
      if has_list { runs.push(Leftovers { start, end: index }) }
      start = index + 1
      has_list = false
      is_in_list = false
    }
  }

  if start < message.size { runs.push(Leftovers { start, end: message.size }) }
  runs
}

fn picked_hash(line: [u8]) -> Hash? { hashes.parse_trailer(try line.utf8()) }
fn upstream_hash(line: [u8]) -> Hash? { hashes.parse_upstream(try line.utf8()) }

fn ambiguous_hash(header: [u8]) -> Hash? {
  hashes.parse(try (try header.strip_prefix(ambiguous_key)).trim().utf8())
}

// Returns true for a line such as "Acked-by: Ann".
fn has_key(line: [u8]) -> Bool {
  end = line.skip(0, key_bytes)
  end > 0 and line.get(end) == ':'
}

fn is_gits_own(line: [u8]) -> Bool {
  line.starts_with("Signed-off-by: ") or picked_hash(line) is not none
}

// Much as in git, a trailer that git itself writes lets the block have lines of other kinds.
fn is_trailer_block(lines: [[u8]]) -> Bool {
  lines.any(is_gits_own)
    or (has_key(lines[0]) and lines.all(line => has_key(line) or line[0].is_space()))
}

// Returns true if these lines would be read as a whole trailer block. One that has lost its
// cherry-pick line may look like prose, or end in what looks like a comment. One that has gained a
// trailer may seem to have a list of conflicts above it.
fn reads_as_block(subject: Str, block: [List<u8>]) -> Bool {
  var message: List<[u8]> = [subject.bytes]
  for line in block { message.push(line) }
  is_trailer_block(message[1..]) and parts_of(message).end == message.size
}

// Returns the commit's hash, subject and trailer block, as an entry of a log.
fn format_entry(commit: Commit) -> List<u8> {
  branch = if commit.branch is some(name) { "\t{name}" } else { "" }
  block = commit.trailers.map(trailer => trailer.line())
  var headers = ""
  if not block.is_empty() and not reads_as_block(commit.subject, block) {
    headers.add("{verbatim_header}\n")
  }

  for hash in commit.ambiguous_headers { headers.add("{ambiguous_key} {hash}\n") }

  var out = copy "commit {commit.hash}{branch}\n{headers}\n{indent}{commit.subject}\n".bytes
  if not block.is_empty() { out.push('\n') }
  for line in block {
    out.extend(indent)
    out.extend(line)
    out.push('\n')
  }

  out
}

pub fn format(commits: [Commit]) -> List<u8> {
  var out = List<u8>()
  for commit in commits {
    if not out.is_empty() { out.push('\n') }
    out.append(format_entry(commit))
  }

  out
}
