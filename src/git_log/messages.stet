// Finds a message's subject and trailer block, past any lists of conflicts that git left in it.
part of git_log

const key_bytes = ascii_set_where(c => c is 'a'..='z' | 'A'..='Z' | '0'..='9' | '-')

fn can_be_subject(line: [u8]) -> Bool { not line.is_empty() and picked_hash(line) is none }

fn as_trailer(line: [u8]) -> Trailer {
  if picked_hash(line) is some(hash) { :pick(hash) } else { :other(copy line) }
}

// A message is read as if it stopped at line `end`, and then come the trailers that were `added`
// under its lists of conflicts.
data Parts { end: Size, added: List<[u8]> = [] }

// Leaves out the leftovers that end the message, and those that only a trailer block follows.
fn parts_of(message: [[u8]]) -> Parts {
  var end = message.size, tried = end, blocks = List<[[u8]]>()
  for run in reverse find_leftovers(message) {
    lines = message[run.end..tried]
    if lines.any(line => line.is_empty()) { break }

    // The lines from `tried` to `end` have prose, so only git's own trailer can make them a block.
    is_block = if tried < end {
      lines.any(is_gits_own)
    } else {
      lines.is_empty() or is_trailer_block(lines)
    }

    if is_block {
      blocks.push(message[run.end..end])
      end = run.start
    }

    tried = min(run.end, end)
  }

  var added = List<[u8]>()
  for block in reverse blocks { added.extend(block) }
  Parts { end, added }
}

// A run of blank lines, comments and lists of conflicts, from line `start` up to `end`.
data Leftovers { start: Size, end: Size }

// Returns each run that has a list of conflicts or ends the message. The first line is the subject,
// so it's never in one.
fn find_leftovers(message: [[u8]]) -> List<Leftovers> {
  var runs = List<Leftovers>(), start: Size = 0, has_list = false, is_in_list = false
  for index, line in message {
    is_file_name = is_in_list and line.first() is some(' ' | '\t')
    if index > 0 and (line == "Conflicts:" or line == "# Conflicts:") {
      has_list = true
      if line == "Conflicts:" { is_in_list = true }
    } else if index == 0 or not (line.is_empty() or line.starts_with("#") or is_file_name) {
      if has_list { runs.push(Leftovers { start, end: index }) }
      start = index + 1
      has_list = false
      is_in_list = false
    }
  }

  if start < message.size { runs.push(Leftovers { start, end: message.size }) }
  runs
}

fn picked_hash(line: [u8]) -> Hash? { hashes.parse_trailer(try line.utf8()) }

// Returns true for a line such as "Acked-by: Ann".
fn has_key(line: [u8]) -> Bool {
  end = line.skip(0, key_bytes)
  end > 0 and line.get(end) == ':'
}

fn is_gits_own(line: [u8]) -> Bool {
  line.starts_with("Signed-off-by: ") or picked_hash(line) is not none
}

// Much as in git, a trailer that git itself writes lets the block have lines of other kinds.
fn is_trailer_block(lines: [[u8]]) -> Bool {
  lines.any(is_gits_own)
    or (has_key(lines[0]) and lines.all(line => has_key(line) or line[0].is_space()))
}
