// Finds a message's subject and trailer block, past any lists of conflicts that git left in it.
part of git_log

const key_bytes = ascii_set_where(c => c is 'a'..='z' | 'A'..='Z' | '0'..='9' | '-')

data Message { subject: [u8]?, trailers: List<Trailer> }

// Nothing is left out of a verbatim message, and its last paragraph is always a trailer block.
fn read_message(lines: [[u8]], is_verbatim: Bool) -> Message {
  Parts { end, added } = if is_verbatim { Parts { end: lines.size } } else { parts_of(lines) }
  subject = lines[..end].first_where(can_be_subject) else added.first_where(can_be_subject)
  var trailers = trailers_in(lines[..end], is_verbatim)
  for line in added { trailers.push(as_trailer(line)) }
  Message { subject, trailers }
}

// Returns the last paragraph if it's a trailer block, after any cherry-pick lines above it.
fn trailers_in(message: [[u8]], is_verbatim: Bool) -> List<Trailer> {
  paragraphs = message.split_where(line => line.is_empty()).filter(lines => not lines.is_empty())
  var trailers = List<Trailer>()
  for index, lines in paragraphs {
    is_last = index > 0 and index == paragraphs.size - 1
    is_block = is_last and (is_verbatim or is_trailer_block(lines))
    for line in lines {
      // A cherry-pick line counts in any paragraph, since people add their remarks below it.
      if is_block or picked_hash(line) is not none { trailers.push(as_trailer(line)) }
    }
  }

  trailers
}

fn can_be_subject(line: [u8]) -> Bool { not line.is_empty() and picked_hash(line) is none }

fn as_trailer(line: [u8]) -> Trailer {
  if picked_hash(line) is some(hash) { :pick(hash) } else { :other(copy line) }
}

// A message is read as if it stopped at line `end`, and then come the trailers that were `added`
// under its lists of conflicts.
data Parts { end: Size, added: List<[u8]> = [] }

// Leaves out the leftovers that end the message, and those that only a trailer block follows. It
// works up from the last run of leftovers, and `end` moves above each one that's left out.
fn parts_of(message: [[u8]]) -> Parts {
  var end = message.size, blocks = List<[[u8]]>()

  // If a run was kept, the lines from here to `end` are what follows it, and are no trailer block.
  // They aren't read again for each run above, which would be slow in a long message.
  var prose_start: Size? = none
  for run in reverse find_leftovers(message) {
    unread = message[run.end..(prose_start else end)]

    // More than one paragraph follows this run, and so all of those above it too.
    if unread.any(line => line.is_empty()) { break }

    is_left_out = if prose_start is none {
      unread.is_empty() or is_trailer_block(unread)
    } else {
      unread.any(is_gits_own)  // Nothing else makes a block of a paragraph that has prose.
    }

    if is_left_out {
      blocks.push(message[run.end..end])
      end = run.start
      prose_start = none
    } else {
      prose_start = run.end
    }
  }

  var added = List<[u8]>()
  for block in reverse blocks { added.extend(block) }
  Parts { end, added }
}

// A run of blank lines, comments and lists of conflicts, from line `start` up to `end`.
data Leftovers { start: Size, end: Size }

// Returns each run that has a list of conflicts or ends the message. The first line is the subject,
// so it's never in one.
fn find_leftovers(message: [[u8]]) -> List<Leftovers> {
  var runs = List<Leftovers>(), start: Size = 0, has_list = false, is_in_list = false
  for index, line in message {
    is_file_name = is_in_list and line.first() is some(' ' | '\t')
    if index > 0 and (line == "Conflicts:" or line == "# Conflicts:") {
      has_list = true
      if line == "Conflicts:" { is_in_list = true }
    } else if index == 0 or not (line.is_empty() or line.starts_with("#") or is_file_name) {
      if has_list { runs.push(Leftovers { start, end: index }) }
      start = index + 1
      has_list = false
      is_in_list = false
    }
  }

  if start < message.size { runs.push(Leftovers { start, end: message.size }) }
  runs
}

fn picked_hash(line: [u8]) -> Hash? { hashes.parse_trailer(try line.utf8()) }

// Returns true for a line such as "Acked-by: Ann".
fn has_key(line: [u8]) -> Bool {
  end = line.skip(0, key_bytes)
  end > 0 and line.get(end) == ':'
}

fn is_gits_own(line: [u8]) -> Bool {
  line.starts_with("Signed-off-by: ") or picked_hash(line) is not none
}

// Much as in git, a trailer that git itself writes lets the block have lines of other kinds.
fn is_trailer_block(lines: [[u8]]) -> Bool {
  lines.any(is_gits_own)
    or (has_key(lines[0]) and lines.all(line => has_key(line) or line[0].is_space()))
}
