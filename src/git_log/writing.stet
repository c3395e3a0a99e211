// Writes commits as a log that reads back the same.
part of git_log

// Returns true if these lines would be read as a whole trailer block. One that has lost its
// cherry-pick line may look like prose, or end in what looks like a comment. One that has gained a
// trailer may seem to have a list of conflicts above it.
fn reads_as_block(subject: Str, block: [List<u8>]) -> Bool {
  var message: List<[u8]> = [subject.bytes]
  for line in block { message.push(line) }
  is_trailer_block(message[1..]) and parts_of(message).end == message.size
}

// Returns the commit's hash, subject and trailer block, as an entry of a log.
fn format_entry(commit: Commit) -> List<u8> {
  branch = if commit.branch is some(name) { "\t{name}" } else { "" }
  block = commit.trailers.map(trailer => trailer.line())
  var headers = ""
  if not block.is_empty() and not reads_as_block(commit.subject, block) {
    headers.add("{verbatim_header}\n")
  }

  for hash in commit.ambiguous_headers { headers.add("{ambiguous_key} {hash}\n") }

  var out = copy "commit {commit.hash}{branch}\n{headers}\n{indent}{commit.subject}\n".bytes
  if not block.is_empty() { out.push('\n') }
  for line in block {
    out.extend(indent)
    out.extend(line)
    out.push('\n')
  }

  out
}

pub fn format(commits: [Commit]) -> List<u8> {
  var out = List<u8>()
  for commit in commits {
    if not out.is_empty() { out.push('\n') }
    out.append(format_entry(commit))
  }

  out
}
