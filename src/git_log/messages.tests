import ../samples { full }

test "only a last paragraph of trailers is a trailer block" {
  expect with_message(["net: fix a leak"]).trailers.is_empty()
  expect with_message(["Fix", "", "Note: this is", "only prose"]).trailers.is_empty()
  expect with_message(["Fix", "", "Fixes: one", "  and two"]).trailers
    == [other("Fixes: one"), other("  and two")]
}

test "a cherry-pick line counts in any paragraph, unless it's quoted" {
  pick = "(cherry picked from commit abcd)"
  expect with_message(["Fix", "", pick, "", "Conflicts:", "x.c"]).trailers == [:pick("abcd")]
  expect with_message([pick]).picks() == ["abcd"]
  expect with_message(["Fix", "", "  {pick}"]).picks().is_empty()
}

test "a list of conflicts is ordinary text if prose follows it" {
  signed = "Signed-off-by: Ann"
  list = each("Conflicts:", "# Conflicts:")
  expect with_message(["Fix", "", signed, "", list, "\ta.c", "", "Both kept."]).trailers.is_empty()
  expect with_message(["Fix", "", signed, list, "\ta.c", "Both kept."]).trailers
    == [other(signed), other(list), other("\ta.c"), other("Both kept.")]
}

test "a list of conflicts is left out if a trailer block follows it, even one with prose" {
  (ann, bo, list) = ("Signed-off-by: Ann", "Signed-off-by: Bo", "# Conflicts:")
  expect with_message(["Fix", "", "Conflicts:", "\ta.c", ann, "  and Bo"]).trailers
    == [other(ann), other("  and Bo")]
  expect with_message(["Fix", "", ann, "", list, bo, list, "Both kept."]).trailers
    == [other(ann), other(bo), other(list), other("Both kept.")]
}

test "a verbatim entry keeps its list of conflicts" {
  log = "commit {full("a")}\nTrailers: verbatim\n\n    Fix\n\n    # Conflicts:\n    Fixes: one\n"
  expect parse(log)[0].trailers == [other("# Conflicts:"), other("Fixes: one")]
}

test "a list of conflicts is only the subject if it's the first line" {
  list = each("Conflicts:", "# Conflicts:")
  expect with_message([list]).subject == list
  expect with_message(["(cherry picked from commit abcd)", "", list]).subject == "(no subject)"
}

fn lines_of(leftovers: [Leftover]) -> List<Str> {
  leftovers.flat_map(leftover => leftover.text.split('\n').list())
}

fn with_leftovers(message: [Str], leftovers: [Leftover]) -> Commit {
  with_message(message + lines_of(leftovers))
}

// Returns the cherry-pick line that the message's upstream lines stand for, if any does.
fn upstream_pick(message: [Line]) -> List<Trailer> {
  if message.has(Line.picked) { return [] }
  at = message[1..].find_where(line => line is :upstream | :bracketed) else return []
  if message[..at + 1].has(Line.reverting) { return [] }
  [:pick(if message[at + 1] == :upstream { "1111" } else { "2222" })]
}

test "a block is read whole and in order, whatever git left after it" (
  body: List<Line>,
  start: List<Line>,
  leftovers: List<Leftover>,
) {
  // Git's own trailers make a block of any paragraph. Without them, each line needs a key.
  mixed = start.filter(line => line != :blank and not line.begins_list())
    + [each(Line.signed, Line.picked)]
  keyed = start.filter(line => line is :keyed | :remark) + [Line.keyed]
  block = each(mixed, mixed + [Line.prose], keyed) + List.filled(each(0, 2), Line.indented)

  // Prose keeps a list of conflicts in the body from joining the trailers above it to the block.
  gap = if body.any(line => line.begins_list()) { [Line.prose] } else { List<Line>() }
  lines = [Line.comment] + body + gap + [Line.blank] + block
  commit = with_leftovers(lines.map(line => line.text), leftovers)
  expect commit.subject == Line.comment.text
  expect commit.trailers
    == as_trailers(body.filter(line => line == :picked) + block) + upstream_pick(lines)
}

test "any message reads the same with or without what git left after it" (
  first: Line,
  rest: List<Line>,
  leftovers: List<Leftover>,
) {
  message = [if first == :blank { "Fix" } else { first.text }] + rest.map(line => line.text)
  expect with_leftovers(message, leftovers) == with_message(message)
}

// The lines that are added to a message when its commit is picked or signed.
table Addition | lines: Str {
  picked       | "(cherry picked from commit abcd)"
  signed       | "Signed-off-by: Bo"
  both         | "(cherry picked from commit abcd)\nSigned-off-by: Bo"
  remarked     | "[ bo: adjusted ]\n# 4.19 and later\nSigned-off-by: Bo"
  keyed        | "Change-Id: I12ab\n  and more"
}

// One step along a chain. If it had a conflict, the list comes among other leftovers.
data Backport { before: List<Leftover>, has_conflict: Bool, after: List<Leftover>, added: Addition }

test "a backport's block is the same whichever commits before it ended in a list of conflicts" (
  backports: List<Backport>,
) {
  list = each(Leftover.commented, Leftover.no_files, Leftover.listed, Leftover.spaced)
  var clean: List<Str> = ["Fix", "", "Some words", "", "Reviewed-by: Cy", "Signed-off-by: Ann"]
  var conflicted = copy clean
  for backport in backports {
    if backport.has_conflict {
      conflicted.extend(lines_of(backport.before + [list] + backport.after))
    }

    added = backport.added.lines.split('\n').list()
    clean.extend(added)
    conflicted.extend(added)
  }

  expect with_message(clean).trailers.size == clean.size - 4
  expect with_message(conflicted) == with_message(clean)
}

// A slow model of the rules in NOTES.md. Returns true if the line is left out when it ends a
// message.
fn is_leftover(message: [Line], at: Int) -> Bool {
  if at == 0 { return false }
  if message[at] is :blank | :comment | :heading | :commented { return true }
  above = message[1..at].last_where(
    line => line is not (:blank | :comment | :commented | :indented | :quoted | :nested)
  )
  message[at] is :indented | :quoted | :nested and above == Line.heading
}

fn is_block(lines: [Line]) -> Bool {
  if lines.has(Line.blank) { return false }
  if lines.has(Line.signed) or lines.has(Line.picked) { return true }
  lines[0] is :keyed | :heading | :remark
    and lines.all(line => line is :keyed | :heading | :remark | :indented | :quoted | :nested)
}

fn model_trailers(message: [Line]) -> List<Line> {
  if is_leftover(message, message.size - 1) { return model_trailers(message[..message.size - 1]) }
  for end in reverse 1..message.size {
    if is_leftover(message, end) { continue }
    var start = end
    while is_leftover(message, start - 1) { start -= 1 }
    is_list = message[start..end].any(line => line is :heading | :commented)
    if is_list and is_block(message[end..]) {
      return model_trailers(message[..start]) + message[end..]
    }
  }

  gap = message.find_last_where(line => line == :blank)
  if gap is some(at) and is_block(message[at + 1..]) {
    return message[..at].filter(line => line == :picked) + message[at + 1..]
  }

  message.filter(line => line == :picked)
}

test "any message has the trailers that a slow model finds" (first: Line, rest: List<Line>) {
  message = [if first == :blank { Line.prose } else { first }] + rest
  expect with_message(message.map(line => line.text)).trailers
    == as_trailers(model_trailers(message)) + upstream_pick(message)
}
