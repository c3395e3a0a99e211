import ./samples { entry, full }

fn other(line: Str) -> Trailer { :other(copy line.bytes) }

fn with_message(lines: [Str]) -> Commit {
  parse("commit {full("a")}\n\n" + lines.map(line => "    {line}\n").join(""))[0]
}

test "reads what git log prints" {
  log = """
    commit {full("b")}\tstable (HEAD -> stable)
    Author: Ann <ann@example.com>
    Date:   Thu Jan 7 08:46:00 2027 +0000

        Fix a leak

        commit {full("c")} caused it.

        Signed-off-by: Ann
        (cherry picked from commit abcd)
        [ bo: adjusted the context ]

    Notes:
        (cherry picked from commit ffff)

    commit {full("a")} (tag: v1)
    Author: Bo <bo@example.com>
    """
  trailers: List<Trailer> = [
    other("Signed-off-by: Ann"),
    :pick("abcd"),
    other("[ bo: adjusted the context ]"),
  ]
  expect parse(log.replace("\n", each("\n", "\r\n"))) == [
    Commit { hash: full("b"), branch: "stable", subject: "Fix a leak", trailers },
    Commit { hash: full("a"), branch: none, subject: "(no subject)", trailers: [] },
  ]
}

test "only a last paragraph of trailers is a trailer block" {
  expect with_message(["net: fix a leak"]).trailers.is_empty()
  expect with_message(["Fix", "", "Note: this is", "only prose"]).trailers.is_empty()
  expect with_message(["Fix", "", "Fixes: one", "  and two"]).trailers
    == [other("Fixes: one"), other("  and two")]
}

test "a cherry-pick line counts in any paragraph, unless it's quoted" {
  pick = "(cherry picked from commit abcd)"
  expect with_message(["Fix", "", pick, "", "Conflicts:", "x.c"]).trailers == [:pick("abcd")]
  expect with_message([pick]).picks() == ["abcd"]
  expect with_message(["Fix", "", "  {pick}"]).picks().is_empty()
}

test "a list of conflicts is ordinary text if other text follows it" {
  signed = "Signed-off-by: Ann"
  list = each("Conflicts:", "# Conflicts:")
  expect with_message(["Fix", "", signed, "", list, "\ta.c", "", "Both kept."]).trailers.is_empty()
  expect with_message(["Fix", "", list, "\ta.c", signed, "  and Bo"]).trailers
    == [other(list), other("\ta.c"), other(signed), other("  and Bo")]
}

test "a list of conflicts is only the subject if it's the first line" {
  list = each("Conflicts:", "# Conflicts:")
  expect with_message([list]).subject == list
  expect with_message(["(cherry picked from commit abcd)", "", list]).subject == "(no subject)"
}

test "a damaged log is refused at its line" {
  expect parse("\nhello") fails LogError { line_number: 2, problem: :no_commit }
  expect parse("commit abcd") fails LogError { line_number: 1, problem: :bad_hash }
  expect parse(entry("a", "", "Fix") + "(cherry picked from commit abcd)") fails LogError {
    line_number: 4,
    problem: :stray_line,
  }
}

test "a trailer that isn't UTF-8 is written back unchanged" {
  log = concat([entry("a", "main", "Fix"), "\n    Acked-by: J", [0xF6], "rg\n"])
  expect format(parse(log)) == log
}

table Line | text: Str {
  blank    | ""
  prose    | "Some words"
  indented | "  more"
  header   | "commit abcd"
  keyed    | "Fixes: abcd"
  signed   | "Signed-off-by: Ann"
  picked   | "(cherry picked from commit abcd)"
  quoted   | " (cherry picked from commit abcd)"
  comment  | "#12 is related"
  heading  | "Conflicts:"
  remark   | "Conflicts: none"
}

// What git may leave at the end of a message, in any number and order.
table Leftover | text: Str {
  blank        | ""
  bare_comment | "#"
  commented    | "# Conflicts:\n#\ta.c"
  old_sign_off | "# Signed-off-by: Bo"
  no_files     | "Conflicts:"
  listed       | "Conflicts:\n\ta.c"
  spaced       | "Conflicts:\n\n        a.c\n\n        b.c"
  annotated    | "Conflicts:\n\ta.c\n# by hand\n\tb.c"
}

fn with_leftovers(message: [Str], leftovers: [Leftover]) -> Commit {
  with_message(message + leftovers.flat_map(leftover => leftover.text.split('\n').list()))
}

// Returns the lines as the trailers that they'd be in a block.
fn as_trailers(lines: [Line]) -> List<Trailer> {
  lines.map(line => if line == :picked { Trailer.pick("abcd") } else { other(line.text) })
}

test "a block is read whole and in order, whatever git left after it" (
  body: List<Line>,
  start: List<Line>,
  leftovers: List<Leftover>,
) {
  // Git's own trailers make a block of any paragraph. Without them, each line needs a key.
  mixed = start.filter(line => line != :blank) + [each(Line.signed, Line.picked)]
  keyed = start.filter(line => line is :keyed | :remark) + [Line.keyed]
  block = each(mixed, mixed + [Line.prose], keyed) + List.filled(each(0, 2), Line.indented)
  lines = [Line.comment] + body + [Line.blank] + block
  commit = with_leftovers(lines.map(line => line.text), leftovers)
  expect commit.subject == Line.comment.text
  expect commit.trailers == as_trailers(body.filter(line => line == :picked) + block)
}

test "any message reads the same with or without what git left after it" (
  first: Line,
  rest: List<Line>,
  leftovers: List<Leftover>,
) {
  message = [if first == :blank { "Fix" } else { first.text }] + rest.map(line => line.text)
  expect with_leftovers(message, leftovers) == with_message(message)
}

test "what's written reads back the same" (lines: List<Line>) {
  commit = with_message(lines.map(line => line.text))
  expect parse(format([commit, commit])) == [commit, commit]
}

test "any block reads back the same, whatever a correction left of it" (lines: List<Line>) {
  trailers = as_trailers(lines.filter(line => line != :blank))
  commit = Commit { hash: full("a"), branch: "main", subject: "Fix", trailers }
  expect parse(format([commit, commit])) == [commit, commit]
}

test "only a block that wouldn't be recognized is marked as verbatim" (lines: List<Line>) {
  expect not with_message(lines.map(line => line.text)).format().contains("Trailers:")

  remark = Commit { hash: full("a"), branch: none, subject: "Fix", trailers: [other("[ bo ]")] }
  expect remark.format()
    == "commit {full("a")}\nTrailers: verbatim\n\n    Fix\n\n    [ bo ]\n".bytes
}

test "a damaged byte never crashes the reader" (position: u16, byte: u8) {
  var log = copy (entry("b", "stable", "Fix", ["a"]) + entry("a", "main", "Fix")).bytes
  log[Int(position) % log.size] = byte
  commits = parse(log) catch _ { return }
  expect parse(format(commits)).map(commit => commit.picks()) == commits.map(c => c.picks())
}

// Pieces of a line that the reader treats specially, and any byte.
type Piece = line(Line) | leftover(Leftover) | byte(u8) | space | new_line | new_paragraph

test "a message of any bytes reads back the same, with or without its cherry-pick lines" (
  pieces: List<Piece>,
) {
  space: u8 = each(' ', '\t', '\r')
  message = pieces.flat_map(piece => match piece {
    :line(line) => copy line.text.bytes
    :leftover(leftover) => copy leftover.text.bytes
    :byte(byte) => [byte]
    :space => [space]
    :new_line => ['\n']
    :new_paragraph => ['\n', '\n']
  })

  commit = parse(concat(["commit {full("a")}\n\n    ", message.replace("\n", "\n    ")]))[0]
  original = Commit { ..commit, trailers: commit.trailers.filter(trailer => trailer is :other(_)) }
  expect parse(format([commit, original])) == [commit, original]
}
