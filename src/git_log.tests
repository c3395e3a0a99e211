import ./samples { as_written, entry, exported, full, noted, pick_line, written }

fn other(line: Str) -> Trailer { :other(copy line.bytes) }

fn with_message(lines: [Str]) -> Commit { parse(exported("a", "", lines))[0] }

test "reads what git log prints" {
  log = """
    commit {full("b")}\tstable (HEAD -> stable)
    Author: Ann <ann@example.com>
    Date:   Thu Jan 7 08:46:00 2027 +0000

        Fix a leak

        commit {full("c")} caused it.

        Signed-off-by: Ann
        (cherry picked from commit abcd)
        [ bo: adjusted the context ]

    Notes:
        (cherry picked from commit ffff)

    commit {full("a")} (tag: v1)
    Author: Bo <bo@example.com>
    """
  trailers: List<Trailer> = [
    other("Signed-off-by: Ann"),
    :pick("abcd"),
    other("[ bo: adjusted the context ]"),
  ]
  expect parse(log.replace("\n", each("\n", "\r\n"))) == [
    Commit { hash: full("b"), branch: "stable", subject: "Fix a leak", trailers },
    Commit {
      hash: full("a"),
      branch: none,
      subject: "(no subject)",
      has_subject: false,
      trailers: [],
    },
  ]
}

test "only a last paragraph of trailers is a trailer block" {
  expect with_message(["net: fix a leak"]).trailers.is_empty()
  expect with_message(["Fix", "", "Note: this is", "only prose"]).trailers.is_empty()
  expect with_message(["Fix", "", "Fixes: one", "  and two"]).trailers
    == [other("Fixes: one"), other("  and two")]
}

test "a cherry-pick line counts in any paragraph, unless it's quoted" {
  pick = "(cherry picked from commit abcd)"
  expect with_message(["Fix", "", pick, "", "Conflicts:", "x.c"]).trailers == [:pick("abcd")]
  expect with_message([pick]).picks() == ["abcd"]
  expect with_message(["Fix", "", "  {pick}"]).picks().is_empty()
}

test "a list of conflicts is ordinary text if prose follows it" {
  signed = "Signed-off-by: Ann"
  list = each("Conflicts:", "# Conflicts:")
  expect with_message(["Fix", "", signed, "", list, "\ta.c", "", "Both kept."]).trailers.is_empty()
  expect with_message(["Fix", "", signed, list, "\ta.c", "Both kept."]).trailers
    == [other(signed), other(list), other("\ta.c"), other("Both kept.")]
}

test "a list of conflicts is left out if a trailer block follows it, even one with prose" {
  (ann, bo, list) = ("Signed-off-by: Ann", "Signed-off-by: Bo", "# Conflicts:")
  expect with_message(["Fix", "", "Conflicts:", "\ta.c", ann, "  and Bo"]).trailers
    == [other(ann), other("  and Bo")]
  expect with_message(["Fix", "", ann, "", list, bo, list, "Both kept."]).trailers
    == [other(ann), other(bo), other(list), other("Both kept.")]
}

test "a block reads back after a cherry-pick line is added under its list of conflicts" {
  var commit = with_message(["Fix", "", "Signed-off-by: Ann", "# Conflicts:", "Both kept."])
  commit.trailers.push(:pick("abcd"))
  expect commit.trailers.size == 4 and parse(format([commit])) == [commit]
}

test "a block reads back after an upstream line adds a cherry-pick line under its list of conflicts" {
  commit =
    with_message(["Fix", "commit abcd upstream.", "", "Signed-off-by: Ann", "# Conflicts:", " a.c"])
  expect commit.trailers.size == 4 and parse(format([commit])) == [commit]
}

test "a verbatim entry keeps its list of conflicts" {
  log = "commit {full("a")}\nTrailers: verbatim\n\n    Fix\n\n    # Conflicts:\n    Fixes: one\n"
  expect parse(log)[0].trailers == [other("# Conflicts:"), other("Fixes: one")]
}

test "a list of conflicts is only the subject if it's the first line" {
  list = each("Conflicts:", "# Conflicts:")
  expect with_message([list]).subject == list
  expect with_message(["(cherry picked from commit abcd)", "", list]).subject == "(no subject)"
}

test "a damaged log is refused at its line" {
  expect parse("\nhello") fails LogError { line_number: 2, problem: :no_commit }
  expect parse("commit abcd") fails LogError { line_number: 1, problem: :bad_hash }
  expect parse(entry("a", "", "Fix") + "(cherry picked from commit abcd)") fails LogError {
    line_number: 4,
    problem: :stray_line,
  }
}

test "a trailer that isn't UTF-8 is written back unchanged" {
  log = concat([entry("a", "main", "Fix"), "\n    Acked-by: J", [0xF6], "rg\n"])
  expect format(parse(log)) == log
}

table Line  | text: Str {
  blank     | ""
  prose     | "Some words"
  indented  | "  more"
  header    | "commit abcd"
  keyed     | "Fixes: abcd"
  signed    | "Signed-off-by: Ann"
  picked    | "(cherry picked from commit abcd)"
  quoted    | " (cherry picked from commit abcd)"
  comment   | "#12 is related"
  heading   | "Conflicts:"
  commented | "# Conflicts:"
  remark    | "Conflicts: none"
  upstream  | "commit 1111 upstream."
  bracketed | "[ Upstream commit 2222 ]"
  nested    | " commit 3333 upstream."
  reverting | "This reverts commit 4444 which is"
  recalling | "It said: This reverts commit 4444."
}

fn Line.begins_list(self) -> Bool { self is :heading | :commented }

// What git may leave at the end of a message, in any number and order.
table Leftover | text: Str {
  blank        | ""
  bare_comment | "#"
  commented    | "# Conflicts:\n#\ta.c"
  old_sign_off | "# Signed-off-by: Bo"
  no_files     | "Conflicts:"
  listed       | "Conflicts:\n\ta.c"
  spaced       | "Conflicts:\n\n        a.c\n\n        b.c"
  annotated    | "Conflicts:\n\ta.c\n# by hand\n\tb.c"
}

fn lines_of(leftovers: [Leftover]) -> List<Str> {
  leftovers.flat_map(leftover => leftover.text.split('\n').list())
}

fn with_leftovers(message: [Str], leftovers: [Leftover]) -> Commit {
  with_message(message + lines_of(leftovers))
}

// Returns the lines as the trailers that they'd be in a block.
fn as_trailers(lines: [Line]) -> List<Trailer> {
  lines.map(line => if line == :picked { Trailer.pick("abcd") } else { other(line.text) })
}

// Returns the cherry-pick line that the message's upstream lines stand for, if any does.
fn upstream_pick(message: [Line]) -> List<Trailer> {
  if message.has(Line.picked) { return [] }
  at = message[1..].find_where(line => line is :upstream | :bracketed) else return []
  if message[..at + 1].has(Line.reverting) { return [] }
  [:pick(if message[at + 1] == :upstream { "1111" } else { "2222" })]
}

test "a block is read whole and in order, whatever git left after it" (
  body: List<Line>,
  start: List<Line>,
  leftovers: List<Leftover>,
) {
  // Git's own trailers make a block of any paragraph. Without them, each line needs a key.
  mixed = start.filter(line => line != :blank and not line.begins_list())
    + [each(Line.signed, Line.picked)]
  keyed = start.filter(line => line is :keyed | :remark) + [Line.keyed]
  block = each(mixed, mixed + [Line.prose], keyed) + List.filled(each(0, 2), Line.indented)

  // Prose keeps a list of conflicts in the body from joining the trailers above it to the block.
  gap = if body.any(line => line.begins_list()) { [Line.prose] } else { List<Line>() }
  lines = [Line.comment] + body + gap + [Line.blank] + block
  commit = with_leftovers(lines.map(line => line.text), leftovers)
  expect commit.subject == Line.comment.text
  expect commit.trailers
    == as_trailers(body.filter(line => line == :picked) + block) + upstream_pick(lines)
}

test "any message reads the same with or without what git left after it" (
  first: Line,
  rest: List<Line>,
  leftovers: List<Leftover>,
) {
  message = [if first == :blank { "Fix" } else { first.text }] + rest.map(line => line.text)
  expect with_leftovers(message, leftovers) == with_message(message)
}

// The lines that are added to a message when its commit is picked or signed.
table Addition | lines: Str {
  picked       | "(cherry picked from commit abcd)"
  signed       | "Signed-off-by: Bo"
  both         | "(cherry picked from commit abcd)\nSigned-off-by: Bo"
  remarked     | "[ bo: adjusted ]\n# 4.19 and later\nSigned-off-by: Bo"
  keyed        | "Change-Id: I12ab\n  and more"
}

// One step along a chain. If it had a conflict, the list comes among other leftovers.
data Backport { before: List<Leftover>, has_conflict: Bool, after: List<Leftover>, added: Addition }

test "a backport's block is the same whichever commits before it ended in a list of conflicts" (
  backports: List<Backport>,
) {
  list = each(Leftover.commented, Leftover.no_files, Leftover.listed, Leftover.spaced)
  var clean: List<Str> = ["Fix", "", "Some words", "", "Reviewed-by: Cy", "Signed-off-by: Ann"]
  var conflicted = copy clean
  for backport in backports {
    if backport.has_conflict {
      conflicted.extend(lines_of(backport.before + [list] + backport.after))
    }

    added = backport.added.lines.split('\n').list()
    clean.extend(added)
    conflicted.extend(added)
  }

  expect with_message(clean).trailers.size == clean.size - 4
  expect with_message(conflicted) == with_message(clean)
}

// A slow model of the rules in NOTES.md. Returns true if the line is left out when it ends a
// message.
fn is_leftover(message: [Line], at: Int) -> Bool {
  if at == 0 { return false }
  if message[at] is :blank | :comment | :heading | :commented { return true }
  above = message[1..at].last_where(
    line => line is not (:blank | :comment | :commented | :indented | :quoted | :nested)
  )
  message[at] is :indented | :quoted | :nested and above == Line.heading
}

fn is_block(lines: [Line]) -> Bool {
  if lines.has(Line.blank) { return false }
  if lines.has(Line.signed) or lines.has(Line.picked) { return true }
  lines[0] is :keyed | :heading | :remark
    and lines.all(line => line is :keyed | :heading | :remark | :indented | :quoted | :nested)
}

fn model_trailers(message: [Line]) -> List<Line> {
  if is_leftover(message, message.size - 1) { return model_trailers(message[..message.size - 1]) }
  for end in reverse 1..message.size {
    if is_leftover(message, end) { continue }
    var start = end
    while is_leftover(message, start - 1) { start -= 1 }
    is_list = message[start..end].any(line => line is :heading | :commented)
    if is_list and is_block(message[end..]) {
      return model_trailers(message[..start]) + message[end..]
    }
  }

  gap = message.find_last_where(line => line == :blank)
  if gap is some(at) and is_block(message[at + 1..]) {
    return message[..at].filter(line => line == :picked) + message[at + 1..]
  }

  message.filter(line => line == :picked)
}

test "any message has the trailers that a slow model finds" (first: Line, rest: List<Line>) {
  message = [if first == :blank { Line.prose } else { first }] + rest
  expect with_message(message.map(line => line.text)).trailers
    == as_trailers(model_trailers(message)) + upstream_pick(message)
}

test "an upstream line names what a cherry-pick line in its place would" (
  above: List<Line>,
  below: List<Line>,
) {
  start = ["Fix"]
    + above
      .filter(line => line is not (:picked | :upstream | :bracketed | :reverting))
      .map(line => line.text)
  end = below.filter(line => line != :picked).map(line => line.text)
  line = each("commit ABCD upstream.", "commit abcd upstream", "[ Upstream commit abcd ]\r")
  expect with_message(start + [line] + end).picks()
    == with_message(start + [Line.picked.text] + end).picks()
}

test "only a cherry-pick line names an original below the line that says what's reverted" (
  above: List<Line>,
  below: List<Line>,
) {
  reverts = each("This reverts commit", "This reverts commit abcd.", "This reverts commits 1 and 2")
  start = above.map(line => line.text) + [reverts]
  picked = below.filter(line => line == :picked)
  expect with_message(start + below.map(line => line.text)).picks()
    == with_message(start + picked.map(line => line.text)).picks()
}

test "an upstream line in a block stays, and only counts if this tool can't have written the entry" {
  (line, signed) = (Line.upstream.text, Line.signed.text)
  block: List<Trailer> = [other(line), other(signed)]
  expect with_message(["Fix", "", line, signed]).trailers == block + [Trailer.pick("1111")]
  expect parse(written("a", "", "Fix", [line, signed]))[0].trailers == block

  // These have no author either, but they have more than a subject and a block.
  expect parse(written("a", "", "Fix", [line]))[0].picks() == ["1111"]
  expect parse(written("a", "", "Fix", [line, "", signed]))[0].picks() == ["1111"]
}

test "what's written reads back the same" (lines: List<Line>) {
  commit = as_written(with_message(lines.map(line => line.text)))
  expect parse(format([commit, commit])) == [commit, commit]
}

test "any block reads back the same, whatever a correction left of it" (lines: List<Line>) {
  trailers = as_trailers(lines.filter(line => line != :blank))
  commit = Commit { hash: full("a"), branch: "main", subject: "Fix", trailers }
  expect parse(format([commit, commit])) == [commit, commit]
}

test "only a block that wouldn't be recognized is marked as verbatim" (lines: List<Line>) {
  commit = as_written(with_message(lines.map(line => line.text)))
  log = format([commit])
  expect log.contains("Trailers:") == (parse(log.replace("Trailers: verbatim\n", "")) != [commit])

  // A list that's kept gains a trailer from under a later list, or from an upstream line.
  lists = lines.count(line => line.begins_list())
  has_gained_pick = not lines.has(Line.picked) and not commit.picks().is_empty()
  expect not log.contains("Trailers:") or lists > 1 or (lists == 1 and has_gained_pick)

  remark = Commit { hash: full("a"), branch: none, subject: "Fix", trailers: [other("[ bo ]")] }
  expect format([remark])
    == "commit {full("a")}\nTrailers: verbatim\n\n    Fix\n\n    [ bo ]\n".bytes
}

test "the headers for ambiguous abbreviations come last, and read back" {
  trailers: List<Trailer> = [:pick("bbbb"), other("# by hand")]
  commit = Commit {
    hash: full("a"),
    branch: none,
    subject: "Fix",
    trailers,
    ambiguous_headers: ["bbbb", "aaaa"],
  }

  expect format([commit])
    .starts_with("commit {full("a")}\nTrailers: verbatim\nAmbiguous: bbbb\nAmbiguous: aaaa\n\n")
  expect parse(format([commit])) == [commit]
}

test "a damaged byte never crashes the reader" (position: u16, byte: u8) {
  var log = copy (entry("b", "stable", "Fix", ["a"]) + entry("a", "main", "Fix")).bytes
  log[Int(position) % log.size] = byte
  commits = parse(log) catch _ { return }
  expect parse(format(commits)).map(commit => commit.picks()) == commits.map(c => c.picks())
}

// Pieces of a line that the reader treats specially, and any byte.
type Piece = line(Line) | leftover(Leftover) | byte(u8) | space | new_line | new_paragraph

test "a message of any bytes reads back the same, with or without its cherry-pick lines" (
  pieces: List<Piece>,
) {
  space: u8 = each(' ', '\t', '\r')
  message = pieces.flat_map(piece => match piece {
    :line(line) => copy line.text.bytes
    :leftover(leftover) => copy leftover.text.bytes
    :byte(byte) => [byte]
    :space => [space]
    :new_line => ['\n']
    :new_paragraph => ['\n', '\n']
  })

  author = each("", "Author: Ann\n")
  log = concat(["commit {full("a")}\n{author}\n    ", message.replace("\n", "\n    ")])
  commit = as_written(parse(log)[0])
  original = Commit { ..commit, trailers: commit.trailers.filter(trailer => trailer is :other(_)) }
  expect parse(format([commit, original])) == [commit, original]
}

test "a note's lines go where the last cherry-pick line stood, or else at the end" {
  (ann, bo) = ("Signed-off-by: Ann", "Signed-off-by: Bo")
  note = noted([pick_line("a"), pick_line("b")])
  (a, b) = (Trailer.pick(full("a")), Trailer.pick(full("b")))
  piled = exported("c", "", ["Fix", "", pick_line("1"), ann, pick_line("2"), bo])
  expect parse(piled + note)[0].trailers == [other(ann), a, b, other(bo)]
  expect parse(exported("c", "", ["Fix", "", ann]) + note)[0].trailers == [other(ann), a, b]
  expect parse(exported("c", "", []) + note)[0].trailers == [a, b]
}

test "a note changes only the cherry-pick lines of any message" (lines: List<Line>) {
  log = exported("c", "v1", lines.map(line => line.text))
  bare = parse(log)[0]
  others = bare.trailers.filter(trailer => trailer is :other(_))
  expect parse(log + noted(["(original)"]))
    == [Commit { ..bare, trailers: others, note: :original, picks_before_note: bare.picks() }]

  commit = parse(log + noted([pick_line("a"), "(confirmed)"]))[0]
  expect commit.trailers.filter(trailer => trailer is :other(_)) == others
  expect commit.picks() == [full("a")] and commit.note == :confirmed
}

test "other notes are passed over, before or after the picks note" {
  log = entry("c", "v1", "Fix", ["b"])
  unrelated =
    noted(["(original)", "Anything"], each("Notes:", "Notes (review):", "Notes (a/picks):"))
  note = noted([pick_line("a")])
  expect parse(log + unrelated) == parse(log)
  expect parse(log + unrelated + note + unrelated) == parse(log + note)
}

table NoteLine | text: Str {
  blank        | ""
  picked       | "(cherry picked from commit abcd)"
  confirmed    | "(confirmed)"
  original     | "(original)"
  quoted       | " (original)"
  signed       | "Signed-off-by: Ann"
}

fn is_note(lines: [NoteLine]) -> Bool {
  words = lines.filter(line => line != :blank)
  picks = if words.last() == NoteLine.confirmed { words[..words.size - 1] } else { words[..] }
  words == [NoteLine.original] or (not picks.is_empty() and picks.all(line => line == :picked))
}

test "a note of any other form is refused, at its first line that doesn't fit" {
  lines = List.filled_by(each(0..=4), _ => each(NoteLine.all))

  // The heading is line 5.
  text = "\nNotes (picks):\n" + lines.map(line => "    {line.text}\n").join("")
  log = entry("b", "", "Fix") + text + each("", entry("a", "", "Fix"))
  if is_note(lines) {
    expect parse(log)[0].picks().size == lines.count(line => line == :picked)
    return
  }

  misfit =
    List.filled_by(lines.size, i => lines[i] != :blank and not is_note(lines[..i + 1])).find(true)
  expect parse(log) fails LogError { line_number, problem: :bad_note }
    and line_number == if misfit is some(at) { 6 + at } else { 5 }
}

test "a second picks note in one entry is refused" {
  note = noted([pick_line("a")])
  expect parse(entry("b", "", "Fix") + note + note) fails LogError {
    line_number: 8,
    problem: :bad_note,
  }
}
