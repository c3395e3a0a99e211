import ./samples { entry, exported, full, noted, pick_line }

fn other(line: Str) -> Trailer { :other(copy line.bytes) }

fn with_message(lines: [Str]) -> Commit { parse(exported("a", "", lines))[0] }

table Line  | text: Str {
  blank     | ""
  prose     | "Some words"
  indented  | "  more"
  header    | "commit abcd"
  keyed     | "Fixes: abcd"
  signed    | "Signed-off-by: Ann"
  picked    | "(cherry picked from commit abcd)"
  quoted    | " (cherry picked from commit abcd)"
  comment   | "#12 is related"
  heading   | "Conflicts:"
  commented | "# Conflicts:"
  remark    | "Conflicts: none"
  upstream  | "commit 1111 upstream."
  bracketed | "[ Upstream commit 2222 ]"
  nested    | " commit 3333 upstream."
  reverting | "This reverts commit 4444 which is"
  recalling | "It said: This reverts commit 4444."
}

fn Line.begins_list(self) -> Bool { self is :heading | :commented }

// What git may leave at the end of a message, in any number and order.
table Leftover | text: Str {
  blank        | ""
  bare_comment | "#"
  commented    | "# Conflicts:\n#\ta.c"
  old_sign_off | "# Signed-off-by: Bo"
  no_files     | "Conflicts:"
  listed       | "Conflicts:\n\ta.c"
  spaced       | "Conflicts:\n\n        a.c\n\n        b.c"
  annotated    | "Conflicts:\n\ta.c\n# by hand\n\tb.c"
}

// Returns the lines as the trailers that they'd be in a block.
fn as_trailers(lines: [Line]) -> List<Trailer> {
  lines.map(line => if line == :picked { Trailer.pick("abcd") } else { other(line.text) })
}

test "reads what git log prints" {
  log = """
    commit {full("b")}\tstable (HEAD -> stable)
    Author: Ann <ann@example.com>
    Date:   Thu Jan 7 08:46:00 2027 +0000

        Fix a leak

        commit {full("c")} caused it.

        Signed-off-by: Ann
        (cherry picked from commit abcd)
        [ bo: adjusted the context ]

    Notes:
        (cherry picked from commit ffff)

    commit {full("a")} (tag: v1)
    Author: Bo <bo@example.com>
    """
  trailers: List<Trailer> = [
    other("Signed-off-by: Ann"),
    :pick("abcd"),
    other("[ bo: adjusted the context ]"),
  ]
  expect parse(log.replace("\n", each("\n", "\r\n"))) == [
    Commit { hash: full("b"), branch: "stable", subject: "Fix a leak", trailers },
    Commit {
      hash: full("a"),
      branch: none,
      subject: "(no subject)",
      has_subject: false,
      trailers: [],
    },
  ]
}

test "a damaged log is refused at its line" {
  expect parse("\nhello") fails LogError { line_number: 2, problem: :no_commit }
  expect parse("commit abcd") fails LogError { line_number: 1, problem: :bad_hash }
  expect parse(entry("a", "", "Fix") + "(cherry picked from commit abcd)") fails LogError {
    line_number: 4,
    problem: :stray_line,
  }
}

test "a damaged byte never crashes the reader" (position: u16, byte: u8) {
  var log = copy (entry("b", "stable", "Fix", ["a"]) + entry("a", "main", "Fix")).bytes
  log[Int(position) % log.size] = byte
  commits = parse(log) catch _ { return }
  expect parse(format(commits)).map(commit => commit.picks()) == commits.map(c => c.picks())
}

test "a note's lines go where the last cherry-pick line stood, or else at the end" {
  (ann, bo) = ("Signed-off-by: Ann", "Signed-off-by: Bo")
  note = noted([pick_line("a"), pick_line("b")])
  (a, b) = (Trailer.pick(full("a")), Trailer.pick(full("b")))
  piled = exported("c", "", ["Fix", "", pick_line("1"), ann, pick_line("2"), bo])
  expect parse(piled + note)[0].trailers == [other(ann), a, b, other(bo)]
  expect parse(exported("c", "", ["Fix", "", ann]) + note)[0].trailers == [other(ann), a, b]
  expect parse(exported("c", "", []) + note)[0].trailers == [a, b]
}

test "a note changes only the cherry-pick lines of any message" (lines: List<Line>) {
  log = exported("c", "v1", lines.map(line => line.text))
  bare = parse(log)[0]
  others = bare.trailers.filter(trailer => trailer is :other(_))
  expect parse(log + noted(["(original)"]))
    == [Commit { ..bare, trailers: others, note: :original, picks_before_note: bare.picks() }]

  commit = parse(log + noted([pick_line("a"), "(confirmed)"]))[0]
  expect commit.trailers.filter(trailer => trailer is :other(_)) == others
  expect commit.picks() == [full("a")] and commit.note == :confirmed
}

test "other notes are passed over, before or after the picks note" {
  log = entry("c", "v1", "Fix", ["b"])
  unrelated =
    noted(["(original)", "Anything"], each("Notes:", "Notes (review):", "Notes (a/picks):"))
  note = noted([pick_line("a")])
  expect parse(log + unrelated) == parse(log)
  expect parse(log + unrelated + note + unrelated) == parse(log + note)
}

table NoteLine | text: Str {
  blank        | ""
  picked       | "(cherry picked from commit abcd)"
  confirmed    | "(confirmed)"
  original     | "(original)"
  quoted       | " (original)"
  signed       | "Signed-off-by: Ann"
}

fn is_note(lines: [NoteLine]) -> Bool {
  words = lines.filter(line => line != :blank)
  picks = if words.last() == NoteLine.confirmed { words[..words.size - 1] } else { words[..] }
  words == [NoteLine.original] or (not picks.is_empty() and picks.all(line => line == :picked))
}

test "a note of any other form is refused, at its first line that doesn't fit" {
  lines = List.filled_by(each(0..=4), _ => each(NoteLine.all))

  // The heading is line 5.
  text = "\nNotes (picks):\n" + lines.map(line => "    {line.text}\n").join("")
  log = entry("b", "", "Fix") + text + each("", entry("a", "", "Fix"))
  if is_note(lines) {
    expect parse(log)[0].picks().size == lines.count(line => line == :picked)
    return
  }

  misfit =
    List.filled_by(lines.size, i => lines[i] != :blank and not is_note(lines[..i + 1])).find(true)
  expect parse(log) fails LogError { line_number, problem: :bad_note }
    and line_number == if misfit is some(at) { 6 + at } else { 5 }
}

test "a second picks note in one entry is refused" {
  note = noted([pick_line("a")])
  expect parse(entry("b", "", "Fix") + note + note) fails LogError {
    line_number: 8,
    problem: :bad_note,
  }
}
