import ../samples { as_written, entry, full }

test "a block reads back after a cherry-pick line is added under its list of conflicts" {
  var commit = with_message(["Fix", "", "Signed-off-by: Ann", "# Conflicts:", "Both kept."])
  commit.trailers.push(:pick("abcd"))
  expect commit.trailers.size == 4 and parse(format([commit])) == [commit]
}

test "a block reads back after an upstream line adds a cherry-pick line under its list of conflicts" {
  commit =
    with_message(["Fix", "commit abcd upstream.", "", "Signed-off-by: Ann", "# Conflicts:", " a.c"])
  expect commit.trailers.size == 4 and parse(format([commit])) == [commit]
}

test "a trailer that isn't UTF-8 is written back unchanged" {
  log = concat([entry("a", "main", "Fix"), "\n    Acked-by: J", [0xF6], "rg\n"])
  expect format(parse(log)) == log
}

test "what's written reads back the same" (lines: List<Line>) {
  commit = as_written(with_message(lines.map(line => line.text)))
  expect parse(format([commit, commit])) == [commit, commit]
}

test "any block reads back the same, whatever a correction left of it" (lines: List<Line>) {
  trailers = as_trailers(lines.filter(line => line != :blank))
  commit = Commit { hash: full("a"), branch: "main", subject: "Fix", trailers }
  expect parse(format([commit, commit])) == [commit, commit]
}

test "only a block that wouldn't be recognized is marked as verbatim" (lines: List<Line>) {
  commit = as_written(with_message(lines.map(line => line.text)))
  log = format([commit])
  expect log.contains("Trailers:") == (parse(log.replace("Trailers: verbatim\n", "")) != [commit])

  // A list that's kept gains a trailer from under a later list, or from an upstream line.
  lists = lines.count(line => line.begins_list())
  has_gained_pick = not lines.has(Line.picked) and not commit.picks().is_empty()
  expect not log.contains("Trailers:") or lists > 1 or (lists == 1 and has_gained_pick)

  remark = Commit { hash: full("a"), branch: none, subject: "Fix", trailers: [other("[ bo ]")] }
  expect format([remark])
    == "commit {full("a")}\nTrailers: verbatim\n\n    Fix\n\n    [ bo ]\n".bytes
}

test "the headers for ambiguous abbreviations come last, and read back" {
  trailers: List<Trailer> = [:pick("bbbb"), other("# by hand")]
  commit = Commit {
    hash: full("a"),
    branch: none,
    subject: "Fix",
    trailers,
    ambiguous_headers: ["bbbb", "aaaa"],
  }

  expect format([commit])
    .starts_with("commit {full("a")}\nTrailers: verbatim\nAmbiguous: bbbb\nAmbiguous: aaaa\n\n")
  expect parse(format([commit])) == [commit]
}

// Pieces of a line that the reader treats specially, and any byte.
type Piece = line(Line) | leftover(Leftover) | byte(u8) | space | new_line | new_paragraph

test "a message of any bytes reads back the same, with or without its cherry-pick lines" (
  pieces: List<Piece>,
) {
  space: u8 = each(' ', '\t', '\r')
  message = pieces.flat_map(piece => match piece {
    :line(line) => copy line.text.bytes
    :leftover(leftover) => copy leftover.text.bytes
    :byte(byte) => [byte]
    :space => [space]
    :new_line => ['\n']
    :new_paragraph => ['\n', '\n']
  })

  author = each("", "Author: Ann\n")
  log = concat(["commit {full("a")}\n{author}\n    ", message.replace("\n", "\n    ")])
  commit = as_written(parse(log)[0])
  original = Commit { ..commit, trailers: commit.trailers.filter(trailer => trailer is :other(_)) }
  expect parse(format([commit, original])) == [commit, original]
}
