import ./samples { entry }
import ./session { Session, session_of }

fn Session.offered(self) -> List<Text> {
  question = @current() else panic("there's a question")
  @candidates(question).map(candidate => Text(@history.hash(candidate.commit).trim_chars("0")))
}

test "the roots are offered by how closely their subjects match" {
  session = session_of([
    entry("1", "v1", "Fix a leak in the parser"),
    entry("2", "v1", "Fix a leak in the parser", ["c"]),
    entry("3", "v2", "[v2] Fix a leak in the parser"),
    entry("a", "main", "Update docs"),
    entry("b", "main", "parser: fix leaks"),
    entry("c", "main", "Fix a leak in the parser (#12)"),
  ])
  expect session.offered() == ["c", "1", "b"]
}

test "a lost hash is matched by the subject of a commit that names it" {
  log = [entry("1", "v1", "Fix", ["f"]), entry("a", "main", "Docs"), entry("b", "main", "Fix")]
  expect session_of(log).offered() == ["b"]
}

test "the root that a chain already has comes first, whatever its subject" {
  log = [entry("1", "v1", "Fix", ["9"]), entry("a", "main", "Docs"), entry("b", "main", "Fix")]
  expect session_of(log, [("9", "a")]).offered() == ["a", "b"]
}

test "a tag doesn't put another subject with the same words before the same subject" {
  log = [
    entry("a", "main", "Bump zlib from 1.2.1 to 1.2.2 (#30)"),
    entry("b", "main", "Bump zlib from 1.1.2 to 1.2.1 (#20)"),
    entry("1", "v1", "[1.x] Bump zlib from 1.1.2 to 1.2.1"),
  ]
  expect session_of(log).offered() == ["b", "a"]
}

test "an original that another commit's subject leads to comes between perfect and lesser matches" {
  session = session_of([
    entry("a", "main", "parser: plug a hole"),
    entry("b", "main", "Fix a leak in the lexer"),
    entry("c", "main", "A leak: fix"),
    entry("2", "v2", "[2.x] Fix a leak", ["a"]),
    entry("3", "v3", "Fix a leak (#3)", ["a"]),
    entry("4", "v3", "Fix a leak", ["c"]),
    entry("5", "v3", "Fix a leak"),
    entry("1", "v1", "Fix a leak"),
  ])
  expect session.offered() == ["c", "5", "a", "b"]
}

test "a chain's root still comes before the originals of other commits, and seven are offered" {
  var log: List<Text> = [entry("b", "v1", "Fix", ["f"])]
  for i in 1..=8 {
    log.append([entry("a{i}", "main", "Docs"), entry("c{i}", "v2", "Fix", ["a{i}"])])
  }

  session = session_of(log + [entry("e", "main", "Docs")], [("f", "e")])
  expect session.offered() == ["e", "a1", "a2", "a3", "a4", "a5", "a6"]
}

// Subjects made of so few pieces often have the same words, or none.
table Piece | text: Str {
  one       | "1"
  two       | "2"
  dot       | "."
  less      | "<"
}

table Tags | before: Str  | after: Str {
  plain    | ""           | ""
  version  | "[1.x] "     | ""
  label    | "BACKPORT: " | ""
  number   | ""           | " (#12)"
}

data Title { first: Piece, rest: [Piece?; 2] }

fn Title.text(self) -> Text {
  ([@first] + @rest.filter_map(piece => piece)).map(piece => piece.text).join(" ")
}

test "an original with the same subject but for its tags is the first choice" (
  originals: [(Title, Tags); 9],
  tags: Tags,
) {
  (wanted, _) = originals[each(0..9)]
  var log: List<Text> = [entry("b", "v1", "{tags.before}{wanted.text()}{tags.after}")]
  for i, (title, own) in originals {
    log.push(entry("{i + 1}", "main", "{own.before}{title.text()}{own.after}"))
  }

  first = session_of(log).offered().first()?.to_int()
  expect first is some(number) and originals[number - 1].0.text() == wanted.text()
}
