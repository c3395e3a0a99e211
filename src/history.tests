import ./git_log
import ./samples { entry, full, history_of, line_naming, noted, pick_line, with_headers, written }

// Returns "b>a" for a commit b whose corrected trailer names a.
fn History.summary(self) -> Text {
  @corrected()
    .map(commit => ([commit.hash] + commit.picks()).map(hash => hash.trim_chars("0")).join(">"))
    .join(" ")
}

fn commit(digits: Str, picks: [Str] = []) -> Text { entry(digits, "", "Fix", picks) }

test "a chained trailer is pointed at the root" {
  expect history_of([commit("c", ["b"]), commit("b", ["a"]), commit("a")]).summary() == "c>a b>a a"
}

test "a rewritten hash is replaced at each step of a chain" {
  log = [commit("c", ["1"]), commit("b", ["2"]), commit("a")]
  expect history_of(log, [("1", "b"), ("2", "3"), ("3", "a")]).summary() == "c>a b>a a"
}

test "a commit is listed once, as its newest rewrite" {
  log = [commit("1", ["a"]), commit("b", ["e"]), commit("2"), commit("e"), commit("e")]
  expect history_of(log, [("1", "b"), ("2", "a")]).summary() == "b>e a e"
}

test "a cycle, and a chain that leaves the log, keep their trailers" {
  log = [
    commit("1", ["2"]),
    commit("2", ["1"]),
    commit("3", ["1"]),
    commit("c", ["b"]),
    commit("b", ["f"]),
  ]
  expect history_of(log).summary() == "1>2 2>1 3>1 c>b b>f"
}

test "an abbreviation is expanded and rewritten, unless it's ambiguous" {
  log = [written("b", "", "Fix", [line_naming("1234")]), commit("a")]
  expect history_of(log, [("12345", "a")]).summary() == "b>a a"
  expect history_of(log, [("12345", "a"), ("12346", "a2")]).summary() == "b>1234 a"
}

test "an abbreviation of two lost hashes stands for neither" {
  named = [("a", "f123"), ("b", "f1234"), ("c", "f1235"), ("d", "f123567")]
  history =
    history_of(named.map(((digits, lost)) => written(digits, "", "Fix", [line_naming(lost)])))
  expect history.summary() == "a>f123 b>f1234 c>f123567 d>f123567"
  expect history.is_ambiguous(4) and not history.is_ambiguous(5)
}

test "an entry gets a header for each ambiguous abbreviation, once and in order" {
  squash = written("c", "", "Fix", [
    line_naming("bbbb"),
    line_naming("9999"),
    line_naming("aaaa"),
    line_naming("bbbb"),
    line_naming("aaaa1"),
  ])
  history =
    history_of([squash] + ["aaaa1", "aaaa2", "bbbb1", "bbbb2"].map(digits => commit(digits)))
  expect history.corrected()[0].ambiguous_headers == ["bbbb", "aaaa"]
}

test "a header keeps its abbreviation and any shorter one ambiguous in every entry, but not a longer one" {
  marked = with_headers(commit("aaaaa1"), ["Ambiguous: aaaaa"])
  history = history_of([
    written("b", "", "Fix", [line_naming("aaaa")]),
    written("c", "", "Fix", [line_naming("aaaaa")]),
    written("d", "", "Fix", [line_naming("aaaaa1")]),
    marked,
  ])
  expect history.summary() == "b>aaaa c>aaaaa d>aaaaa1 aaaaa1"
  expect history.corrected().map(it => it.ambiguous_headers.join(" ")) == ["aaaa", "aaaaa", "", ""]
}

test "an abbreviation that I've answered loses its header" {
  var history = history_of([
    with_headers(written("b", "", "Fix", [line_naming("aaaa")]), ["Ambiguous: aaaa"]),
    commit("aaaa1"),
  ])
  history.answer(2, "aaaa1")
  expect git_log.format(history.corrected()[..1]) == commit("b", ["aaaa1"]).bytes
}

test "a header that gives no abbreviation is passed over like any other" {
  marked = with_headers(commit("a"), ["Ambiguous:{each("", " abc", " perhaps", " {full("a")}")}"])
  expect history_of([written("b", "", "Fix", [line_naming("a000")]), marked]).corrected()
    == history_of([commit("b", ["a"]), commit("a")]).corrected()
}

test "a note's hash lengthens an abbreviation, and one that it replaces doesn't" {
  short = written("c", "", "Fix", [line_naming("f123")])
  expect history_of([short, commit("b") + noted([pick_line("f1234")])]).summary()
    == "c>f1234 b>f1234"
  expect history_of([short, commit("b", ["f1234"]) + noted([pick_line("e")])]).summary()
    == "c>f123 b>e"
}

test "trailers that pile up along a chain become one, but a squash keeps its other change" {
  log = [commit("d", ["a", "b", "c"]), commit("c", ["a", "b"]), commit("b", ["a"]), commit("a")]
  expect history_of(log).summary() == "d>a c>a b>a a"
  squash = [commit("c", ["e", "a", "b"]), commit("b", ["e", "a"]), commit("a"), commit("e")]
  expect history_of(squash).summary() == "c>e>a b>e>a a e"
}

test "what a note took away is compared after rewrites and lengthening" {
  pairs: List<(Str, Str)> = [("1", "e"), ("2", "e")]
  later = commit("c", [each("1", "2", "e"), "b"])
  named = written("b", "", "Fix", [line_naming(each(full("1"), "1000"))])
  expect history_of([later, named + noted([pick_line("a")]), commit("a")], pairs).summary()
    == "c>a b>a a"

  // This note only gives the hash's rewrite, so it takes nothing away.
  kept = named + noted([pick_line("2"), pick_line("a")])
  expect history_of([later, kept, commit("a")], pairs).summary() == "c>e>a b>e>a a"
}

test "a line stays if a note took it away from another chain, even one that an answer joins" {
  corrected = commit("b", ["e"]) + noted([pick_line("a")])
  var history = history_of([commit("d", ["e", "c"]), commit("c"), corrected, commit("a")])
  history.answer(1, full("b"))
  expect history.summary() == "d>e>a c>a b>a a"
}

test "a line that a note took away stays until its commit is resolved, even on a cycle" {
  corrected = commit("b", ["e"]) + noted([pick_line("f")])
  var history = history_of([commit("c", ["e", "b"]), corrected, commit("a")])
  expect history.summary() == "c>e>b b>f a"
  history.answer(3, full("a"))
  expect history.summary() == "c>a b>a a"

  elsewhere = commit("d", ["9"]) + noted(["(original)"])
  history = history_of([commit("f", ["9", "e", "b"]), corrected, commit("a"), elsewhere])
  expect history.summary() == "f>9>e>b b>f a d"
  history.answer(0, full("a"))
  expect history.summary() == "f>9>a b>a a d"
}

test "other trailers keep their places" {
  (ann, bo) = ("Acked-by: Ann", "Signed-off-by: Bo")
  log = [written("c", "", "Fix", [ann, pick_line("b"), bo]), commit("b", ["a"]), commit("a")]
  expect git_log.format(history_of(log).corrected()[..1])
    == written("c", "", "Fix", [ann, pick_line("a"), bo]).bytes
}

test "an answer is carried to the commits that were picked from the answered one" {
  var history = history_of([commit("c", ["b"]), commit("b"), commit("d"), commit("a")])
  history.answer(1, each(full("a"), "a000"))
  expect history.summary() == "c>a b>a d a"
}

test "an answer is rewritten, and followed to its root" {
  var history = history_of([commit("c"), commit("b", ["a"]), commit("a")], [("1", "b")])
  history.answer(0, full("1"))
  expect history.summary() == "c>a b>a a"
}

test "a full hash from outside the log is taken as a root" {
  var history = history_of([commit("c", ["b"]), commit("b")])
  history.answer(1, full("f"))
  expect history.summary() == "c>f b>f"
}

test "an answer for a lost hash reaches every commit that names it" {
  var history =
    history_of([commit("d", ["f", "c"]), commit("c", ["f"]), commit("b", ["f"]), commit("a")])
  expect history.hash(4) == full("f")
  history.answer(4, full("a"))
  expect history.summary() == "d>a c>a b>a a"
}

test "a lost hash can be confirmed, but not by an answer for another commit" {
  var history = history_of([commit("c", ["b"]), commit("b", ["f"]), commit("a")])
  history.answer(2, full("f"))
  expect history.summary() == "c>b b>f a>f"
  history.answer(3, full("f"))
  expect history.summary() == "c>f b>f a>f"
}

test "an answer that leads to an unresolved commit still replaces the lost hash" {
  var history = history_of([commit("c", ["e"]), commit("b", ["f"])])
  history.answer(2, full("b"))
  expect history.summary() == "c>b b>f"
}

test "an unresolved commit passes over every lost hash that an answer replaced" {
  var history = history_of([commit("c", ["d"]), commit("b", ["e"]), commit("a", ["f"])])
  history.answer(3, full("e"))
  history.answer(4, full("f"))
  expect history.summary() == "c>f b>f a>f"
}

test "a commit that's called an original loses its trailers" {
  var history = history_of([commit("b", ["a"]), commit("a", ["e", "b"])])
  history.answer(1, full("a"))
  expect history.summary() == "b>a a"
}

test "a refused answer changes nothing" {
  var history = history_of([commit("c", ["b"]), commit("b"), commit("aaaa1"), commit("aaaa2")])
  before = history.summary()
  expect history.answer(1, "aaaa") fails :ambiguous
  expect history.answer(1, "9999") fails :unknown
  expect history.answer(1, full("c")) fails :makes_cycle
  expect history.summary() == before
}
