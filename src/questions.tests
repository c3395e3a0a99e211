import ./samples { entry, full, history_of, line_naming, noted, pick_line, written }

// Returns each question as the start of its commit's hash and the name of its fault.
fn asked(entries: [Text], pairs: [(Str, Str)] = [], upstream: Text? = "main") -> Text {
  history = history_of(entries, pairs, upstream)
  find(history, find_backports(history))
    .map(question => {
      fault = match question.fault {
        :cycle(_) => "cycle"
        :missing => "missing"
        :lost(_) => "lost"
        :rewritten(_) => "rewritten"
        :chained => "chained"
      }

      "{history.hash(question.commit).trim_chars("0")} {fault}"
    })
    .join(", ")
}

fn stable(digits: Str, picks: [Str] = []) -> Text { entry(digits, "v1", "Fix", picks) }
fn original(digits: Str) -> Text { entry(digits, "refs/heads/main", "Fix") }

test "a sound log has no questions" { expect asked([stable("b", ["a"]), original("a")]) == "" }

test "a fault is asked about once, however many chains pass through it" {
  expect asked([stable("d", ["c"]), stable("c", ["b"]), stable("b"), original("a")]) == "b missing"
  expect asked([stable("d", ["c"]), stable("c", ["f"]), stable("b", ["f"]), original("a")])
    == "f lost"
  expect asked([stable("d", ["c"]), stable("c", ["b"]), stable("b", ["a"]), original("a")])
    == "c chained"
  expect asked([stable("c", ["b"]), stable("b", ["1"]), original("a")], [("1", "a")])
    == "b rewritten"
}

test "a lost hash is one question, though it's abbreviated in two ways" {
  log = [
    written("c", "v1", "Fix", [line_naming("f123456")]),
    written("b", "v1", "Fix", [line_naming("f123456789ab")]),
    original("a"),
  ]
  expect asked(log) == "f123456789ab lost"
}

type Lost = d | e | f
type Digits = Int where 4 <= it <= 40

test "each lost commit is asked about once, by the most digits that any trailer gives" (
  mentions: [(Lost, Digits); 6],
) {
  var log = List<Text>(), longest = Map<Lost, Int>()
  for i, (lost, digits) in mentions {
    log.push(written("{i + 1}", "v1", "Fix", [line_naming(lost.name.repeat(digits))]))
    longest[lost] = max(longest.get(lost) else 0, digits)
  }

  expected = longest.map((lost, digits) => "{lost.name.repeat(digits)} lost")
  expect asked(log).split_text(", ").map(question => Text(question)).sorted() == expected.sorted()
}

test "each commit on a cycle may be the wrong one, but not one that leads into it" {
  expect asked([stable("1", ["2"]), stable("2", ["1"]), stable("3", ["1"])]) == "1 cycle, 2 cycle"
  expect asked([stable("1", ["2"])], [("2", "1")]) == "1 cycle"
}

test "the questions that need an answer come first" {
  log = [stable("e"), stable("d", ["f"]), stable("c", ["b"]), stable("b", ["a"]), original("a")]
  expect asked(log) == "f lost, e missing, c chained"
}

test "a commit that a stable branch shares with upstream is an original" {
  expect asked([stable("a"), original("a")]) == ""
  expect asked([original("a"), stable("a")]) == ""
  expect asked([original("1"), stable("a")], [("1", "a")]) == ""
}

test "with no upstream branch, a repeated subject marks a backport" {
  log = [
    entry("c", "", "Fix"),
    entry("b", "", "Other"),
    entry("a", "", "Fix"),
    entry("9", "", "[1.2] Fix"),
  ]
  expect asked(log, upstream: none) == "9 missing, c missing"
  expect asked([entry("b", "", "Fix"), entry("a", "", "Fix (#12)")], upstream: none) == "b missing"
}

test "a branch appears where it's first listed, even with a commit that was listed before" {
  log = [
    entry("9", "main", "Start"),
    entry("9", "v2", "Start"),
    entry("b", "v1", "Fix"),
    entry("a", "v2", "Fix"),
    entry("c", "v1", "Fix"),
  ]
  expect asked(log, upstream: none) == "c missing, b missing"
}

table Branch | label: Str {
  unnamed    | ""
  main       | "main"
  v1         | "v1"
  v2         | "v2"
}

type Id = a | b | c | d | e
data Change { is_docs: Bool, is_tagged: Bool, has_trailer: Bool }
data Listing { id: Id, branch: Branch }

fn Change.listed(self, digits: Str, branch: Branch) -> Text {
  subject = (if @is_tagged { "[1.2] " } else { "" }) + if @is_docs { "Docs" } else { "Fix" }
  picks: List<Str> = if @has_trailer { ["f"] } else { [] }
  entry(digits, branch.label, subject, picks)
}

// The branches are interleaved, and a commit may be listed under several.
test "with no upstream branch, all but the original of each subject are asked about" (
  changes: [Change; 5],
  log: List<Listing>,
) {
  // Each commit with no trailer, as it's first listed.
  var plain = List<Listing>()
  for listing in log {
    is_first = not plain.any(earlier => earlier.id == listing.id)
    if is_first and not changes[Int(listing.id)].has_trailer { plain.push(listing) }
  }

  // The rule's three steps each narrow the choice.
  var originals = List<Id>()
  for is_docs in [false, true] {
    sharing = plain.filter(listing => changes[Int(listing.id)].is_docs == is_docs)
    untagged = sharing.filter(listing => not changes[Int(listing.id)].is_tagged)
    pool = if untagged.is_empty() { sharing } else { untagged }
    earliest = log.first_where(listing => pool.any(it => it.branch == listing.branch)) else continue
    last = pool.last_where(listing => listing.branch == earliest.branch) else panic("it's in pool")
    originals.push(last.id)
  }

  entries = log.map(listing => changes[Int(listing.id)].listed(listing.id.name, listing.branch))
  questions = asked(entries, upstream: none)
  for id in Id.all {
    is_backport = plain.any(listing => listing.id == id) and not originals.has(id)
    expect questions.contains("{id.name} missing") == is_backport
  }
}

test "if main is exported first, its commit is never taken for a backport" (
  others: [(Change, Branch); 4],
) {
  var log: List<Text> = [entry("a", "main", "Fix")]
  for i, (change, branch) in others {
    if branch != :main { log.push(change.listed("{i + 1}", branch)) }
  }

  expect not asked(log, upstream: none).contains("a missing")
}

fn confirming(named: Str) -> Text { noted([line_naming(named), "(confirmed)"]) }

test "a lost hash that any note confirms isn't asked about, even after a rewrite" {
  log = [stable("d", ["c"]), stable("c", ["f"]), stable("e", ["9"])]
  expect asked(log + [stable("b") + confirming(full("f"))]) == "9 lost"
  expect asked(log + [stable("b") + confirming("f000")]) == "9 lost"
  expect asked(log + [stable("b") + confirming(full("1"))], [("1", "f")]) == "9 lost"
  expect asked(log + [stable("b") + noted([pick_line("f")])]) == "f lost, 9 lost"
}

test "a note confirms only its last hash, and not one that's in the log or ambiguous" {
  squash = stable("b") + noted([pick_line("f"), pick_line("9"), "(confirmed)"])
  expect asked([stable("c", ["f"]), squash]) == "f lost"
  expect asked([stable("c") + confirming(full("b")), stable("b")]) == "b missing"
  expect asked([stable("c") + confirming("aaaa"), original("aaaa1"), original("aaaa2")])
    == "aaaa lost"
}

test "a commit whose note calls it an original isn't asked about, or part of the guess" {
  called = stable("b", ["f"]) + noted(["(original)"])
  expect asked([stable("c", ["b"]), called]) == ""
  expect asked([stable("d", ["c"]), stable("c", ["b"]), called]) == "d chained"
  expect asked([stable("d"), stable("c"), called], upstream: none) == "d missing"
}
