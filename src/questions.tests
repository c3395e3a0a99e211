import ./git_log
import ./rewrites
import ./samples { entry, map_of }

// Returns each question as the start of its commit's hash and the name of its fault.
fn asked(entries: [Text], pairs: [(Str, Str)] = [], upstream: Text? = "main") -> Text {
  history = History.new(git_log.parse(entries.join("\n")), rewrites.parse(map_of(pairs)), upstream)
  find(history, find_backports(history))
    .map(question => {
      fault = match question.fault {
        :cycle(_) => "cycle"
        :missing => "missing"
        :lost(_) => "lost"
        :rewritten(_) => "rewritten"
        :chained => "chained"
      }

      "{history.hash(question.commit).trim_chars("0")} {fault}"
    })
    .join(", ")
}

fn stable(digits: Str, picks: [Str] = []) -> Text { entry(digits, "v1", "Fix", picks) }
fn original(digits: Str) -> Text { entry(digits, "refs/heads/main", "Fix") }

test "a sound log has no questions" { expect asked([stable("b", ["a"]), original("a")]) == "" }

test "a fault is asked about once, however many chains pass through it" {
  expect asked([stable("d", ["c"]), stable("c", ["b"]), stable("b"), original("a")]) == "b missing"
  expect asked([stable("d", ["c"]), stable("c", ["f"]), stable("b", ["f"]), original("a")])
    == "f lost"
  expect asked([stable("d", ["c"]), stable("c", ["b"]), stable("b", ["a"]), original("a")])
    == "c chained"
  expect asked([stable("c", ["b"]), stable("b", ["1"]), original("a")], [("1", "a")])
    == "b rewritten"
}

test "each commit on a cycle may be the wrong one, but not one that leads into it" {
  expect asked([stable("1", ["2"]), stable("2", ["1"]), stable("3", ["1"])]) == "1 cycle, 2 cycle"
  expect asked([stable("1", ["2"])], [("2", "1")]) == "1 cycle"
}

test "the questions that need an answer come first" {
  log = [stable("e"), stable("d", ["f"]), stable("c", ["b"]), stable("b", ["a"]), original("a")]
  expect asked(log) == "f lost, e missing, c chained"
}

test "a commit that a stable branch shares with upstream is an original" {
  expect asked([stable("a"), original("a")]) == ""
  expect asked([original("a"), stable("a")]) == ""
  expect asked([original("1"), stable("a")], [("1", "a")]) == ""
}

test "with no upstream branch, a repeated subject marks a backport" {
  log = [
    entry("c", "", "Fix"),
    entry("b", "", "Other"),
    entry("a", "", "Fix"),
    entry("9", "", "[1.2] Fix"),
  ]
  expect asked(log, upstream: none) == "9 missing, c missing"
  expect asked([entry("b", "", "Fix"), entry("a", "", "Fix (#12)")], upstream: none) == "b missing"
}
