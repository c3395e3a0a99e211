import tasks

test "a backport's tags don't count" {
  subject = each("Fix a leak", "[1.2] Fix a leak", "BACKPORT: [v1][x] fix a leak (#12) (#345)")
  expect untagged(subject) == "fix a leak"
  expect untagged("Fix f(x)") == "fix f(x)"
  expect untagged("[WIP]") == "[wip]"
}

test "closer subjects score higher" {
  scores = Subjects.of([
    "[1.2] parser: fix a memory leak",
    "parser: fix leaks of memory",
    "parser: fix a memory leak in the error path of the tokenizer",
    "lexer: fix a crash",
    "Update the docs",
  ]).likeness_to(0)
  expect scores[0] == perfect and scores[4] == 0
  expect every i in 1..scores.size { scores[i] < scores[i - 1] }
}

test "a word matches its longer form, but not letters that are scattered through a subject" {
  scores = Subjects.of(["leak", "leaks", "later like a fork", "leukoplakia"]).likeness_to(0)
  expect 0 < scores[1] < perfect
  expect scores[2] == 0 and scores[3] == 0
}

test "accents and case hardly matter" {
  expect Subjects.of(["Déjà vu", "deja VU"]).likeness_to(each(0, 1)).all(score => score > 700)
}

test "no subject matches better than the same one" (a: Text, b: Text) {
  scores = Subjects.of([a, a, b]).likeness_to(0)
  expect 0 <= scores[2] <= scores[1] <= perfect
}

// Matches a subject with a slightly longer one, within a small limit on memory and time.
fn expect_cheap_match(subject: Str) {
  limits = tasks.Limits { cpu: :total(5s), memory: 64 << 20 }
  scores =
    tasks.isolated(limits: limits, () => { Subjects.of([subject, subject + "s"]).likeness_to(0) })

  expect scores[0] == perfect and scores[1] > perfect / 2
}

test "a very long word in a subject costs little" { expect_cheap_match("ab".repeat(10_000)) }

test "a subject costs little, however many words it has and however long they are" {
  (count, between) = (each(100, 3000, 100_000), each("", " ", "é", " a", "漢"))
  expect_cheap_match(List.filled_by(count, i => "word{i}").join(between))
}
