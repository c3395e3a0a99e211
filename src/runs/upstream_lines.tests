// The lines with which a Linux stable branch names a backport's source.
import server/scenarios { run_command }
import ../main {
  countersigned, crash, expect_repair, expect_script, leak, race, sets, signed, with_files,
}
import ../samples {
  bracketed_line, entry, exported, full, map_of, pick_line, upstream_line, written,
}

// Returns a message as Linux has them, with each of these lines as a paragraph under the subject.
fn linux_message(subject: Str, lines: [Str] = []) -> List<Str> {
  var message: List<Str> = [subject, ""]
  for line in lines { message.extend([line, ""]) }
  message + ["Some words about it.", "", signed, countersigned]
}

test "a backport with an upstream line isn't asked about, and gets git's usual line"
    with scenarios {
  log = [
    exported("a", "main", linux_message(leak)),
    exported("b", "main", linux_message(crash)),
    exported("c", "main", linux_message(race)),
    exported("1", "stable-2", linux_message(leak, [upstream_line("a")])),
    exported("2", "stable-2", linux_message(crash, [bracketed_line("b")])),
    exported("3", "stable-2", linux_message(race, ["commit {full("c")} upstream"])),
  ]
  expect_repair(log, each("log --upstream main", "log"), "y\n", [
    written("a", "main", leak, [signed, countersigned]),
    written("b", "main", crash, [signed, countersigned]),
    written("c", "main", race, [signed, countersigned]),
    written("1", "stable-2", leak, [signed, countersigned, pick_line("a")]),
    written("2", "stable-2", crash, [signed, countersigned, pick_line("b")]),
    written("3", "stable-2", race, [signed, countersigned, pick_line("c")]),
  ])
}

test "an upstream line's hash is rewritten, lengthened and followed" with scenarios {
  log = [
    exported("a", "main", linux_message(leak)),
    exported("b", "main", linux_message(crash)),
    exported("1", "stable-2", linux_message(leak, [upstream_line("9")])),
    exported("2", "stable-2", linux_message(crash, ["[ Upstream commit b00000000000 ]"])),
    exported("3", "stable-1", linux_message(leak, [bracketed_line("1")])),
  ]
  expected = [
    written("a", "main", leak, [signed, countersigned]),
    written("b", "main", crash, [signed, countersigned]),
    written("1", "stable-2", leak, [signed, countersigned, pick_line("a")]),
    written("2", "stable-2", crash, [signed, countersigned, pick_line("b")]),
    written("3", "stable-1", leak, [signed, countersigned, pick_line("a")]),
  ]
  expect_repair(log, "log map --upstream main", "q\ny\n", expected, map_of([("9", "a")]))
}

test "a lost hash is one question, whichever kinds of line name it" with scenarios {
  log = [
    exported("a", "main", linux_message(leak)),
    exported("1", "stable-3", linux_message(leak, [upstream_line("f")])),
    exported("2", "stable-2", linux_message(leak, [bracketed_line("f")])),
    exported("3", "stable-1", linux_message(leak) + [pick_line("f")]),
  ]
  expected = [
    written("a", "main", leak, [signed, countersigned]),
    written("1", "stable-3", leak, [signed, countersigned, pick_line("a")]),
    written("2", "stable-2", leak, [signed, countersigned, pick_line("a")]),
    written("3", "stable-1", leak, [signed, countersigned, pick_line("a")]),
  ]
  question = "[1/1] f00000000000 (not in the log)"
  expect_repair(log, "log --upstream main", "1\ny\n", expected, says: [question])
}

test "the first upstream line counts, unless there's a cherry-pick line" with scenarios {
  block: List<Str> = [signed, pick_line("b"), countersigned]
  log = [
    exported("a", "main", linux_message(leak)),
    exported("b", "main", linux_message(crash)),
    exported("1", "stable-2", linux_message(leak, [bracketed_line("a"), upstream_line("b")])),
    exported("2", "stable-2", [crash, "", upstream_line("a"), "", "Some words.", ""] + block),
  ]
  expect_repair(log, "log --upstream main", "y\n", [
    written("a", "main", leak, [signed, countersigned]),
    written("b", "main", crash, [signed, countersigned]),
    written("1", "stable-2", leak, [signed, countersigned, pick_line("a")]),
    written("2", "stable-2", crash, block),
  ])
}

test "a line that's indented, is the subject or has another form is prose" with scenarios {
  log = [
    exported("a", "main", linux_message(leak)),
    exported("1", "stable-2", linux_message(leak, [
      "  {upstream_line("a")}",
      "This reverts {upstream_line("a")}",
      "[Upstream commit {full("a")}]",
      "commit abc upstream.",
      "Commit {full("a")} upstream.",
    ])),
    exported("2", "stable-2", linux_message(upstream_line("a"))),
  ]
  expected = [
    written("a", "main", leak, [signed, countersigned]),
    written("1", "stable-2", leak, [signed, countersigned]),
    written("2", "stable-2", upstream_line("a"), [signed, countersigned]),
  ]
  question = ["[1/2]", "no cherry-pick trailer"]
  expect_repair(log, "log --upstream main", "q\ny\n", expected, says: question)
}

test "an upstream line counts amid prose, and doesn't make prose a block" with scenarios {
  log = [
    exported("1", "stable-2", [leak, "", bracketed_line("a"), "", "Some words."]),
    exported("2", "stable-2", [crash, "", "Some words.", upstream_line("b"), "More.", "", signed]),
    exported("a", "main", linux_message(leak)),
    exported("b", "main", linux_message(crash)),
  ]
  expect_repair(log, "log", "y\n", [
    entry("1", "stable-2", leak, ["a"]),
    written("2", "stable-2", crash, [signed, pick_line("b")]),
    written("a", "main", leak, [signed, countersigned]),
    written("b", "main", crash, [signed, countersigned]),
  ])
}

test "an upstream line with the full, newest hash of an original needs no note" with scenarios {
  quirk = "vendor: add a quirk"
  log = [
    exported("a", "main", linux_message(leak)),
    exported("b", "main", linux_message(crash)),
    exported("c", "main", linux_message(race)),
    exported("1", "stable-2", linux_message(leak, [upstream_line("a")])),
    exported("2", "stable-2", linux_message(crash, [bracketed_line("9")])),
    exported("3", "stable-2", linux_message(race, ["commit c00000000000 upstream."])),
    exported("4", "stable-2", linux_message(quirk, [bracketed_line("f")])),
  ]
  expect_script(log, map_of([("9", "b")]), "--upstream main", "o\nq\ny\n", [
    sets("2", [pick_line("b")], crash),
    sets("3", [pick_line("c")], race),
    sets("4", [pick_line("f"), "(confirmed)"], quirk),
  ])
}

test "a stable revert isn't taken for a backport of the fix that it removes" with scenarios {
  revert = "Revert \"{leak}\""
  wrapped = "This reverts commit {full("b")} which is"
  log = [
    exported("a", "main", linux_message(leak)),
    exported("c", "stable-1", [
      revert,
      "",
      wrapped,
      upstream_line("a"),
      "",
      "It broke.",
      "",
      signed,
    ]),
    exported("b", "stable-1", linux_message(leak, [upstream_line("a")])),
  ]
  expect_script(log, "", "--upstream main", "o\ny\n", [sets("c", ["(original)"], revert)])
  with_files(log, "", () => {
    expect run_command("log --upstream main").stderr.contains("It has no cherry-pick trailer.")
  })
}

test "in a revert, only an upstream line above what it reverts counts, or a cherry-pick line"
    with scenarios {
  (undo_leak, undo_crash) = ("Revert \"{leak}\"", "Revert \"{crash}\"")
  reverts = "This reverts commit {full("a")}."
  quoting = ["This reverts commit {full("f")}.", "Its message began:", bracketed_line("b")]
  log = [
    exported("c", "main", linux_message(undo_leak, [reverts])),
    exported("a", "main", linux_message(leak)),
    exported("b", "main", linux_message(crash)),
    exported("1", "stable-2", linux_message(undo_leak, [upstream_line("c"), reverts])),
    exported("2", "stable-2", linux_message(undo_crash, quoting.map(line => line[..]))),
    exported("3", "stable-1", linux_message(undo_leak, [reverts]) + [pick_line("c")]),
  ]
  expect_repair(log, "log", "y\n", [
    written("c", "main", undo_leak, [signed, countersigned]),
    written("a", "main", leak, [signed, countersigned]),
    written("b", "main", crash, [signed, countersigned]),
    written("1", "stable-2", undo_leak, [signed, countersigned, pick_line("c")]),
    written("2", "stable-2", undo_crash, [signed, countersigned]),
    written("3", "stable-1", undo_leak, [signed, countersigned, pick_line("c")]),
  ])
}
