// Reading notes from the log, and the script that sets them.
import server/scenarios { read_file, run_command }
import ../main {
  Reply, countersigned, crash, expect_repair, expect_script, leak, race, refusal, release, sets,
  signed, with_files,
}
import ../model { Draft, Model, Note }
import ../samples { entry, exported, full, line_naming, map_of, noted, pick_line, written }

test "without --notes, the blocks have what the notes say" with scenarios {
  from_a = pick_line("a")
  piled = [leak, "", signed, pick_line("9"), pick_line("f"), countersigned]
  log = [
    exported("a", "main", [leak, "", signed]) + noted([pick_line("9")], "Notes:"),
    exported("b", "stable-2", piled) + noted(["(original)"], "Notes (review):") + noted([from_a]),
    exported("c", "stable-2", [crash, "", signed, pick_line("d")]) + noted(["(original)"]),
    exported("d", "stable-1", [crash, "", signed, pick_line("c")]),
    exported("e", "stable-1", [leak, "", signed, countersigned]) + noted([from_a]),
  ]
  expect_repair(log, "log --upstream main", "y\n", [
    written("a", "main", leak, [signed]),
    written("b", "stable-2", leak, [signed, from_a, countersigned]),
    written("c", "stable-2", crash, [signed]),
    written("d", "stable-1", crash, [signed, pick_line("c")]),
    written("e", "stable-1", leak, [signed, countersigned, from_a]),
  ])
}

test "a note's earlier lines are checked, but not a hash that a note confirms" with scenarios {
  log = [
    entry("a", "main", leak),
    entry("b", "v1", leak) + noted([pick_line("f"), pick_line("9"), pick_line("a")]),
    entry("c", "v1", leak) + noted([pick_line("f"), "(confirmed)"]),
  ]
  with_files(log, "", () => {
    expect run_command("log -u main", input: "y\n").stderr == """

      Check: b00000000000 still names 900000000000
      Write these trailers to repaired.log? [y/N]
      Wrote repaired.log.

      """
  })
}

test "a note of another form is refused, with the log's name and line" with scenarios {
  log = [entry("a", "main", leak), entry("b", "v1", leak) + noted([pick_line("a"), "(original)"])]
  with_files(log, "", () => {
    expect run_command("log --upstream main", input: "y\n") == refusal(
      "log:12: expected a note of cherry-pick lines and perhaps (confirmed), or just (original)"
    )
  })
}

test "a lost hash that a note replaced doesn't come back in a later pick" with scenarios {
  log = [
    exported("a", "main", [leak, "", signed]),
    exported("b", "stable-2", [leak, "", signed, pick_line("f")]) + noted([pick_line("a")]),
    exported("c", "stable-1", [leak, "", signed, pick_line("f"), pick_line("b")]),
  ]
  expect_script(log, "", "--upstream main", "q\ny\n", [sets("c", [pick_line("a")], leak)])
}

test "a wrong original that a note replaced doesn't come back, and a squash's other change stays"
    with scenarios {
  both = "net: fix a leak and a race"
  log = [
    exported("a", "main", [leak, "", signed]),
    exported("d", "main", [crash, "", signed]),
    exported("e", "main", [race, "", signed]),
    exported("1", "stable-3", [leak, "", signed, pick_line("d")]) + noted([pick_line("a")]),
    exported("2", "stable-3", [both, "", signed, pick_line("e"), pick_line("f")])
      + noted([pick_line("e"), pick_line("a")]),
    exported("3", "stable-2", [leak, "", signed, pick_line("d"), pick_line("1")]),
    exported("4", "stable-2", [both, "", signed, pick_line("e"), pick_line("f"), pick_line("2")]),
    exported("5", "stable-1", [
      leak,
      "",
      signed,
      pick_line("d"),
      pick_line("1"),
      countersigned,
      pick_line("3"),
    ]),
  ]
  expect_repair(log, "log --upstream main", "q\ny\n", [
    written("a", "main", leak, [signed]),
    written("d", "main", crash, [signed]),
    written("e", "main", race, [signed]),
    written("1", "stable-3", leak, [signed, pick_line("a")]),
    written("2", "stable-3", both, [signed, pick_line("e"), pick_line("a")]),
    written("3", "stable-2", leak, [signed, pick_line("a")]),
    written("4", "stable-2", both, [signed, pick_line("e"), pick_line("a")]),
    written("5", "stable-1", leak, [signed, countersigned, pick_line("a")]),
  ])
}

test "the script sets a note on each commit whose cherry-pick lines changed" with scenarios {
  log = [
    exported("a", "main", [leak, "", signed]),
    exported("b", "main", [crash, "", signed]),
    exported("c", "main", [race, "", signed]),
    exported("1", "stable-2", [leak, "", signed]),
    exported("2", "stable-2", [crash, "", signed, pick_line("9")]),
    exported("3", "stable-2", [race, "", signed, pick_line("c")]),
    exported("4", "stable-1", [leak, "", signed, pick_line("1")]),
    exported("5", "stable-1", [race, "", signed, pick_line("c"), pick_line("3")]),
  ]
  expect_script(log, map_of([("9", "b")]), "-u main", "1\nq\ny\n", [
    sets("1", [pick_line("a")], leak),
    sets("2", [pick_line("b")], crash),
    sets("4", [pick_line("a")], leak),
    sets("5", [pick_line("c")], race),
  ])
}

test "the script keeps what I called an original or confirmed, and not what I skipped"
    with scenarios {
  hostile = `don't run $(touch x); ` + "`id` \\"
  log = [
    exported("a", "main", [leak, "", signed]),
    exported("b", "stable", [release]),
    exported("c", "stable", [hostile, "", signed, pick_line("f")]),
    exported("d", "stable", [crash, "", signed]),
  ]
  expect_script(log, "", "-u main", "s\no\no\ny\n", [
    sets("b", ["(original)"], release),
    sets("c", [pick_line("f"), "(confirmed)"], hostile),
  ])
}

test "a commit that has its note gets no line, and a confirmation reaches other commits"
    with scenarios {
  lost = [crash, "", signed, pick_line("f")]
  log = [
    exported("a", "main", [leak, "", signed]),
    exported("b", "stable-2", [release]) + noted(["(original)"]),
    exported("c", "stable-2", lost) + noted([pick_line("f"), "(confirmed)"]),
    exported("d", "stable-2", [leak, "", signed]) + noted([pick_line("a")]),
    exported("e", "stable-1", lost),
  ]
  expect_script(log, "", "-u main", "y\n", [sets("e", [pick_line("f"), "(confirmed)"], crash)])
}

test "a note is set again if its hash is lost or rewritten, or its commit is" with scenarios {
  log = [
    exported("a", "main", [leak, "", signed]),
    exported("b", "main", [crash, "", signed]),
    exported("c", "stable", [leak, "", signed]) + noted([pick_line("f")]),
    exported("d", "stable", [crash, "", signed]) + noted([pick_line("9")]),
    exported("e", "stable", [release]) + noted(["(original)"]),
  ]
  expect_script(log, map_of([("9", "b"), ("e", "1")]), "-u main", "1\nq\ny\n", [
    sets("c", [pick_line("a")], leak),
    sets("d", [pick_line("b")], crash),
    sets("1", ["(original)"], release),
  ])
}

test "a lengthened hash and an unresolved commit's answer get notes too" with scenarios {
  both = "Fix the parser and the lexer"
  log = [
    exported("a", "main", [leak, "", signed]),
    exported("b", "main", [crash, "", signed]),
    exported("c", "stable-2", [both, "", line_naming("a00000000000"), pick_line("b")]),
    exported("d", "stable-2", [race, "", signed, pick_line("f")]),
    exported("e", "stable-1", [race, "", signed]),
  ]
  with_files(log, "", () => {
    result = run_command("log -u main --notes", input: "{full("d")}\ns\nn\n")
    expect result.stdout
      == "set -e\n"
        + sets("c", [pick_line("a"), pick_line("b")], both)
        + sets("e", [pick_line("d")], race)
    expect result.stderr.contains("Unresolved: e00000000000")
    expect result.exit_code == 1 and read_file("repaired.sh") is none
  })
}

test "with nothing to set, the script is one line" with scenarios {
  (bump, called) = ("Bump the version", noted(["(original)"]))
  log = [
    exported("a", "stable-2", [bump]) + called,
    exported("b", "stable-1", [bump]),
    exported("c", "stable-0", [bump]) + called,
  ]
  expect_script(log, "", "", "y\n", [])
}

test "with no subject, a line ends at the hash" with scenarios {
  log = [
    exported("a", "main", [leak]),
    exported("b", "v1", []),
    exported("c", "v1", ["(no subject)"]),
  ]
  expect_script(log, "", "-u main", "o\no\ny\n", [
    "git notes --ref=picks add -f -m '(original)' {full("b")}\n",
    sets("c", ["(original)"], "(no subject)"),
  ])
}

test "a subject's control characters are replaced in the script's file too" with scenarios {
  log = [entry("a", "main", leak), entry("b", "v1", "a\rb\u{0}c\u{1b}d\u{2028}e\tf")]
  expect_script(log, "", "-u main", "o\ny\n", [
    sets("b", ["(original)"], "a\u{fffd}b\u{fffd}c\u{fffd}d\u{fffd}e\tf"),
  ])
}

test "questions, reports and exit codes are the same with --notes" (
  drafts: [Draft; 5],
  notes: [Note?; 5],
  replies: [Reply; 6],
) with scenarios {
  with_files([Model.new(drafts, false, notes).log()], map_of([("e1", "a")]), () => {
    input = replies.map(reply => reply.line()).join("") + each("", "q\ny\n")
    plain = run_command("log map -o a.out", input: input)
    result = run_command("log map -o b.out --notes", input: input)
    expect result.stderr.replace("b.out", "a.out") == plain.stderr
    expect result.exit_code == plain.exit_code
    expect read_file("b.out") == if result.exit_code == 0 { result.stdout } else { none }
  })
}
