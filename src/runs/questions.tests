// Which commits are asked about, what's offered, and what each reply does.
import server/scenarios { run_command }
import ../main {
  broken_log, crash, expect_repair, expect_script, leak, release, reviewed, sets, signed,
  with_files,
}
import ../samples { entry, exported, full, pick_line, written }

test "an answer is asked for once, and carried along the chain" with scenarios {
  with_files(broken_log(), "", () => {
    result = run_command("log -u main", input: "1\n")
    expect result.stdout == broken_log(["a"], ["a"]).join("\n")
    expect result.stderr.starts_with("""

      [1/1] b00000000000 Fix a leak (v2)
      It has no cherry-pick trailer.
        1) 100% a00000000000 Fix a leak (main)
        2)  47% d00000000000 Fix a crash (main)
        o) This commit is the original
        s) Skip
        q) Skip all the rest
      Pick one, or type a hash:
      The original is a00000000000 Fix a leak (main). This carries to 1 more commit.
      """)
  })
}

test "a bad answer is explained, and the question stays" with scenarios {
  with_files(broken_log(), "", () => {
    result = run_command("log", input: "9\nx\n\nnonsense\n9999\nc000\nD000\n")
    expect result.stdout == broken_log(["d"], ["d"]).join("\n")
    for reason in ["4 to 64 hex digits", "No commit in the log begins", "would make a cycle"] {
      expect result.stderr.count(reason) == 1
    }
  })
}

test "a commit with no trailer can be called the original, as by typing its hash" with scenarios {
  with_files(broken_log(), "", () => {
    result = run_command("log", input: "o\n")
    expect result == run_command("log", input: "b000\n")
    expect result.stdout == broken_log().join("\n")
    expect result.stderr.contains("The original is b00000000000 Fix a leak (v2).")
  })
}

test "a chained trailer's question has no choice o" with scenarios {
  with_files(broken_log(["a"]), "", () => {
    result = run_command("log", input: "o\n2\n")
    expect result.stdout == broken_log(["a"], ["d"]).join("\n") and not result.stderr.contains("o)")
  })
}

test "a skipped commit stays as it is" with scenarios {
  with_files(broken_log(), "", () => {
    expect run_command("log", input: "s\n").stdout == broken_log().join("\n")
  })
}

test "a cycle is reported, and stays unresolved until one of its commits is answered"
    with scenarios {
  with_files(broken_log(["c"]), "", () => {
    skipped = run_command("log", input: "s\ns\n")
    expect skipped.stdout == broken_log(["c"]).join("\n")
    expect skipped.stderr.starts_with(
      "Cycle of trailers: c00000000000 -> b00000000000 -> c00000000000\n"
    )
    expect skipped.stderr.count("runs into a cycle") == 2

    expect run_command("log", input: "s\no\n").stdout == broken_log().join("\n")
    answered = run_command("log", input: "1\n")
    expect answered.stdout == broken_log(["a"], ["a"]).join("\n")
    expect not answered.stderr.contains("[2/2]") and not answered.stderr.contains("Unresolved")
  })
}

test "an answer for a cycle's second commit carries to the first, and to one that leads into it"
    with scenarios {
  log = [
    exported("a", "main", [leak, "", signed]),
    exported("b", "stable-3", [leak, "", signed, pick_line("c")]),
    exported("c", "stable-2", [leak, "", signed, pick_line("b")]),
    exported("d", "stable-1", [leak, "", signed, pick_line("c")]),
  ]
  expected = [
    written("a", "main", leak, [signed]),
    written("b", "stable-3", leak, [signed, pick_line("a")]),
    written("c", "stable-2", leak, [signed, pick_line("a")]),
    written("d", "stable-1", leak, [signed, pick_line("a")]),
  ]
  expect_repair(log, "log --upstream main", "s\n1\ny\n", expected, says: ["Cycle of trailers"])
}

test "a skipped hash that isn't in the log is reported" with scenarios {
  with_files(broken_log(["f"]), "", () => {
    result = run_command("log", input: "s\n")
    expect result.stdout == broken_log(["f"]).join("\n")
    expect result.stderr.count("leads to f00000000000 (not in the log)") == 2
  })
}

test "with no upstream branch, the backport is asked about, and not the original" with scenarios {
  log = [
    exported("a", "main", [leak, "", reviewed, signed]),
    exported("9", "main", ["Start"]),
    exported("b", "stable-1", [leak, "", reviewed, signed]),
    exported("9", "stable-1", ["Start"]),
  ]
  expect_repair(log, "log", "1\ny\n", [
    written("a", "main", leak, [reviewed, signed]),
    entry("9", "main", "Start"),
    written("b", "stable-1", leak, [reviewed, signed, pick_line("a")]),
  ])
}

test "a backport's tag counts for more than the order of the branches" with scenarios {
  log = [
    exported("9", "main", ["Start"]),
    exported("b", "stable-2", ["[2.x] {leak}"]),
    exported("d", "stable-2", [crash]),
    exported("c", "stable-1", [leak]),
    exported("e", "stable-1", [crash]),
  ]
  expect_repair(log, "log", "1\n1\ny\n", [
    entry("9", "main", "Start"),
    entry("b", "stable-2", "[2.x] {leak}", ["c"]),
    entry("d", "stable-2", crash),
    entry("c", "stable-1", leak),
    entry("e", "stable-1", crash, ["d"]),
  ])
}

test "with no branch names, the commit that's listed last is the original" with scenarios {
  log = [exported("b", "", [leak]), exported("a", "", [leak])]
  expect_repair(log, "log", "1\ny\n", [entry("b", "", leak, ["a"]), entry("a", "", leak)])
}

test "the original of a reworded backport is offered for a commit with its subject" with scenarios {
  reworded = "Fix memory leak"
  log = [
    exported("a", "main", ["parser: plug a hole", "", signed]),
    exported("d", "main", [reworded, "", signed]),
    exported("b", "stable-2", ["[2.x] {reworded}", "", signed, pick_line("a")]),
    exported("c", "stable-1", [reworded, "", signed]),
  ]
  expect_script(log, "", "--upstream main", "2\ny\n", [sets("c", [pick_line("a")], reworded)])
}

test "an original that I gave is offered for another commit with the same subject" with scenarios {
  reworded = "Fix memory leak"
  log = [
    exported("a", "main", ["parser: plug a hole", "", signed]),
    exported("b", "stable-2", [reworded, "", signed]),
    exported("e", "stable-1", [release, "", signed]),
    exported("c", "stable-1", [reworded, "", signed]),
  ]
  (given, described) = each(("a", "parser: plug a hole (main)"), ("f", "(not in the log)"))
  input = "{full(given)}\no\n1\ny\n"
  picked = pick_line(given)
  note: List<Str> = if given == "f" { [picked, "(confirmed)"] } else { [picked] }
  expect_script(log, "", "--upstream main", input, [
    sets("b", note, reworded),
    sets("e", ["(original)"], release),
    sets("c", note, reworded),
  ])
  with_files(log, "", () => {
    stderr = run_command("log --upstream main", input: input).stderr
    expect stderr.count("No original has a similar subject.") == 1
    expect stderr.contains("  1) 100% {given}00000000000 {described}\n  o)")
  })
}
