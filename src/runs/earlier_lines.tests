// Which of a commit's earlier cherry-pick lines are dropped, and which I'm told to check.
import server/scenarios { CommandResult, run_command }
import ../git_log
import ../main { Reply, expect_repair, leak, signed, with_files }
import ../model { Draft, Model }
import ../samples { entry, full, map_of, pick_line, written }

fn checks_in(stderr: Str) -> List<Str> { stderr.lines().filter(line => line.starts_with("Check")) }

test "an earlier line doesn't go on naming a backport that the chain passes through"
    with scenarios {
  original = entry("a", "main", leak)

  // c was picked from a commit that's lost, which was picked from b.
  expect_repair(
    [original, entry("b", "v3", leak), entry("c", "v1", leak, ["b", "f"])],
    "log -u main",
    "b000\n1\ny\n",
    [original, entry("b", "v3", leak, ["a"]), entry("c", "v1", leak, ["a"])],
  )
}

test "an answer doesn't bring back a line of a pile that skips a step" with scenarios {
  log = [
    entry("a", "main", leak),
    entry("b", "v4", leak),
    entry("c", "v3", leak, ["b"]),
    entry("d", "v2", leak, ["c"]),
    entry("e", "v1", leak, ["b", "d"]),
  ]
  expect_repair(log, "log -u main", "1\ny\n", [
    log[0],
    entry("b", "v4", leak, ["a"]),
    entry("c", "v3", leak, ["a"]),
    entry("d", "v2", leak, ["a"]),
    entry("e", "v1", leak, ["a"]),
  ])
}

test "I'm told to check a squash that still names a backport" with scenarios {
  (test_it, both) = ("parser: test the leak", "parser: fix a leak, and test it")
  parts: List<Text> = [
    entry("a", "main", leak),
    entry("b", "main", test_it),
    entry("c", "stable-2", leak, ["a"]),
    entry("d", "stable-2", test_it, ["b"]),
  ]
  log = parts + [entry("e", "stable-1", both, ["a", "c", "b", "d"])]
  expected = parts + [entry("e", "stable-1", both, ["a", "c", "b"])]
  ending = """
    Skipped.

    Check: e00000000000 still names c00000000000
    Write these trailers to repaired.log? [y/N]
    Wrote repaired.log.

    """
  expect_repair(log, "log --upstream main", "s\ny\n", expected, says: [ending])
}

test "I'm told to check an earlier line that names a lost hash" with scenarios {
  log = [
    entry("b", "main", "parser: test the leak"),
    written("e", "stable-1", leak, [pick_line("f"), signed, pick_line("b")]),
  ]
  with_files(log, "", () => {
    expect run_command("log --upstream main", input: "n\n") == CommandResult {
      exit_code: 1,
      stdout: log.join("\n"),
      stderr: """

        Check: e00000000000 still names f00000000000
        Write these trailers to repaired.log? [y/N]
        pick-repair: nothing was written

        """,
    }
  })
}

test "a hash outside the log needs no check once I've given or confirmed it" with scenarios {
  log = [
    entry("a", "main", leak),
    entry("e", "v1", leak, ["f", "9", "f", "a"]),
    entry("c", "v2", leak, ["f"]),
    entry("b", "v2", leak),
  ]
  (given, lost) =
    ("Check: e00000000000 still names 900000000000", "Check: e00000000000 still names f00000000000")
  with_files(log, "", () => {
    expect checks_in(run_command("log -u main", input: "s\ns\n").stderr) == [lost, given]
    expect checks_in(run_command("log -u main", input: "{full("9")}\ns\n").stderr) == [lost]
    expect checks_in(run_command("log -u main", input: "s\no\n").stderr) == [given]

    // To answer that a lost hash is another commit, or to give it for another, doesn't confirm it.
    expect checks_in(run_command("log -u main", input: each("s\n1\n", "{full("f")}\ns\n")).stderr)
      == [lost, given]
  })
}

// This judges a run only by what it prints.
test "each line of a resolved commit names an original, or I'm told once to check it" (
  drafts: [Draft; 5],
  replies: [Reply; 6],
) with scenarios {
  with_files([Model.new(drafts, false).log()], map_of([("e1", "a")]), () => {
    result = run_command("log map", input: replies.map(reply => reply.line()).join(""))
    printed = git_log.parse(result.stdout)
    var expected = List<Text>()
    for commit in printed {
      short = commit.hash.first_bytes(12)
      if result.stderr.contains("Unresolved: {short}") { continue }
      for hash in commit.picks() {
        is_original = if printed.first_where(other => other.hash == hash) is some(named) {
          named.picks().is_empty()
        } else {
          result.stderr.contains("The original is {hash.first_bytes(12)} (not in the log)")
        }

        if not is_original {
          expected.push_unique("Check: {short} still names {hash.first_bytes(12)}")
        }
      }
    }

    // The checks come together, after what's unresolved and just before the last question.
    expect printed.size == 5 and checks_in(result.stderr).size == expected.size
    expect result.stderr.contains((expected + ["Write these trailers"]).join("\n"))
  })
}
