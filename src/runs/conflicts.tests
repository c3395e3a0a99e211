// Messages in which git left lists of conflicts.
import server/scenarios
import ../main { countersigned, expect_repair, leak, reviewed, signed }
import ../samples { exported, pick_line, written }

const prose: List<Str> = [leak, "", "Free the buffer."]
const conflicts: List<Str> = ["", "# Conflicts:", "#       a.c"]

test "a backport that had a conflict keeps its trailers" with scenarios {
  pick = pick_line("a")
  log = [
    exported("a", "main", [leak, "", reviewed, signed]),
    exported("b", "stable-1", [
      leak,
      "",
      "Free the buffer.",
      "",
      reviewed,
      signed,
      pick,
      "",
      "# Conflicts:",
      "#       a.c",
    ]),
  ]
  expect_repair(log, "log --upstream main", "y\n", [
    written("a", "main", leak, [reviewed, signed]),
    written("b", "stable-1", leak, [reviewed, signed, pick]),
  ])
}

test "an added trailer goes at the end of the block before the conflicts" with scenarios {
  log = [
    exported("a", "main", [leak, "", reviewed, signed]),
    exported("b", "stable-1", [
      leak,
      "",
      reviewed,
      signed,
      "",
      "# Conflicts:",
      "#       a.c",
      "#       b.c",
    ]),
  ]
  expect_repair(log, "log --upstream main", "1\ny\n", [
    written("a", "main", leak, [reviewed, signed]),
    written("b", "stable-1", leak, [reviewed, signed, pick_line("a")]),
  ])
}

test "the older list of conflicts isn't printed, alone or with the newer" with scenarios {
  (from_a, from_b) = (pick_line("a"), pick_line("b"))
  log = [
    exported("a", "main", [leak, "", reviewed, signed]),
    exported("b", "stable-2", [leak, "", signed, from_a, "", "Conflicts:", "        a.c"]),
    exported("c", "stable-1", [
      leak,
      "",
      signed,
      from_a,
      from_b,
      reviewed,
      "",
      "Conflicts:",
      "",
      "        a.c",
      "",
      "# Conflicts:",
      "#       b.c",
    ]),
  ]
  expect_repair(log, "log --upstream main", "s\ny\n", [
    written("a", "main", leak, [reviewed, signed]),
    written("b", "stable-2", leak, [signed, from_a]),
    written("c", "stable-1", leak, [signed, from_a, reviewed]),
  ])
}

test "a subject may begin with #, and conflicts may come anywhere after it" with scenarios {
  (subject, pick) = ("#12 fix a leak", pick_line("a"))
  log = [
    exported("a", "main", [subject]),
    exported("b", "stable-3", [subject, "", "Conflicts:", "        a.c"]),
    exported("c", "stable-2", [subject, "", "Change-Id: I12ab", "# Conflicts:", "#       a.c"]),
    exported("d", "stable-1", [subject, "", "Conflicts:", "        a.c", "", signed, pick]),
  ]
  expect_repair(log, "log --upstream main", "1\n1\ny\n", [
    written("a", "main", subject, []),
    written("b", "stable-3", subject, [pick]),
    written("c", "stable-2", subject, ["Change-Id: I12ab", pick]),
    written("d", "stable-1", subject, [signed, pick]),
  ])
}

test "a backport of a backport that had a conflict keeps its review and sign-off" with scenarios {
  from_a = pick_line("a")
  original = prose + ["", reviewed, signed]
  backport = original + [from_a] + conflicts
  log = [
    exported("a", "main", original),
    exported("b", "stable-2", backport),
    exported("c", "stable-1", backport + [pick_line("b")]),
  ]
  expect_repair(log, "log --upstream main", "s\ny\n", [
    written("a", "main", leak, [reviewed, signed]),
    written("b", "stable-2", leak, [reviewed, signed, from_a]),
    written("c", "stable-1", leak, [reviewed, signed, from_a]),
  ])
}

test "the trailers between several lists of conflicts make one block" with scenarios {
  from_a = pick_line("a")
  original = prose + ["", reviewed, signed]
  first = original + [from_a] + conflicts
  second = first + [pick_line("b"), countersigned] + conflicts + ["#       b.c"]
  log = [
    exported("a", "main", original),
    exported("b", "stable-2", first),
    exported("c", "stable-1", second),
    exported("d", "stable-0", second + [pick_line("c")]),
    exported("e", "vendor", first + [countersigned]),
  ]
  expect_repair(log, "log --upstream main", "1\ny\n", [
    written("a", "main", leak, [reviewed, signed]),
    written("b", "stable-2", leak, [reviewed, signed, from_a]),
    written("c", "stable-1", leak, [reviewed, signed, from_a, countersigned]),
    written("d", "stable-0", leak, [reviewed, signed, countersigned, from_a]),
    written("e", "vendor", leak, [reviewed, signed, from_a, countersigned]),
  ])
}

test "any trailers may follow a list of conflicts, and prose above it stays out" with scenarios {
  (from_a, change) = (pick_line("a"), "Change-Id: I12ab")
  original = prose + ["", reviewed, signed]
  log = [
    exported("a", "main", original),
    exported("b", "stable-3", original + [from_a, "", "Conflicts:", "        a.c", "", change]),
    exported("c", "stable-2", prose + ["# Conflicts:", "#       a.c", from_a]),
    exported("d", "stable-1", original + conflicts + [countersigned]),
  ]
  expect_repair(log, "log --upstream main", "1\ny\n", [
    written("a", "main", leak, [reviewed, signed]),
    written("b", "stable-3", leak, [reviewed, signed, from_a, change]),
    written("c", "stable-2", leak, [from_a]),
    written("d", "stable-1", leak, [reviewed, signed, countersigned, from_a]),
  ])
}

test "another comment, and a list with prose after it, are ordinary lines" with scenarios {
  (from_a, comment) = (pick_line("a"), "# 4.19 and later")
  original = prose + ["", reviewed, signed]
  remark = ["", "Conflicts:", "        a.c", "", "Kept the old name of the buffer.", ""]
  log = [
    exported("a", "main", original),
    exported("b", "stable-2", prose + ["", reviewed, comment, signed, from_a]),
    exported("c", "stable-1", original + [from_a] + remark + [countersigned]),
  ]
  expect_repair(log, "log --upstream main", "y\n", [
    written("a", "main", leak, [reviewed, signed]),
    written("b", "stable-2", leak, [reviewed, comment, signed, from_a]),
    written("c", "stable-1", leak, [from_a, countersigned]),
  ])
}
