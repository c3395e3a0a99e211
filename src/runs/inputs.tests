// Which logs and maps are read, and which are refused.
import server/scenarios { read_file, run_command }
import ../main { crash, expect_repair, leak, refusal, signed, with_files }
import ../samples { entry, exported, full, map_of, pick_line, written }

// Returns the entries with each hash as long as those of SHA-256.
fn as_sha256(entries: [Text]) -> List<Text> {
  entries.map(text => text.replace("0".repeat(39), "0".repeat(63)))
}

test "an input that can't be used is refused, with the reason" with scenarios {
  with_files([entry("a", "main", "Fix")], map_of([("1", "2"), ("2", "1")]), () => {
    expect run_command("x") == refusal("x: no such file or folder")
    expect run_command("map") == refusal("map:1: expected a line that begins with \"commit\"")
    expect run_command("log -u trunk")
      == refusal("no commit is marked as being on trunk; export the log with --source")
    expect run_command("log log") == refusal("log:1: expected two full hashes, the old and the new")
    expect run_command("log map")
      == refusal("map: {full("1")} is rewritten back to itself, so it has no newest rewrite")
  })
}

test "the map may have a heading, its later line wins, and all zeros is no rewrite" with scenarios {
  log = [
    exported("a", "main", [leak, "", signed]),
    exported("b", "main", [crash, "", signed]),
    exported("c", "stable-1", [leak, "", signed, pick_line("1")]),
    exported("d", "stable-1", [crash, "", signed, pick_line("b")]),
  ]
  expected = [
    written("a", "main", leak, [signed]),
    written("b", "main", crash, [signed]),
    written("c", "stable-1", leak, [signed, pick_line("a")]),
    written("e", "stable-1", crash, [signed, pick_line("b")]),
  ]
  map = "old new\n" + map_of([("2", "a"), ("1", "b"), ("1", "2"), ("b", "0"), ("d", "e")])
  with_files(log, map, () => {
    result = run_command("log map --upstream main")
    expect result.stdout == expected.join("\n") and result.stderr.contains("nothing was written")
    expect result.exit_code == 1 and read_file("repaired.log") is none
  })
}

test "a log may have SHA-256 hashes" with scenarios {
  log = [
    exported("a", "main", [leak, "", signed]),
    exported("b", "stable-2", ["Plug a hole", "", signed]),
    exported("c", "stable-1", ["Plug a hole", "", signed, pick_line("b")]),
  ]
  expected = [
    written("a", "main", leak, [signed]),
    written("b", "stable-2", "Plug a hole", [signed, pick_line("a")]),
    written("c", "stable-1", "Plug a hole", [signed, pick_line("a")]),
  ]

  // The first reply is unknown, and the second would make a cycle.
  (input, says) = ("9999\nc000000\nA000000\ny\n", ["would make a cycle"])
  expect_repair(as_sha256(log), "log --upstream main", input, as_sha256(expected), says: says)
}
