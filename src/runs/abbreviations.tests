// Abbreviations that begin several hashes.
import server/scenarios { read_file, run_command }
import ../main { expect_repair, leak, signed, with_files }
import ../samples { entry, exported, line_naming, pick_line, with_headers, written }

test "an ambiguous abbreviation is called that, and can't be confirmed" with scenarios {
  pick = line_naming("aaaa")
  originals = [entry("aaaa1", "main", "Docs"), entry("aaaa2", "main", "Fix")]
  with_files(
    [written("c", "v1", "Fix", [pick]), written("b", "v2", "Fix", [pick])] + originals,
    "",
    () => {
      result = run_command("log", input: "o\n1\n")
      expect result.stderr.contains("""
        [1/1] aaaa (the start of several hashes)
        It's named by the trailer of b00000000000 Fix (v2), and by 1 more.
        """)
      expect result.stdout.count(pick_line("aaaa2")) == 2
    },
  )
}

test "typing an ambiguous abbreviation doesn't confirm it either" with scenarios {
  log = [
    entry("c", "v1", "Fix", ["b"]),
    written("b", "v2", "Fix", [line_naming("aaaa")]),
    entry("aaaa1", "main", "Docs"),
    entry("aaaa2", "main", "Fix"),
  ]
  with_files(log, "", () => {
    result = run_command("log", input: "aaaa\ns\n")
    expect result.stdout
      == [log[0], with_headers(log[1], ["Ambiguous: aaaa"]), log[2], log[3]].join("\n")
    expect result.stderr.contains("Several commits begin with that.")
    expect result.stderr.count("Unresolved") == 2
  })
}

test "an ambiguous abbreviation that I skipped is asked about again in a run on the written log"
    with scenarios {
  originals: List<Text> = [entry("abcdef11", "main", "Docs"), entry("b", "main", "Fix")]
  skipped = written("d", "v1", "Fix", [line_naming("abcdef1")])
  marked = with_headers(skipped, ["Ambiguous: abcdef1"])
  expected = (originals + [entry("c", "v2", "Fix", ["b"]), marked]).join("\n")
  with_files(originals + [entry("c", "v2", "Fix", ["abcdef12"]), skipped], "", () => {
    first = run_command("log --upstream main", input: "s\n1\ny\n")
    second = run_command("repaired.log --upstream main --out second.log", input: "s\ny\n")
    expect second.stderr.contains("[1/1] abcdef1 (the start of several hashes)")
    for (result, name) in [(first, "repaired.log"), (second, "second.log")] {
      expect result.stdout == expected and result.stderr.contains("Unresolved: d00000000000")
      expect result.exit_code == 0 and read_file(name) == expected
    }
  })
}

test "a header is written on the entry with the ambiguous line, and not where it was read"
    with scenarios {
  (longer, shorter) = (line_naming("abcdef11"), line_naming("abcde"))
  log = [
    with_headers(exported("abcdef11", "main", [leak, "", signed]), ["Ambiguous: abcdef1"]),
    exported("b", "stable-2", [leak, "", signed, longer]),
    exported("c", "stable-1", [leak, "", signed, shorter]),
  ]
  expected = [
    written("abcdef11", "main", leak, [signed]),
    written("b", "stable-2", leak, [signed, pick_line("abcdef11")]),
    with_headers(written("c", "stable-1", leak, [signed, shorter]), ["Ambiguous: abcde"]),
  ]
  expect_repair(log, "log --upstream main", "s\ny\n", expected, says: [
    "the start of several hashes",
  ])
}
