// These tests run the real main on a simulated machine.
import file_details
import system
import extra/tui
import server/scenarios {
  CommandResult, HostProcess, becomes_true, start_command, check_all_or_nothing, main_host,
  read_file, run_command, write_file,
}
import ./model { Draft, Model, Name, Note }
import ./samples {
  bracketed_line, entry, exported, full, line_naming, map_of, noted, pick_line, upstream_line,
  with_headers, written,
}

// Runs a test's commands on a machine that has the files "log" and "map".
fn with_files(entries: [Text], map: Str, scene: fn()) {
  log = entries.join("\n")
  scenarios.run(main, autostart: false, files: [("log", log.bytes), ("map", map.bytes)], scene)
}

fn refusal(message: Str) -> CommandResult {
  CommandResult { exit_code: 2, stderr: "pick-repair: {message}\n" }
}

fn link_refusal(name: Str) -> CommandResult {
  refusal("{name} is a symbolic link, which could lead anywhere; choose the output with --out")
}

fn make_link(name: Str, target: Str) {
  main_host()
    .run_function(() => file_details.make_symlink(system.any_path(target), system.any_path(name)))
}

test "prints the corrected block of every commit" with scenarios {
  log = [entry("c", "v1", "Fix", ["b"]), entry("b", "v2", "Fix", ["9"]), entry("a", "main", "Fix")]
  corrected = [entry("c", "v1", "Fix", ["a"]), entry("b", "v2", "Fix", ["a"]), log[2]]
  with_files(log, map_of([("9", "a")]), () => {
    expect run_command("log map", input: each("1\n", "s\n", "q\n", "")).stdout
      == corrected.join("\n")
  })
}

test "an input that can't be used is refused, with the reason" with scenarios {
  with_files([entry("a", "main", "Fix")], map_of([("1", "2"), ("2", "1")]), () => {
    expect run_command("x") == refusal("x: no such file or folder")
    expect run_command("map") == refusal("map:1: expected a line that begins with \"commit\"")
    expect run_command("log -u trunk")
      == refusal("no commit is marked as being on trunk; export the log with --source")
    expect run_command("log log") == refusal("log:1: expected two full hashes, the old and the new")
    expect run_command("log map")
      == refusal("map: {full("1")} is rewritten back to itself, so it has no newest rewrite")
  })
}

test "a subject can't send escape sequences to the terminal" with scenarios {
  log = [entry("b", "v1", "Fix\u{1b}[2J"), entry("a", "main", "Fix\u{1b}[2J")]
  with_files(log, "", () => {
    result = run_command("log -u main")
    expect result.stdout == log.join("\n").replace("\u{1b}", "\u{fffd}")
    expect result.stderr.contains("Fix\u{fffd}[2J") and not result.stderr.contains("\u{1b}")
  })
}

// b has no trailer, and c was picked from it.
fn broken_log(b_picks: [Str] = [], c_picks: [Str] = ["b"]) -> List<Text> {
  [
    entry("d", "main", "Fix a crash"),
    entry("a", "main", "Fix a leak"),
    entry("c", "v1", "Fix a leak", c_picks),
    entry("b", "v2", "Fix a leak", b_picks),
  ]
}

test "an answer is asked for once, and carried along the chain" with scenarios {
  with_files(broken_log(), "", () => {
    result = run_command("log -u main", input: "1\n")
    expect result.stdout == broken_log(["a"], ["a"]).join("\n")
    expect result.stderr.starts_with("""

      [1/1] b00000000000 Fix a leak (v2)
      It has no cherry-pick trailer.
        1) 100% a00000000000 Fix a leak (main)
        2)  47% d00000000000 Fix a crash (main)
        o) This commit is the original
        s) Skip
        q) Skip all the rest
      Pick one, or type a hash:
      The original is a00000000000 Fix a leak (main). This carries to 1 more commit.
      """)
  })
}

test "a bad answer is explained, and the question stays" with scenarios {
  with_files(broken_log(), "", () => {
    result = run_command("log", input: "9\nx\n\nnonsense\n9999\nc000\nD000\n")
    expect result.stdout == broken_log(["d"], ["d"]).join("\n")
    for reason in ["4 to 64 hex digits", "No commit in the log begins", "would make a cycle"] {
      expect result.stderr.count(reason) == 1
    }
  })
}

test "a commit with no trailer can be called the original, as by typing its hash" with scenarios {
  with_files(broken_log(), "", () => {
    result = run_command("log", input: "o\n")
    expect result == run_command("log", input: "b000\n")
    expect result.stdout == broken_log().join("\n")
    expect result.stderr.contains("The original is b00000000000 Fix a leak (v2).")
  })
}

test "a chained trailer's question has no choice o" with scenarios {
  with_files(broken_log(["a"]), "", () => {
    result = run_command("log", input: "o\n2\n")
    expect result.stdout == broken_log(["a"], ["d"]).join("\n") and not result.stderr.contains("o)")
  })
}

test "a skipped commit stays as it is" with scenarios {
  with_files(broken_log(), "", () => {
    expect run_command("log", input: "s\n").stdout == broken_log().join("\n")
  })
}

test "a cycle is reported, and stays unresolved until one of its commits is answered"
    with scenarios {
  with_files(broken_log(["c"]), "", () => {
    skipped = run_command("log", input: "s\ns\n")
    expect skipped.stdout == broken_log(["c"]).join("\n")
    expect skipped.stderr.starts_with(
      "Cycle of trailers: c00000000000 -> b00000000000 -> c00000000000\n"
    )
    expect skipped.stderr.count("runs into a cycle") == 2

    expect run_command("log", input: "s\no\n").stdout == broken_log().join("\n")
    answered = run_command("log", input: "1\n")
    expect answered.stdout == broken_log(["a"], ["a"]).join("\n")
    expect not answered.stderr.contains("[2/2]") and not answered.stderr.contains("Unresolved")
  })
}

test "a skipped hash that isn't in the log is reported" with scenarios {
  with_files(broken_log(["f"]), "", () => {
    result = run_command("log", input: "s\n")
    expect result.stdout == broken_log(["f"]).join("\n")
    expect result.stderr.count("leads to f00000000000 (not in the log)") == 2
  })
}

test "an ambiguous abbreviation is called that, and can't be confirmed" with scenarios {
  pick = line_naming("aaaa")
  originals = [entry("aaaa1", "main", "Docs"), entry("aaaa2", "main", "Fix")]
  with_files(
    [written("c", "v1", "Fix", [pick]), written("b", "v2", "Fix", [pick])] + originals,
    "",
    () => {
      result = run_command("log", input: "o\n1\n")
      expect result.stderr.contains("""
        [1/1] aaaa (the start of several hashes)
        It's named by the trailer of b00000000000 Fix (v2), and by 1 more.
        """)
      expect result.stdout.count(pick_line("aaaa2")) == 2
    },
  )
}

test "typing an ambiguous abbreviation doesn't confirm it either" with scenarios {
  log = [
    entry("c", "v1", "Fix", ["b"]),
    written("b", "v2", "Fix", [line_naming("aaaa")]),
    entry("aaaa1", "main", "Docs"),
    entry("aaaa2", "main", "Fix"),
  ]
  with_files(log, "", () => {
    result = run_command("log", input: "aaaa\ns\n")
    expect result.stdout
      == [log[0], with_headers(log[1], ["Ambiguous: aaaa"]), log[2], log[3]].join("\n")
    expect result.stderr.contains("Several commits begin with that.")
    expect result.stderr.count("Unresolved") == 2
  })
}

test "an ambiguous abbreviation that I skipped is asked about again in a run on the written log"
    with scenarios {
  originals: List<Text> = [entry("abcdef11", "main", "Docs"), entry("b", "main", "Fix")]
  skipped = written("d", "v1", "Fix", [line_naming("abcdef1")])
  marked = with_headers(skipped, ["Ambiguous: abcdef1"])
  expected = (originals + [entry("c", "v2", "Fix", ["b"]), marked]).join("\n")
  with_files(originals + [entry("c", "v2", "Fix", ["abcdef12"]), skipped], "", () => {
    first = run_command("log --upstream main", input: "s\n1\ny\n")
    second = run_command("repaired.log --upstream main --out second.log", input: "s\ny\n")
    expect second.stderr.contains("[1/1] abcdef1 (the start of several hashes)")
    for (result, name) in [(first, "repaired.log"), (second, "second.log")] {
      expect result.stdout == expected and result.stderr.contains("Unresolved: d00000000000")
      expect result.exit_code == 0 and read_file(name) == expected
    }
  })
}

test "the trailers are written after a yes, and a second run has nothing to ask" with scenarios {
  with_files(broken_log(), "", () => {
    first = run_command("log", input: "1\nmaybe\nY\n")
    expect first.exit_code == 0 and read_file("repaired.log") == first.stdout
    expect run_command("repaired.log -o again", input: "yes\n") == CommandResult {
      stdout: first.stdout,
      stderr: "\nWrite these trailers to again? [y/N]\nWrote again.\n",
    }
  })
}

test "nothing is written without a yes" with scenarios {
  with_files(broken_log(), "", () => {
    write_file("out", "earlier work")
    result = run_command("log -o out", input: each("1\nn\n", "1\n\n", "1\n", "y\n", ""))
    expect result.exit_code == 1 and read_file("out") == "earlier work"
    expect result.stderr.ends_with(
      "Replace out with these trailers? [y/N]\npick-repair: nothing was written\n"
    )
  })
}

test "an input is never replaced" with scenarios {
  with_files(broken_log(), "", () => {
    expect run_command("log map -o {each("./log", "map")}", input: "1\ny\n")
      == refusal("the output would replace an input; choose another file with --out")
  })
}

test "an output in a folder that doesn't exist is refused before any question" with scenarios {
  with_files(broken_log(), "", () => {
    expect run_command("log --upstream main --out nope/repaired.log", input: "1\ny\n")
      == refusal("nope/repaired.log: no such file or folder")
  })
}

test "an output that's a folder is refused before any question" with scenarios {
  with_files(broken_log(), "", () => {
    (folder, option) = each(("reports", "--out reports"), ("repaired.log", ""))
    write_file("{folder}/earlier.txt", "earlier work")
    expect run_command("log --upstream main {option}", input: "1\ny\n")
      == refusal("{folder}: it's a folder")
    expect read_file("{folder}/earlier.txt") == "earlier work"
  })
}

test "a default output that's a link is refused before any question" with scenarios {
  with_files(broken_log(), "", () => {
    write_file("precious", "earlier work")
    make_link("repaired.log", "precious")
    expect run_command("log", input: "1\ny\n") == link_refusal("repaired.log")
    expect read_file("precious") == "earlier work"
  })
}

table Target | path: Str {
  file       | "precious"
  below      | "folder/precious"
  above      | "../precious"
  absent     | "absent"
  folder     | "folder"
  input      | "log"
  link       | "link"
  itself     | "loop"
}

// Links the default output to the target, and returns the disk's files as they then are.
fn plant_link(name: Str, target: Target) -> Map<Text, List<u8>> {
  for file in ["precious", "folder/precious", "../precious"] { write_file(file, "earlier work") }
  make_link("link", "precious")
  make_link("loop", name)
  make_link(name, target.path)
  main_host().edit_disk(disk => disk.files)
}

test "without --out, a link to anything is refused at once, and no file changes" with scenarios {
  with_files(broken_log(), "", () => {
    (name, option) = each(("repaired.log", ""), ("repaired.sh", "--notes"))
    before = plant_link(name, each(Target.all))
    expect run_command("log {option}", input: "1\ny\n") == link_refusal(name)
    expect main_host().edit_disk(disk => disk.files) == before
  })
}

test "without --out, no file changes through a link that appears during the run" with scenarios {
  with_files(broken_log(), "", () => {
    (name, option) = each(("repaired.log", ""), ("repaired.sh", "--notes"))
    app = start_command("log {option}")
    (early, awaited, late) = each(("", "Pick one", "1\ny\n"), ("1\n", "[y/N]", "y\n"))
    app.type_text(early)
    expect becomes_true(2s, () => app.stderr().contains(awaited))
    before = plant_link(name, each(Target.all))
    app.type_text(late)
    expect app.wait_for_exit(1s) == 3 and app.stdout().contains(pick_line("a"))
    expect main_host().edit_disk(disk => disk.files) == before
  })
}

test "a link that I give by --out is followed, even with the default's name" with scenarios {
  with_files(broken_log(), "", () => {
    target = each(Target.file, Target.below, Target.absent)
    _ = plant_link("repaired.log", target)
    result = run_command("log --out repaired.log", input: "1\ny\n")
    expect result.exit_code == 0 and read_file(target.path) == result.stdout
  })
}

table Step | text: Str {
  folder   | "folder"
  file     | "file"
  absent   | "absent"
  same     | "."
}

// Each folder on the disk has a file and a folder, as deep as the paths go.
test "an output is either written, or refused before any question with nothing created" (
  above: [Step?; 2],
  last: Step,
  has_slash: Bool,
) with scenarios {
  way = above.filter_map(step => step)
  out = (way + [last]).map(step => step.text).join("/") + if has_slash { "/" } else { "" }
  with_files(broken_log(), "", () => {
    for depth in 0..4 { write_file("folder/".repeat(depth) + "file", "earlier work") }
    before = main_host().edit_disk(disk => (disk.files, disk.folders))
    result = run_command("log -o {out}", input: "1\ny\n")
    if way.all(step => step is :folder | :same) and last is :file | :absent and not has_slash {
      expect result.exit_code == 0 and read_file(out.replace("./", "")) == result.stdout
    } else {
      expect result.exit_code == 2 and result.stdout.is_empty()
      expect result.stderr.starts_with("pick-repair: {out}: ") and result.stderr.count("\n") == 1
      expect main_host().edit_disk(disk => (disk.files, disk.folders)) == before
    }
  })
}

test "if the file can't be written, the answers are still on standard output" with scenarios {
  with_files(broken_log(), "", () => {
    main_host().edit_disk(disk => { disk.free_bytes = 0 })
    result = run_command("log -o out", input: "1\ny\n")
    expect result.exit_code == 3 and result.stdout == broken_log(["a"], ["a"]).join("\n")
  })
}

test "whatever fails, the output is the old file or the new one" with scenarios {
  with_files(broken_log(), "", () => {
    write_file("out", "earlier work")
    check_all_or_nothing("log -o out", input: "1\ny\n")
  })
}

// Expects a run to print these entries, and to write just what it printed. Standard error has to
// include each of the texts in `says`.
fn expect_repair(
  log: [Text],
  args: Str,
  input: Str,
  expected: [Text],
  map: Str = "",
  says: [Str] = [],
) {
  with_files(log, map, () => {
    result = run_command(args, input: input)
    expect result.stdout == expected.join("\n")
    expect result.exit_code == 0 and read_file("repaired.log") == result.stdout
    for text in says { expect result.stderr.contains(text) }
    expect result.stderr.cut_text("Wrote repaired.log.\n") is (_, some(""))
  })
}

const leak = "parser: fix a leak"
const crash = "lexer: avoid a crash"
const race = "net: close a race"
const release = "Release 2.0.1"
const reviewed = "Reviewed-by: Bo <bo@example.com>"
const signed = "Signed-off-by: Ann <ann@example.com>"

test "a backport that had a conflict keeps its trailers" with scenarios {
  pick = pick_line("a")
  log = [
    exported("a", "main", [leak, "", reviewed, signed]),
    exported("b", "stable-1", [
      leak,
      "",
      "Free the buffer.",
      "",
      reviewed,
      signed,
      pick,
      "",
      "# Conflicts:",
      "#       a.c",
    ]),
  ]
  expect_repair(log, "log --upstream main", "y\n", [
    written("a", "main", leak, [reviewed, signed]),
    written("b", "stable-1", leak, [reviewed, signed, pick]),
  ])
}

test "an added trailer goes at the end of the block before the conflicts" with scenarios {
  log = [
    exported("a", "main", [leak, "", reviewed, signed]),
    exported("b", "stable-1", [
      leak,
      "",
      reviewed,
      signed,
      "",
      "# Conflicts:",
      "#       a.c",
      "#       b.c",
    ]),
  ]
  expect_repair(log, "log --upstream main", "1\ny\n", [
    written("a", "main", leak, [reviewed, signed]),
    written("b", "stable-1", leak, [reviewed, signed, pick_line("a")]),
  ])
}

test "the older list of conflicts isn't printed, alone or with the newer" with scenarios {
  (from_a, from_b) = (pick_line("a"), pick_line("b"))
  log = [
    exported("a", "main", [leak, "", reviewed, signed]),
    exported("b", "stable-2", [leak, "", signed, from_a, "", "Conflicts:", "        a.c"]),
    exported("c", "stable-1", [
      leak,
      "",
      signed,
      from_a,
      from_b,
      reviewed,
      "",
      "Conflicts:",
      "",
      "        a.c",
      "",
      "# Conflicts:",
      "#       b.c",
    ]),
  ]
  expect_repair(log, "log --upstream main", "s\ny\n", [
    written("a", "main", leak, [reviewed, signed]),
    written("b", "stable-2", leak, [signed, from_a]),
    written("c", "stable-1", leak, [signed, from_a, reviewed]),
  ])
}

test "a subject may begin with #, and conflicts may come anywhere after it" with scenarios {
  (subject, pick) = ("#12 fix a leak", pick_line("a"))
  log = [
    exported("a", "main", [subject]),
    exported("b", "stable-3", [subject, "", "Conflicts:", "        a.c"]),
    exported("c", "stable-2", [subject, "", "Change-Id: I12ab", "# Conflicts:", "#       a.c"]),
    exported("d", "stable-1", [subject, "", "Conflicts:", "        a.c", "", signed, pick]),
  ]
  expect_repair(log, "log --upstream main", "1\n1\ny\n", [
    written("a", "main", subject, []),
    written("b", "stable-3", subject, [pick]),
    written("c", "stable-2", subject, ["Change-Id: I12ab", pick]),
    written("d", "stable-1", subject, [signed, pick]),
  ])
}

const countersigned = "Signed-off-by: Cy <cy@example.com>"
const prose: List<Str> = [leak, "", "Free the buffer."]
const conflicts: List<Str> = ["", "# Conflicts:", "#       a.c"]

test "a backport of a backport that had a conflict keeps its review and sign-off" with scenarios {
  from_a = pick_line("a")
  original = prose + ["", reviewed, signed]
  backport = original + [from_a] + conflicts
  log = [
    exported("a", "main", original),
    exported("b", "stable-2", backport),
    exported("c", "stable-1", backport + [pick_line("b")]),
  ]
  expect_repair(log, "log --upstream main", "s\ny\n", [
    written("a", "main", leak, [reviewed, signed]),
    written("b", "stable-2", leak, [reviewed, signed, from_a]),
    written("c", "stable-1", leak, [reviewed, signed, from_a]),
  ])
}

test "the trailers between several lists of conflicts make one block" with scenarios {
  from_a = pick_line("a")
  original = prose + ["", reviewed, signed]
  first = original + [from_a] + conflicts
  second = first + [pick_line("b"), countersigned] + conflicts + ["#       b.c"]
  log = [
    exported("a", "main", original),
    exported("b", "stable-2", first),
    exported("c", "stable-1", second),
    exported("d", "stable-0", second + [pick_line("c")]),
    exported("e", "vendor", first + [countersigned]),
  ]
  expect_repair(log, "log --upstream main", "1\ny\n", [
    written("a", "main", leak, [reviewed, signed]),
    written("b", "stable-2", leak, [reviewed, signed, from_a]),
    written("c", "stable-1", leak, [reviewed, signed, from_a, countersigned]),
    written("d", "stable-0", leak, [reviewed, signed, countersigned, from_a]),
    written("e", "vendor", leak, [reviewed, signed, from_a, countersigned]),
  ])
}

test "any trailers may follow a list of conflicts, and prose above it stays out" with scenarios {
  (from_a, change) = (pick_line("a"), "Change-Id: I12ab")
  original = prose + ["", reviewed, signed]
  log = [
    exported("a", "main", original),
    exported("b", "stable-3", original + [from_a, "", "Conflicts:", "        a.c", "", change]),
    exported("c", "stable-2", prose + ["# Conflicts:", "#       a.c", from_a]),
    exported("d", "stable-1", original + conflicts + [countersigned]),
  ]
  expect_repair(log, "log --upstream main", "1\ny\n", [
    written("a", "main", leak, [reviewed, signed]),
    written("b", "stable-3", leak, [reviewed, signed, from_a, change]),
    written("c", "stable-2", leak, [from_a]),
    written("d", "stable-1", leak, [reviewed, signed, countersigned, from_a]),
  ])
}

test "another comment, and a list with prose after it, are ordinary lines" with scenarios {
  (from_a, comment) = (pick_line("a"), "# 4.19 and later")
  original = prose + ["", reviewed, signed]
  remark = ["", "Conflicts:", "        a.c", "", "Kept the old name of the buffer.", ""]
  log = [
    exported("a", "main", original),
    exported("b", "stable-2", prose + ["", reviewed, comment, signed, from_a]),
    exported("c", "stable-1", original + [from_a] + remark + [countersigned]),
  ]
  expect_repair(log, "log --upstream main", "y\n", [
    written("a", "main", leak, [reviewed, signed]),
    written("b", "stable-2", leak, [reviewed, comment, signed, from_a]),
    written("c", "stable-1", leak, [from_a, countersigned]),
  ])
}

test "with no upstream branch, the backport is asked about, and not the original" with scenarios {
  log = [
    exported("a", "main", [leak, "", reviewed, signed]),
    exported("9", "main", ["Start"]),
    exported("b", "stable-1", [leak, "", reviewed, signed]),
    exported("9", "stable-1", ["Start"]),
  ]
  expect_repair(log, "log", "1\ny\n", [
    written("a", "main", leak, [reviewed, signed]),
    entry("9", "main", "Start"),
    written("b", "stable-1", leak, [reviewed, signed, pick_line("a")]),
  ])
}

test "a backport's tag counts for more than the order of the branches" with scenarios {
  log = [
    exported("9", "main", ["Start"]),
    exported("b", "stable-2", ["[2.x] {leak}"]),
    exported("d", "stable-2", [crash]),
    exported("c", "stable-1", [leak]),
    exported("e", "stable-1", [crash]),
  ]
  expect_repair(log, "log", "1\n1\ny\n", [
    entry("9", "main", "Start"),
    entry("b", "stable-2", "[2.x] {leak}", ["c"]),
    entry("d", "stable-2", crash),
    entry("c", "stable-1", leak),
    entry("e", "stable-1", crash, ["d"]),
  ])
}

test "with no branch names, the commit that's listed last is the original" with scenarios {
  log = [exported("b", "", [leak]), exported("a", "", [leak])]
  expect_repair(log, "log", "1\ny\n", [entry("b", "", leak, ["a"]), entry("a", "", leak)])
}

test "a block reads back after its commit is called an original" with scenarios {
  block: List<Str> =
    each([signed, "# by hand"], [signed, "Conflicts:", "\ta.c"], [reviewed, "[ bo: adjusted ]"])
  var log = exported("a", "main", [leak, ""] + block + [pick_line("a")])

  // Only a verbatim entry has a list of conflicts just above a trailer.
  if block.has("Conflicts:") { log = log.replace("Author:", "Trailers: verbatim\nAuthor:") }
  with_files([log], "", () => {
    first = run_command("log", input: "o\ny\n")
    expect first.stdout.ends_with(leak + "\n\n" + block.map(line => "    {line}\n").join(""))
    expect run_command("repaired.log -o again").stdout == first.stdout
  })
}

test "an earlier line doesn't go on naming a backport that the chain passes through"
    with scenarios {
  original = entry("a", "main", leak)

  // c was picked from a commit that's lost, which was picked from b.
  expect_repair(
    [original, entry("b", "v3", leak), entry("c", "v1", leak, ["b", "f"])],
    "log -u main",
    "b000\n1\ny\n",
    [original, entry("b", "v3", leak, ["a"]), entry("c", "v1", leak, ["a"])],
  )
}

test "an answer doesn't bring back a line of a pile that skips a step" with scenarios {
  log = [
    entry("a", "main", leak),
    entry("b", "v4", leak),
    entry("c", "v3", leak, ["b"]),
    entry("d", "v2", leak, ["c"]),
    entry("e", "v1", leak, ["b", "d"]),
  ]
  expect_repair(log, "log -u main", "1\ny\n", [
    log[0],
    entry("b", "v4", leak, ["a"]),
    entry("c", "v3", leak, ["a"]),
    entry("d", "v2", leak, ["a"]),
    entry("e", "v1", leak, ["a"]),
  ])
}

test "I'm told to check a squash that still names a backport" with scenarios {
  (test_it, both) = ("parser: test the leak", "parser: fix a leak, and test it")
  parts: List<Text> = [
    entry("a", "main", leak),
    entry("b", "main", test_it),
    entry("c", "stable-2", leak, ["a"]),
    entry("d", "stable-2", test_it, ["b"]),
  ]
  log = parts + [entry("e", "stable-1", both, ["a", "c", "b", "d"])]
  expected = parts + [entry("e", "stable-1", both, ["a", "c", "b"])]
  ending = """
    Skipped.

    Check: e00000000000 still names c00000000000
    Write these trailers to repaired.log? [y/N]
    Wrote repaired.log.

    """
  expect_repair(log, "log --upstream main", "s\ny\n", expected, says: [ending])
}

test "I'm told to check an earlier line that names a lost hash" with scenarios {
  log = [
    entry("b", "main", "parser: test the leak"),
    written("e", "stable-1", leak, [pick_line("f"), signed, pick_line("b")]),
  ]
  with_files(log, "", () => {
    expect run_command("log --upstream main", input: "n\n") == CommandResult {
      exit_code: 1,
      stdout: log.join("\n"),
      stderr: """

        Check: e00000000000 still names f00000000000
        Write these trailers to repaired.log? [y/N]
        pick-repair: nothing was written

        """,
    }
  })
}

fn checks_in(stderr: Str) -> List<Str> { stderr.lines().filter(line => line.starts_with("Check")) }

test "a hash outside the log needs no check once I've given or confirmed it" with scenarios {
  log = [
    entry("a", "main", leak),
    entry("e", "v1", leak, ["f", "9", "f", "a"]),
    entry("c", "v2", leak, ["f"]),
    entry("b", "v2", leak),
  ]
  (given, lost) =
    ("Check: e00000000000 still names 900000000000", "Check: e00000000000 still names f00000000000")
  with_files(log, "", () => {
    expect checks_in(run_command("log -u main", input: "s\ns\n").stderr) == [lost, given]
    expect checks_in(run_command("log -u main", input: "{full("9")}\ns\n").stderr) == [lost]
    expect checks_in(run_command("log -u main", input: "s\no\n").stderr) == [given]

    // To answer that a lost hash is another commit, or to give it for another, doesn't confirm it.
    expect checks_in(run_command("log -u main", input: each("s\n1\n", "{full("f")}\ns\n")).stderr)
      == [lost, given]
  })
}

test "without --notes, the blocks have what the notes say" with scenarios {
  from_a = pick_line("a")
  piled = [leak, "", signed, pick_line("9"), pick_line("f"), countersigned]
  log = [
    exported("a", "main", [leak, "", signed]) + noted([pick_line("9")], "Notes:"),
    exported("b", "stable-2", piled) + noted(["(original)"], "Notes (review):") + noted([from_a]),
    exported("c", "stable-2", [crash, "", signed, pick_line("d")]) + noted(["(original)"]),
    exported("d", "stable-1", [crash, "", signed, pick_line("c")]),
    exported("e", "stable-1", [leak, "", signed, countersigned]) + noted([from_a]),
  ]
  expect_repair(log, "log --upstream main", "y\n", [
    written("a", "main", leak, [signed]),
    written("b", "stable-2", leak, [signed, from_a, countersigned]),
    written("c", "stable-2", crash, [signed]),
    written("d", "stable-1", crash, [signed, pick_line("c")]),
    written("e", "stable-1", leak, [signed, countersigned, from_a]),
  ])
}

test "a note's earlier lines are checked, but not a hash that a note confirms" with scenarios {
  log = [
    entry("a", "main", leak),
    entry("b", "v1", leak) + noted([pick_line("f"), pick_line("9"), pick_line("a")]),
    entry("c", "v1", leak) + noted([pick_line("f"), "(confirmed)"]),
  ]
  with_files(log, "", () => {
    expect run_command("log -u main", input: "y\n").stderr == """

      Check: b00000000000 still names 900000000000
      Write these trailers to repaired.log? [y/N]
      Wrote repaired.log.

      """
  })
}

test "a note of another form is refused, with the log's name and line" with scenarios {
  log = [entry("a", "main", leak), entry("b", "v1", leak) + noted([pick_line("a"), "(original)"])]
  with_files(log, "", () => {
    expect run_command("log --upstream main", input: "y\n") == refusal(
      "log:12: expected a note of cherry-pick lines and perhaps (confirmed), or just (original)"
    )
  })
}

fn sets(digits: Str, lines: [Str], subject: Str) -> Text {
  messages = lines.map(line => " -m '{line}'").join("")
  "git notes --ref=picks add -f{messages} {full(digits)} # {subject}\n"
}

// Expects a run to print a script of these lines, and to write just what it printed.
fn expect_script(log: [Text], map: Str, args: Str, input: Str, lines: [Text]) {
  with_files(log, map, () => {
    result = run_command("log map --notes {args}", input: input)
    expect result.stdout == "set -e\n" + lines.join("")
    expect result.exit_code == 0 and read_file("repaired.sh") == result.stdout
    expect result.stderr.ends_with("Wrote repaired.sh.\n") and read_file("repaired.log") is none
  })
}

test "the script sets a note on each commit whose cherry-pick lines changed" with scenarios {
  log = [
    exported("a", "main", [leak, "", signed]),
    exported("b", "main", [crash, "", signed]),
    exported("c", "main", [race, "", signed]),
    exported("1", "stable-2", [leak, "", signed]),
    exported("2", "stable-2", [crash, "", signed, pick_line("9")]),
    exported("3", "stable-2", [race, "", signed, pick_line("c")]),
    exported("4", "stable-1", [leak, "", signed, pick_line("1")]),
    exported("5", "stable-1", [race, "", signed, pick_line("c"), pick_line("3")]),
  ]
  expect_script(log, map_of([("9", "b")]), "-u main", "1\nq\ny\n", [
    sets("1", [pick_line("a")], leak),
    sets("2", [pick_line("b")], crash),
    sets("4", [pick_line("a")], leak),
    sets("5", [pick_line("c")], race),
  ])
}

test "the script keeps what I called an original or confirmed, and not what I skipped"
    with scenarios {
  hostile = `don't run $(touch x); ` + "`id` \\"
  log = [
    exported("a", "main", [leak, "", signed]),
    exported("b", "stable", [release]),
    exported("c", "stable", [hostile, "", signed, pick_line("f")]),
    exported("d", "stable", [crash, "", signed]),
  ]
  expect_script(log, "", "-u main", "s\no\no\ny\n", [
    sets("b", ["(original)"], release),
    sets("c", [pick_line("f"), "(confirmed)"], hostile),
  ])
}

test "a commit that has its note gets no line, and a confirmation reaches other commits"
    with scenarios {
  lost = [crash, "", signed, pick_line("f")]
  log = [
    exported("a", "main", [leak, "", signed]),
    exported("b", "stable-2", [release]) + noted(["(original)"]),
    exported("c", "stable-2", lost) + noted([pick_line("f"), "(confirmed)"]),
    exported("d", "stable-2", [leak, "", signed]) + noted([pick_line("a")]),
    exported("e", "stable-1", lost),
  ]
  expect_script(log, "", "-u main", "y\n", [sets("e", [pick_line("f"), "(confirmed)"], crash)])
}

test "a note is set again if its hash is lost or rewritten, or its commit is" with scenarios {
  log = [
    exported("a", "main", [leak, "", signed]),
    exported("b", "main", [crash, "", signed]),
    exported("c", "stable", [leak, "", signed]) + noted([pick_line("f")]),
    exported("d", "stable", [crash, "", signed]) + noted([pick_line("9")]),
    exported("e", "stable", [release]) + noted(["(original)"]),
  ]
  expect_script(log, map_of([("9", "b"), ("e", "1")]), "-u main", "1\nq\ny\n", [
    sets("c", [pick_line("a")], leak),
    sets("d", [pick_line("b")], crash),
    sets("1", ["(original)"], release),
  ])
}

test "a lengthened hash and an unresolved commit's answer get notes too" with scenarios {
  both = "Fix the parser and the lexer"
  log = [
    exported("a", "main", [leak, "", signed]),
    exported("b", "main", [crash, "", signed]),
    exported("c", "stable-2", [both, "", line_naming("a00000000000"), pick_line("b")]),
    exported("d", "stable-2", [race, "", signed, pick_line("f")]),
    exported("e", "stable-1", [race, "", signed]),
  ]
  with_files(log, "", () => {
    result = run_command("log -u main --notes", input: "{full("d")}\ns\nn\n")
    expect result.stdout
      == "set -e\n"
        + sets("c", [pick_line("a"), pick_line("b")], both)
        + sets("e", [pick_line("d")], race)
    expect result.stderr.contains("Unresolved: e00000000000")
    expect result.exit_code == 1 and read_file("repaired.sh") is none
  })
}

test "with nothing to set, the script is one line" with scenarios {
  (bump, called) = ("Bump the version", noted(["(original)"]))
  log = [
    exported("a", "stable-2", [bump]) + called,
    exported("b", "stable-1", [bump]),
    exported("c", "stable-0", [bump]) + called,
  ]
  expect_script(log, "", "", "y\n", [])
}

test "with no subject, a line ends at the hash" with scenarios {
  log = [
    exported("a", "main", [leak]),
    exported("b", "v1", []),
    exported("c", "v1", ["(no subject)"]),
  ]
  expect_script(log, "", "-u main", "o\no\ny\n", [
    "git notes --ref=picks add -f -m '(original)' {full("b")}\n",
    sets("c", ["(original)"], "(no subject)"),
  ])
}

test "a subject's control characters are replaced in the script's file too" with scenarios {
  log = [entry("a", "main", leak), entry("b", "v1", "a\rb\u{0}c\u{1b}d\u{2028}e\tf")]
  expect_script(log, "", "-u main", "o\ny\n", [
    sets("b", ["(original)"], "a\u{fffd}b\u{fffd}c\u{fffd}d\u{fffd}e\tf"),
  ])
}

test "the script's output is checked as the log's is" with scenarios {
  with_files(broken_log(), "", () => {
    expect run_command("log --notes -o log")
      == refusal("the output would replace an input; choose another file with --out")
    write_file("repaired.sh/earlier.txt", "earlier work")
    expect run_command("log --notes") == refusal("repaired.sh: it's a folder")
  })
}

test "a lost hash that a note replaced doesn't come back in a later pick" with scenarios {
  log = [
    exported("a", "main", [leak, "", signed]),
    exported("b", "stable-2", [leak, "", signed, pick_line("f")]) + noted([pick_line("a")]),
    exported("c", "stable-1", [leak, "", signed, pick_line("f"), pick_line("b")]),
  ]
  expect_script(log, "", "--upstream main", "q\ny\n", [sets("c", [pick_line("a")], leak)])
}

test "a wrong original that a note replaced doesn't come back, and a squash's other change stays"
    with scenarios {
  both = "net: fix a leak and a race"
  log = [
    exported("a", "main", [leak, "", signed]),
    exported("d", "main", [crash, "", signed]),
    exported("e", "main", [race, "", signed]),
    exported("1", "stable-3", [leak, "", signed, pick_line("d")]) + noted([pick_line("a")]),
    exported("2", "stable-3", [both, "", signed, pick_line("e"), pick_line("f")])
      + noted([pick_line("e"), pick_line("a")]),
    exported("3", "stable-2", [leak, "", signed, pick_line("d"), pick_line("1")]),
    exported("4", "stable-2", [both, "", signed, pick_line("e"), pick_line("f"), pick_line("2")]),
    exported("5", "stable-1", [
      leak,
      "",
      signed,
      pick_line("d"),
      pick_line("1"),
      countersigned,
      pick_line("3"),
    ]),
  ]
  expect_repair(log, "log --upstream main", "q\ny\n", [
    written("a", "main", leak, [signed]),
    written("d", "main", crash, [signed]),
    written("e", "main", race, [signed]),
    written("1", "stable-3", leak, [signed, pick_line("a")]),
    written("2", "stable-3", both, [signed, pick_line("e"), pick_line("a")]),
    written("3", "stable-2", leak, [signed, pick_line("a")]),
    written("4", "stable-2", both, [signed, pick_line("e"), pick_line("a")]),
    written("5", "stable-1", leak, [signed, countersigned, pick_line("a")]),
  ])
}

test "the original of a reworded backport is offered for a commit with its subject" with scenarios {
  reworded = "Fix memory leak"
  log = [
    exported("a", "main", ["parser: plug a hole", "", signed]),
    exported("d", "main", [reworded, "", signed]),
    exported("b", "stable-2", ["[2.x] {reworded}", "", signed, pick_line("a")]),
    exported("c", "stable-1", [reworded, "", signed]),
  ]
  expect_script(log, "", "--upstream main", "2\ny\n", [sets("c", [pick_line("a")], reworded)])
}

test "an original that I gave is offered for another commit with the same subject" with scenarios {
  reworded = "Fix memory leak"
  log = [
    exported("a", "main", ["parser: plug a hole", "", signed]),
    exported("b", "stable-2", [reworded, "", signed]),
    exported("e", "stable-1", [release, "", signed]),
    exported("c", "stable-1", [reworded, "", signed]),
  ]
  (given, described) = each(("a", "parser: plug a hole (main)"), ("f", "(not in the log)"))
  input = "{full(given)}\no\n1\ny\n"
  picked = pick_line(given)
  note: List<Str> = if given == "f" { [picked, "(confirmed)"] } else { [picked] }
  expect_script(log, "", "--upstream main", input, [
    sets("b", note, reworded),
    sets("e", ["(original)"], release),
    sets("c", note, reworded),
  ])
  with_files(log, "", () => {
    stderr = run_command("log --upstream main", input: input).stderr
    expect stderr.count("No original has a similar subject.") == 1
    expect stderr.contains("  1) 100% {given}00000000000 {described}\n  o)")
  })
}

// Returns a message as Linux has them, with each of these lines as a paragraph under the subject.
fn linux_message(subject: Str, lines: [Str] = []) -> List<Str> {
  var message: List<Str> = [subject, ""]
  for line in lines { message.extend([line, ""]) }
  message + ["Some words about it.", "", signed, countersigned]
}

test "a backport with an upstream line isn't asked about, and gets git's usual line"
    with scenarios {
  log = [
    exported("a", "main", linux_message(leak)),
    exported("b", "main", linux_message(crash)),
    exported("c", "main", linux_message(race)),
    exported("1", "stable-2", linux_message(leak, [upstream_line("a")])),
    exported("2", "stable-2", linux_message(crash, [bracketed_line("b")])),
    exported("3", "stable-2", linux_message(race, ["commit {full("c")} upstream"])),
  ]
  expect_repair(log, each("log --upstream main", "log"), "y\n", [
    written("a", "main", leak, [signed, countersigned]),
    written("b", "main", crash, [signed, countersigned]),
    written("c", "main", race, [signed, countersigned]),
    written("1", "stable-2", leak, [signed, countersigned, pick_line("a")]),
    written("2", "stable-2", crash, [signed, countersigned, pick_line("b")]),
    written("3", "stable-2", race, [signed, countersigned, pick_line("c")]),
  ])
}

test "an upstream line's hash is rewritten, lengthened and followed" with scenarios {
  log = [
    exported("a", "main", linux_message(leak)),
    exported("b", "main", linux_message(crash)),
    exported("1", "stable-2", linux_message(leak, [upstream_line("9")])),
    exported("2", "stable-2", linux_message(crash, ["[ Upstream commit b00000000000 ]"])),
    exported("3", "stable-1", linux_message(leak, [bracketed_line("1")])),
  ]
  expected = [
    written("a", "main", leak, [signed, countersigned]),
    written("b", "main", crash, [signed, countersigned]),
    written("1", "stable-2", leak, [signed, countersigned, pick_line("a")]),
    written("2", "stable-2", crash, [signed, countersigned, pick_line("b")]),
    written("3", "stable-1", leak, [signed, countersigned, pick_line("a")]),
  ]
  expect_repair(log, "log map --upstream main", "q\ny\n", expected, map_of([("9", "a")]))
}

test "a lost hash is one question, whichever kinds of line name it" with scenarios {
  log = [
    exported("a", "main", linux_message(leak)),
    exported("1", "stable-3", linux_message(leak, [upstream_line("f")])),
    exported("2", "stable-2", linux_message(leak, [bracketed_line("f")])),
    exported("3", "stable-1", linux_message(leak) + [pick_line("f")]),
  ]
  expected = [
    written("a", "main", leak, [signed, countersigned]),
    written("1", "stable-3", leak, [signed, countersigned, pick_line("a")]),
    written("2", "stable-2", leak, [signed, countersigned, pick_line("a")]),
    written("3", "stable-1", leak, [signed, countersigned, pick_line("a")]),
  ]
  question = "[1/1] f00000000000 (not in the log)"
  expect_repair(log, "log --upstream main", "1\ny\n", expected, says: [question])
}

test "the first upstream line counts, unless there's a cherry-pick line" with scenarios {
  block: List<Str> = [signed, pick_line("b"), countersigned]
  log = [
    exported("a", "main", linux_message(leak)),
    exported("b", "main", linux_message(crash)),
    exported("1", "stable-2", linux_message(leak, [bracketed_line("a"), upstream_line("b")])),
    exported("2", "stable-2", [crash, "", upstream_line("a"), "", "Some words.", ""] + block),
  ]
  expect_repair(log, "log --upstream main", "y\n", [
    written("a", "main", leak, [signed, countersigned]),
    written("b", "main", crash, [signed, countersigned]),
    written("1", "stable-2", leak, [signed, countersigned, pick_line("a")]),
    written("2", "stable-2", crash, block),
  ])
}

test "a line that's indented, is the subject or has another form is prose" with scenarios {
  log = [
    exported("a", "main", linux_message(leak)),
    exported("1", "stable-2", linux_message(leak, [
      "  {upstream_line("a")}",
      "This reverts {upstream_line("a")}",
      "[Upstream commit {full("a")}]",
      "commit abc upstream.",
      "Commit {full("a")} upstream.",
    ])),
    exported("2", "stable-2", linux_message(upstream_line("a"))),
  ]
  expected = [
    written("a", "main", leak, [signed, countersigned]),
    written("1", "stable-2", leak, [signed, countersigned]),
    written("2", "stable-2", upstream_line("a"), [signed, countersigned]),
  ]
  question = ["[1/2]", "no cherry-pick trailer"]
  expect_repair(log, "log --upstream main", "q\ny\n", expected, says: question)
}

test "an upstream line counts amid prose, and doesn't make prose a block" with scenarios {
  log = [
    exported("1", "stable-2", [leak, "", bracketed_line("a"), "", "Some words."]),
    exported("2", "stable-2", [crash, "", "Some words.", upstream_line("b"), "More.", "", signed]),
    exported("a", "main", linux_message(leak)),
    exported("b", "main", linux_message(crash)),
  ]
  expect_repair(log, "log", "y\n", [
    entry("1", "stable-2", leak, ["a"]),
    written("2", "stable-2", crash, [signed, pick_line("b")]),
    written("a", "main", leak, [signed, countersigned]),
    written("b", "main", crash, [signed, countersigned]),
  ])
}

test "an upstream line with the full, newest hash of an original needs no note" with scenarios {
  quirk = "vendor: add a quirk"
  log = [
    exported("a", "main", linux_message(leak)),
    exported("b", "main", linux_message(crash)),
    exported("c", "main", linux_message(race)),
    exported("1", "stable-2", linux_message(leak, [upstream_line("a")])),
    exported("2", "stable-2", linux_message(crash, [bracketed_line("9")])),
    exported("3", "stable-2", linux_message(race, ["commit c00000000000 upstream."])),
    exported("4", "stable-2", linux_message(quirk, [bracketed_line("f")])),
  ]
  expect_script(log, map_of([("9", "b")]), "--upstream main", "o\nq\ny\n", [
    sets("2", [pick_line("b")], crash),
    sets("3", [pick_line("c")], race),
    sets("4", [pick_line("f"), "(confirmed)"], quirk),
  ])
}

test "a block with an upstream line reads back after its commit is called an original"
    with scenarios {
  block: List<Str> = [upstream_line("a"), signed]
  with_files([exported("a", "main", [leak, ""] + block)], "", () => {
    first = run_command("log", input: "o\ny\n")
    expect first.exit_code == 0 and first.stdout == written("a", "main", leak, block)
    expect run_command("repaired.log -o again", input: "y\n") == CommandResult {
      stdout: first.stdout,
      stderr: "\nWrite these trailers to again? [y/N]\nWrote again.\n",
    }
  })
}

test "a stable revert isn't taken for a backport of the fix that it removes" with scenarios {
  revert = "Revert \"{leak}\""
  wrapped = "This reverts commit {full("b")} which is"
  log = [
    exported("a", "main", linux_message(leak)),
    exported("c", "stable-1", [
      revert,
      "",
      wrapped,
      upstream_line("a"),
      "",
      "It broke.",
      "",
      signed,
    ]),
    exported("b", "stable-1", linux_message(leak, [upstream_line("a")])),
  ]
  expect_script(log, "", "--upstream main", "o\ny\n", [sets("c", ["(original)"], revert)])
  with_files(log, "", () => {
    expect run_command("log --upstream main").stderr.contains("It has no cherry-pick trailer.")
  })
}

test "in a revert, only an upstream line above what it reverts counts, or a cherry-pick line"
    with scenarios {
  (undo_leak, undo_crash) = ("Revert \"{leak}\"", "Revert \"{crash}\"")
  reverts = "This reverts commit {full("a")}."
  quoting = ["This reverts commit {full("f")}.", "Its message began:", bracketed_line("b")]
  log = [
    exported("c", "main", linux_message(undo_leak, [reverts])),
    exported("a", "main", linux_message(leak)),
    exported("b", "main", linux_message(crash)),
    exported("1", "stable-2", linux_message(undo_leak, [upstream_line("c"), reverts])),
    exported("2", "stable-2", linux_message(undo_crash, quoting.map(line => line[..]))),
    exported("3", "stable-1", linux_message(undo_leak, [reverts]) + [pick_line("c")]),
  ]
  expect_repair(log, "log", "y\n", [
    written("c", "main", undo_leak, [signed, countersigned]),
    written("a", "main", leak, [signed, countersigned]),
    written("b", "main", crash, [signed, countersigned]),
    written("1", "stable-2", undo_leak, [signed, countersigned, pick_line("c")]),
    written("2", "stable-2", undo_crash, [signed, countersigned]),
    written("3", "stable-1", undo_leak, [signed, countersigned, pick_line("c")]),
  ])
}

test "an answer for a cycle's second commit carries to the first, and to one that leads into it"
    with scenarios {
  log = [
    exported("a", "main", [leak, "", signed]),
    exported("b", "stable-3", [leak, "", signed, pick_line("c")]),
    exported("c", "stable-2", [leak, "", signed, pick_line("b")]),
    exported("d", "stable-1", [leak, "", signed, pick_line("c")]),
  ]
  expected = [
    written("a", "main", leak, [signed]),
    written("b", "stable-3", leak, [signed, pick_line("a")]),
    written("c", "stable-2", leak, [signed, pick_line("a")]),
    written("d", "stable-1", leak, [signed, pick_line("a")]),
  ]
  expect_repair(log, "log --upstream main", "s\n1\ny\n", expected, says: ["Cycle of trailers"])
}

test "the map may have a heading, its later line wins, and all zeros is no rewrite" with scenarios {
  log = [
    exported("a", "main", [leak, "", signed]),
    exported("b", "main", [crash, "", signed]),
    exported("c", "stable-1", [leak, "", signed, pick_line("1")]),
    exported("d", "stable-1", [crash, "", signed, pick_line("b")]),
  ]
  expected = [
    written("a", "main", leak, [signed]),
    written("b", "main", crash, [signed]),
    written("c", "stable-1", leak, [signed, pick_line("a")]),
    written("e", "stable-1", crash, [signed, pick_line("b")]),
  ]
  map = "old new\n" + map_of([("2", "a"), ("1", "b"), ("1", "2"), ("b", "0"), ("d", "e")])
  with_files(log, map, () => {
    result = run_command("log map --upstream main")
    expect result.stdout == expected.join("\n") and result.stderr.contains("nothing was written")
    expect result.exit_code == 1 and read_file("repaired.log") is none
  })
}

// Returns the entries with each hash as long as those of SHA-256.
fn as_sha256(entries: [Text]) -> List<Text> {
  entries.map(text => text.replace("0".repeat(39), "0".repeat(63)))
}

test "a log may have SHA-256 hashes" with scenarios {
  log = [
    exported("a", "main", [leak, "", signed]),
    exported("b", "stable-2", ["Plug a hole", "", signed]),
    exported("c", "stable-1", ["Plug a hole", "", signed, pick_line("b")]),
  ]
  expected = [
    written("a", "main", leak, [signed]),
    written("b", "stable-2", "Plug a hole", [signed, pick_line("a")]),
    written("c", "stable-1", "Plug a hole", [signed, pick_line("a")]),
  ]

  // The first reply is unknown, and the second would make a cycle.
  (input, says) = ("9999\nc000000\nA000000\ny\n", ["would make a cycle"])
  expect_repair(as_sha256(log), "log --upstream main", input, as_sha256(expected), says: says)
}

test "a verbatim block is written again as it was, but not over its own log" with scenarios {
  (remark, pick) = ("[ bo: adjusted the context ]", pick_line("a"))
  log = [
    exported("a", "main", [leak, "", reviewed, remark, pick]),
    exported("b", "stable-1", [leak, "", signed, pick]),
  ]
  expected = [
    with_headers(written("a", "main", leak, [reviewed, remark]), ["Trailers: verbatim"]),
    written("b", "stable-1", leak, [signed, pick]),
  ].join("\n")
  with_files(log, "", () => {
    first = run_command("log --upstream main", input: "o\ny\n")
    second = run_command("repaired.log --upstream main --out second.log", input: "y\n")
    expect run_command("repaired.log --upstream main", input: "y\n")
      == refusal("the output would replace an input; choose another file with --out")
    for (result, name) in [(first, "repaired.log"), (second, "second.log")] {
      expect result.exit_code == 0 and result.stdout == expected and read_file(name) == expected
    }
  })
}

test "a header is written on the entry with the ambiguous line, and not where it was read"
    with scenarios {
  (longer, shorter) = (line_naming("abcdef11"), line_naming("abcde"))
  log = [
    with_headers(exported("abcdef11", "main", [leak, "", signed]), ["Ambiguous: abcdef1"]),
    exported("b", "stable-2", [leak, "", signed, longer]),
    exported("c", "stable-1", [leak, "", signed, shorter]),
  ]
  expected = [
    written("abcdef11", "main", leak, [signed]),
    written("b", "stable-2", leak, [signed, pick_line("abcdef11")]),
    with_headers(written("c", "stable-1", leak, [signed, shorter]), ["Ambiguous: abcde"]),
  ]
  expect_repair(log, "log --upstream main", "s\ny\n", expected, says: [
    "the start of several hashes",
  ])
}

type Reply = first | own | skip | typed(Name)

fn Reply.line(self) -> Text {
  match self {
    :first => "1\n"
    :own => "o\n"
    :skip => "s\n"
    :typed(name) => "{full(name.digits)}\n"
  }
}

// This judges a run only by what it prints.
test "each line of a resolved commit names an original, or I'm told once to check it" (
  drafts: [Draft; 5],
  replies: [Reply; 6],
) with scenarios {
  with_files([Model.new(drafts, false).log()], map_of([("e1", "a")]), () => {
    result = run_command("log map", input: replies.map(reply => reply.line()).join(""))
    printed = git_log.parse(result.stdout)
    var expected = List<Text>()
    for commit in printed {
      short = commit.hash.first_bytes(12)
      if result.stderr.contains("Unresolved: {short}") { continue }
      for hash in commit.picks() {
        is_original = if printed.first_where(other => other.hash == hash) is some(named) {
          named.picks().is_empty()
        } else {
          result.stderr.contains("The original is {hash.first_bytes(12)} (not in the log)")
        }

        if not is_original {
          expected.push_unique("Check: {short} still names {hash.first_bytes(12)}")
        }
      }
    }

    // The checks come together, after what's unresolved and just before the last question.
    expect printed.size == 5 and checks_in(result.stderr).size == expected.size
    expect result.stderr.contains((expected + ["Write these trailers"]).join("\n"))
  })
}

test "questions, reports and exit codes are the same with --notes" (
  drafts: [Draft; 5],
  notes: [Note?; 5],
  replies: [Reply; 6],
) with scenarios {
  with_files([Model.new(drafts, false, notes).log()], map_of([("e1", "a")]), () => {
    input = replies.map(reply => reply.line()).join("") + each("", "q\ny\n")
    plain = run_command("log map -o a.out", input: input)
    result = run_command("log map -o b.out --notes", input: input)
    expect result.stderr.replace("b.out", "a.out") == plain.stderr
    expect result.exit_code == plain.exit_code
    expect read_file("b.out") == if result.exit_code == 0 { result.stdout } else { none }
  })
}

const down = "\u{1b}[B"
const up = "\u{1b}[A"

// Types the keys, and waits for the end of the screen to show the text.
fn press(app: HostProcess, keys: Str, expected: Str) {
  app.type_text(keys)
  expect becomes_true(2s, () => {
    var pane = tui.Pane.new(80, 24, 0)
    _ = pane.push(app.terminal_output().bytes)
    pane.frame(0).text().trim_end().ends_with(expected)
  })
}

fn start_at_menu() -> HostProcess {
  app = start_command("log", has_terminal: true)
  press(app, "", "Skip all the rest")
  app
}

test "on a terminal, an original is picked from a menu" with scenarios {
  with_files(broken_log(), "", () => {
    app = start_at_menu()
    press(app, down + "\r", "[y/N]")
    app.type_text("y\r")
    expect app.wait_for_exit(1s) == 0
    expect read_file("repaired.log") == broken_log(["d"], ["d"]).join("\n")
  })
}

test "on a terminal, a typed hash can be recalled and mended" with scenarios {
  with_files(broken_log(), "", () => {
    app = start_at_menu()
    press(app, down + down + "\r", "Hash:")
    press(app, "a0009\r", "Skip all the rest")
    press(app, down + down + "\r", "Hash:")
    press(app, up, "Hash: a0009")
    press(app, "\u{7f}\r", "[y/N]")
    app.type_text("y\r")
    expect app.wait_for_exit(1s) == 0
    expect read_file("repaired.log") == broken_log(["a"], ["a"]).join("\n")
  })
}

test "on a terminal, the menu offers to call a commit the original" with scenarios {
  with_files(broken_log(), "", () => {
    app = start_at_menu()
    press(app, down.repeat(3) + "\r", "[y/N]")
    expect app.terminal_output().contains("This commit is the original")
    expect app.terminal_output().contains("The original is b00000000000")
  })
}

test "on a terminal, Esc skips, and Enter doesn't write" with scenarios {
  with_files(broken_log(), "", () => {
    app = start_at_menu()
    press(app, "\u{1b}", "[y/N]")
    app.type_text("\r")
    expect app.wait_for_exit(1s) == 1 and read_file("repaired.log") is none
  })
}

test "on a terminal, Ctrl-C stops without writing" with scenarios {
  with_files(broken_log(), "", () => {
    app = start_at_menu()
    app.type_text("\u{3}")
    expect app.wait_for_exit(1s) == 130 and read_file("repaired.log") is none
  })
}
