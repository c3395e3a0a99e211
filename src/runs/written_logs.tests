// A later run carries on from the log that an earlier one wrote.
import server/scenarios { CommandResult, read_file, run_command }
import ../main { broken_log, leak, refusal, reviewed, signed, with_files }
import ../samples { exported, pick_line, upstream_line, with_headers, written }

test "the trailers are written after a yes, and a second run has nothing to ask" with scenarios {
  with_files(broken_log(), "", () => {
    first = run_command("log", input: "1\nmaybe\nY\n")
    expect first.exit_code == 0 and read_file("repaired.log") == first.stdout
    expect run_command("repaired.log -o again", input: "yes\n") == CommandResult {
      stdout: first.stdout,
      stderr: "\nWrite these trailers to again? [y/N]\nWrote again.\n",
    }
  })
}

test "a block reads back after its commit is called an original" with scenarios {
  block: List<Str> =
    each([signed, "# by hand"], [signed, "Conflicts:", "\ta.c"], [reviewed, "[ bo: adjusted ]"])
  var log = exported("a", "main", [leak, ""] + block + [pick_line("a")])

  // Only a verbatim entry has a list of conflicts just above a trailer.
  if block.has("Conflicts:") { log = log.replace("Author:", "Trailers: verbatim\nAuthor:") }
  with_files([log], "", () => {
    first = run_command("log", input: "o\ny\n")
    expect first.stdout.ends_with(leak + "\n\n" + block.map(line => "    {line}\n").join(""))
    expect run_command("repaired.log -o again").stdout == first.stdout
  })
}

test "a verbatim block is written again as it was, but not over its own log" with scenarios {
  (remark, pick) = ("[ bo: adjusted the context ]", pick_line("a"))
  log = [
    exported("a", "main", [leak, "", reviewed, remark, pick]),
    exported("b", "stable-1", [leak, "", signed, pick]),
  ]
  expected = [
    with_headers(written("a", "main", leak, [reviewed, remark]), ["Trailers: verbatim"]),
    written("b", "stable-1", leak, [signed, pick]),
  ].join("\n")
  with_files(log, "", () => {
    first = run_command("log --upstream main", input: "o\ny\n")
    second = run_command("repaired.log --upstream main --out second.log", input: "y\n")
    expect run_command("repaired.log --upstream main", input: "y\n")
      == refusal("the output would replace an input; choose another file with --out")
    for (result, name) in [(first, "repaired.log"), (second, "second.log")] {
      expect result.exit_code == 0 and result.stdout == expected and read_file(name) == expected
    }
  })
}

test "a block with an upstream line reads back after its commit is called an original"
    with scenarios {
  block: List<Str> = [upstream_line("a"), signed]
  with_files([exported("a", "main", [leak, ""] + block)], "", () => {
    first = run_command("log", input: "o\ny\n")
    expect first.exit_code == 0 and first.stdout == written("a", "main", leak, block)
    expect run_command("repaired.log -o again", input: "y\n") == CommandResult {
      stdout: first.stdout,
      stderr: "\nWrite these trailers to again? [y/N]\nWrote again.\n",
    }
  })
}
