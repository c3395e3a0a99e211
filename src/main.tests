// These tests run the real main on a simulated machine.
import server/scenarios { CommandResult, run_command }
import ./samples { entry, full, map_of }

// Runs a test's commands on a machine that has the files "log" and "map".
fn with_files(entries: [Text], map: Str, scene: fn()) {
  log = entries.join("\n")
  scenarios.run(main, autostart: false, files: [("log", log.bytes), ("map", map.bytes)], scene)
}

fn refusal(message: Str) -> CommandResult {
  CommandResult { exit_code: 2, stderr: "pick-repair: {message}\n" }
}

test "prints the corrected block of every commit" with scenarios {
  log = [entry("c", "v1", "Fix", ["b"]), entry("b", "v2", "Fix", ["9"]), entry("a", "main", "Fix")]
  corrected = [entry("c", "v1", "Fix", ["a"]), entry("b", "v2", "Fix", ["a"]), log[2]]
  with_files(log, map_of([("9", "a")]), () => {
    expect run_command("log map") == CommandResult { stdout: corrected.join("\n") }
  })
}

test "an input that can't be used is refused, with the reason" with scenarios {
  with_files([entry("a", "main", "Fix")], map_of([("1", "2"), ("2", "1")]), () => {
    expect run_command("x") == refusal("x: no such file or folder")
    expect run_command("map") == refusal("map:1: expected a line that begins with \"commit\"")
    expect run_command("log log") == refusal("log:1: expected two full hashes, the old and the new")
    expect run_command("log map")
      == refusal("map: {full("1")} is rewritten back to itself, so it has no newest rewrite")
  })
}

test "a subject can't send escape sequences to the terminal" with scenarios {
  with_files([entry("a", "main", "Fix\u{1b}[2J")], "", () => {
    expect run_command("log").stdout == entry("a", "main", "Fix\u{fffd}[2J")
  })
}
