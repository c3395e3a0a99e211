// These helpers run the real main on a simulated machine. Most of the tests that use them are in
// runs/, with a file for each topic.
import server/scenarios { CommandResult, read_file, run_command }
import ./model { Name }
import ./samples { entry, full, map_of }

pub const leak = "parser: fix a leak"
pub const crash = "lexer: avoid a crash"
pub const race = "net: close a race"
pub const release = "Release 2.0.1"
pub const reviewed = "Reviewed-by: Bo <bo@example.com>"
pub const signed = "Signed-off-by: Ann <ann@example.com>"
pub const countersigned = "Signed-off-by: Cy <cy@example.com>"

// b has no trailer, and c was picked from it.
pub fn broken_log(b_picks: [Str] = [], c_picks: [Str] = ["b"]) -> List<Text> {
  [
    entry("d", "main", "Fix a crash"),
    entry("a", "main", "Fix a leak"),
    entry("c", "v1", "Fix a leak", c_picks),
    entry("b", "v2", "Fix a leak", b_picks),
  ]
}

// Runs a test's commands on a machine that has the files "log" and "map".
pub fn with_files(entries: [Text], map: Str, scene: fn()) {
  log = entries.join("\n")
  scenarios.run(main, autostart: false, files: [("log", log.bytes), ("map", map.bytes)], scene)
}

pub fn refusal(message: Str) -> CommandResult {
  CommandResult { exit_code: 2, stderr: "pick-repair: {message}\n" }
}

// Expects a run to print these entries, and to write just what it printed. Standard error has to
// include each of the texts in `says`.
pub fn expect_repair(
  log: [Text],
  args: Str,
  input: Str,
  expected: [Text],
  map: Str = "",
  says: [Str] = [],
) {
  with_files(log, map, () => {
    result = run_command(args, input: input)
    expect result.stdout == expected.join("\n")
    expect result.exit_code == 0 and read_file("repaired.log") == result.stdout
    for text in says { expect result.stderr.contains(text) }
    expect result.stderr.cut_text("Wrote repaired.log.\n") is (_, some(""))
  })
}

pub fn sets(digits: Str, lines: [Str], subject: Str) -> Text {
  messages = lines.map(line => " -m '{line}'").join("")
  "git notes --ref=picks add -f{messages} {full(digits)} # {subject}\n"
}

// Expects a run to print a script of these lines, and to write just what it printed.
pub fn expect_script(log: [Text], map: Str, args: Str, input: Str, lines: [Text]) {
  with_files(log, map, () => {
    result = run_command("log map --notes {args}", input: input)
    expect result.stdout == "set -e\n" + lines.join("")
    expect result.exit_code == 0 and read_file("repaired.sh") == result.stdout
    expect result.stderr.ends_with("Wrote repaired.sh.\n") and read_file("repaired.log") is none
  })
}

pub type Reply = first | own | skip | typed(Name)

pub fn Reply.line(self) -> Text {
  match self {
    :first => "1\n"
    :own => "o\n"
    :skip => "s\n"
    :typed(name) => "{full(name.digits)}\n"
  }
}

test "prints the corrected block of every commit" with scenarios {
  log = [entry("c", "v1", "Fix", ["b"]), entry("b", "v2", "Fix", ["9"]), entry("a", "main", "Fix")]
  corrected = [entry("c", "v1", "Fix", ["a"]), entry("b", "v2", "Fix", ["a"]), log[2]]
  with_files(log, map_of([("9", "a")]), () => {
    expect run_command("log map", input: each("1\n", "s\n", "q\n", "")).stdout
      == corrected.join("\n")
  })
}

test "a subject can't send escape sequences to the terminal" with scenarios {
  log = [entry("b", "v1", "Fix\u{1b}[2J"), entry("a", "main", "Fix\u{1b}[2J")]
  with_files(log, "", () => {
    result = run_command("log -u main")
    expect result.stdout == log.join("\n").replace("\u{1b}", "\u{fffd}")
    expect result.stderr.contains("Fix\u{fffd}[2J") and not result.stderr.contains("\u{1b}")
  })
}
