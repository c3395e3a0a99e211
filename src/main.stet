// pick-repair LOG [MAP] [--upstream BRANCH] [--notes] [--out FILE]
//
// Reads an exported log and a rewrite map, asks about the broken trailers, and prints each commit's
// corrected ones, or a script that sets them as git notes. It writes that to a file if the
// maintainer agrees.
import cli
import file_details
import io
import screen_io
import system
import unix { FileInfo }
import ./commits { Commit }
import ./dialog
import ./git_log
import ./hashes { Hash }
import ./history { History }
import ./printing
import ./rewrites { Rewrites }
import ./script
import ./session { Session }
import ./walk

// The only file that's written has the corrected log or the script, as it was printed and agreed
// to.
claim never uses files except [files.read, io.save]
claim before io.save(_, _) { last dialog.confirm returned true }
claim before io.save(_, contents) { print_output(contents) returned _ }

claim before io.save(_, contents) {
  (last git_log.format returned log and log == contents)
    or (last script.format returned text and text == contents)
}

claim before git_log.format(commits) { last History.corrected returned all and all == commits }
claim before script.format(commits, _) { last History.corrected returned all and all == commits }
claim before script.format(_, wanted) { last History.notes_to_set returned all and all == wanted }

// The maintainer hears what's left to check before being asked to write.
claim before dialog.confirm(_) { walk.report_checks returned _ }

claim before walk.report_checks(_, checks) {
  last History.lines_to_check returned all and all == checks
}

// No question is asked until the output has passed its check.
claim before walk.ask_all(_) { check_output returned _ }

// Repairs cherry-pick trailers that are missing, chained or point at rewritten hashes.
data Options {
  log: cli.File,    // the output of git log
  map: cli.File?,   // the rewrite map, with "OLD NEW" on each line
  upstream: Text?,  // the branch with the originals, in a log from git log --source
  notes: Bool,      // print a shell script that sets git notes, in place of the trailers
  out: cli.File?,   // where to write (default: repaired.log, or repaired.sh with --notes)
}

Options is cli.Cli {
  log as "LOG",
  map as "MAP",
  upstream as "-u --upstream BRANCH",
  notes as "--notes",
  out as "-o --out FILE"
}

// The ways that a run can fail. Each one holds the message for the user.
type Failure = bad_input(Text) | write_failed(Text)

fn read_input(file: cli.File) -> List<u8> {
  io.read(file.path()) catch e { fail Failure.bad_input(e.unquoted().text()) }
}

fn read_log(file: cli.File) -> List<Commit> {
  contents = read_input(file)
  git_log.parse(contents) catch e {
    fail Failure.bad_input("{file.text()}:{e.line_number}: {e.problem.message}")
  }
}

fn read_map(file: cli.File) -> Rewrites {
  contents = read_input(file)
  rewrites.parse(contents) catch e {
    fail Failure.bad_input(match e {
      :bad_line(number) => "{file.text()}:{number}: expected two full hashes, the old and the new"
      :endless(hash) =>
        "{file.text()}: {hash} is rewritten back to itself, so it has no newest rewrite"
    })
  }
}

// Other people wrote the messages, so their control characters are kept from the terminal.
fn print_output(output: [u8]) {
  io.with_stdout(add => {
    for line in output.utf8_lossy().lines() { add(printing.printable(line) + "\n") }
  }) catch e {
    fail Failure.write_failed("the output is incomplete: {e}")
  }
}

fn read_history(options: Options) -> History {
  log = read_log(options.log)
  map = if options.map is some(file) { read_map(file) } else { Rewrites.empty() }
  history = History.new(log, map, options.upstream)
  if options.upstream is some(name) and not log.any(commit => history.is_upstream(commit)) {
    fail Failure.bad_input("no commit is marked as being on {name}; export the log with --source")
  }

  history
}

// This is checked before the questions, so that nobody answers them all in vain.
fn check_output(out: Path, out_name: Str, options: Options) {
  if options.out is none and file_details.metadata(out, follow: false)?.kind == :link {
    fail Failure.bad_input(
      "{out_name} is a symbolic link, which could lead anywhere; choose the output with --out"
    )
  }

  is_map = options.map is some(map) and io.is_same_file(out, map.path())
  if is_map or io.is_same_file(out, options.log.path()) {
    fail Failure.bad_input("the output would replace an input; choose another file with --out")
  }

  if misplacement(out, out_name) is some(reason) { fail Failure.bad_input("{out_name}: {reason}") }
}

// Returns why no file can have this path. Any other failure is left for the write to find.
fn misplacement(out: Path, out_name: Str) -> system.FsError? {
  if io.stat(out)?.kind == :folder { return :is_folder }
  if out_name.ends_with("/") { return :not_folder }

  // Unlike io.stat of the folder, this needs no more access than to the output itself.
  :failed(reason) = FileInfo.open_parent(out, :read) else return none
  if reason is :missing | :not_folder { reason } else { none }
}

// Returns the corrected log or the script, and the lines to check. The commits are freed before
// it's printed.
fn make_output(history: History, as_notes: Bool) -> (List<u8>, Set<(Size, Hash)>) {
  commits = history.corrected()
  output = if as_notes {
    script.format(commits, history.notes_to_set(commits))
  } else {
    git_log.format(commits)
  }

  (output, history.lines_to_check(commits))
}

// Returns true if the output was written.
fn run(options: Options) -> Bool {
  // Anyone may have put a link in this folder. A save to "./{name}" doesn't follow one.
  default_name = if options.notes { "repaired.sh" } else { "repaired.log" }
  out: Path = if options.out is some(file) { file.path() } else { "./{default_name}" }
  out_name = options.out?.text() else default_name
  var session = Session.new(read_history(options))
  check_output(out, out_name, options)
  walk.ask_all(edit session)

  (output, checks) = make_output(session.history, options.notes)
  print_output(output)
  walk.report_unresolved(session.history)
  walk.report_checks(session.history, checks)
  question = if io.exists(out) {
    "Replace {out_name} with these trailers?"
  } else {
    "Write these trailers to {out_name}?"
  }

  if not dialog.confirm(question) { return false }
  io.save(out, output) catch e { fail Failure.write_failed("{out_name}: {e.reason}") }
  dialog.say("Wrote {out_name}.")
  true
}

fn report_error(exit_code: u8, message: Str) -> u8 {
  io.report(exit_code, "pick-repair: {system.unquoted_line(message)}")
}

fn main() -> u8 {
  options = cli.read<Options>("pick-repair") catch e { return cli.report(e) }
  is_written = run(options) catch e {
    return match e {
      Failure(:bad_input(message)) => report_error(2, message)
      Failure(:write_failed(message)) => report_error(3, message)
      screen_io.Interrupted(_) => report_error(130, "interrupted; nothing was written")
      system.FsError(error) => report_error(2, "can't use the terminal: {error}")
      io.Error(error) => report_error(2, error.unquoted().text())
    }
  }

  if is_written { 0 } else { report_error(1, "nothing was written") }
}
