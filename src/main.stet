// pick-repair LOG [MAP] [--upstream BRANCH]
//
// Reads an exported log and a rewrite map, asks about the broken trailers, and prints each commit's
// corrected ones.
import cli
import io
import printf
import system
import ./git_log { Commit }
import ./history { History }
import ./rewrites { Rewrites }
import ./session { Session }
import ./walk

// Repairs cherry-pick trailers that are missing, chained or point at rewritten hashes.
data Options {
  log: cli.File,    // the output of git log
  map: cli.File?,   // the rewrite map, with "OLD NEW" on each line
  upstream: Text?,  // the branch with the originals, in a log from git log --source
}

Options is cli.Cli {
  log as "LOG", map as "MAP", upstream as "-u --upstream BRANCH"
}

// The ways that a run can fail. Each one holds the message for the user.
type Failure = bad_input(Text) | write_failed(Text)

fn read_input(file: cli.File) -> List<u8> {
  io.read(file.path()) catch e { fail Failure.bad_input(e.unquoted().text()) }
}

fn read_log(file: cli.File) -> List<Commit> {
  contents = read_input(file)
  git_log.parse(contents) catch e {
    fail Failure.bad_input("{file.text()}:{e.line_number}: {e.problem.message}")
  }
}

fn read_map(file: cli.File) -> Rewrites {
  contents = read_input(file)
  rewrites.parse(contents) catch e {
    fail Failure.bad_input(match e {
      :bad_line(number) => "{file.text()}:{number}: expected two full hashes, the old and the new"
      :endless(hash) =>
        "{file.text()}: {hash} is rewritten back to itself, so it has no newest rewrite"
    })
  }
}

// Other people wrote the messages, so their control characters are kept from the terminal.
fn print_log(log: [u8]) {
  io.with_stdout(add => {
    for line in log.utf8_lossy().lines() {
      add(line.split('\t').map(printf.replace_control_chars).join("\t") + "\n")
    }
  }) catch e {
    fail Failure.write_failed("the output is incomplete: {e}")
  }
}

fn read_history(options: Options) -> History {
  log = read_log(options.log)
  map = if options.map is some(file) { read_map(file) } else { Rewrites.empty() }
  history = History.new(log, map, options.upstream)
  if options.upstream is some(name) and not log.any(commit => history.is_upstream(commit)) {
    fail Failure.bad_input("no commit is marked as being on {name}; export the log with --source")
  }

  history
}

fn run(options: Options) {
  var session = Session.new(read_history(options))
  walk.ask_all(edit session) catch e { fail Failure.bad_input("can't read the answer: {e}") }
  print_log(git_log.format(session.history.corrected()))
  walk.report_unresolved(session.history)
}

fn report_error(exit_code: u8, message: Str) -> u8 {
  io.report(exit_code, "pick-repair: {system.unquoted_line(message)}")
}

fn main() -> u8 {
  options = cli.read<Options>("pick-repair") catch e { return cli.report(e) }
  run(options) catch failure {
    return match failure {
      :bad_input(message) => report_error(2, message)
      :write_failed(message) => report_error(3, message)
    }
  }

  0
}
