// Asks the maintainer questions, on standard error, so that standard output has only the trailers.
import io
import printf
import system

// `own` is the choice that says the commit in question is itself an original.
pub type Reply = candidate(Size) | typed(Text) | own | skip | skip_rest

// Prints a line. Other people wrote the subjects, so control characters are kept from the terminal.
pub fn say(line: Str) { io.print_error(printf.replace_control_chars(line)) }

// Returns none at the end of input.
fn read_line(label: Str) -> Text? {
  say(label)
  line = try io.read_stdin_line(system.no_limit)
  line.trim().utf8_lossy()
}

// `own_label` is the wording of the choice `own`, if it's offered.
pub fn choose(candidates: [Text], own_label: Str?) -> Reply {
  for index, candidate in candidates { say("  {index + 1}) {candidate}") }
  if own_label is some(label) { say("  o) {label}") }
  say("  s) Skip")
  say("  q) Skip all the rest")
  loop {
    line = read_line("Pick one, or type a hash:") else return :skip_rest
    match line.lower_ascii() {
      "s" => return :skip
      "q" => return :skip_rest
      "o" if own_label is not none => return :own
      else => {}
    }

    // A hash has at least four digits, so it can't be mistaken for a choice.
    if line.size >= 4 { return :typed(line) }
    if line.to_int() is some(n) and 1 <= n <= candidates.size { return :candidate(n - 1) }
  }
}

// Anything but a clear yes or no is asked again. Enter, or the end of input, is no.
pub fn confirm(question: Str) -> Bool {
  loop {
    line = read_line("{question} [y/N]") else return false
    match line.lower_ascii() {
      "y" | "yes" => return true
      "" | "n" | "no" => return false
      else => {}
    }
  }
}
