// Asks the maintainer questions, on standard error, so that standard output has only the corrected
// log or the script. A terminal gets menus and a line editor, and anything else gets plain lines.
import io
import printf
import screen_io
import system
import terminal
import extra/prompt

// `own` is the choice that says the commit in question is itself an original.
pub type Reply = candidate(Size) | typed(Text) | own | skip | skip_rest

// Prints a line. Other people wrote the subjects, so control characters are kept from the terminal.
pub fn say(line: Str) { io.print_error(printf.replace_control_chars(line)) }

// The editor keeps the hashes that were typed in this run.
pub type Dialog { editor: prompt.Input }

pub fn Dialog.new() -> Dialog { Dialog { editor: prompt.Input.new("Hash: ", []) } }

// `own_label` is the wording of the choice `own`, if it's offered.
pub fn Dialog.choose(edit self, candidates: [Text], own_label: Str?) -> Reply {
  if not Terminal.is_terminal(:input) { return choose_by_line(candidates, own_label) }
  terminal.prompt(screen => with screen_io.ScreenIo = screen {
    @choose_by_menu(candidates, own_label)
  }) catch terminal.NoTerminal(_) {
    choose_by_line(candidates, own_label)
  }
}

// Enter by itself is no.
pub fn confirm(question: Str) -> Bool {
  claim if succeeds and result {
    confirm_by_line returned true or prompt.confirm returned true
  }

  if not Terminal.is_terminal(:input) { return confirm_by_line(question) }
  terminal.prompt(screen => with screen_io.ScreenIo = screen {
    prompt.confirm(question, false)
  }) catch terminal.NoTerminal(_) {
    confirm_by_line(question)
  }
}

fn Dialog.choose_by_menu(edit self, candidates: [Text], own_label: Str?) -> Reply {
  // The choice that has no reply leads to the editor.
  var choices = List<(Text, Reply?)>()
  for index, candidate in candidates { choices.push((candidate, Reply.candidate(index))) }
  choices.push(("Type a hash", none))
  if own_label is some(label) { choices.push((label, Reply.own)) }
  choices.push(("Skip", Reply.skip))
  choices.push(("Skip all the rest", Reply.skip_rest))
  loop {
    var menu = prompt.Menu.new("Original", choices.map(((label, _)) => label))
    menu.height = choices.size
    index = menu.select() else return :skip
    if choices[index].1 is some(reply) { return reply }

    // An empty line, Ctrl-C or Ctrl-D goes back to the menu.
    if @editor.read() is :text(line) and not line.is_blank() { return :typed(line.trim()) }
  }
}

// Returns none at the end of input.
fn read_line(label: Str) -> Text? {
  say(label)
  line = try io.read_stdin_line(system.no_limit)
  line.trim().utf8_lossy()
}

fn choose_by_line(candidates: [Text], own_label: Str?) -> Reply {
  for index, candidate in candidates { say("  {index + 1}) {candidate}") }
  if own_label is some(label) { say("  o) {label}") }
  say("  s) Skip")
  say("  q) Skip all the rest")
  loop {
    line = read_line("Pick one, or type a hash:") else return :skip_rest
    match line.lower_ascii() {
      "s" => return :skip
      "q" => return :skip_rest
      "o" if own_label is not none => return :own
      else => {}
    }

    // A hash has at least four digits, so it can't be mistaken for a choice.
    if line.size >= 4 { return :typed(line) }
    if line.to_int() is some(n) and 1 <= n <= candidates.size { return :candidate(n - 1) }
  }
}

// Anything but a clear yes or no is asked again. The end of input is no.
fn confirm_by_line(question: Str) -> Bool {
  claim if succeeds and result {
    last read_line returned reply and reply is some(line) and line.lower_ascii() is "y" | "yes"
  }

  loop {
    line = read_line("{question} [y/N]") else return false
    match line.lower_ascii() {
      "y" | "yes" => return true
      "" | "n" | "no" => return false
      else => {}
    }
  }
}
