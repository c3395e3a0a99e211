// The menus and the line editor that a terminal gets.
import extra/tui
import server/scenarios { HostProcess, becomes_true, read_file, start_command }
import ../main { broken_log, with_files }

const down = "\u{1b}[B"
const up = "\u{1b}[A"

// Types the keys, and waits for the end of the screen to show the text.
fn press(app: HostProcess, keys: Str, expected: Str) {
  app.type_text(keys)
  expect becomes_true(2s, () => {
    var pane = tui.Pane.new(80, 24, 0)
    _ = pane.push(app.terminal_output().bytes)
    pane.frame(0).text().trim_end().ends_with(expected)
  })
}

fn start_at_menu() -> HostProcess {
  app = start_command("log", has_terminal: true)
  press(app, "", "Skip all the rest")
  app
}

test "on a terminal, an original is picked from a menu" with scenarios {
  with_files(broken_log(), "", () => {
    app = start_at_menu()
    press(app, down + "\r", "[y/N]")
    app.type_text("y\r")
    expect app.wait_for_exit(1s) == 0
    expect read_file("repaired.log") == broken_log(["d"], ["d"]).join("\n")
  })
}

test "on a terminal, a typed hash can be recalled and mended" with scenarios {
  with_files(broken_log(), "", () => {
    app = start_at_menu()
    press(app, down + down + "\r", "Hash:")
    press(app, "a0009\r", "Skip all the rest")
    press(app, down + down + "\r", "Hash:")
    press(app, up, "Hash: a0009")
    press(app, "\u{7f}\r", "[y/N]")
    app.type_text("y\r")
    expect app.wait_for_exit(1s) == 0
    expect read_file("repaired.log") == broken_log(["a"], ["a"]).join("\n")
  })
}

test "on a terminal, the menu offers to call a commit the original" with scenarios {
  with_files(broken_log(), "", () => {
    app = start_at_menu()
    press(app, down.repeat(3) + "\r", "[y/N]")
    expect app.terminal_output().contains("This commit is the original")
    expect app.terminal_output().contains("The original is b00000000000")
  })
}

test "on a terminal, Esc skips, and Enter doesn't write" with scenarios {
  with_files(broken_log(), "", () => {
    app = start_at_menu()
    press(app, "\u{1b}", "[y/N]")
    app.type_text("\r")
    expect app.wait_for_exit(1s) == 1 and read_file("repaired.log") is none
  })
}

test "on a terminal, Ctrl-C stops without writing" with scenarios {
  with_files(broken_log(), "", () => {
    app = start_at_menu()
    app.type_text("\u{3}")
    expect app.wait_for_exit(1s) == 130 and read_file("repaired.log") is none
  })
}
