import ./git_log
import ./samples { full }

// What a shell or a terminal treats specially, and any byte.
type Piece = byte(u8) | special(Special)

table Special | text: Str {
  quote       | "'"
  backslash   | "\\"
  command     | "$(touch x);"
  new_line    | "\n"
  back        | "\r"
  null        | "\u{0}"
  separator   | "\u{2028}"
  picked      | "(cherry picked from commit abcd)"
}

test "whatever a message holds, it only reaches the script as a comment on its own line" (
  pieces: List<Piece>,
) {
  message = pieces.flat_map(piece => match piece {
    :byte(byte) => [byte]
    :special(special) => copy special.text.bytes
  })

  log = concat(["commit {full("a")}\n\n    ", message.replace("\n", "\n    ")])
  text = format(git_log.parse(log), [Note { kind: :original }]).utf8() else panic("it's UTF-8")
  start = "set -e\ngit notes --ref=picks add -f -m '(original)' {full("a")}"
  expect text.starts_with(start) and text.ends_with("\n")
  rest = text[start.size..text.size - 1]
  expect rest.is_empty() or rest.starts_with(" # ")
  expect rest.char_list().all(c => c == '\t' or not c.is_unsafe_to_print())
}
