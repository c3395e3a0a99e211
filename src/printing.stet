// Makes other people's text safe for standard output, and for a comment in the script.
import printf

// Returns the line with its control characters replaced. Tabs are the only ones that stay.
pub fn printable(line: Str) -> Text {
  claim every byte in result.bytes { byte >= ' ' or byte == '\t' }

  line.split('\t').map(printf.replace_control_chars).join("\t")
}
