// Keeps what's printed within the width of a terminal.
import unicode/wrapping

pub const max_columns = 80

// Wraps each line that's too wide at its spaces. The others keep their spacing.
pub fn fit(text: Str) -> Text {
  text.split('\n')
    .map(line => if line.char_count() <= max_columns {
      "{line}"
    } else {
      wrapping.at_spaces(line, F64(max_columns), word => F64(word.char_count())).join("\n")
    })
    .join("\n")
}
