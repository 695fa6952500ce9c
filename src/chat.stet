// Puts chat into lines that can't pass for the server's own words. If a terminal wrapped one, the
// speaker could choose how the next row begins.
import ./command { Name }

// This is in bytes, since no character takes more columns than it has bytes. Each line repeats the
// speaker's name, so narrower lines would need a larger `outbox.max_size`.
pub const max_line_size = 79

// `text` has no space at either end.
pub fn lines(speaker: Name, text: Str) -> List<Text> {
  // Every line shows who said it, and none wraps at 80 columns.
  claim every line in result { line.starts_with("<{speaker}> ") and line.size < 80 }

  prefix = "<{speaker}> "
  var wrapped = List<Text>(), rest = text
  while not rest.is_empty() {
    part = first_line(rest, max_line_size - prefix.size)
    wrapped.push(prefix + part)
    rest = rest[part.size..].trim_start()
  }

  wrapped
}

// As many whole words as fit in `room` bytes, or if none does, as many characters.
fn first_line(text: Str, room: Size) -> Str {
  fitting = text.first_bytes(room)
  if fitting.size == text.size or text[fitting.size] == ' ' { return fitting.trim_end() }
  fitting.cut_last(' ').0.trim_end()
}
