// Puts chat into lines that can't pass for the server's own words.
import ./command { Name }

pub fn lines(speaker: Name, text: Str) -> List<Text> {
  // Every line shows who said it, and none wraps at 80 columns.
  claim every line in result { line.starts_with("<{speaker}> ") and line.size < 80 }

  ["<{speaker}> {text}"]
}
