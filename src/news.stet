// The lines that a shopkeeper is told, each marked with how long it's a secret.
import ./week { Night }

// Dawn makes a night's whispers and searches public, but may never say where a jar was.
pub type Secrecy = open | until_dawn(Night) | for_good

pub data Line { text: Text, secrecy: Secrecy = :open }

// Splits a text that tells no secret.
pub fn open_lines(text: Str) -> List<Line> { text.split('\n').map(line => Line { text: line }) }

pub fn text_of(lines: [Line]) -> Text { lines.map(line => line.text).join("\n") }

test "splitting a text loses nothing, not even a blank line" (parts: List<Text>) {
  text = parts.join("\n")
  expect text_of(open_lines(text)) == text
  expect open_lines(text).size == text.count("\n") + 1
}
