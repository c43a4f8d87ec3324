// Small tools for composing her words.
import unicode
import unicode/wrapping

const line_width = 78

// Why she won't do what was asked, in words for the user.
pub data Refusal { message: Text }

// Wraps the text into indented lines, each of which ends in a line feed.
pub fn paragraph(text: Str, indent: Size = 0) -> Text {
  lines =
    wrapping.at_spaces(text, F64(line_width - indent), word => F64(unicode.display_width(word)))
  lines.map(line => " ".repeat(indent) + line + "\n").join("")
}

// Something that she says, with what she sees in the sky on a line below it.
pub fn cited(saying: Str, citation: Str) -> Text {
  paragraph(saying, indent: 2) + citation_line(citation)
}

pub fn citation_line(citation: Str) -> Text { "    ({citation})\n" }

// Picks one of the lines, and the next one for the next `turn`.
pub fn one_of(lines: Str, turn: Int) -> Text {
  choices = lines.lines()
  choices[turn.floor_mod(choices.size)]
}

pub fn capitalized(text: Str) -> Text {
  first = text.first_bytes(1)
  first.upper_ascii() + text[first.size..]
}

pub fn columns(rows: [List<Text>], alignments: [unicode.Align] = []) -> Text {
  unicode.format_table(rows, alignments).lines().map(line => "  {line}\n").join("")
}

expect paragraph("a ".repeat(40), indent: 2) == "  " + "a ".repeat(37) + "a\n  a a\n"
