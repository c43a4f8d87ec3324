// Small tools for composing her words.
import unicode
import unicode/wrapping

const line_width = 78

// Why she won't do what was asked, in words for the user.
pub data Refusal { message: Text }

// Wraps the text into indented lines, each of which ends in a line feed.
pub fn paragraph(text: Str, indent: Size = 0) -> Text {
  lines =
    wrapping.at_spaces(text, F64(line_width - indent), word => F64(unicode.display_width(word)))
  lines.map(line => " ".repeat(indent) + line + "\n").join("")
}

pub fn columns(rows: [List<Text>], alignments: [unicode.Align] = []) -> Text {
  unicode.format_table(rows, alignments).lines().map(line => "  {line}\n").join("")
}

expect paragraph("a ".repeat(40), indent: 2) == "  " + "a ".repeat(37) + "a\n  a a\n"
