// Helpers for laying out text in a terminal.
import unicode { Align }

// Lines up rows of cells. `alignments` has a letter for each column, "l" for left or "r" for right.
pub fn columns(rows: [List<Text>], alignments: Str) -> Text {
  sides = alignments.bytes.map(letter => if letter == 'r' { Align.right } else { Align.left })
  unicode.format_table(rows, sides)
}

pub fn indented(text: Str) -> Text { text.lines().map(line => "  {line}\n").join("") }

// Puts a blank line between the parts of a report, leaving out those that are empty.
pub fn sections(parts: [Text]) -> Text { parts.filter(part => not part.is_empty()).join("\n") }

// Writes a difference with its sign, and nothing if there's none.
pub fn signed(change: Int) -> Text {
  if change > 0 { "+{change}" } else if change < 0 { "{change}" } else { "" }
}

expect indented(columns([["a", "1"], ["bcd", "22"]], "lr")) == "  a     1\n  bcd  22\n"
expect [2, 0, -2].map(change => signed(change)) == ["+2", "", "-2"]
