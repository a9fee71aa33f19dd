// A grid of labels, and its text: a line for each row, and a character for each cell.
import unicode
import ./grid { Coordinate, Grid }

pub type Label = Char
pub type Picture = Grid<Label>

// Lines and columns count characters from 1, as an editor does.
pub type Error =
  | empty
  | too_large
  | ragged(line: Int, cells: Int, width: Int)
  | bad_label(line: Int, column: Int, character: Char)

pub fn Error.message(self) -> Text {
  match self {
    :empty => "line 1 has no cells"
    :too_large => "a grid can't be more than {Coordinate.max_value()} cells wide or high"
    :ragged(line, cells, width) =>
      "line {line} has {cells.with_noun("cell", "cells")}, but line 1 has {width}"
    :bad_label(line, column, character) => "line {line}, column {column}: {not_a_label(character)}"
  }
}

// A character that takes no room, such as a combining accent, would make a cell that nobody sees.
// Half of a flag or of a toned emoji would make two cells of what looks like one.
pub fn is_label(character: Char) -> Bool {
  not character.is_unsafe_to_print()
    and unicode.char_width(character) > 0
    and not is_half(character)
}

pub fn is_half(character: Char) -> Bool { describe_half(character) is not none }

table describe_half(character: Char) -> Str? {
  '\u{1f1e6}'..='\u{1f1ff}' => "half of a flag"
  '\u{1f3fb}'..='\u{1f3ff}' => "a skin tone"
  else                      => none
}

pub fn not_a_label(character: Char) -> Text {
  reason = describe_half(character) else "invisible"
  "U+{Int(character).hex(4).upper_ascii()} is {reason}, so it can't be a label"
}

pub fn parse(text: Str) -> Picture {
  rows = text.lines().map(line => line.char_list())
  if rows.is_empty() or rows[0].is_empty() { fail Error.empty }

  width = Coordinate.of(rows[0].size) else fail Error.too_large
  height = Coordinate.of(rows.size) else fail Error.too_large
  for y, row in rows {
    if row.find_where(character => not is_label(character)) is some(x) {
      fail Error.bad_label(y + 1, x + 1, row[x])
    }

    if row.size != width { fail Error.ragged(y + 1, row.size, Int(width)) }
  }

  Grid.of_rows(width, height, rows)
}

pub fn to_text(picture: Picture) -> Text {
  var text = ""
  for row in picture.rows {
    for label in row { text.push_char(label) }
    text.push('\n')
  }

  text
}
