test "a picture's text reads back the same" {
  text = each("a\n", "ab\ncd\n", "  \n #\n", "🟥é\n'雪\n")
  expect to_text(parse(text)) == text
}

test "line endings and a byte order mark aren't cells" {
  expect to_text(parse(each("ab\ncd", "ab\r\ncd\r\n", "\u{feff}ab\ncd\n"))) == "ab\ncd\n"
}

test "a grid has to be a rectangle with at least one cell" {
  expect parse(each("", "\n", "\na\n")) fails Error.empty
  expect parse("ab\nabc\n") fails Error.ragged(2, 3, 2)
  expect parse("ab\nab\n\n") fails Error.ragged(3, 0, 2)
}

test "an invisible character isn't a label" {
  character = each('\t', '\r', '\u{1b}', '\u{301}', '\u{fe0f}', '\u{feff}', '\u{2028}')
  expect parse("ab\né{character}b\n") fails Error.bad_label(2, 2, character)
}

test "no regional indicator or skin tone is a label, even alone" {
  code = if each(true, false) { each(0x1f1e6..0x1f200) } else { each(0x1f3fb..0x1f400) }
  character = Char.of(u32(code)) else panic("it's a character")
  expect parse("{character}") fails Error.bad_label(1, 1, character)
  expect not not_a_label(character).contains("invisible")
}

test "other emoji, and the code points next to the refused ones, are labels" {
  label = each('🟥', '👍', '\u{1f1e5}', '\u{1f200}', '\u{1f3fa}', '\u{1f400}')
  expect to_text(parse("{label}")) == "{label}\n"
}
