test "a picture's text reads back the same" {
  text = each("a\n", "ab\ncd\n", "  \n #\n", "🟥é\n'雪\n")
  expect to_text(parse(text)) == text
}

test "line endings and a byte order mark aren't cells" {
  expect to_text(parse(each("ab\ncd", "ab\r\ncd\r\n", "\u{feff}ab\ncd\n"))) == "ab\ncd\n"
}

test "a grid has to be a rectangle with at least one cell" {
  expect parse(each("", "\n", "\na\n")) fails Error.empty
  expect parse("ab\nabc\n") fails Error.ragged(2, 3, 2)
  expect parse("ab\nab\n\n") fails Error.ragged(3, 0, 2)
}

test "an invisible character isn't a label" {
  character = each('\t', '\r', '\u{1b}', '\u{301}', '\u{fe0f}', '\u{feff}', '\u{2028}')
  expect parse("ab\né{character}b\n") fails Error.bad_label(2, 2, character)
}
