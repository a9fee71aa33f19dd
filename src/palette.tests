test "a colored square has its own color" {
  expect "🟥🟧🟨🟩🟦🟪🟫⬛⬜".char_list().map(label => default_color(label).hex(6)).join(" ")
    == "ff0000 ff8000 ffff00 00a000 0000ff 800080 804000 000000 ffffff"
}

test "any other label's color is the last six hex digits of a product" (label: Char) {
  if "🟥🟧🟨🟩🟦🟪🟫⬛⬜".char_list().has(label) { return }
  expect default_color(label).hex(6) == (Int(label) * 0x9E3779).hex(6).last_bytes(6)
}

test "a palette's color comes before the default, which other labels keep" {
  colors = parse("'🟥' #00Ff0a\n'⬛' none\n")
  expect colors.paint('🟥') == :solid(0x00ff0a) and colors.paint('⬛') == :transparent
  expect colors.paint('🟦') == :solid(0x0000ff) and colors.paint('a') == :solid(0xf304d9)
}

test "a palette may be empty" {
  expect parse(each("", "\u{feff}", "\n \t\r\n")) == Palette {}
}

test "blanks around a label and its color are ignored" {
  label = each('a', ' ', '\'', '#', '🟥', '\u{ffff}')
  line = each("'{label}' #123456", " \t'{label}'\t #123456 \r\n", "'{label}'   #123456")
  expect parse(line).paints == Map.of_pairs([(label, Paint.solid(0x123456))])
}

// Returns what's wrong with a palette that has this as its third line.
fn problem(line: Str) -> Text {
  _ = parse("'z' none\n\n{line}\n'y' none\n") catch e {
    expect e.line == 3
    return e.problem
  }

  "nothing"
}

test "a color is # and six hex digits, or none" {
  word =
    each("#12345", "#1234567", "#0000000", "#fff", "123456", "#12345g", "#+12345", "None", "red")
  expect problem("'a' {word}") == "expected a color, such as #ffcc00 or none, but found \"{word}\""
}

test "a line has a label, a space, a color and no more" {
  expect problem("'a'")
    == "expected a color, such as #ffcc00 or none, but found the end of the line"
  expect problem("'a'#123456") == `expected a space after the label, but found "#123456"`
  expect problem("'a' none none") == `expected the end of the line, but found "none"`
  expect problem(each("a none", "'' none", "'ab' none", "#123456")).starts_with("expected one char")
}

test "a palette can't have what isn't a label, or a label twice" {
  expect problem("'\t' none") == "U+0009 is invisible, so it can't be a label"
  expect problem("'👍🏽' none") == "U+1F3FD is a skin tone, so it can't be a label"
  expect problem(each("'z' none", "'z' #123456")) == "'z' is listed twice"
}
