test "a colored square has its own color" {
  expect "🟥🟧🟨🟩🟦🟪🟫⬛⬜".char_list().map(label => default_color(label).hex(6)).join(" ")
    == "ff0000 ff8000 ffff00 00a000 0000ff 800080 804000 000000 ffffff"
}

test "any other label's color is the last six hex digits of a product" (label: Char) {
  if "🟥🟧🟨🟩🟦🟪🟫⬛⬜".char_list().has(label) { return }
  expect default_color(label).hex(6) == (Int(label) * 0x9E3779).hex(6).last_bytes(6)
}
