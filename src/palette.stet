// The color that each label is drawn in, and the text of a palette, which has a line for each.
import ./picture { Label }
import ./words { Words }

// Red, green and blue, as in 0xffcc00.
pub type Color = Int where 0 <= it <= 0xffffff

pub type Paint = solid(Color) | transparent

pub data Palette { paints: Map<Label, Paint> = Map() }

pub fn parse(text: Str) -> Palette {
  claim never panics
  claim terminates

  var paints = Map<Label, Paint>()
  for index, line in text.lines() {
    var words = Words(index + 1, line)
    if words.is_empty() { continue }

    label = words.label_word()
    if paints.has(label) { fail words.error("'{label}' is listed twice") }
    paints[label] = words.read("a color, such as #ffcc00 or none", parse_paint)
    if not words.is_empty() { fail words.expected("the end of the line") }
  }

  Palette { paints }
}

fn parse_paint(word: Str) -> Paint? {
  if word == "none" { return :transparent }

  digits = try word.strip_prefix("#")
  if digits.size != 6 { return none }
  :solid(try Color.of(try digits.parse_digits(16)))
}

pub fn Palette.paint(self, label: Label) -> Paint {
  @paints.get(label) else :solid(default_color(label))
}

// This depends on nothing but the label, so it's the same in every frame of an animation.
table default_color(label: Label) -> Color {
  '🟥' => 0xff0000
  '🟧' => 0xff8000
  '🟨' => 0xffff00
  '🟩' => 0x00a000
  '🟦' => 0x0000ff
  '🟪' => 0x800080
  '🟫' => 0x804000
  '⬛' => 0x000000
  '⬜' => 0xffffff
  else => (Int(label) * 0x9e3779) % 0x1000000
}
