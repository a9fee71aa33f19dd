// The color that each label is drawn in.
import ./picture { Label }

// Red, green and blue, as in 0xffcc00.
pub type Color = Int where 0 <= it <= 0xffffff

// This depends on nothing but the label, so it's the same in every frame of an animation.
pub table default_color(label: Label) -> Color {
  '🟥' => 0xff0000
  '🟧' => 0xff8000
  '🟨' => 0xffff00
  '🟩' => 0x00a000
  '🟦' => 0x0000ff
  '🟪' => 0x800080
  '🟫' => 0x804000
  '⬛' => 0x000000
  '⬜' => 0xffffff
  else => (Int(label) * 0x9e3779) % 0x1000000
}
