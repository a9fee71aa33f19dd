// Writes a tracing as text. README.md describes the format.
import ./borders { Border }
import ./corners
import ./regions { RegionId, outside }
import ./rings { Outline, Ring }
import ./tracing { Tracing }

// Passes the text to `add` a line at a time.
pub fn write<E>(traced: Tracing, add: fn([u8]) fails E) {
  add("size {traced.shapes.width} {traced.shapes.height}\n\n")
  for index, border in traced.shapes.borders { add(border_line(index + 1, border)) }

  add("\n")
  for (region, depth) in tree_order(traced.outlines) { add(region_line(traced, region, depth)) }
}

fn region_word(region: RegionId) -> Text {
  if region == outside { "outside" } else { "{region}" }
}

fn border_line(number: Int, border: Border) -> Text {
  var line = "border {number} left {region_word(border.left)} right {region_word(border.right)}"
  line.add(" points")
  for point in corners.of_path(border.steps) { line.add(" {point}") }
  line + "\n"
}

fn region_line(traced: Tracing, region: RegionId, depth: Size) -> Text {
  outline = traced.outlines[region - 1]
  var line = "  ".repeat(depth)
  line.add("region {region} '{traced.shapes.labels[region]}' area {traced.areas[region - 1]}")
  add_ring(edit line, "outer", outline.outer)
  for hole in outline.holes { add_ring(edit line, "hole", hole) }
  line + "\n"
}

fn add_ring(edit line: Text, kind: Str, ring: Ring) {
  line.add(" {kind}")
  for side in ring {
    line.add(" {if side.is_reversed { "-" } else { "+" }}{side.border + 1}")
  }
}

// Returns each region with its depth, and after it all that lies inside it. This doesn't recurse,
// since the picture decides how deep the tree is.
fn tree_order(outlines: [Outline]) -> List<(RegionId, Size)> {
  var children = List.filled(outlines.size + 1, List<RegionId>())
  for index, outline in outlines { children[outline.parent].push(index + 1) }

  var order = List<(RegionId, Size)>(), pending = List<(RegionId, Size)>()
  for child in reverse children[outside] { pending.push((child, 0)) }
  while pending.pop() is some((region, depth)) {
    order.push((region, depth))
    for child in reverse children[region] { pending.push((child, depth + 1)) }
  }

  order
}
