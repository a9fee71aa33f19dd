// Writes a tracing as text. README.md describes the format.
import ./borders { Border }
import ./corners
import ./regions { RegionId, outside }
import ./rings { Outline, Ring, is_tree }
import ./spelling
import ./tracing { Tracing }
import ./words

// Passes the text to `add` a line at a time.
pub fn write<E>(traced: Tracing, add: fn([u8]) fails E) {
  proved require traced.is_printable()
  claim never panics

  add("size {traced.shapes.width} {traced.shapes.height}\n\n")
  for index, border in traced.shapes.borders { add(border_line(index + 1, border)) }

  add("\n")
  for (region, depth) in tree_order(traced.outlines) { add(region_line(traced, region, depth)) }
}

fn region_word(region: RegionId) -> Text {
  if region == outside { "outside" } else { "{region}" }
}

fn border_line(number: Int, border: Border) -> Text {
  spec written = words.split(result.bytes[..result.size - 1])
  claim result.ends_with("\n") and written.size >= 2
  claim written[0] == "border" and written[1] == signed_decimal(number)
  claim if corners.is_unbroken(border.steps) {
    spelling.spells(written[2..], border, corners.of_path(border.steps))
  }

  var line = "border {number} left {region_word(border.left)} right {region_word(border.right)}"
  line.add(" points")
  spec head: [[u8]] = [
    signed_decimal(number),
    "left",
    spelling.region_word(border.left),
    "right",
    spelling.region_word(border.right),
    "points",
  ]
  prove line == "border" + words.each_after_a_space(head)
  points = corners.of_path(border.steps)
  for at, point in points {
    invariant line
      == "border"
        + words.each_after_a_space(head)
        + words.each_after_a_space(spelling.point_words(points[..at]))

    proof unfold spelling.point_word(point)
    line.add(" {point}")
  }

  prove every point in points { words.is_word(spelling.point_word(point)) }

  proof words.splits_back("border", head + spelling.point_words(points))
  prove words.split(line) == ["border"] + head + spelling.point_words(points)
  line + "\n"
}

fn region_line(traced: Tracing, region: RegionId, depth: Size) -> Text {
  proved require traced.is_printable(), depth < region <= traced.outlines.size
  claim never panics

  outline = traced.outlines[region - 1]
  var line = "  ".repeat(depth)
  line.add("region {region} '{traced.shapes.labels[region]}' area {traced.areas[region - 1]}")
  add_ring(edit line, "outer", outline.outer)
  for hole in outline.holes { add_ring(edit line, "hole", hole) }
  line + "\n"
}

fn add_ring(edit line: Text, kind: Str, ring: Ring) {
  line.add(" {kind}")
  for side in ring {
    line.add(" {if side.is_reversed { "-" } else { "+" }}{side.border + 1}")
  }
}

// If this region is printed at this depth after the lines `above`, it reads as its parent's child:
// the nearest line that's indented less is the parent's.
spec fn is_under_parent(
  outlines: [Outline],
  above: [(RegionId, Size)],
  region: Int,
  depth: Int,
) -> Bool {
  if not (0 <= depth < region <= outlines.size) { return false }

  parent = outlines[region - 1].parent
  if parent == outside { return depth == 0 }

  any at in 0..above.size {
    above[at].0 == parent
      and above[at].1 == depth - 1
      and every later in at + 1..above.size { above[later].1 >= depth }
  }
}

spec fn times_listed(lines: [(RegionId, Size)], region: Int) -> Int {
  lines.count(line => line.0 == region)
}

// Returns each region with its depth, and after it all that lies inside it. This doesn't recurse,
// since the picture decides how deep the tree is.
fn tree_order(outlines: [Outline]) -> List<(RegionId, Size)> {
  proved require is_tree(outlines)
  claim never panics
  claim terminates
  claim every region in 1..outlines.size + 1 { times_listed(result, region) == 1 }
  claim every at, line in result { is_under_parent(outlines, result[..at], line.0, line.1) }

  children = list_children(outlines)
  var order = List<(RegionId, Size)>(), pending = List<(RegionId, Size)>()
  push_all(edit pending, children[outside], 0)
  while pending.pop() is some((region, depth)) {
    // What's listed is under its parent, and what's pending would be if it came next.
    invariant every at, line in order { is_under_parent(outlines, order[..at], line.0, line.1) }
    invariant every line in pending { is_under_parent(outlines, order, line.0, line.1) }
    invariant every j in 0..pending.size {
      every i in 0..j { pending[i].1 <= pending[j].1 }
    }

    invariant every index, outline in outlines {
      times_listed(order, index + 1) + times_listed(pending, index + 1)
        == Int(outline.parent == outside or times_listed(order, outline.parent) > 0)
    }

    decreases range_list(1, outlines.size + 1).count(each => times_listed(order, each) == 0)

    spec before = order
    prove times_listed(order, region) == 0
    order.push((region, depth))
    proof count_differs_at(
      range_list(1, outlines.size + 1),
      region - 1,
      each => times_listed(before, each) == 0,
      each => times_listed(order, each) == 0,
    )

    push_all(edit pending, children[region], depth + 1)
  }

  prove every region in 1..outlines.size + 1 { times_listed(order, region) == 1 } by {
    is_reached(outlines, order, region)
  }

  order
}

// Returns the children of each region in order, with the outside's first.
fn list_children(outlines: [Outline]) -> List<List<RegionId>> {
  proved require is_tree(outlines)
  claim never panics
  claim result.size == outlines.size + 1
  claim every parent, children in result {
    (every child in children {
      0 < child <= outlines.size and outlines[child - 1].parent == parent
    })
      and every index, outline in outlines {
        children.count_of(index + 1) == Int(outline.parent == parent)
      }
  }

  var children = List.filled(outlines.size + 1, List<RegionId>())
  for index, outline in outlines { children[outline.parent].push(index + 1) }

  children
}

// The first of the siblings ends up on top.
fn push_all(edit pending: List<(RegionId, Size)>, siblings: [RegionId], depth: Size) {
  claim (old pending).is_prefix_of(pending)
  claim every at in old pending.size..pending.size {
    siblings.has(pending[at].0) and pending[at].1 == depth
  }

  claim every region: RegionId {
    times_listed(pending, region) == times_listed(old pending, region) + siblings.count_of(region)
  }

  for sibling in reverse siblings { pending.push((sibling, depth)) }
}

// If each listed region's children are listed, so is every region.
proof fn is_reached(outlines: [Outline], order: [(RegionId, Size)], region: Int) {
  require is_tree(outlines), 0 < region <= outlines.size
  require every index, outline in outlines {
    times_listed(order, index + 1)
      == Int(outline.parent == outside or times_listed(order, outline.parent) > 0)
  }

  decreases region
  claim times_listed(order, region) == 1

  parent = outlines[region - 1].parent
  if parent != outside { is_reached(outlines, order, parent) }
}
