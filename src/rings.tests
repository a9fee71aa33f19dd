import ./helpers { traced }
import ./model { Sample }

fn parents(text: Str, listed: Str) -> List<Int> {
  traced(text, listed).outlines.map(outline => Int(outline.parent))
}

test "two regions in one hole are both its region's children" {
  expect parents("aaaa\nabca\naaaa", "") == [0, 1, 1]
  expect traced("aaaa\nabca\naaaa", "").outlines[0].holes.size == 1
}

test "a diamond surrounds its middle only if it wins its corners" {
  diamond = ".....\n..#..\n.#.#.\n..#..\n....."
  expect parents(diamond, "#.") == [0, 1, 2]
  expect parents(diamond, ".#") == [0, 1, 1, 1, 1]
}

test "a region that only touches itself at a junction surrounds nothing" {
  expect parents("aaa\naba\naac", each("b", "c")) == [0, 0, 0]
}

test "a region that connects to itself at a corner of three labels has a hole there" {
  expect parents("aaa\naba\naac", "") == [0, 1, 0]
  expect traced("aaa\naba\naac", "").outlines[0].holes.size == 1
}

fn steps_of(list: [Border], ring: Ring) -> List<Step> {
  ring.flat_map(side => {
    path = list[side.border].steps
    if side.is_reversed { path.reversed().map(step => step.reversed()) } else { path }
  })
}

// Counts the times that the steps go clockwise around the cell at x,y.
fn winding(path: [Step], x: Int, y: Int) -> Int {
  path.sum(step => if step.y == y and step.x > x { step.heading.dy } else { 0 })
}

fn signed_area(path: [Step]) -> Int { path.sum(step => Int(step.x) * step.heading.dy) }

fn check_outlines(sample: Sample) {
  whole = traced(sample.text(), sample.priority)
  (list, outlines) = (whole.shapes.borders, whole.outlines)
  expect outlines.map(outline => Int(outline.parent)) == sample.parents()

  var sides = List<Side>()
  for at, outline in outlines {
    var all_steps = List<Step>()
    for place, ring in [outline.outer] + outline.holes {
      path = steps_of(list, ring)
      for i, step in path { expect step.end() == path[(i + 1) % path.size].start() }
      expect signed_area(path).sign() == if place == 0 { 1 } else { -1 }
      expect ring.all(side => side.region(list) == at + 1)
      all_steps.extend(path)
      sides.extend(ring)
    }

    // The rings go once around each of the region's cells, and not around any other.
    for y, row in sample.regions() {
      for x, region in row { expect winding(all_steps, x, y) == Int(region == at + 1) }
    }
  }

  // Each border is used once from each side that isn't the outside.
  expect Set.of(sides).size == sides.size
  expect sides.size
    == list.sum(border => Int(border.left != outside) + Int(border.right != outside))
}

test "outlines match the model on every small picture" {
  model.each_sample(3, 3, "abc", each("bca", "c"), check_outlines)
}

test "outlines match the model on larger pictures" (seed: u64) {
  check_outlines(model.random_sample(seed))
}
