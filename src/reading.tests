import random
import tasks
import ./filling
import ./helpers
import ./model

test "written shapes read back the same" (seed: u64) {
  sample = model.random_sample(seed)
  traced = helpers.traced(sample.text(), sample.priority)
  expect read(helpers.outline_text(sample.text(), sample.priority)) == traced.shapes
}

test "written rings read back the same" (seed: u64) {
  sample = model.random_sample(seed)
  traced = helpers.traced(sample.text(), sample.priority)
  ringed = read_with_rings(helpers.outline_text(sample.text(), sample.priority))
  expect ringed.shapes == traced.shapes and ringed.rings.size == traced.outlines.size
  for index, outline in traced.outlines {
    expect ringed.rings[index + 1] == [outline.outer] + outline.holes
  }
}

const halves = """
  size 2 1
  border 1 left outside right 2 points 1,0 2,0 2,1 1,1
  border 2 left 2 right 1 points 1,0 1,1
  border 3 left 1 right outside points 1,0 0,0 0,1 1,1
  region 1 'a' area 1 outer -3 +2
  region 2 'b' area 1 outer +1 -2
  """

// Returns what's wrong with `halves` once `before` is changed to `after`.
fn problem(before: Str, after: Str) -> Text {
  expect halves.count(before) == 1
  _ = read(halves.replace(before, after)) catch e { return e.message() }
  "nothing"
}

test "what doesn't change the shapes is free to differ" {
  (before, after) = each(
    ("region 2 'b' area 1", "\r\n    region  2\t'b' area 99"),
    ("'b' area 1", "'b'"),
    ("2,0 2,1", "2,0 2,0 2,1"),
    ("-3 +2", "+2 -3"),
    (" outer -3 +2", ""),
    ("area 1 outer +1 -2", " \t\r\n"),
  )
  expect read(halves.replace(before, after)) == read(halves)
}

test "a line that doesn't parse is refused" {
  expect read("\n") fails Error { line: 1, .. }
  expect problem("size 2 1\n", "") == `line 1: expected "size", but found "border"`
  expect problem("size 2", "size 0")
    == `line 1: expected a width from 1 to 4294967295, but found "0"`
  expect problem("size 2 1", "size 2 4294967296").starts_with("line 1: expected a height")
  expect problem("size 2 1", "size 2 1 1") == `line 1: expected the end of the line, but found "1"`
  expect problem("border 2", "edge 2") == `line 3: expected "border" or "region", but found "edge"`
  expect problem("left 2", "left 0").starts_with("line 3: expected a region's number or")
  expect problem("2,0", each("2,-1", "2", "2,0,0", "99999999999999999999,0"))
    .starts_with("line 2: expected a point")
  expect problem("+1 -2", each("1 -2", "+1 --2", "", "+1 -2 hole"))
    .starts_with("line 6: expected a border with its direction")
}

test "numbers are unique" {
  expect problem("border 3", "border 1") == "line 4: there's already a border 1"
  expect problem("region 2", "region 1") == "line 6: there's already a region 1"
}

test "a border follows the grid's lines" {
  expect problem("2,0 2,1", "2,1") == "line 2: the line from 1,0 to 2,1 is slanted"
  expect problem("2,0", "3,0") == "line 2: 3,0 is beyond the grid, which ends at 2,1"
  expect problem("2,1", "2,2") == "line 2: 2,2 is beyond the grid, which ends at 2,1"
  expect problem("1,0 1,1", each("1,0", "1,0 1,0")) == "line 3: border 2 needs two different points"
}

test "an edge is drawn once, whichever way it goes" {
  expect problem("1,0 1,1", "1,0 1,1 1,0")
    == "line 3: the edge from 1,1 to 1,0 is drawn twice: border 2 runs over its own edge"
  expect problem("1,0 0,0 0,1 1,1", "1,0 1,1")
    == "line 4: the edge from 1,0 to 1,1 is drawn twice: it's already on border 2, on line 3"
}

test "a region's rings are closed, and have each of its borders once" {
  expect problem("-3 +2", "-3 +7") == "line 5: there's no border 7"
  expect problem("-3 +2", "+3 +2") == "line 5: +3 has the outside on its right"
  expect problem("-3 +2", "-3 +2 hole -3 +2") == "line 5: -3 is used twice"
  expect problem("-3 +2", "-3") == "line 5: the ring is open: -3 ends at 1,0, but -3 starts at 1,1"
  expect problem("\nregion 2 'b' area 1 outer +1 -2", "")
    == "line 2: border 1 names region 2, but there's no line for that region"
}

test "a region's line has all of its rings or none" {
  expect problem("outer -3 +2", "hole -3 +2") == `line 5: expected "outer", but found "hole"`
  expect problem("outer -3 +2", "-3 +2") == `line 5: expected "outer", but found "-3"`
  expect problem("area 1 outer -3 +2", "area")
    == "line 5: expected an area, but found the end of the line"
  expect problem("'a' area 1 outer -3 +2", "'a'\nregion 1 'a' outer -3 +2")
    == "line 6: there's already a region 1"

  // Another region's ring can't have the sides of one that leaves its rings out.
  expect problem(" outer -3 +2\nregion 2 'b' area 1 outer", "\nregion 2 'b' outer -3 +2 hole")
    == "line 6: -3 has region 1 on its right"
}

test "a dead end is where a border ends as it's walked with the region on the right" {
  reversed = "size 2 1\n\nregion 4 'a'\nborder 9 left 4 right outside points 0,0 0,1 2,1 2,0"
  expect read(reversed) fails Error { line: 3, problem } and problem.contains("9 leads to 0,0,")
}

// The test fails if reading and filling the text take more than 16 MB.
fn is_refused_in_little_memory(text: Str) -> Bool {
  tasks.isolated(limits: tasks.Limits { memory: 16 << 20 }, () => {
    _ = filling.fill(read(text)) catch _ { return true }
    false
  })
}

test "a border that goes back and forth on a small grid is refused in little memory" {
  points = " 0,0 2000,0".repeat(2000)
  expect is_refused_in_little_memory("size 2000 1\nborder 1 left outside right 1 points{points}")
}

// Each file has 4,096 lines between random points, in anything from one border to 4,096.
test "memory is bounded by the grid and the file, however the borders wander" (seed: u64) {
  var rng = random.new(seed)
  (width, height) = [(10_000, 1), (1, 10_000), (3000, 3)][rng.below(3)]
  border_count = 1 << rng.below(13)
  var text = "size {width} {height}", x = 0, y = 0
  for number in 1..=border_count {
    text.add("\nborder {number} left outside right 1 points {x},{y}")
    for _ in 0..4096 / border_count {
      if rng.below(2) == 0 {
        x = (x + 1 + rng.below(width)) % (width + 1)
      } else {
        y = (y + 1 + rng.below(height)) % (height + 1)
      }

      text.add(" {x},{y}")
    }
  }

  expect is_refused_in_little_memory(text)
}
