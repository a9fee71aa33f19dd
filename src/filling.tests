import ./helpers { traced }
import ./model { Sample }

fn shapes_of(text: Str, listed: Str = "") -> Shapes { traced(text, listed).shapes }

fn check_round_trip(sample: Sample) {
  expect picture.to_text(fill(shapes_of(sample.text(), sample.priority))) == sample.text()
}

test "filling gives back every small picture" {
  model.each_sample(3, 3, "abc", each("bca", "c"), check_round_trip)
}

test "filling gives back every small picture of two labels" {
  model.each_sample(4, 3, "ab", "ba", check_round_trip)
}

test "filling gives back larger pictures" (seed: u64) {
  check_round_trip(model.random_sample(seed))
}

// Border 0 is the frame, and border 1 goes around the b.
const island = "aaa\naba\naaa"

test "a border that's stored twice is refused" {
  var shapes = shapes_of(island)
  shapes.borders.push(shapes.borders[1])
  expect fill(shapes) fails Error.stored_twice(Step { x: 1, y: 1, heading: :east })
}

test "a border that names the wrong region is refused" {
  var shapes = shapes_of(island)
  shapes.borders[1].left = 3
  expect fill(shapes) fails Error.conflict(Cell { x: 0, y: 1 }, 1, 3)
}

test "a border inside one region is refused" {
  var shapes = shapes_of(island)
  shapes.borders[1].right = 1
  expect fill(shapes) fails Error.same_sides(Step { x: 1, y: 1, heading: :east })
}

test "a border with a piece missing is refused" {
  var shapes = shapes_of(island)
  top = shapes.borders[1].steps.remove(0)
  expect fill(shapes) fails Error.no_border(top)
}

test "a size that's larger than the shapes is refused at its first gap" {
  huge = Coordinate.max_value()
  expect fill(Shapes { ..shapes_of(island), width: huge }) fails Error.gap(Cell { x: 3, y: 0 })
  expect fill(Shapes { ..shapes_of(island), height: huge }) fails Error.gap(Cell { x: 0, y: 3 })
}

test "a size that's smaller than the shapes is refused" {
  expect fill(Shapes { ..shapes_of(island), width: 2 }) fails Error.conflict(
    Cell { x: 2, y: 0 },
    outside,
    1,
  )
}

test "a region with no label is refused" {
  var shapes = shapes_of(island)
  _ = shapes.labels.swap_remove(2)
  expect fill(shapes) fails Error.no_label(2)
}
