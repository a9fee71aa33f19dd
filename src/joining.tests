import random
import ./corners
import ./helpers
import ./model
import ./steps { Edge }

// Returns a border through each list of corners.
fn borders_through(paths: [List<(Int, Int)>]) -> List<Border> {
  var drawn = Set<Edge>()
  paths.map(path => {
    points = path.map(((x, y)) => Point { x, y })
    Border { left: 1, right: 2, steps: corners.to_path(points, edit drawn) }
  })
}

fn forward(border: Size) -> Side { Side { border, is_reversed: false } }
fn backward(border: Size) -> Side { Side { border, is_reversed: true } }

test "sides are joined end to end, in rings that come in the order of their first sides" {
  list = borders_through([
    [(0, 0), (1, 0)],
    [(3, 0), (4, 0), (4, 1), (3, 1), (3, 0)],
    [(0, 0), (0, 1)],
    [(1, 0), (1, 1), (0, 1)],
  ])
  expect join([forward(0), forward(1), backward(2), forward(3)], list)
    == [[forward(0), forward(3), backward(2)], [forward(1)]]
  expect join([forward(1), backward(2), forward(3), forward(0)], list)
    == [[forward(1)], [backward(2), forward(0), forward(3)]]
  expect join([], list).is_empty()
}

test "where two squares touch, the earlier side is taken" {
  list = borders_through([
    [(0, 0), (1, 0), (1, 1)],
    [(1, 1), (0, 1), (0, 0)],
    [(1, 1), (2, 1), (2, 2), (1, 2), (1, 1)],
  ])
  (top, bottom, other) = (forward(0), forward(1), forward(2))
  expect join([top, bottom, other], list) == [[top, bottom], [other]]
  expect join([top, other, bottom], list) == [[top, other, bottom]]
  expect join([other, top, bottom], list) == [[other], [top, bottom]]
}

test "a side that leads nowhere, or only to used ones, is a dead end" {
  list = borders_through([[(1, 0), (1, 1), (0, 1), (0, 0), (1, 0)], [(3, 0), (1, 0)]])
  (square, spur) = (forward(0), forward(1))
  sides = [square, spur].last_items(each(1, 2))
  expect join(sides, list) fails DeadEnd { side, point }
    and side == spur
    and point == Point { x: 1, y: 0 }
}

test "a traced region's sides join in any order, unless a part of a ring is missing" (seed: u64) {
  sample = model.random_sample(seed)
  traced = helpers.traced(sample.text(), sample.priority)
  list = traced.shapes.borders
  var rng = random.new(seed)
  for outline in traced.outlines {
    var sides = outline.outer + outline.holes.flat_map(hole => hole)
    rng.shuffle(edit sides)
    joined = join(sides, list)
    all = joined.flat_map(ring => ring)
    expect all.size == sides.size and Set.of(all) == Set.of(sides)
    expect joined.map(ring => ring.filter_map(side => sides.find(side)).min() else -1).is_sorted()
    for ring in joined {
      for at, side in ring {
        expect side.last_step(list).end() == ring[(at + 1) % ring.size].first_step(list).start()
      }
    }

    missing = sides.pop() else panic("a region has a side")
    gap = missing.first_step(list).start()
    if gap != missing.last_step(list).end() {
      expect join(sides, list) fails DeadEnd { point, .. } and point == gap
      expect loose_start(sides, list) == missing.last_step(list).end()
    }
  }
}
