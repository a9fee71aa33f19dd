import ./model { Fence, Sample }

fn borders_of(text: Str, listed: Str) -> List<Border> {
  cells = picture.parse(text)
  order = priority.parse(listed)
  map = regions.find(cells, order).map
  find(Terrain { cells, priority: order, map }).list
}

fn described(text: Str, listed: Str) -> List<Text> {
  borders_of(text, listed).map(border => {
    "{border.left}|{border.right} {corners.of_path(border.steps).map(point => "{point}").join(" ")}"
  })
}

test "a border with no junction is a loop from its top left corner" {
  expect described("aaa\naba\naaa", "") == ["0|1 0,0 3,0 3,3 0,3 0,0", "1|2 1,1 2,1 2,2 1,2 1,1"]
}

test "borders break where they meet the edge of the grid" {
  expect described("ab", "") == ["0|2 1,0 2,0 2,1 1,1", "2|1 1,0 1,1", "1|0 1,0 0,0 0,1 1,1"]
}

test "at a checkerboard, each border turns around a losing cell" {
  expect Set.of(described("ab\nba", "ab"))
    .has_all(Set.of<Text>(["2|1 1,0 1,1 2,1", "1|3 0,1 1,1 1,2"]))
  expect Set.of(described("ab\nba", "ba"))
    .has_all(Set.of<Text>(["2|1 1,0 1,1 0,1", "3|2 2,1 1,1 1,2"]))
}

test "a loop closes at a checkerboard only around a losing cell" {
  pair = "....\n.#..\n..#.\n...."
  expect described(pair, "#")[1..] == ["1|2 1,1 2,1 2,2 3,2 3,3 2,3 2,2 1,2 1,1"]
  expect described(pair, ".")[1..] == ["1|2 1,1 2,1 2,2 1,2 1,1", "1|3 2,2 3,2 3,3 2,3 2,2"]
}

fn Border.fences(self) -> List<Fence> {
  @steps.map(step => {
    start = (step.start().x, step.start().y)
    end = (step.end().x, step.end().y)
    if start < end {
      Fence { from: start, to: end, left: @left, right: @right }
    } else {
      Fence { from: end, to: start, left: @right, right: @left }
    }
  })
}

fn check_borders(sample: Sample) {
  borders = borders_of(sample.text(), sample.priority)

  // Every edge between two regions is there once, with the right region on each side.
  found = borders.flat_map(border => border.fences())
  expect found.size == sample.fences().size and Set.of(found) == Set.of(sample.fences())

  // A border is unbroken, and stops at a junction and nowhere else, unless it's a loop.
  for border in borders {
    for at in 1..border.steps.size {
      point = border.steps[at].start()
      expect point == border.steps[at - 1].end() and not sample.is_junction(point.x, point.y)
    }

    (start, end) = (border.steps[0].start(), border.steps[border.steps.size - 1].end())
    if start != end {
      expect sample.is_junction(start.x, start.y) and sample.is_junction(end.x, end.y)
    }
  }
}

test "borders match the model on every small picture" {
  model.each_sample(3, 3, "abc", each("bca", "c"), check_borders)
}

test "borders match the model on larger pictures" (seed: u64) {
  check_borders(model.random_sample(seed))
}
