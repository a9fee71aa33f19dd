// A slow, plain model of the spec, and pictures to try it on. It calls none of the program's code.
import random

// A picture in ASCII, and a priority list, which may lack some of its labels and have others.
pub data Sample { rows: List<Text>, priority: Text }

pub fn Sample.text(self) -> Text { @rows.join("\n") + "\n" }
pub fn Sample.width(self) -> Int { @rows[0].size }
pub fn Sample.height(self) -> Int { @rows.size }

fn sample(width: Int, labels: [Char], priority: Str) -> Sample {
  var rows = List<Text>()
  for chunk in labels.chunks(width) { rows.push(chunk.map(label => "{label}").join("")) }
  Sample { rows, priority }
}

// Calls `check` with every picture of this size that can be made of the labels in `palette`.
pub fn each_sample<E>(
  width: Int,
  height: Int,
  palette: Str,
  priority: Str,
  check: fn(Sample) fails E,
) {
  labels = palette.char_list()
  for number in 0..labels.size.pow(width * height) {
    cells = List.filled_by(width * height, at => labels[number / labels.size.pow(at) % labels.size])
    check(sample(width, cells, priority))
  }
}

// Returns a picture of up to 12 by 12 cells. Frames inside frames make regions nest, which noise
// alone seldom does, and the noise then breaks some of the frames.
pub fn random_sample(seed: u64) -> Sample {
  var rng = random.new(seed)
  var labels = "abcd".char_list()
  rng.shuffle(edit labels)
  labels.truncate(2 + rng.below(3))

  width = 1 + rng.below(12)
  height = 1 + rng.below(12)
  noise_percent = [5, 20, 100][rng.below(3)]
  var cells = List<Char>()
  for y in 0..height {
    for x in 0..width {
      depth = min(min(x, width - 1 - x), min(y, height - 1 - y))
      is_noise = rng.below(100) < noise_percent
      cells.push(labels[if is_noise { rng.below(labels.size) } else { depth % labels.size }])
    }
  }

  // The priority list may be empty, partial or whole, and no picture has the label z.
  labels.push('z')
  rng.shuffle(edit labels)
  labels.truncate(rng.below(labels.size + 1))
  sample(width, cells, labels.map(label => "{label}").join(""))
}

// Returns whether `label` comes before both rivals, with the listed labels first and the rest in
// order of their codes.
fn Sample.beats_both(self, label: u8, rival: u8, other_rival: u8) -> Bool {
  present = [label, rival, other_rival]
  best = @priority.bytes.first_where(listed => present.has(listed)) else present.min()
  best == label and label != rival and label != other_rival
}

// Returns the pairs of cells that connect, with cells numbered in reading order.
fn Sample.links(self) -> List<(Int, Int)> {
  width = @width()
  cells = @rows.join("")
  var links = List<(Int, Int)>()
  for at in 0..cells.size {
    (right, below, across) = (at + 1, at + width, at + width + 1)
    has_right = right % width != 0
    has_below = below < cells.size
    if has_right and cells[at] == cells[right] { links.push((at, right)) }
    if has_below and cells[at] == cells[below] { links.push((at, below)) }
    if has_right and has_below {
      (a, b, c, d) = (cells[at], cells[right], cells[below], cells[across])
      if a == d and @beats_both(a, b, c) { links.push((at, across)) }
      if b == c and @beats_both(b, a, d) { links.push((right, below)) }
    }
  }

  links
}

// Returns each cell's region, numbered from 1 in reading order.
pub fn Sample.regions(self) -> List<List<Int>> {
  var groups = List.filled_by(@width() * @height(), at => at)
  for (a, b) in @links() {
    (kept, dropped) = (groups[a], groups[b])
    for edit group in groups {
      if group == dropped { group = kept }
    }
  }

  var numbers = Map<Int, Int>(), rows = List<List<Int>>()
  for chunk in groups.chunks(@width()) {
    var row = List<Int>()
    for group in chunk { row.push(numbers.get_or_insert(group, numbers.size + 1)) }
    rows.push(row)
  }

  rows
}

// Returns the region of the cell at x,y, or 0 beyond the grid.
pub fn region_of(regions: [List<Int>], x: Int, y: Int) -> Int {
  if 0 <= y < regions.size and 0 <= x < regions[y].size { regions[y][x] } else { 0 }
}

// One cell edge from its top or left end, with the regions on its left and right as it's walked.
pub data Fence { from: (Int, Int), to: (Int, Int), left: Int, right: Int }

// Returns every edge that has different regions on its two sides.
pub fn Sample.fences(self) -> List<Fence> {
  regions = @regions()
  var fences = List<Fence>()
  for y in 0..=@height() {
    for x in 0..=@width() {
      here = region_of(regions, x, y)
      (above, before) = (region_of(regions, x, y - 1), region_of(regions, x - 1, y))
      fences.push(Fence { from: (x, y), to: (x + 1, y), left: above, right: here })
      fences.push(Fence { from: (x, y), to: (x, y + 1), left: here, right: before })
    }
  }

  fences.filter(fence => fence.left != fence.right)
}

// A junction is a point where three or more labels meet, counting the outside as one, and no two
// cells connect diagonally.
pub fn Sample.is_junction(self, x: Int, y: Int) -> Bool {
  var labels = Set<u8?>()
  for (column, row) in [(x - 1, y - 1), (x, y - 1), (x - 1, y), (x, y)] {
    labels.add(if @rows.get(row) is some(text) { text.get(column) } else { none })
  }

  if 0 < x < @width() and 0 < y < @height() {
    (a, b, c, d) = (@rows[y - 1][x - 1], @rows[y - 1][x], @rows[y][x - 1], @rows[y][x])
    if (a == d and @beats_both(a, b, c)) or (b == c and @beats_both(b, a, d)) { return false }
  }

  labels.size >= 3
}

// Returns whether there's no way from `inner` to the outside that stays off `wall`. A way may slip
// between two cells of the wall that only touch at a corner, unless they connect there.
fn Sample.surrounds(self, regions: [List<Int>], wall: Int, inner: Int) -> Bool {
  width = @width()
  links = Set.of(@links())
  var seen = Set<(Int, Int)>(), pending: List<(Int, Int)> = [(-1, -1)]
  while pending.pop() is some((x, y)) {
    if not (-1 <= x <= width and -1 <= y <= @height()) or seen.has((x, y)) { continue }
    if region_of(regions, x, y) == inner { return false }
    if region_of(regions, x, y) == wall { continue }
    seen.add((x, y))
    for dy in -1..=1 {
      for dx in -1..=1 {
        (a, b) = (y * width + x + dx, (y + dy) * width + x)
        is_between = region_of(regions, x + dx, y) == wall and region_of(regions, x, y + dy) == wall
        if not (is_between and links.has((min(a, b), max(a, b)))) { pending.push((x + dx, y + dy)) }
      }
    }
  }

  true
}

// Returns the innermost region around each region, or 0 for one that nothing surrounds.
pub fn Sample.parents(self) -> List<Int> {
  regions = @regions()
  cells = regions.flat_map(row => row)
  ids = List.filled_by(Set.of(cells).size, at => at + 1)

  // It takes four cells to surround anything.
  walls = ids.filter(id => cells.count(cell => cell == id) >= 4)
  around = ids.map(id => walls.filter(wall => wall != id and @surrounds(regions, wall, id)))
  around.map(all => all.max_by(wall => around[wall - 1].size) else 0)
}

test "random samples have won corners of two and three labels, with any number of them listed" {
  var counts = Set<(Int, Int)>()
  for seed in 0..300 {
    drawn = random_sample(u64(seed))
    cells = drawn.rows.join("")
    for (from, to) in drawn.links() {
      if to == from + drawn.width() + 1 and cells[from] != cells[from + 1] {
        labels = Set.of([cells[from], cells[from + 1], cells[to - 1]])
        counts.add((labels.size, drawn.priority.bytes.count(label => labels.has(label))))
      }
    }
  }

  expect counts == Set.of([(2, 0), (2, 1), (2, 2), (3, 0), (3, 1), (3, 2), (3, 3)])
}
