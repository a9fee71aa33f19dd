// Walks the edges between regions, and breaks them into borders at junctions.
part proofs/borders

import ./corners { fits, is_unbroken }
import ./grid { Cell }
import ./picture { Picture }
import ./priority { Priority }
import ./regions { RegionId, RegionMap, keeps_together, outside, region_at }
import ./steps { Edge, Heading, Point, Step, ahead_of, turn_left, turn_right }

// A line between two regions. It runs from one junction to the next, or is a loop that has none.
pub data Border { left: RegionId, right: RegionId, steps: List<Step> }

pub data Borders {
  list: List<Border> = [],
  index_of: Map<Edge, Size> = Map(),  // where in the list each edge's border is
}

// All that a walk needs in order to find its way. `map` has the regions of `cells`.
pub data Terrain { cells: read Picture, priority: read Priority, map: read RegionMap }

pub fn left_of(map: RegionMap, step: Step) -> RegionId { region_at(map, step.left_cell()) }
pub fn right_of(map: RegionMap, step: Step) -> RegionId { region_at(map, step.right_cell()) }
pub fn divides(map: RegionMap, step: Step) -> Bool { left_of(map, step) != right_of(map, step) }

// The two regions that the border names are beside every step of it.
pub spec fn is_true_to(border: Border, map: RegionMap) -> Bool {
  every step in border.steps {
    divides(map, step) and left_of(map, step) == border.left and right_of(map, step) == border.right
  }
}

pub spec fn times_stored(list: [Border], edge: Edge) -> Int {
  list.sum(border => border.steps.count(step => step.edge() == edge))
}

// Each edge between two regions is stored exactly once, on a border that names them.
pub spec fn describes(list: [Border], map: RegionMap) -> Bool {
  (every border in list { is_true_to(border, map) }) and every edge: Edge {
    times_stored(list, edge) == Int(divides(map, edge.forward()))
  }
}

// A region's cells all have one label, and cells that connect are in one region.
pub spec fn Terrain.is_sound(self) -> Bool {
  opaque

  @map.width == @cells.width
    and @map.height == @cells.height
    and keeps_together(@map, @cells, @priority)
    and every a: Cell {
      every b: Cell {
        if region_at(@map, a) == region_at(@map, b) { @cells.get(a) == @cells.get(b) }
      }
    }
}

// Two cells share a region only if a chain of connections joins them.
pub spec fn Terrain.has_connected_regions(self) -> Bool {
  opaque

  every other: RegionMap {
    if keeps_together(other, @cells, @priority) { regions.is_finer(@map, other) }
  }
}

// Three or more labels meet at the point, counting the outside as one, and no two cells connect
// diagonally there.
pub spec fn is_junction(cells: Picture, priority: Priority, point: Point) -> Bool {
  opaque

  Point { x, y } = point
  if not fits(point, cells.width, cells.height) { return false }
  if priority.connects(cells, Cell { x: x - 1, y: y - 1 }, Cell { x, y }) { return false }
  if priority.connects(cells, Cell { x, y: y - 1 }, Cell { x: x - 1, y }) { return false }

  (a, b) = (cells.get(Cell { x: x - 1, y: y - 1 }), cells.get(Cell { x, y: y - 1 }))
  (c, d) = (cells.get(Cell { x: x - 1, y }), cells.get(Cell { x, y }))
  1 + Int(b != a) + Int(c != a and c != b) + Int(d != a and d != b and d != c) >= 3
}

// Where `next_around` goes from a step. One that's inside a region stays where it is.
pub spec fn Terrain.leads_to(self, step: Step) -> Step {
  opaque

  claim divides(@map, result) == divides(@map, step)
  claim right_of(@map, result) == right_of(@map, step)
  claim if divides(@map, step) { result.start() == step.end() }

  if divides(@map, step) { @next_around(step) } else { step }
}

// The path follows the region on its right, and passes no junction.
pub spec fn Terrain.is_stretch(self, path: [Step]) -> Bool {
  (every step in path { divides(@map, step) }) and every at in 1..path.size {
    path[at] == @leads_to(path[at - 1]) and not is_junction(@cells, @priority, path[at].start())
  }
}

// The path runs from one junction to the next, or is a loop that has none.
pub spec fn Terrain.is_whole(self, path: [Step]) -> Bool {
  path.size > 0
    and @is_stretch(path)
    and if is_junction(@cells, @priority, path[0].start()) {
      is_junction(@cells, @priority, path[path.size - 1].end())
    } else {
      path[0] == @leads_to(path[path.size - 1])
    }
}

// The path has no junction but at its ends. Either both of those are junctions, or it's a loop.
pub spec fn breaks_at_junctions(path: [Step], cells: Picture, priority: Priority) -> Bool {
  if path.size == 0 { return false }

  (start, end) = (path[0].start(), path[path.size - 1].end())
  (every at in 1..path.size { not is_junction(cells, priority, path[at].start()) })
    and (start == end
      or (is_junction(cells, priority, start) and is_junction(cells, priority, end)))
}

// Where two cells connect diagonally, the path turns away, and never cuts between them. That goes
// for the corner where a loop closes, too.
pub spec fn spares_winners(path: [Step], cells: Picture, priority: Priority) -> Bool {
  last = path.last() else return true
  (every at in 1..path.size {
    turns_around_losers(path[at - 1], path[at].heading, cells, priority)
  })
    and (last.end() != path[0].start()
      or turns_around_losers(last, path[0].heading, cells, priority))
}

spec fn turns_around_losers(step: Step, next: Heading, cells: Picture, priority: Priority) -> Bool {
  opaque

  (left, right) = (step.left_cell(), step.right_cell())
  if priority.connects(cells, right, ahead_of(left, step.heading)) {
    return next == turn_left(step.heading)
  }

  if priority.connects(cells, left, ahead_of(right, step.heading)) {
    return next == turn_right(step.heading)
  }

  true
}

// What's been found so far is right, though there may be more to find.
pub spec fn Borders.is_sound(self, terrain: Terrain) -> Bool {
  (every border in @list {
    is_true_to(border, terrain.map) and is_unbroken(border.steps) and terrain.is_whole(border.steps)
  })
    and (every edge: Edge { times_stored(@list, edge) == Int(@index_of.has(edge)) })
    and (every index, border in @list {
      every step in border.steps { @index_of.get(step.edge()) == index }
    })
    and every edge, index in @index_of {
      index < @list.size and any step in @list[index].steps { step.edge() == edge }
    }
}

// Returns the next step around the region on the right. Where that region is on both ends of a
// diagonal, the walk crosses over only if the two cells connect at this very corner.
pub fn Terrain.next_around(self, step: Step) -> Step {
  proved require divides(@map, step)
  claim never panics
  claim result.start() == step.end() and right_of(@map, result) == right_of(@map, step)
  claim divides(@map, result)

  region = right_of(@map, step)
  ahead_left = ahead_of(step.left_cell(), step.heading)
  is_ahead_right = region_at(@map, ahead_of(step.right_cell(), step.heading)) == region
  is_ahead_left = region_at(@map, ahead_left) == region
    and (is_ahead_right or @priority.connects(@cells, step.right_cell(), ahead_left))

  heading = if is_ahead_left {
    turn_left(step.heading)
  } else if is_ahead_right {
    step.heading
  } else {
    turn_right(step.heading)
  }

  Step.leaving(step.end(), heading) else panic("a region's edges are on the grid")
}

// Returns the next step of the same border, or none at a junction. A border goes on for as long as
// the regions on both sides go the same way, so it passes a corner where two cells connect.
fn Terrain.next_along(self, step: Step) -> Step? {
  proved require @is_sound(), divides(@map, step)
  claim never panics
  claim (result is none) == is_junction(@cells, @priority, step.end())
  claim if result is some(next) {
    next == @leads_to(step) and left_of(@map, next) == left_of(@map, step)
  }

  next = @next_around(step)
  prove next == @leads_to(step)
  prove @next_around(next.reversed()) == @leads_to(next.reversed())

  proof sides_part_at_junctions(self, step)
  if @next_around(next.reversed()) == step.reversed() { next } else { none }
}

fn Terrain.starts_at_junction(self, step: Step) -> Bool {
  proved require @is_sound(), divides(@map, step)
  claim never panics
  claim result == is_junction(@cells, @priority, step.start())

  @next_along(step.reversed()) is none
}

pub fn find(terrain: Terrain) -> Borders {
  proved require terrain.is_sound()
  claim never panics
  claim terminates
  claim result.is_sound(terrain) and describes(result.list, terrain.map)
  claim every border in result.list {
    spares_winners(border.steps, terrain.cells, terrain.priority)
  }

  var borders = Borders {}
  add_borders(edit borders, terrain, only_from_junctions: true)

  // All that's left is loops, and each of those is first met at its top left corner.
  add_borders(edit borders, terrain, only_from_junctions: false)
  prove every edge: Edge {
    borders.index_of.has(edge) == divides(terrain.map, edge.forward())
  } by {
    step_is_found(terrain.map, borders.index_of, edge.forward())
  }

  prove every border in borders.list {
    spares_winners(border.steps, terrain.cells, terrain.priority)
  } by {
    border_spares_winners(terrain, border.steps)
  }

  borders
}

// `found` has the edge of each step between two regions that leaves a junction, or if not
// `only_from_junctions`, that leaves any point. That's up to the heading `at` of the point x,y.
spec fn has_steps_before(
  x: Int,
  y: Int,
  at: Int,
  found: Map<Edge, Size>,
  terrain: Terrain,
  only_from_junctions: Bool,
) -> Bool {
  every step: Step {
    if (step.start().y, step.start().x, Int(step.heading)) < (y, x, at)
        and divides(terrain.map, step)
        and (is_junction(terrain.cells, terrain.priority, step.start())
          or not only_from_junctions) {
      found.has(step.edge())
    }
  }
}

spec fn Borders.has_all_junctions(self, terrain: Terrain) -> Bool {
  every step: Step {
    if divides(terrain.map, step) and is_junction(terrain.cells, terrain.priority, step.start()) {
      @index_of.has(step.edge())
    }
  }
}

fn add_borders(edit borders: Borders, terrain: Terrain, only_from_junctions: Bool = false) {
  proved require terrain.is_sound(), borders.is_sound(terrain)
  proved require only_from_junctions or borders.has_all_junctions(terrain)
  claim never panics
  claim terminates
  claim borders.is_sound(terrain) and borders.has_all_junctions(terrain)
  claim only_from_junctions or every step: Step {
    if divides(terrain.map, step) { borders.index_of.has(step.edge()) }
  }

  for y in 0..Int(terrain.map.height) + 1 {
    for x in 0..Int(terrain.map.width) + 1 {
      for at, heading in Heading.all {
        invariant has_steps_before(x, y, at, borders.index_of, terrain, only_from_junctions)
        invariant only_from_junctions or borders.has_all_junctions(terrain)

        step = Step.leaving(Point { x, y }, heading) else continue
        if not divides(terrain.map, step) or borders.index_of.has(step.edge()) { continue }
        if only_from_junctions and not terrain.starts_at_junction(step) { continue }
        add_border(edit borders, terrain, step)
      }
    }
  }
}

fn add_border(edit borders: Borders, terrain: Terrain, first: Step) {
  proved require terrain.is_sound(), borders.is_sound(terrain)
  proved require divides(terrain.map, first), not borders.index_of.has(first.edge())
  proved require is_junction(terrain.cells, terrain.priority, first.start())
    or borders.has_all_junctions(terrain)
  claim never panics
  claim terminates
  claim borders.is_sound(terrain) and borders.index_of.has(first.edge())
  claim every edge, _ in old borders.index_of { borders.index_of.has(edge) }

  spec before = borders
  var path = List<Step>(), step = first
  while not borders.index_of.has(step.edge()) {
    invariant if path.size == 0 {
      step == first
    } else {
      path[0] == first
        and step == terrain.leads_to(path[path.size - 1])
        and not is_junction(terrain.cells, terrain.priority, step.start())
    }

    invariant every taken in path + [step] {
      left_of(terrain.map, taken) == left_of(terrain.map, first)
        and right_of(terrain.map, taken) == right_of(terrain.map, first)
        and not before.index_of.has(taken.edge())
    }

    invariant terrain.is_stretch(path)
    invariant every j in 0..path.size {
      every i in 0..j { path[i] != path[j] }
    }

    invariant every edge: Edge {
      Int(borders.index_of.has(edge))
        == Int(before.index_of.has(edge)) + path.count(taken => taken.edge() == edge)
    }

    invariant every edge, index in borders.index_of {
      index == (before.index_of.get(edge) else before.list.size)
    }

    // Each step adds one more of the grid's edges to the Map.
    decreases u32.max_value() - borders.index_of.size

    borders.index_of[step.edge()] = borders.list.size
    path.push(step)
    proof if not is_junction(terrain.cells, terrain.priority, step.end()) {
      stays_new(terrain, before, step)
    }

    step = terrain.next_along(step) else break
  }

  spec last = path[path.size - 1]
  prove if is_junction(terrain.cells, terrain.priority, last.end()) {
    is_junction(terrain.cells, terrain.priority, first.start())
  } by {
    prove not before.index_of.has(last.reversed().edge())
  }

  prove if not is_junction(terrain.cells, terrain.priority, last.end()) { step == first } by {
    if path.find_where(taken => taken.edge() == step.edge()) is some(at) {
      prove path[at] == step
      if at > 0 { walks_never_merge(terrain, path[at - 1], last) }
    }
  }

  prove borders.index_of.has(first.edge())
  prove terrain.is_whole(path) and is_unbroken(path)
  borders.list.push(Border {
    left: left_of(terrain.map, first),
    right: right_of(terrain.map, first),
    steps: path,
  })

  proof one_more_border(terrain, before, borders, borders.list[before.list.size])
}
