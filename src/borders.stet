// Walks the edges between regions, and breaks them into borders at junctions.
import ./corners { is_unbroken }
import ./picture { Picture }
import ./priority { Priority }
import ./regions { RegionId, RegionMap, region_at }
import ./steps { Edge, Heading, Point, Step, ahead_of, turn_left, turn_right }

// A line between two regions. It runs from one junction to the next, or is a loop that has none.
pub data Border { left: RegionId, right: RegionId, steps: List<Step> }

pub data Borders {
  list: List<Border> = [],
  index_of: Map<Edge, Size> = Map(),  // where in the list each edge's border is
}

// All that a walk needs in order to find its way. `map` has the regions of `cells`.
pub data Terrain { cells: read Picture, priority: read Priority, map: read RegionMap }

pub fn left_of(map: RegionMap, step: Step) -> RegionId { region_at(map, step.left_cell()) }
pub fn right_of(map: RegionMap, step: Step) -> RegionId { region_at(map, step.right_cell()) }
pub fn divides(map: RegionMap, step: Step) -> Bool { left_of(map, step) != right_of(map, step) }

// The two regions that the border names are beside every step of it.
pub spec fn is_true_to(border: Border, map: RegionMap) -> Bool {
  every step in border.steps {
    divides(map, step) and left_of(map, step) == border.left and right_of(map, step) == border.right
  }
}

pub spec fn times_stored(list: [Border], edge: Edge) -> Int {
  list.sum(border => border.steps.count(step => step.edge() == edge))
}

// Each edge between two regions is stored exactly once, on a border that names them.
pub spec fn describes(list: [Border], map: RegionMap) -> Bool {
  (every border in list { is_true_to(border, map) }) and every edge: Edge {
    times_stored(list, edge) == Int(divides(map, edge.forward()))
  }
}

// What's been found so far is right, though there may be more to find.
spec fn Borders.is_sound(self, map: RegionMap) -> Bool {
  (every border in @list { is_true_to(border, map) and is_unbroken(border.steps) })
    and (every edge: Edge { times_stored(@list, edge) == Int(@index_of.has(edge)) })
    and every edge, _ in @index_of { divides(map, edge.forward()) }
}

// Returns the next step around the region on the right. Where that region is on both ends of a
// diagonal, the walk crosses over only if the two cells connect at this very corner.
pub fn Terrain.next_around(self, step: Step) -> Step {
  claim result.start() == step.end() and right_of(@map, result) == right_of(@map, step)

  region = right_of(@map, step)
  ahead_left = ahead_of(step.left_cell(), step.heading)
  is_ahead_right = region_at(@map, ahead_of(step.right_cell(), step.heading)) == region
  is_ahead_left = region_at(@map, ahead_left) == region
    and (is_ahead_right or @priority.connects(@cells, step.right_cell(), ahead_left))

  heading = if is_ahead_left {
    turn_left(step.heading)
  } else if is_ahead_right {
    step.heading
  } else {
    turn_right(step.heading)
  }

  Step.leaving(step.end(), heading) else panic("a region's edges are on the grid")
}

// Returns the next step of the same border, or none at a junction. A border goes on for as long as
// the regions on both sides go the same way, so it passes through a checkerboard corner.
fn Terrain.next_along(self, step: Step) -> Step? {
  claim if result is some(next) {
    next.start() == step.end()
      and left_of(@map, next) == left_of(@map, step)
      and right_of(@map, next) == right_of(@map, step)
  }

  next = @next_around(step)
  if @next_around(next.reversed()) == step.reversed() { next } else { none }
}

fn Terrain.starts_at_junction(self, step: Step) -> Bool { @next_along(step.reversed()) is none }

pub fn find(terrain: Terrain) -> Borders {
  claim describes(result.list, terrain.map)
  claim every border in result.list { is_unbroken(border.steps) }

  var borders = Borders {}
  add_borders(edit borders, terrain, only_from_junctions: true)

  // All that's left is loops, and each of those is first met at its top left corner.
  add_borders(edit borders, terrain, only_from_junctions: false)
  borders
}

// `found` has each edge between two regions that comes before the point x,y in reading order.
pub spec fn has_edges_before(x: Int, y: Int, found: Map<Edge, Size>, map: RegionMap) -> Bool {
  every edge: Edge {
    if (edge.y < y or (edge.y == y and edge.x < x)) and divides(map, edge.forward()) {
      found.has(edge)
    }
  }
}

fn add_borders(edit borders: Borders, terrain: Terrain, only_from_junctions: Bool = false) {
  proved require borders.is_sound(terrain.map)
  claim borders.is_sound(terrain.map)
  claim only_from_junctions or every edge: Edge {
    if divides(terrain.map, edge.forward()) { borders.index_of.has(edge) }
  }

  for y in 0..Int(terrain.map.height) + 1 {
    invariant only_from_junctions or has_edges_before(0, y, borders.index_of, terrain.map)

    for x in 0..Int(terrain.map.width) + 1 {
      for at, heading in Heading.all {
        invariant only_from_junctions or has_edges_before(x, y, borders.index_of, terrain.map)
        invariant only_from_junctions or every edge: Edge {
          if edge.x == x
              and edge.y == y
              and Int(edge.forward().heading) < at
              and divides(terrain.map, edge.forward()) {
            borders.index_of.has(edge)
          }
        }

        step = Step.leaving(Point { x, y }, heading) else continue
        if not divides(terrain.map, step) or borders.index_of.has(step.edge()) { continue }
        if only_from_junctions and not terrain.starts_at_junction(step) { continue }
        add_border(edit borders, terrain, step)
      }
    }
  }
}

fn add_border(edit borders: Borders, terrain: Terrain, first: Step) {
  proved require borders.is_sound(terrain.map)
  proved require divides(terrain.map, first), not borders.index_of.has(first.edge())
  claim borders.is_sound(terrain.map) and borders.index_of.has(first.edge())
  claim every edge, _ in old borders.index_of { borders.index_of.has(edge) }

  var path = List<Step>(), step = first
  while not borders.index_of.has(step.edge()) {
    invariant if path.size == 0 {
      step == first and not borders.index_of.has(first.edge())
    } else {
      borders.index_of.has(first.edge()) and step.start() == path[path.size - 1].end()
    }

    invariant every taken in path + [step] {
      left_of(terrain.map, taken) == left_of(terrain.map, first)
        and right_of(terrain.map, taken) == right_of(terrain.map, first)
    }

    invariant every at in 1..path.size { path[at].start() == path[at - 1].end() }
    invariant every edge: Edge {
      Int(borders.index_of.has(edge))
        == Int((old borders.index_of).has(edge)) + path.count(taken => taken.edge() == edge)
    }

    invariant every edge, _ in borders.index_of { divides(terrain.map, edge.forward()) }

    borders.index_of[step.edge()] = borders.list.size
    path.push(step)
    step = terrain.next_along(step) else break
  }

  borders.list.push(Border {
    left: left_of(terrain.map, first),
    right: right_of(terrain.map, first),
    steps: path,
  })
}
