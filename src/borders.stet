// Walks the edges between regions, and breaks them into borders at junctions.
import ./picture { Picture }
import ./priority { Priority }
import ./regions { RegionId, RegionMap, region_at }
import ./steps { Edge, Heading, Point, Step, ahead_of, turn_left, turn_right }

// A line between two regions. It runs from one junction to the next, or is a loop that has none.
pub data Border { left: RegionId, right: RegionId, steps: List<Step> }

pub data Borders {
  list: List<Border> = [],
  index_of: Map<Edge, Size> = Map(),  // where in the list each edge's border is
}

// All that a walk needs in order to find its way. `map` has the regions of `cells`.
pub data Terrain { cells: read Picture, priority: read Priority, map: read RegionMap }

pub fn left_of(map: RegionMap, step: Step) -> RegionId { region_at(map, step.left_cell()) }
pub fn right_of(map: RegionMap, step: Step) -> RegionId { region_at(map, step.right_cell()) }
pub fn divides(map: RegionMap, step: Step) -> Bool { left_of(map, step) != right_of(map, step) }

// Returns the next step around the region on the right. Where that region is on both ends of a
// diagonal, the walk crosses over only if the two cells connect at this very corner.
pub fn Terrain.next_around(self, step: Step) -> Step {
  region = right_of(@map, step)
  ahead_left = ahead_of(step.left_cell(), step.heading)
  is_ahead_right = region_at(@map, ahead_of(step.right_cell(), step.heading)) == region
  is_ahead_left = region_at(@map, ahead_left) == region
    and (is_ahead_right or @priority.connects(@cells, step.right_cell(), ahead_left))

  heading = if is_ahead_left {
    turn_left(step.heading)
  } else if is_ahead_right {
    step.heading
  } else {
    turn_right(step.heading)
  }

  Step.leaving(step.end(), heading) else panic("a region's edges are on the grid")
}

// Returns the next step of the same border, or none at a junction. A border goes on for as long as
// the regions on both sides go the same way, so it passes through a checkerboard corner.
fn Terrain.next_along(self, step: Step) -> Step? {
  next = @next_around(step)
  if @next_around(next.reversed()) == step.reversed() { next } else { none }
}

fn Terrain.starts_at_junction(self, step: Step) -> Bool { @next_along(step.reversed()) is none }

pub fn find(terrain: Terrain) -> Borders {
  var borders = Borders {}
  add_borders(edit borders, terrain, only_from_junctions: true)

  // All that's left is loops, and each of those is first met at its top left corner.
  add_borders(edit borders, terrain, only_from_junctions: false)
  borders
}

fn add_borders(edit borders: Borders, terrain: Terrain, only_from_junctions: Bool = false) {
  for y in 0..Int(terrain.map.height) + 1 {
    for x in 0..Int(terrain.map.width) + 1 {
      for heading in Heading.all {
        step = Step.leaving(Point { x, y }, heading) else continue
        if not divides(terrain.map, step) or borders.index_of.has(step.edge()) { continue }
        if only_from_junctions and not terrain.starts_at_junction(step) { continue }
        add_border(edit borders, terrain, step)
      }
    }
  }
}

fn add_border(edit borders: Borders, terrain: Terrain, first: Step) {
  var path = List<Step>(), step = first
  while not borders.index_of.has(step.edge()) {
    borders.index_of[step.edge()] = borders.list.size
    path.push(step)
    step = terrain.next_along(step) else break
  }

  borders.list.push(Border {
    left: left_of(terrain.map, first),
    right: right_of(terrain.map, first),
    steps: path,
  })
}

// Returns the border's two ends, and each point between them where it turns.
pub fn Border.corners(self) -> List<Point> {
  var points = List<Point>()
  for at, step in @steps {
    if at == 0 or step.heading != @steps[at - 1].heading { points.push(step.start()) }
  }

  if @steps.last() is some(last) { points.push(last.end()) }
  points
}
