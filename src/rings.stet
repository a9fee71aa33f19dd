// Assembles borders into each region's rings, and works out what lies inside what.
import ./borders { Border, Borders, Terrain }
import ./grid { Coordinate }
import ./regions { RegionId, RegionMap, outside }
import ./steps { Step }

// A border as one of its two regions sees it. That region is always on the right, so the region on
// the border's left walks it in reverse.
pub data Side { border: Size, is_reversed: Bool }

// Each side starts where the one before it ends, and the last one leads back to the first.
pub type Ring = List<Side>

pub data Outline {
  outer: Ring,        // clockwise
  holes: List<Ring>,  // counterclockwise
  parent: RegionId,   // the innermost region that has this one in a hole, or else the outside
}

pub fn Side.opposite(self) -> Side { Side { ..self, is_reversed: not @is_reversed } }

pub fn Side.region(self, list: [Border]) -> RegionId {
  if @is_reversed { list[@border].left } else { list[@border].right }
}

pub fn Side.first_step(self, list: [Border]) -> Step { @opposite().last_step(list).reversed() }

pub fn Side.last_step(self, list: [Border]) -> Step {
  path = list[@border].steps
  if @is_reversed { path[0].reversed() } else { path[path.size - 1] }
}

// The sides that are in a ring so far.
pub type SideSet { flags: List<Bool> }

pub fn SideSet.new(border_count: Size) -> SideSet {
  SideSet { flags: List.filled(2 * border_count, false) }
}

fn Side.index(self) -> Int { 2 * @border + Int(@is_reversed) }
pub fn SideSet.has(self, side: Side) -> Bool { @flags[side.index()] }
pub fn SideSet.add(edit self, side: Side) { @flags[side.index()] = true }

// Returns the outline of each region, with region 1's first.
pub fn assemble(terrain: Terrain, found: Borders) -> List<Outline> {
  proved require found.is_sound(terrain)

  var outlines = List<Outline>(), used = SideSet(found.list.size)

  // Nothing of a region is higher than its first cell, so that cell's top edge is on its outer
  // ring. The region across that edge came earlier. If the edge is on that one's outer ring too,
  // the two lie side by side, and otherwise this one is in its hole.
  for top in top_edges(terrain.map) {
    side = side_along(terrain, found, top)
    above = side.opposite().region(found.list)
    parent = if used.has(side.opposite()) { outlines[above - 1].parent } else { above }
    outlines.push(Outline { outer: follow(terrain, found, side, edit used), holes: [], parent })
  }

  // Every other ring is a hole.
  for border in 0..found.list.size {
    for is_reversed in [false, true] {
      side = Side { border, is_reversed }
      region = side.region(found.list)
      if region != outside and not used.has(side) {
        outlines[region - 1].holes.push(follow(terrain, found, side, edit used))
      }
    }
  }

  outlines
}

// Returns the step along the top of each region's first cell.
fn top_edges(map: RegionMap) -> List<Step> {
  var tops = List<Step>()
  for y, row in map.rows {
    for x, region in row {
      if region > tops.size {
        tops.push(Step { x: Coordinate(x), y: Coordinate(y), heading: :east })
      }
    }
  }

  tops
}

// Returns the side that has this step in it.
fn side_along(terrain: Terrain, found: Borders, step: Step) -> Side {
  border = found.index_of.get(step.edge()) else panic("an edge between regions is on a border")
  Side { border, is_reversed: found.list[border].right != borders.right_of(terrain.map, step) }
}

fn follow(terrain: Terrain, found: Borders, first: Side, edit used: SideSet) -> Ring {
  proved require found.is_sound(terrain)

  var ring = List<Side>(), side = first
  while not used.has(side) {
    used.add(side)
    ring.push(side)
    side = side_along(terrain, found, terrain.next_around(side.last_step(found.list)))
  }

  if side != first { panic("a ring ends where it began") }
  ring
}
