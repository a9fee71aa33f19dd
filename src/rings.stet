// Assembles borders into each region's rings, and works out what lies inside what.
part proofs/rings, proofs/enclosing, proofs/nesting

import ./borders { Border, Borders, Terrain, describes, divides, is_junction, left_of, right_of }
import ./corners { is_unbroken }
import ./grid { Cell, Coordinate }
import ./priority
import ./regions { RegionId, RegionMap, is_numbered, outside, region_at, starts_at }
import ./steps { Point, Step, ahead_of }
import ./winding

// A border as one of its two regions sees it. That region is always on the right, so the region on
// the border's left walks it in reverse.
pub data Side { border: Size, is_reversed: Bool }

// Each side starts where the one before it ends, and the last one leads back to the first.
pub type Ring = List<Side>

// One region's rings, and its place in the tree.
pub data Outline {
  outer: Ring,        // clockwise
  holes: List<Ring>,  // counterclockwise
  parent: RegionId,   // the innermost region that has this one in a hole, or else the outside
}

pub fn Side.opposite(self) -> Side { Side { ..self, is_reversed: not @is_reversed } }

pub fn Side.region(self, list: [Border]) -> RegionId {
  if @is_reversed { list[@border].left } else { list[@border].right }
}

pub fn Side.first_step(self, list: [Border]) -> Step { @opposite().last_step(list).reversed() }

pub fn Side.last_step(self, list: [Border]) -> Step {
  path = list[@border].steps
  if @is_reversed { path[0].reversed() } else { path[path.size - 1] }
}

pub spec fn Side.is_in(self, list: [Border]) -> Bool {
  @border < list.size and list[@border].steps.size > 0
}

pub spec fn Side.start(self, list: [Border]) -> Point? {
  if not @is_in(list) { return none }

  path = list[@border].steps
  if @is_reversed { path[path.size - 1].end() } else { path[0].start() }
}

pub spec fn Side.end(self, list: [Border]) -> Point? { @opposite().start(list) }

// The side's border is in the list, and has the region on this side.
pub spec fn Side.is_of(self, list: [Border], region: Int) -> Bool {
  @is_in(list) and @region(list) == region
}

// Each side starts where the one before it ends.
pub spec fn is_chain(sides: [Side], list: [Border]) -> Bool {
  sides.size > 0 and every at in 1..sides.size { sides[at].start(list) == sides[at - 1].end(list) }
}

// The chain ends where it starts.
pub spec fn is_closed(ring: [Side], list: [Border]) -> Bool {
  is_chain(ring, list) and ring[0].start(list) == ring[ring.size - 1].end(list)
}

// The ring is closed, and has the region on its right all the way around.
pub spec fn is_ring_of(ring: [Side], list: [Border], region: Int) -> Bool {
  is_closed(ring, list) and every side in ring { side.is_of(list, region) }
}

pub spec fn times_in(list: [Ring], side: Side) -> Int { list.sum(ring => ring.count_of(side)) }

pub spec fn Outline.times_used(self, side: Side) -> Int {
  @outer.count_of(side) + @holes.sum(hole => hole.count_of(side))
}

// The rings are closed, and have each border that names the region once.
pub spec fn Outline.is_complete(self, list: [Border], region: Int) -> Bool {
  is_ring_of(@outer, list, region)
    and (every hole in @holes { is_ring_of(hole, list, region) })
    and every side: Side { @times_used(side) == Int(side.is_of(list, region)) }
}

pub spec fn Side.winding(self, list: [Border], cell: Cell) -> Int {
  opaque

  if not @is_in(list) { return 0 }

  forward = winding.of_path(list[@border].steps, cell)
  if @is_reversed { -forward } else { forward }
}

// How many times the ring goes clockwise around the cell.
pub spec fn winding_of(ring: [Side], list: [Border], cell: Cell) -> Int {
  ring.sum(side => side.winding(list, cell))
}

pub spec fn Outline.winding(self, list: [Border], cell: Cell) -> Int {
  winding_of(@outer, list, cell) + @holes.sum(hole => winding_of(hole, list, cell))
}

// Together, the rings go once around each of the region's cells, and not around any other.
pub spec fn Outline.encloses(self, list: [Border], map: RegionMap, region: Int) -> Bool {
  every cell: Cell {
    if map.has(cell) { @winding(list, cell) == Int(region_at(map, cell) == region) }
  }
}

// Each region comes after its parent, so following parents ends at the outside.
pub spec fn is_tree(outlines: [Outline]) -> Bool {
  every index, outline in outlines { outline.parent <= index }
}

// The region is `ancestor`, or is somewhere below it in the tree.
pub spec fn is_within(outlines: [Outline], region: Int, ancestor: Int) -> Bool {
  decreases max(region, 0)
  claim if result { ancestor <= region }

  if region == ancestor { return true }
  if not (0 < region <= outlines.size) { return false }

  parent = outlines[region - 1].parent
  parent < region and is_within(outlines, parent, ancestor)
}

// A region's outer ring goes around its own cells and those of the regions below it in the tree,
// and no others. So a parent surrounds its child, and whatever else does that surrounds the parent.
pub spec fn is_nested(outlines: [Outline], list: [Border], map: RegionMap) -> Bool {
  every index, outline in outlines {
    outline.parent <= index and every cell: Cell {
      if region_at(map, cell) != outside {
        winding_of(outline.outer, list, cell)
          == Int(is_within(outlines, region_at(map, cell), index + 1))
      }
    }
  }
}

// The sides that are in a ring so far.
pub type SideSet { flags: List<Bool> }

pub spec fn SideSet.is_for(self, border_count: Int) -> Bool { @flags.size == 2 * border_count }

pub spec fn SideSet.holds(self, side: Side) -> Bool {
  side.index() < @flags.size and @flags[side.index()]
}

pub fn SideSet.new(border_count: Size) -> SideSet {
  claim result.is_for(border_count) and every side: Side { not result.holds(side) }

  SideSet { flags: List.filled(2 * border_count, false) }
}

fn Side.index(self) -> Int { 2 * @border + Int(@is_reversed) }
pub fn SideSet.has(self, side: Side) -> Bool { @flags[side.index()] }

pub fn SideSet.add(edit self, side: Side) {
  claim every other: Side { @holds(other) == (other == side or (old self).holds(other)) }

  @flags[side.index()] = true
}

// Returns the outline of each region, with region 1's first.
pub fn assemble(terrain: Terrain, found: Borders, region_count: ProofOnly<Size>) -> List<Outline> {
  proved require terrain.is_sound(), found.is_sound(terrain), describes(found.list, terrain.map)
  proved require is_numbered(terrain.map, region_count), terrain.has_connected_regions()
  claim never panics
  claim terminates
  claim result.size == region_count
  claim every index, outline in result { outline.is_complete(found.list, index + 1) }
  claim every index, outline in result { outline.encloses(found.list, terrain.map, index + 1) }
  claim is_nested(result, found.list, terrain.map)

  prove is_ready(terrain, found) by { unfold is_ready(terrain, found) }
  prove every border in found.list { max(border.left, border.right) <= region_count } by {
    regions.cell_is_numbered(terrain.map, region_count, border.steps[0].left_cell())
    regions.cell_is_numbered(terrain.map, region_count, border.steps[0].right_cell())
  }

  var used = SideSet(found.list.size)
  tops = top_edges(terrain.map, region_count)
  var outlines = outer_rings(terrain, found, tops, edit used)
  add_holes(terrain, found, edit outlines, edit used)
  prove are_placed(terrain, found, outlines, tops)
  proof tree_is_right(terrain, found, outlines, tops)
  prove every index, outline in outlines {
    outline.encloses(found.list, terrain.map, index + 1)
  } by {
    prove outline.is_complete(found.list, index + 1)
    encloses_its_cells(terrain, found, outline, index + 1)
  }

  outlines
}

// The outlines so far are made of closed rings, and have just the sides in `used`, once each.
spec fn is_under_way(terrain: Terrain, found: Borders, outlines: [Outline], used: SideSet) -> Bool {
  has_whole_rings(terrain, found, used)
    and (every side: Side {
      if used.holds(side) {
        side.is_in(found.list) and 0 < side.region(found.list) <= outlines.size
      }
    })
    and every index, outline in outlines {
      is_ring_of(outline.outer, found.list, index + 1)
        and (every hole in outline.holes { is_ring_of(hole, found.list, index + 1) })
        and every side: Side {
          outline.times_used(side) == Int(used.holds(side) and side.region(found.list) == index + 1)
        }
    }
}

// Nothing of a region is higher than its first cell, so that cell's top edge is on its outer
// ring. The region across that edge came earlier. If the edge is on that one's outer ring too,
// the two lie side by side, and otherwise this one is in its hole.
fn outer_rings(
  terrain: Terrain,
  found: Borders,
  tops: [Step],
  edit used: SideSet,
) -> List<Outline> {
  proved require is_ready(terrain, found), are_tops(tops, terrain.map)
  proved require used.is_for(found.list.size), every side: Side { not used.holds(side) }
  claim never panics
  claim terminates
  claim result.size == tops.size and is_under_way(terrain, found, result, used)
  claim are_placed(terrain, found, result, tops)

  var outlines = List<Outline>()
  for at, top in tops {
    invariant outlines.size == at and is_under_way(terrain, found, outlines, used)
    invariant are_placed(terrain, found, outlines, tops)
    invariant every outline in outlines { outline.holes.is_empty() }

    side = side_along(terrain, found, top)
    above = side.opposite().region(found.list)
    prove used.holds(side.opposite())
      == (above != outside and outlines[above - 1].outer.has(side.opposite()))

    parent = if used.has(side.opposite()) { outlines[above - 1].parent } else { above }
    outlines.push(Outline { outer: follow(terrain, found, side, edit used), holes: [], parent })
    prove is_placed(terrain, found, outlines, at, top)
  }

  outlines
}

// Every ring that isn't used yet is a hole.
fn add_holes(terrain: Terrain, found: Borders, edit outlines: List<Outline>, edit used: SideSet) {
  proved require is_ready(terrain, found), is_under_way(terrain, found, outlines, used)
  proved require every border in found.list {
    border.steps.size > 0 and max(border.left, border.right) <= outlines.size
  }

  claim never panics
  claim terminates
  claim outlines.size == old outlines.size and is_under_way(terrain, found, outlines, used)
  claim every index, was in old outlines {
    outlines[index].outer == was.outer and outlines[index].parent == was.parent
  }

  claim every side: Side {
    if side.is_in(found.list) and side.region(found.list) != outside { used.holds(side) }
  }

  for border in 0..found.list.size {
    for at, is_reversed in [false, true] {
      invariant outlines.size == old outlines.size and is_under_way(terrain, found, outlines, used)
      invariant every done: Side {
        if done.index() < 2 * border + at and done.region(found.list) != outside {
          used.holds(done)
        }
      }

      side = Side { border, is_reversed }
      region = side.region(found.list)
      if region != outside and not used.has(side) {
        outlines[region - 1].holes.push(follow(terrain, found, side, edit used))
      }
    }
  }
}

// Each step runs east along a region, and has an earlier region above it, or the edge of the grid.
spec fn are_tops(tops: [Step], map: RegionMap) -> Bool {
  every at, top in tops {
    top.heading == :east
      and right_of(map, top) == at + 1
      and left_of(map, top) <= at
      and (left_of(map, top) == outside) == (top.y == 0)
  }
}

// Returns the step along the top of each region's first cell.
fn top_edges(map: RegionMap, region_count: ProofOnly<Size>) -> List<Step> {
  proved require is_numbered(map, region_count)
  claim never panics
  claim terminates
  claim result.size == region_count and are_tops(result, map)

  var tops = List<Step>()
  for y, row in map.rows {
    for x, region in row {
      invariant tops.size <= region_count and are_tops(tops, map)
      invariant every cell: Cell {
        if cell.y < y or (cell.y == y and cell.x < x) { region_at(map, cell) <= tops.size }
      }

      prove region_at(map, Cell { x, y }) == region
      if region > tops.size {
        prove starts_at(map, tops.size + 1, Cell { x, y })
        proof earlier_is_above(map, tops.size + 1, Cell { x, y }, Cell { x, y: y - 1 })
        tops.push(Step { x: Coordinate(x), y: Coordinate(y), heading: :east })
      }
    }
  }

  tops
}

// Returns the side that has this step in it.
fn side_along(terrain: Terrain, found: Borders, step: Step) -> Side {
  proved require is_ready(terrain, found), divides(terrain.map, step)
  claim never panics
  claim result == side_of(terrain, found, step) and result.is_in(found.list)
  claim result.region(found.list) == right_of(terrain.map, step)
  claim result.opposite().region(found.list) == left_of(terrain.map, step)

  proof side_of_step(terrain, found, step)
  border = found.index_of.get(step.edge()) else panic("an edge between regions is on a border")
  Side { border, is_reversed: found.list[border].right != right_of(terrain.map, step) }
}

fn follow(terrain: Terrain, found: Borders, first: Side, edit used: SideSet) -> Ring {
  proved require is_ready(terrain, found), has_whole_rings(terrain, found, used)
  proved require first.is_in(found.list), not used.holds(first)

  spec region = first.region(found.list)
  claim never panics
  claim terminates
  claim is_cycle(terrain, found, result, region) and is_ring_of(result, found.list, region)
  claim result[0] == first and has_whole_rings(terrain, found, used)
  claim every side: Side {
    Int(used.holds(side)) == Int((old used).holds(side)) + result.count_of(side)
  }

  var ring = List<Side>(), side = first
  while not used.has(side) {
    invariant used.is_for(found.list.size) and is_walk(terrain, found, ring, region)
    invariant side.is_of(found.list, region) and not (old used).holds(side)
    invariant if ring.size == 0 {
      side == first
    } else {
      ring[0] == first and side == next_side(terrain, found, ring[ring.size - 1])
    }

    invariant every each: Side {
      Int(used.holds(each)) == Int((old used).holds(each)) + ring.count_of(each)
    }

    decreases used.flags.count(is_used => not is_used)

    used.add(side)
    ring.push(side)
    proof next_side_follows(terrain, found, side)
    proof unfold terrain.leads_to(side.last_step(found.list))
    side = side_along(terrain, found, terrain.next_around(side.last_step(found.list)))
  }

  proof walk_closes(terrain, found, ring, region)
  proof cycle_is_closed(terrain, found, ring, region)
  prove every each: Side {
    if each.is_in(found.list) and ring.has(next_side(terrain, found, each)) { ring.has(each) }
  } by {
    cycle_has_next(terrain, found, ring, region, each)
  }

  if side != first { panic("a ring ends where it began") }
  ring
}
