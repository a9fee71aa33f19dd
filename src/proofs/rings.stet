// Why following sides from one to the next always comes back to the first.
part of rings

spec fn is_ready(terrain: Terrain, found: Borders) -> Bool {
  opaque

  terrain.is_sound() and found.is_sound(terrain) and describes(found.list, terrain.map)
}

// The side that has this step in it.
spec fn side_of(terrain: Terrain, found: Borders, step: Step) -> Side {
  opaque

  border = found.index_of.get(step.edge()) else 0
  Side {
    border,
    is_reversed: border < found.list.size
      and found.list[border].right != right_of(terrain.map, step),
  }
}

spec fn next_side(terrain: Terrain, found: Borders, side: Side) -> Side {
  opaque

  if not side.is_in(found.list) { return side }
  side_of(terrain, found, terrain.leads_to(side.last_step(found.list)))
}

spec fn step_at(side: Side, list: [Border], at: Int) -> Step {
  require side.border < list.size, 0 <= at < list[side.border].steps.size

  path = list[side.border].steps
  if side.is_reversed { path[path.size - 1 - at].reversed() } else { path[at] }
}

// The sides are one region's, in the order that tracing walks them, and none is repeated.
spec fn is_walk(terrain: Terrain, found: Borders, sides: [Side], region: Int) -> Bool {
  (every side in sides { side.is_of(found.list, region) })
    and (every at in 1..sides.size { sides[at] == next_side(terrain, found, sides[at - 1]) })
    and every side: Side { sides.count_of(side) <= 1 }
}

spec fn is_cycle(terrain: Terrain, found: Borders, ring: [Side], region: Int) -> Bool {
  opaque

  ring.size > 0
    and is_walk(terrain, found, ring, region)
    and ring[0] == next_side(terrain, found, ring[ring.size - 1])
}

// No side outside the set leads into it.
spec fn has_whole_rings(terrain: Terrain, found: Borders, used: SideSet) -> Bool {
  used.is_for(found.list.size) and every side: Side {
    if side.is_in(found.list) and used.holds(next_side(terrain, found, side)) { used.holds(side) }
  }
}

// Each step of a side has that side's region on its right, and is on no other side.
proof fn step_of_side(terrain: Terrain, found: Borders, side: Side, at: Int) {
  require is_ready(terrain, found), side.border < found.list.size
  require 0 <= at < found.list[side.border].steps.size

  spec step = step_at(side, found.list, at)
  claim divides(terrain.map, step) and right_of(terrain.map, step) == side.region(found.list)
  claim side_of(terrain, found, step) == side

  unfold is_ready(terrain, found)
  unfold side_of(terrain, found, step)
  prove found.index_of.get(step.edge()) == side.border
}

// Each step between two regions is on a side, and its reverse is on the opposite one.
proof fn side_of_step(terrain: Terrain, found: Borders, step: Step) {
  require is_ready(terrain, found), divides(terrain.map, step)

  spec side = side_of(terrain, found, step)
  claim found.index_of.get(step.edge()) == side.border and side.is_in(found.list)
  claim side.region(found.list) == right_of(terrain.map, step)
  claim side.opposite().region(found.list) == left_of(terrain.map, step)
  claim side_of(terrain, found, step.reversed()) == side.opposite()
  claim any at in 0..found.list[side.border].steps.size { step_at(side, found.list, at) == step }

  unfold is_ready(terrain, found)
  unfold side_of(terrain, found, step)
  unfold side_of(terrain, found, step.reversed())
  prove divides(terrain.map, step.edge().forward())
  prove found.index_of.has(step.edge())
  path = found.list[side.border].steps
  if path.find_where(taken => taken.edge() == step.edge()) is some(at) {
    prove path[at] == step or path[at] == step.reversed()
    prove step_at(side, found.list, if side.is_reversed { path.size - 1 - at } else { at }) == step
  }
}

// A side is a whole border, whichever way it goes.
proof fn side_is_whole(terrain: Terrain, found: Borders, side: Side, at: Int) {
  require is_ready(terrain, found), side.border < found.list.size
  require 0 <= at < found.list[side.border].steps.size

  spec size = found.list[side.border].steps.size
  spec step = step_at(side, found.list, at)
  claim if at > 0 {
    not is_junction(terrain.cells, terrain.priority, step.start())
  }

  claim if at + 1 < size { terrain.leads_to(step) == step_at(side, found.list, at + 1) }
  claim if at + 1 == size and not is_junction(terrain.cells, terrain.priority, step.end()) {
    terrain.leads_to(step) == step_at(side, found.list, 0)
  }

  unfold is_ready(terrain, found)
  path = found.list[side.border].steps
  prove terrain.is_whole(path)
  if side.is_reversed {
    borders.sides_part_at_junctions(
      terrain,
      path[if at + 1 < size { size - 2 - at } else { size - 1 }],
    )
  }
}

// The next side is the same region's, and its first step follows this one's last.
proof fn next_side_follows(terrain: Terrain, found: Borders, side: Side) {
  require is_ready(terrain, found), side.is_in(found.list)

  spec list = found.list
  spec next = next_side(terrain, found, side)
  claim divides(terrain.map, side.last_step(list))
  claim next == side_of(terrain, found, terrain.leads_to(side.last_step(list)))
  claim next.is_of(list, side.region(list))
  claim next.first_step(list) == terrain.leads_to(side.last_step(list))

  size = list[side.border].steps.size
  step = terrain.leads_to(side.last_step(list))
  step_of_side(terrain, found, side, size - 1)
  side_of_step(terrain, found, step)
  if is_junction(terrain.cells, terrain.priority, step.start()) {
    prove every at in 1..list[next.border].steps.size { step_at(next, list, at) != step } by {
      side_is_whole(terrain, found, next, at)
    }
  } else {
    side_is_whole(terrain, found, side, size - 1)
    step_of_side(terrain, found, side, 0)
  }
}

proof fn sides_never_merge(terrain: Terrain, found: Borders, a: Side, b: Side) {
  require is_ready(terrain, found), a.is_in(found.list), b.is_in(found.list)
  require next_side(terrain, found, a) == next_side(terrain, found, b)

  claim a == b

  next_side_follows(terrain, found, a)
  next_side_follows(terrain, found, b)
  borders.walks_never_merge(terrain, a.last_step(found.list), b.last_step(found.list))
  step_of_side(terrain, found, a, found.list[a.border].steps.size - 1)
  step_of_side(terrain, found, b, found.list[b.border].steps.size - 1)
}

// A walk that meets itself does so at its start.
proof fn walk_closes(terrain: Terrain, found: Borders, ring: [Side], region: Int) {
  require is_ready(terrain, found), ring.size > 0, is_walk(terrain, found, ring, region)
  require ring.has(next_side(terrain, found, ring[ring.size - 1]))

  claim ring[0] == next_side(terrain, found, ring[ring.size - 1])
  claim is_cycle(terrain, found, ring, region)

  if ring.find(next_side(terrain, found, ring[ring.size - 1])) is some(at) and at > 0 {
    sides_never_merge(terrain, found, ring[at - 1], ring[ring.size - 1])

    // The last side would then be in the ring twice.
    count_of_repeated(ring, at - 1, ring.size - 1)
  }
}

// A side is in a ring just when the next one is.
proof fn cycle_has_next(terrain: Terrain, found: Borders, ring: [Side], region: Int, side: Side) {
  require is_ready(terrain, found), is_cycle(terrain, found, ring, region), side.is_in(found.list)

  claim ring.has(side) == ring.has(next_side(terrain, found, side))

  if ring.find(next_side(terrain, found, side)) is some(at) {
    sides_never_merge(terrain, found, ring[if at == 0 { ring.size - 1 } else { at - 1 }], side)
  }
}

proof fn cycle_is_closed(terrain: Terrain, found: Borders, ring: [Side], region: Int) {
  require is_ready(terrain, found), is_cycle(terrain, found, ring, region)

  claim is_ring_of(ring, found.list, region)
  claim every side: Side { ring.count_of(side) == Int(ring.has(side)) }

  prove every side in ring {
    side.end(found.list) == next_side(terrain, found, side).start(found.list)
  } by {
    next_side_follows(terrain, found, side)
  }
}

proof fn earlier_is_above(map: RegionMap, id: Int, first: Cell, above: Cell) {
  require starts_at(map, id, first), above.x == first.x, above.y == first.y - 1
  claim if first.y > 0 { 0 < region_at(map, above) < id }
}
