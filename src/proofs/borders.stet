// Why a walk goes the right way at each point, and why borders break just at junctions.
part of borders

// No two steps lead to the same one, so a walk that meets itself is back at its start.
pub proof fn walks_never_merge(terrain: Terrain, a: Step, b: Step) {
  require terrain.leads_to(a) == terrain.leads_to(b)
  claim a == b

  unfold terrain.leads_to(a)
  unfold terrain.leads_to(b)
  cases a.heading, b.heading
}

// A walk never cuts between two cells that connect diagonally: it turns around the losing cell.
pub proof fn walks_turn_around_losers(terrain: Terrain, step: Step) {
  require terrain.is_sound(), divides(terrain.map, step)

  spec (left, right) = (step.left_cell(), step.right_cell())
  claim if terrain.priority.connects(terrain.cells, right, ahead_of(left, step.heading)) {
    terrain.leads_to(step).heading == turn_left(step.heading)
  }

  claim if terrain.priority.connects(terrain.cells, left, ahead_of(right, step.heading)) {
    terrain.leads_to(step).heading == turn_right(step.heading)
  }
}

// The regions on the two sides of a step go the same way just where there's no junction.
pub proof fn sides_part_at_junctions(terrain: Terrain, step: Step) {
  require terrain.is_sound(), divides(terrain.map, step)

  claim is_junction(terrain.cells, terrain.priority, step.end())
    == (terrain.leads_to(terrain.leads_to(step).reversed()) != step.reversed())

  unfold terrain.leads_to(step)
  unfold terrain.leads_to(terrain.leads_to(step).reversed())
  unfold is_junction(terrain.cells, terrain.priority, step.end())
  corner_agrees(terrain, step.end())
  cases step.heading, terrain.leads_to(step).heading
}

// What `is_sound` says of the four cells  a b  around a point.
//                                         c d
proof fn corner_agrees(terrain: Terrain, point: Point) {
  require terrain.is_sound(), fits(point, terrain.map.width, terrain.map.height)

  spec (map, cells) = (terrain.map, terrain.cells)
  spec (a, b) = (Cell { x: point.x - 1, y: point.y - 1 }, Cell { x: point.x, y: point.y - 1 })
  spec (c, d) = (Cell { x: point.x - 1, y: point.y }, Cell { x: point.x, y: point.y })
  claim (region_at(map, a) == region_at(map, b)) == (cells.get(a) == cells.get(b))
  claim (region_at(map, a) == region_at(map, c)) == (cells.get(a) == cells.get(c))
  claim (region_at(map, d) == region_at(map, b)) == (cells.get(d) == cells.get(b))
  claim (region_at(map, d) == region_at(map, c)) == (cells.get(d) == cells.get(c))
  claim if region_at(map, a) == region_at(map, d) { cells.get(a) == cells.get(d) }
  claim if region_at(map, b) == region_at(map, c) { cells.get(b) == cells.get(c) }
  claim if terrain.priority.connects(cells, a, d) { region_at(map, a) == region_at(map, d) }
  claim if terrain.priority.connects(cells, b, c) { region_at(map, b) == region_at(map, c) }
}

// A whole border has the step that leads to any of its own, unless there's a junction between.
proof fn reaches_back(terrain: Terrain, path: [Step], at: Int, step: Step) {
  require terrain.is_sound(), terrain.is_whole(path), 0 <= at < path.size
  require divides(terrain.map, step), not is_junction(terrain.cells, terrain.priority, step.end())
  require path[at].edge() == terrain.leads_to(step).edge()

  claim any taken in path { taken.edge() == step.edge() }

  if path[at] == terrain.leads_to(step) {
    previous = if at == 0 { path.size - 1 } else { at - 1 }
    walks_never_merge(terrain, path[previous], step)
  } else {
    sides_part_at_junctions(terrain, step)
  }
}

// A step that's on no border yet doesn't lead onto one, except at a junction.
proof fn stays_new(terrain: Terrain, borders: Borders, step: Step) {
  require terrain.is_sound(), borders.is_sound(terrain), not borders.index_of.has(step.edge())
  require divides(terrain.map, step), not is_junction(terrain.cells, terrain.priority, step.end())

  claim not borders.index_of.has(terrain.leads_to(step).edge())

  edge = terrain.leads_to(step).edge()
  if borders.index_of.get(edge) is some(index) {
    path = borders.list[index].steps
    if path.find_where(taken => taken.edge() == edge) is some(at) {
      reaches_back(terrain, path, at, step)
    }
  }
}

// Adding a whole border, and its edges to the index, keeps what's been found right.
proof fn one_more_border(terrain: Terrain, before: Borders, after: Borders, border: Border) {
  require before.is_sound(terrain), after.list == before.list + [border]
  require is_true_to(border, terrain.map), is_unbroken(border.steps), terrain.is_whole(border.steps)
  require every edge: Edge {
    Int(after.index_of.has(edge))
      == Int(before.index_of.has(edge)) + border.steps.count(step => step.edge() == edge)
  }

  require every edge, index in after.index_of {
    index == (before.index_of.get(edge) else before.list.size)
  }

  claim after.is_sound(terrain)

  prove every edge: Edge {
    times_stored(after.list, edge) == Int(after.index_of.has(edge))
  }

  prove every step in border.steps { after.index_of.get(step.edge()) == before.list.size } by {
    prove border.steps.count(taken => taken.edge() == step.edge()) > 0
  }

  prove every edge, index in before.index_of { after.index_of.get(edge) == index }
  prove every index, each in after.list {
    every step in each.steps { after.index_of.get(step.edge()) == index }
  }

  prove every edge, index in after.index_of {
    index < after.list.size and any step in after.list[index].steps { step.edge() == edge }
  } by {
    cases before.index_of.has(edge)
  }
}

proof fn step_is_found(map: RegionMap, found: Map<Edge, Size>, step: Step) {
  require every each: Step {
    if divides(map, each) { found.has(each.edge()) }
  }

  claim if divides(map, step) { found.has(step.edge()) }
}

// At a won corner, both the winner's walk and the loser's go around the losing cell. The step
// has the winner on its right.
pub proof fn walks_turn_at_won_corners(terrain: Terrain, step: Step) {
  spec beyond = ahead_of(step.left_cell(), step.heading)

  require terrain.is_sound(), terrain.priority.connects(terrain.cells, step.right_cell(), beyond)

  spec next = terrain.leads_to(step)
  claim divides(terrain.map, step)
  claim next.left_cell() == step.left_cell() and next.right_cell() == beyond
  claim terrain.leads_to(next.reversed()) == step.reversed()

  prove divides(terrain.map, step) by { unfold terrain.is_sound() }
  walks_turn_around_losers(terrain, step)
  prove next.left_cell() == step.left_cell() and next.right_cell() == beyond by {
    cases step.heading
  }

  priority.connecting_is_mutual(terrain.priority, terrain.cells, step.right_cell(), beyond)
  prove ahead_of(next.reversed().right_cell(), next.reversed().heading) == step.right_cell() by {
    cases step.heading
  }

  walks_turn_around_losers(terrain, next.reversed())
  cases step.heading
}

proof fn border_spares_winners(terrain: Terrain, path: [Step]) {
  require terrain.is_sound(), terrain.is_whole(path)
  claim spares_winners(path, terrain.cells, terrain.priority)

  junctions_have_no_winner(path[path.size - 1], path[0].heading, terrain.cells, terrain.priority)
}

proof fn junctions_have_no_winner(step: Step, next: Heading, cells: Picture, priority: Priority) {
  claim if is_junction(cells, priority, step.end()) {
    turns_around_losers(step, next, cells, priority)
  }
}
