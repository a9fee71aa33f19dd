// Works out a region's rings from its borders, for a line that leaves them out.
import ./borders { Border }
import ./rings { Ring, Side, is_chain, is_closed, times_in }
import ./steps { Point }

// The side ends at this point, and none is left to go on along.
pub data DeadEnd { side: Side, point: Point }

// The rings are closed, and have just these sides.
pub spec fn is_joining(joined: [Ring], sides: [Side], list: [Border]) -> Bool {
  (every ring in joined { is_closed(ring, list) })
    and every side: Side { times_in(joined, side) == sides.count_of(side) }
}

// How many more of the sides end at the point than start there.
pub spec fn surplus(sides: [Side], list: [Border], point: Point) -> Int {
  sides.sum(side => Int(side.end(list) == point) - Int(side.start(list) == point))
}

// The sides that aren't in a ring yet, by where they start. Each list has the earliest last. It's
// short, since only four edges meet at a point and none is drawn twice.
type Unused {
  by_start: Map<Point, List<Side>>,
  sides: ProofOnly<List<Side>>,  // the same sides in one list
}

spec fn are_filed(by_start: Map<Point, List<Side>>, sides: [Side], list: [Border]) -> Bool {
  every point: Point {
    every side: Side {
      (by_start.get(point) else []).count_of(side)
        == if side.start(list) == point { sides.count_of(side) } else { 0 }
    }
  }
}

spec fn Unused.is_sound(self, list: [Border]) -> Bool { are_filed(@by_start, @sides, list) }

spec fn lacking(sides: [Side], side: Side) -> [Side] {
  at = sides.find(side) else return sides
  sides.without(at)
}

// `after` is `before` with one side taken out.
spec fn lacks_one(after: [Side], before: [Side], taken: Side, list: [Border]) -> Bool {
  after.size == before.size - 1
    and (every side: Side {
      after.count_of(side) == before.count_of(side) - Int(side == taken)
    })
    and every point: Point {
      surplus(after, list, point)
        == surplus(before, list, point)
          - Int(taken.end(list) == point)
          + Int(taken.start(list) == point)
    }
}

fn Unused.new(sides: [Side], list: [Border]) -> Unused {
  proved require every side in sides { side.is_in(list) }
  claim result.is_sound(list) and result.sides == sides

  var by_start = Map<Point, List<Side>>()
  by_start.reserve(sides.size)
  for at, side in reverse sides {
    invariant are_filed(by_start, sides[at..], list)

    by_start.get_or_insert(side.first_step(list).start(), []).push(side)
  }

  Unused { by_start, sides: proof_only(sides) }
}

// Returns false if the side is in a ring already.
fn Unused.remove(edit self, side: Side, list: [Border]) -> Bool {
  proved require @is_sound(list), side.is_in(list)
  claim @is_sound(list)
  claim if result {
    lacks_one(@sides, old @sides, side, list)
  } else {
    @sides == old @sides and @sides.count_of(side) == 0
  }

  edit waiting = @by_start.get(side.first_step(list).start()) else return false
  at = waiting.find(side) else return false
  _ = waiting.remove(at)
  @sides = proof_only(lacking(@sides, side))
  true
}

fn Unused.take_from(edit self, point: Point) -> Side? {
  claim every list: List<Border> {
    if (old self).is_sound(list) {
      @is_sound(list)
        and if result is some(side) {
          side.start(list) == point and lacks_one(@sides, old @sides, side, list)
        } else {
          every side in old @sides { side.start(list) != point }
        }
    }
  }

  edit waiting = try @by_start.get(point)
  side = try waiting.pop()
  @sides = proof_only(lacking(@sides, side))
  side
}

// Joins a region's sides end to end. The earliest side that's left goes first, both to start a ring
// and wherever there's a choice.
pub fn join(sides: [Side], list: [Border]) -> List<Ring> {
  proved require every side in sides { side.is_in(list) }
  claim never panics
  claim terminates
  claim if succeeds { is_joining(result, sides, list) }

  // It gives up only at a real fault, and never because of the choices that it made.
  claim if fails dead_end {
    sides.has(dead_end.side)
      and dead_end.side.end(list) == dead_end.point
      and surplus(sides, list, dead_end.point) > 0
  }

  var unused = Unused(sides, list), joined = List<Ring>()
  for at, first in sides {
    invariant unused.is_sound(list)
    invariant every ring in joined { is_closed(ring, list) }
    invariant every side: Side {
      times_in(joined, side) + unused.sides.count_of(side) == sides.count_of(side)
    }

    invariant every point: Point {
      surplus(unused.sides, list, point) == surplus(sides, list, point)
    }

    invariant every side: Side { unused.sides.count_of(side) <= sides[at..].count_of(side) }

    if unused.remove(first, list) { joined.push(follow(first, list, edit unused)) }
  }

  joined
}

// No choice has to be undone: this only gets stuck where more sides end than start.
fn follow(first: Side, list: [Border], edit unused: Unused) -> Ring {
  proved require unused.is_sound(list), first.is_in(list)
  claim never panics
  claim terminates
  claim if succeeds { unused.is_sound(list) and is_closed(result, list) }
  claim if succeeds {
    every side: Side {
      result.count_of(side) + unused.sides.count_of(side)
        == Int(side == first) + (old unused.sides).count_of(side)
    }
  }

  claim if succeeds {
    every side: Side {
      unused.sides.count_of(side) <= (old unused.sides).count_of(side)
    }
  }

  claim if succeeds {
    every point: Point {
      surplus(unused.sides, list, point)
        == surplus(old unused.sides, list, point)
          + Int(first.end(list) == point)
          - Int(first.start(list) == point)
    }
  }

  claim if fails dead_end {
    (dead_end.side == first or (old unused.sides).count_of(dead_end.side) > 0)
      and dead_end.side.end(list) == dead_end.point
      and surplus(old unused.sides, list, dead_end.point)
          + Int(first.end(list) == dead_end.point)
          - Int(first.start(list) == dead_end.point)
        > 0
  }

  start = first.first_step(list).start()
  var ring = List<Side>(), last = first
  loop {
    invariant unused.is_sound(list) and last.is_in(list)
    invariant is_chain(ring + [last], list) and (ring + [last])[0] == first
    invariant every side: Side {
      ring.count_of(side) + Int(side == last) + unused.sides.count_of(side)
        == Int(side == first) + (old unused.sides).count_of(side)
    }

    invariant every side: Side {
      unused.sides.count_of(side) <= (old unused.sides).count_of(side)
    }

    invariant every point: Point {
      surplus(unused.sides, list, point)
        == surplus(old unused.sides, list, point)
          + Int(first.end(list) == point)
          - Int(last.end(list) == point)
    }

    spec left = unused.sides

    decreases left.size

    ring.push(last)
    point = last.last_step(list).end()
    if point == start { return ring }
    last = unused.take_from(point) else fail DeadEnd { side: last, point }
  }
}

// Returns a point where more of the sides start than end. If they have just one gap, that's across
// it from the dead end.
pub fn loose_start(sides: [Side], list: [Border]) -> Point {
  proved require every side in sides { side.is_in(list) }
  proved require any point: Point { surplus(sides, list, point) > 0 }
  claim never panics
  claim terminates
  claim surplus(sides, list, result) < 0

  var surpluses = Map<Point, Int>()
  for at, side in sides {
    invariant surpluses.values().sum() == 0
    invariant every point: Point {
      (surpluses.get(point) else 0) == surplus(sides[..at], list, point)
    }

    surpluses.get_or_insert(side.first_step(list).start(), 0) -= 1
    surpluses.get_or_insert(side.last_step(list).end(), 0) += 1
  }

  for point, count in surpluses {
    if count < 0 { return point }
  }

  panic("the surpluses add up to 0, and one is above it")
}

// Sides that can be joined at all have no dead end, so `join` joins them too.
pub proof fn has_no_surplus(joined: [Ring], sides: [Side], list: [Border], point: Point) {
  require is_joining(joined, sides, list)
  claim surplus(sides, list, point) == 0

  rings_cancel(joined, list, point)
  permutation_sum(
    joined.flat_map(ring => ring),
    sides,
    side => Int(side.end(list) == point) - Int(side.start(list) == point),
  )
}

proof fn rings_cancel(joined: [Ring], list: [Border], point: Point) {
  require every ring in joined { is_closed(ring, list) }
  decreases joined.size
  claim surplus(joined.flat_map(ring => ring), list, point) == 0
  claim every side: Side {
    joined.flat_map(ring => ring).count_of(side) == times_in(joined, side)
  }

  if joined.last() is some(ring) {
    chain_cancels(ring, list, point)
    rings_cancel(joined[..joined.size - 1], list, point)
  }
}

proof fn chain_cancels(chain: [Side], list: [Border], point: Point) {
  require is_chain(chain, list)
  decreases chain.size
  claim surplus(chain, list, point)
    == Int(chain[chain.size - 1].end(list) == point) - Int(chain[0].start(list) == point)

  if chain.size > 1 { chain_cancels(chain[..chain.size - 1], list, point) }
}
