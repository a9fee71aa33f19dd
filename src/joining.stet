// Works out a region's rings from its borders, for a line that leaves them out.
import ./borders { Border }
import ./rings { Ring, Side }
import ./steps { Point }

// The side ends at this point, and none is left to go on along.
pub data DeadEnd { side: Side, point: Point }

// The sides that aren't in a ring yet, by where they start. Each list has the earliest last. It's
// short, since only four edges meet at a point and none is drawn twice.
type Unused { by_start: Map<Point, List<Side>> }

fn Unused.new(sides: [Side], list: [Border]) -> Unused {
  var by_start = Map<Point, List<Side>>()
  by_start.reserve(sides.size)
  for side in reverse sides {
    by_start.get_or_insert(side.first_step(list).start(), []).push(side)
  }

  Unused { by_start }
}

// Returns false if the side is in a ring already.
fn Unused.remove(edit self, side: Side, list: [Border]) -> Bool {
  edit waiting = @by_start.get(side.first_step(list).start()) else return false
  at = waiting.find(side) else return false
  _ = waiting.remove(at)
  true
}

fn Unused.take_from(edit self, point: Point) -> Side? {
  edit waiting = try @by_start.get(point)
  waiting.pop()
}

// Joins a region's sides end to end. The earliest side that's left goes first, both to start a ring
// and wherever there's a choice.
pub fn join(sides: [Side], list: [Border]) -> List<Ring> {
  var unused = Unused(sides, list), joined = List<Ring>()
  for side in sides {
    if unused.remove(side, list) { joined.push(follow(side, list, edit unused)) }
  }

  joined
}

// No choice has to be undone: this only gets stuck where more sides end than start.
fn follow(first: Side, list: [Border], edit unused: Unused) -> Ring {
  start = first.first_step(list).start()
  var ring = List<Side>(), side = first
  loop {
    ring.push(side)
    point = side.last_step(list).end()
    if point == start { return ring }
    side = unused.take_from(point) else fail DeadEnd { side, point }
  }
}
