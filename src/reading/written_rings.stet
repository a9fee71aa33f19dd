// Checks the rings that are written on the regions' lines.
part of reading

// A number that no border has stands for a side that isn't in the list.
spec fn Document.side(self, written: WrittenSide) -> Side {
  border = @border_places.get(written.number)?.index else @shapes.borders.size
  Side { border, is_reversed: written.is_reversed }
}

spec fn Document.sides(self, ring: WrittenRing) -> [Side] {
  ring.sides.map(written => @side(written))
}

spec fn Document.times_used(self, written: [WrittenRing], side: Side) -> Int {
  written.sum(ring => @sides(ring).count_of(side))
}

// The side is of a region whose rings have to be written.
spec fn Document.needs_ring(self, side: Side) -> Bool {
  list = @shapes.borders
  side.is_in(list) and side.region(list) != outside and not @ringless.has(side.region(list))
}

// Each written ring is closed, and each side of each border is in one ring of the region that it
// names, unless that region leaves out its rings.
spec fn Document.has_sound_rings(self) -> Bool {
  list = @shapes.borders
  (every ring in @rings { is_ring_of(@sides(ring), list, ring.region) })
    and every side: Side { @times_used(@rings, side) == Int(@needs_ring(side)) }
}

// Checks that each region's rings are closed, and are made of exactly the borders that name it.
// Filling by the borders is then the same as filling by the rings.
fn Document.check_rings(self) {
  claim never panics
  claim terminates
  claim succeeds == @has_sound_rings()

  var used = SideSet(@shapes.borders.size)
  for at, ring in @rings {
    invariant every side: Side { Int(used.holds(side)) == @times_used(@rings[..at], side) }
    invariant every done in @rings[..at] { is_ring_of(@sides(done), @shapes.borders, done.region) }

    prove every side: Side {
      @times_used(@rings[..at], side) + @sides(ring).count_of(side) <= @times_used(@rings, side)
    }

    @check_ring(ring, edit used)
  }

  @check_all_used(used)
}

fn Document.check_ring(self, ring: WrittenRing, edit used: SideSet) {
  proved require used.is_for(@shapes.borders.size), ring.sides.size > 0
  claim never panics
  claim terminates
  claim used.is_for(@shapes.borders.size)
  claim succeeds
    == (is_ring_of(@sides(ring), @shapes.borders, ring.region) and every side: Side {
      Int((old used).holds(side)) + @sides(ring).count_of(side) <= 1
    })

  claim if succeeds {
    every side: Side {
      Int(used.holds(side)) == Int((old used).holds(side)) + @sides(ring).count_of(side)
    }
  }

  list = @shapes.borders
  var sides = List<Side>()
  for at, written in ring.sides {
    invariant used.is_for(list.size) and sides == @sides(ring)[..at]
    invariant every side in sides { side.is_of(list, ring.region) }
    invariant every side: Side {
      Int(used.holds(side)) == Int((old used).holds(side)) + sides.count_of(side)
    }

    prove @sides(ring)[at] == @side(written)
    place =
      @border_places.get(written.number) else fail ring.error("there's no border {written.number}")
    side = Side { border: place.index, is_reversed: written.is_reversed }
    if side.region(list) != ring.region {
      fail ring.error("{written} has {region_name(side.region(list))} on its right")
    }

    prove sides.count_of(side) < @sides(ring).count_of(side)
    if used.has(side) { fail ring.error("{written} is used twice") }
    used.add(side)
    sides.push(side)
  }

  for at, side in sides {
    invariant every i in 0..at {
      sides[i].end(list) == sides[if i + 1 == sides.size { 0 } else { i + 1 }].start(list)
    }

    next = (at + 1) % sides.size
    prove next == if at + 1 == sides.size { 0 } else { at + 1 }
    (end, start) = (side.last_step(list).end(), sides[next].first_step(list).start())
    if end != start {
      fail ring.error(
        "the ring is open: {ring.sides[at]} ends at {end}, but {ring.sides[next]} starts at {start}"
      )
    }
  }
}

fn WrittenRing.error(self, problem: Str) -> Error { Error { line: @line, problem } }

fn Document.check_all_used(self, used: SideSet) {
  proved require used.is_for(@shapes.borders.size)
  claim never panics
  claim terminates
  claim succeeds == every side: Side {
    if @needs_ring(side) { used.holds(side) }
  }

  for number, place in @border_places {
    for is_reversed in [false, true] {
      side = Side { border: place.index, is_reversed }
      region = side.region(@shapes.borders)
      if region != outside and not used.has(side) and not @ringless.has(region) {
        problem = "border {number} names region {region}, but "
          + if @shapes.labels.has(region) {
            "isn't in any ring of that region"
          } else {
            "there's no line for that region"
          }

        fail Error { line: place.line, problem }
      }
    }
  }
}

fn Document.add_written_rings(self, edit by_region: Map<RegionId, List<Ring>>) {
  proved require every ring in @rings { is_ring_of(@sides(ring), @shapes.borders, ring.region) }
  proved require are_under_owners(by_region, @shapes) and @are_grouped([], by_region)
  claim never panics
  claim terminates
  claim are_under_owners(by_region, @shapes) and @are_grouped(@rings, by_region)

  for at, ring in @rings {
    invariant are_under_owners(by_region, @shapes) and @are_grouped(@rings[..at], by_region)

    prove every i, written in ring.sides { @sides(ring)[i] == @side(written) }
    sides = ring.sides.map(written => Side {
      border: @border_places[written.number].index,
      is_reversed: written.is_reversed,
    })

    prove sides == @sides(ring)
    by_region.get_or_insert(ring.region, []).push(sides)
  }
}
