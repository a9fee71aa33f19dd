// Joins rings for the regions whose lines leave them out.
part of reading

spec fn are_sides_of(sides: [Side], list: [Border], region: Int) -> Bool {
  every side: Side { sides.count_of(side) == Int(side.is_of(list, region)) }
}

// These rings would be sound if they were written on the region's line.
spec fn are_rings_of(own: [Ring], list: [Border], region: Int) -> Bool {
  own.size > 0
    and (every ring in own { is_ring_of(ring, list, region) })
    and every side: Side { times_in(own, side) == Int(side.is_of(list, region)) }
}

spec fn can_have_rings(list: [Border], region: Int) -> Bool {
  opaque

  any own: List<Ring> { are_rings_of(own, list, region) }
}

// Each region that leaves out its rings could have had sound ones written.
spec fn Document.is_joinable(self) -> Bool {
  every region, _ in @ringless { can_have_rings(@shapes.borders, region) }
}

// Returns the rings of each region that leaves them out.
fn Document.joined_rings(self) -> Map<RegionId, List<Ring>> {
  claim never panics
  claim terminates
  claim succeeds == @is_joinable()
  claim if succeeds {
    are_under_owners(result, @shapes) and @are_grouped([], result)
  }

  var by_region = Map<RegionId, List<Ring>>()
  if @ringless.is_empty() { return by_region }

  sides_by_region = @ringless_sides()
  for region, sides in sides_by_region {
    invariant every each: RegionId {
      by_region.has(each) == (@ringless.has(each) and not _rest.has(each))
    }

    invariant every each, own in by_region {
      are_rings_of(own, @shapes.borders, each) and can_have_rings(@shapes.borders, each)
    }

    by_region[region] = @join(region, sides)
  }

  by_region
}

// Returns the sides of each region that leaves out its rings.
fn Document.ringless_sides(self) -> Map<RegionId, List<Side>> {
  claim never panics
  claim terminates
  claim every region: RegionId { result.has(region) == @ringless.has(region) }
  claim every region, sides in result { are_sides_of(sides, @shapes.borders, region) }

  var by_region = Map<RegionId, List<Side>>()
  for region, _ in @ringless {
    invariant every each: RegionId {
      by_region.has(each) == (@ringless.has(each) and not _rest.has(each))
    }

    invariant every _, sides in by_region { sides.is_empty() }

    by_region[region] = []
  }

  for border in 0..@shapes.borders.size {
    for at, is_reversed in [false, true] {
      invariant every region: RegionId { by_region.has(region) == @ringless.has(region) }
      invariant every region, sides in by_region {
        every side: Side {
          sides.count_of(side) == Int(
            side.is_of(@shapes.borders, region)
              and 2 * side.border + Int(side.is_reversed) < 2 * border + at
          )
        }
      }

      side = Side { border, is_reversed }
      if edit by_region.get(side.region(@shapes.borders)) is some(sides) { sides.push(side) }
    }
  }

  by_region
}

fn Document.join(self, region: RegionId, sides: [Side]) -> List<Ring> {
  proved require @ringless.has(region), are_sides_of(sides, @shapes.borders, region)
  claim never panics
  claim terminates
  claim succeeds == can_have_rings(@shapes.borders, region)
  claim if succeeds { are_rings_of(result, @shapes.borders, region) }
  claim if fails error { error.line == @ringless[region] }

  if sides.is_empty() {
    fail Error { line: @ringless[region], problem: "no border names region {region}" }
  }

  spec list = @shapes.borders

  // Going by number, and not by line, means that reordering a file doesn't change its rings.
  by_number = sides.sorted_by(side => @number_of(side))
  joined = joining.join(by_number, @shapes.borders) catch dead_end {
    // No other way of joining them would have closed either.
    prove every own: List<Ring> {
      if joining.is_joining(own, by_number, list) { false }
    } by {
      joining.has_no_surplus(own, by_number, list, dead_end.point)
    }

    prove every own: List<Ring> {
      if are_rings_of(own, list, region) { joining.is_joining(own, by_number, list) }
    }

    loose_start = joining.loose_start(by_number, @shapes.borders)
    problem = "region {region}'s borders don't join up: border {@number_of(dead_end.side)} "
      + "leads to {dead_end.point}, and none is left to go on along; "
      + "with the region on the right, more of them start than end at {loose_start}"
    fail Error { line: @ringless[region], problem }
  }

  prove every ring in joined {
    every side in ring { times_in(joined, side) > 0 }
  }

  joined
}

fn Document.number_of(self, side: Side) -> Number { @border_places.key_at(side.border) }
