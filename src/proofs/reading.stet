// Why a file's rings stay sound when some are left out.
part of reading

proof fn stays_sound(full: Document, abridged: Document) {
  require full.has_sound_rings(), abridged.abridges(full)
  claim abridged.has_sound_rings()

  prove every ring: WrittenRing { abridged.sides(ring) == full.sides(ring) }
  prove every side: Side {
    abridged.times_used(abridged.rings, side) == Int(abridged.needs_ring(side))
  } by {
    uses_are_kept(full, abridged, full.rings, side)
  }
}

proof fn uses_are_kept(full: Document, abridged: Document, written: [WrittenRing], side: Side) {
  require abridged.abridges(full)
  require every ring in written {
    abridged.sides(ring) == full.sides(ring)
      and is_ring_of(full.sides(ring), full.shapes.borders, ring.region)
  }

  decreases written.size
  claim abridged.times_used(written.filter(ring => not abridged.ringless.has(ring.region)), side)
    == if abridged.needs_ring(side) { full.times_used(written, side) } else { 0 }

  if written.size > 0 {
    uses_are_kept(full, abridged, written[..written.size - 1], side)
  }
}

proof fn stays_joinable(full: Document, abridged: Document, outlines: Outlines) {
  require full.has_sound_rings(),
    full.is_joinable(),
    abridged.abridges(full),
    outlines.shapes == full.shapes
  claim abridged.is_joinable()

  spec list = full.shapes.borders
  prove every ring in full.rings { can_have_rings(list, ring.region) } by {
    prove is_side_of(full.sides(ring)[0], list, ring.region)
    prove are_rings_of(outlines.rings[ring.region], list, ring.region)
  }
}
