// Why a file's rings stay sound when some are left out.
part of reading

// This is `full` with the rings of some more regions left out.
spec fn Document.abridges(self, full: Document) -> Bool {
  @shapes == full.shapes
    and @border_places == full.border_places
    and @rings == full.rings.filter(ring => not @ringless.has(ring.region))
    and (every region, _ in full.ringless { @ringless.has(region) })
    and every region, _ in @ringless {
      full.ringless.has(region) or any ring in full.rings { ring.region == region }
    }
}

// Leaving out the rings of any regions gives the same shapes, which are all that `fill` is given.
pub proof fn rings_can_be_left_out(text: Str, shorter: Str) {
  claim if read_with_rings(text) returns _ {
    if parse(text) returns full {
      if parse(shorter) returns abridged {
        if abridged.abridges(full) { read(shorter) == read(text) }
      }
    }
  }

  prove every ringed: RingedShapes {
    every full: Document {
      every abridged: Document {
        if ringed.shapes == full.shapes
            and full.has_sound_rings()
            and full.is_joinable()
            and abridged.abridges(full) {
          abridged.has_sound_rings() and abridged.is_joinable()
        }
      }
    }
  } by {
    stays_sound(full, abridged)
    stays_joinable(full, abridged, ringed)
  }
}

proof fn stays_sound(full: Document, abridged: Document) {
  require full.has_sound_rings(), abridged.abridges(full)
  claim abridged.has_sound_rings()

  prove every ring: WrittenRing { abridged.sides(ring) == full.sides(ring) }
  prove every side: Side {
    abridged.times_used(abridged.rings, side) == Int(abridged.needs_ring(side))
  } by {
    uses_are_kept(full, abridged, full.rings, side)
  }
}

proof fn uses_are_kept(full: Document, abridged: Document, written: [WrittenRing], side: Side) {
  require abridged.abridges(full)
  require every ring in written {
    abridged.sides(ring) == full.sides(ring)
      and is_ring_of(full.sides(ring), full.shapes.borders, ring.region)
  }

  decreases written.size
  claim abridged.times_used(written.filter(ring => not abridged.ringless.has(ring.region)), side)
    == if abridged.needs_ring(side) { full.times_used(written, side) } else { 0 }

  if written.size > 0 {
    uses_are_kept(full, abridged, written[..written.size - 1], side)
  }
}

proof fn stays_joinable(full: Document, abridged: Document, ringed: RingedShapes) {
  require full.has_sound_rings(),
    full.is_joinable(),
    abridged.abridges(full),
    ringed.shapes == full.shapes
  claim abridged.is_joinable()

  spec list = full.shapes.borders
  prove every ring in full.rings { can_have_rings(list, ring.region) } by {
    prove full.sides(ring)[0].is_of(list, ring.region)
    prove are_rings_of(ringed.rings[ring.region], list, ring.region)
  }
}
