// Reads the text that `writing` makes, which someone may have edited since. Borders and regions can
// then have any numbers and come in any order. Areas and indents follow from the shapes, so they're
// ignored, and an edit needn't keep them up to date. A region's rings can be left out too.
//
// Reading has three steps, and each has a part: parse the lines, check the rings that are written,
// and join those that are left out.
part reading/parsing, reading/written_rings, reading/left_out_rings, proofs/reading

import ./borders { Border, times_stored }
import ./corners
import ./grid { Coordinate }
import ./joining
import ./picture { Label }
import ./regions { RegionId, outside, region_name }
import ./rings { Ring, Side, SideSet, is_ring_of, times_in }
import ./spelling
import ./steps { Edge, Point, edge_name }
import ./tracing { Shapes }
import ./words { Error, Words }

type Number = Size where it >= 1

// What's been read so far.
type Document {
  shapes: Shapes,
  border_places: Map<Number, BorderPlace> = Map(),
  rings: List<WrittenRing> = [],
  ringless: Map<RegionId, Int> = Map(),  // the line of each region that leaves out its rings
}
  claim every border in @shapes.borders { corners.is_unbroken(border.steps) }
  claim @border_places.size == @shapes.borders.size
  claim every index, entry in @border_places.entry_list() { entry.value.index == index }
  claim every ring in @rings { ring.sides.size > 0 and @shapes.labels.has(ring.region) }
  claim every ring in @rings { not @ringless.has(ring.region) }
  claim every region, _ in @ringless { region != outside and @shapes.labels.has(region) }

data BorderPlace { index: Size, line: Int }

// A ring as it's written, before its borders are looked up.
data WrittenRing { line: Int, region: Number, sides: List<WrittenSide> }
data WrittenSide { number: Number, is_reversed: Bool }

WrittenSide is Shown {
  fn text(self) -> Text { "{if @is_reversed { "-" } else { "+" }}{@number}" }
}

// A file's shapes, and each region's rings in the order that they're written or joined.
pub type RingedShapes { pub readonly shapes: Shapes, pub readonly rings: Map<RegionId, List<Ring>> }
  claim every border in @shapes.borders { corners.is_unbroken(border.steps) }
  claim are_under_owners(@rings, @shapes)

  // Each side of each border is once in the rings of the region that it names, and in no others.
  claim every region: Number {
    every side: Side {
      times_in(@rings.get(region) else [], side) == Int(side.is_of(@shapes.borders, region))
    }
  }

// Each ring is listed under its own region, and that region has a label.
spec fn are_under_owners(by_region: Map<RegionId, List<Ring>>, shapes: Shapes) -> Bool {
  every region, list in by_region {
    shapes.labels.has(region) and every ring in list { is_ring_of(ring, shapes.borders, region) }
  }
}

// Each side of a region without rings, and each use of a side in the written rings, is under the
// region that's on its right.
spec fn Document.are_grouped(
  self,
  written: [WrittenRing],
  by_region: Map<RegionId, List<Ring>>,
) -> Bool {
  every region: Number {
    every side: Side {
      is_own = side.is_of(@shapes.borders, region)
      times_in(by_region.get(region) else [], side)
        == if is_own { Int(@ringless.has(region)) + @times_used(written, side) } else { 0 }
    }
  }
}

pub fn read(text: Str) -> Shapes {
  claim never panics
  claim terminates

  // An open ring is always refused, and sound rings never are, whether they're written or left out.
  claim if parse(text) returns document {
    if document.has_sound_rings() and document.is_joinable() {
      succeeds and result == document.shapes
    } else {
      fails
    }
  }

  claim if parse(text) fails { fails }

  // Filling goes by the borders, and has no use for rings. The left-out ones were joined only to
  // refuse a region whose borders don't join up.
  (document, _) = parse_and_check(text)
  document.shapes
}

// Reads as `read` does, and keeps the rings for drawing.
pub fn read_with_rings(text: Str) -> RingedShapes {
  claim never panics
  claim terminates
  claim if read(text) returns shapes { succeeds and result.shapes == shapes }
  claim if read(text) fails { fails }

  var (document, by_region) = parse_and_check(text)
  document.add_written_rings(edit by_region)
  RingedShapes { shapes: take document.shapes, rings: by_region }
}

// Returns the document, and the rings that were joined for the regions that leave them out.
fn parse_and_check(text: Str) -> (Document, Map<RegionId, List<Ring>>) {
  document = parse(text)
  document.check_rings()
  joined = document.joined_rings()
  (document, joined)
}
