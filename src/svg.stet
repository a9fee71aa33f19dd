// Writes outlines as SVG, with a group for each label and a path for each region.
import ./grid { Coordinate }
import ./palette { Palette }
import ./picture { Label }
import ./polygons
import ./reading { RingedShapes }
import ./regions { RegionId }
import ./steps { Point }

// How many pixels wide a cell is.
pub type Scale = Int where 1 <= it <= 10_000, "has to be a whole number from 1 to 10000"

// Passes the text to `add` a line at a time.
pub fn write<E>(ringed: RingedShapes, colors: Palette, scale: Scale, add: fn([u8]) fails E) {
  claim never panics

  add(opening_line(ringed.shapes.width, ringed.shapes.height, scale))
  order = drawing_order(ringed)
  for layer in order.chunks_by(((label, _)) => label) {
    (label, _) = layer[0]
    :solid(color) = colors.paint(label) else continue
    add("  <g data-label=\"{escaped(label)}\" fill=\"#{color.hex(6)}\">\n")
    for (_, region) in layer { add(path_line(ringed, region)) }
    add("  </g>\n")
  }

  add("</svg>\n")
}

fn opening_line(width: Coordinate, height: Coordinate, scale: Scale) -> Text {
  "<svg xmlns=\"http://www.w3.org/2000/svg\" width=\"{width * scale}\" height=\"{height * scale}\" "
    + "viewBox=\"0 0 {width} {height}\" shape-rendering=\"crispEdges\">\n"
}

// Returns each region once, after its label. They're sorted, so the order of a file's lines is
// lost.
fn drawing_order(ringed: RingedShapes) -> List<(Label, RegionId)> {
  claim never panics
  claim terminates
  claim result.is_sorted() and result.size == ringed.rings.size
  claim every region, _ in ringed.rings { result.has((ringed.shapes.labels[region], region)) }
  claim every entry in result {
    ringed.rings.has(entry.1) and ringed.shapes.labels.get(entry.1) == entry.0
  }

  ringed.rings.keys().map(region => (ringed.shapes.labels[region], region)).sorted()
}

// std's Html won't do here: it would escape an apostrophe, and turn both of the characters that XML
// can't hold into U+FFFD.
table escaped(label: Label) -> Text {
  '&'        => "&amp;"
  '<'        => "&lt;"
  '>'        => "&gt;"
  '"'        => "&quot;"
  '\u{fffe}' => "U+FFFE"
  '\u{ffff}' => "U+FFFF"
  else       => "{label}"
}

fn path_line(ringed: RingedShapes, region: RegionId) -> Text {
  proved require ringed.rings.has(region)
  claim never panics
  claim terminates

  var line = "    <path id=\"region-{region}\" d=\""
  for index, ring in ringed.rings[region] {
    if index > 0 { line.push(' ') }
    add_polygon(edit line, polygons.of_ring(ring, ringed.shapes.borders))
  }

  line + "\"/>\n"
}

// The last point is the first one again, which Z goes back to.
fn add_polygon(edit line: Text, points: [Point]) {
  for at, point in points {
    if at == 0 {
      line.add("M{point.x} {point.y}")
    } else if at == points.size - 1 {
      line.push('Z')
    } else if point.y == points[at - 1].y {
      line.add("H{point.x}")
    } else {
      line.add("V{point.y}")
    }
  }
}
