import random
import ./helpers { outline_text, svg_text }
import ./model
import ./priority
import ./viewer { Cover }

test "the SVG shows every 3 by 3 grid of three labels" {
  model.each_sample(3, 3, "abc", "b", sample => {
    expect viewer.grid_of(svg_text(outline_text(sample.text(), sample.priority))) == sample.text()
  })
}

test "each cell is covered once in its label's color, or not at all if that's none" (seed: u64) {
  sample = model.random_sample(seed)
  svg = svg_text(
    outline_text(sample.text(), sample.priority),
    "'a' none\n'b' #0000AA\n'c' #0000aa\n",
  )
  map = regions.find(picture.parse(sample.text()), priority.parse(sample.priority)).map
  for y, row in viewer.view(svg) {
    for x, covers in row {
      (region, label) = (map.rows[y][x], sample.rows[y][x..x + 1])
      color = if label == "d" { "#cdab44" } else { "#0000aa" }
      expect covers == if label == "a" { [] } else { [Cover { region, label, color }] }
    }
  }
}

test "the order of a file's borders and regions doesn't change the SVG" (seed: u64) {
  sample = model.random_sample(seed)
  outlines = outline_text(sample.text(), sample.priority)
  var lines = outlines.lines(), rng = random.new(seed)
  rng.shuffle(edit lines[1..])
  expect svg_text(lines.join("\n")) == svg_text(outlines)
}

fn without_rings(outlines: Str) -> Text {
  outlines.lines().map(line => line.cut_text(" outer ").0).join("\n")
}

test "the SVG shows every 3 by 3 grid of three labels without its rings" {
  model.each_sample(3, 3, "abc", "b", sample => {
    outlines = without_rings(outline_text(sample.text(), sample.priority))
    expect viewer.grid_of(svg_text(outlines)) == sample.text()
  })
}

test "without rings, the same paths cover each cell, whatever the file's order" (seed: u64) {
  sample = model.random_sample(seed)
  outlines = outline_text(sample.text(), sample.priority)
  ringless = without_rings(outlines)
  expect viewer.view(svg_text(ringless)) == viewer.view(svg_text(outlines))

  var lines = ringless.lines(), rng = random.new(seed)
  rng.shuffle(edit lines[1..])
  expect svg_text(lines.join("\n")) == svg_text(ringless)
}

test "groups are in order of code point, and their paths in order of number" (seed: u64) {
  sample = model.random_sample(seed)
  var order = List<(Text, Int)>(), labels = List<Text>()
  for line in svg_text(outline_text(sample.text(), sample.priority)).lines() {
    [start, value, ..] = line.split('"').list() else continue
    if start == "  <g data-label=" { labels.push(value) }
    if value.trim_prefix("region-").to_int() is some(region) {
      order.push((labels[labels.size - 1], region))
    }
  }

  expect order == order.sorted() and Set.of(order).size == order.size
  expect labels == Set.of(sample.rows.join("").char_list()).keys().sorted().map(each => "{each}")
}

// XML 1.0 allows these in an attribute, and a parser hands them on unchanged.
fn is_plain_xml(character: Char) -> Bool {
  Int(character) is 0x20..=0xd7ff | 0xe000..=0xfffd | 0x10000..=0x10ffff
    and character is not '&' | '<' | '"'
}

test "every label is written as XML allows, and as itself unless it has to be spelled" {
  var spelled = List<Text>()
  for code in 0..0x110000 {
    label = Char.of(u32(code)) else continue
    if not picture.is_label(label) { continue }
    if escaped(label) == "{label}" {
      expect is_plain_xml(label)
    } else {
      spelled.push("{code.hex(1)} {escaped(label)}")
    }
  }

  expect spelled == ["22 &quot;", "26 &amp;", "3c &lt;", "3e &gt;", "fffe U+FFFE", "ffff U+FFFF"]
}

test "odd labels get their groups in order of code point, and not of spelling" {
  svg = svg_text(outline_text("\u{10000}\u{ffff}\u{fffe}V<;'& \n", ""))
  expect viewer.grid_of(svg) == "\u{10000}U+FFFFU+FFFEV&lt;;'&amp; \n"
  expect svg.lines().filter(line => line.starts_with("  <g")).map(line => line.split('"').list()[1])
    == [" ", "&amp;", "'", ";", "&lt;", "V", "U+FFFE", "U+FFFF", "\u{10000}"]
}

test "the largest size can be scaled by the largest scale" {
  expect opening_line(Coordinate.max_value(), 1, 10_000)
    .contains(`width="42949672950000" height="10000" viewBox="0 0 4294967295 1"`)
}
