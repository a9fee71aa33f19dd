// An outline file as the tests edit it, with a name for each word. It calls none of the program's
// code.

pub type Spot = (Int, Int)

// `left` and `right` are none for the outside.
pub data BorderLine { number: Int, left: Int?, right: Int?, corners: List<Spot> }

// A ring has its borders' numbers, negative for backward. `rings` is empty if they're left out.
pub data RegionLine { number: Int, label: u8, area: Int?, rings: List<List<Int>> }

pub type Line = border(BorderLine) | region(RegionLine)

// `lines` has all that comes after the size, and no blank ones.
pub data Draft { width: Int, height: Int, lines: List<Line> }

pub fn Draft.regions(self) -> List<RegionLine> {
  @lines.filter_map(line => if line is :region(region) { region } else { none })
}

pub fn Draft.borders(self) -> List<BorderLine> { @numbered_borders().map(((_, border)) => border) }

// Messages count lines from 1, and the size is on the first.
const first_line_number = 2

// Returns each border after the number of its line.
pub fn Draft.numbered_borders(self) -> List<(Int, BorderLine)> {
  var numbered = List<(Int, BorderLine)>()
  for index, line in @lines {
    if line is :border(border) { numbered.push((first_line_number + index, border)) }
  }

  numbered
}

pub fn Draft.region_on(self, line_number: Int) -> RegionLine? {
  if @lines.get(line_number - first_line_number) is some(:region(region)) { region } else { none }
}

// Reads what `trace` prints, for labels in ASCII that aren't blank.
pub fn parse(traced: Str) -> Draft {
  lines = traced.lines().filter(line => not line.is_empty())
  ["size", width, height] = lines[0].words().list() else panic("the size is first")
  Draft { width: int(width), height: int(height), lines: lines[1..].map(line => parse_line(line)) }
}

fn parse_line(line: Str) -> Line {
  (head, points) = line.cut_text(" points ")
  if head.words().list() is ["border", number, "left", left, "right", right] {
    corners = (points else panic("a border has points")).words().map(word => spot(word))
    return :border(BorderLine {
      number: int(number),
      left: left.to_int(),
      right: right.to_int(),
      corners,
    })
  }

  (start, some(written)) = line.cut_text(" outer ") else panic("a region has an outer ring")
  ["region", number, quoted, "area", area] = start.words().list() else panic("it's a region")
  rings = written.split_text(" hole ").map(ring => ring.words().map(side => int(side)))
  :region(RegionLine { number: int(number), label: quoted[1], area: int(area), rings })
}

fn int(word: Str) -> Int { word.to_int() else panic("it's a number") }

fn spot(word: Str) -> Spot {
  (x, y) = word.cut(',')
  (int(x), int(y else panic("it's a point")))
}

pub fn Draft.text(self) -> Text {
  var text = "size {@width} {@height}"
  for line in @lines {
    match line {
      :border(border) => text.add("\n{border.text()}")
      :region(region) => text.add("\n{region.text()}")
    }
  }

  text
}

fn BorderLine.text(self) -> Text {
  points = @corners.map(((x, y)) => "{x},{y}").join(" ")
  "border {@number} left {region_word(@left)} right {region_word(@right)} points {points}"
}

fn region_word(region: Int?) -> Text {
  if region is some(number) { "{number}" } else { "outside" }
}

fn RegionLine.text(self) -> Text {
  var text = "region {@number} '{Char(@label)}'"
  if @area is some(area) { text.add(" area {area}") }
  for index, ring in @rings {
    text.add(if index == 0 { " outer" } else { " hole" })
    for side in ring {
      text.add(if side > 0 { " +{side}" } else { " {side}" })
    }
  }

  text
}
