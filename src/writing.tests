import ./helpers { outline_text }
import ./model

test "a region is followed by all that's inside it" {
  picture_text = """
    .........
    .###.###.
    .#o#.# #.
    .###.###.
    .........
    """
  expect outline_text(picture_text, "") == """
    size 9 5

    border 1 left outside right 1 points 0,0 9,0 9,5 0,5 0,0
    border 2 left 1 right 2 points 1,1 4,1 4,4 1,4 1,1
    border 3 left 1 right 3 points 5,1 8,1 8,4 5,4 5,1
    border 4 left 2 right 4 points 2,2 3,2 3,3 2,3 2,2
    border 5 left 3 right 5 points 6,2 7,2 7,3 6,3 6,2

    region 1 '.' area 27 outer +1 hole -2 hole -3
      region 2 '#' area 8 outer +2 hole -4
        region 4 'o' area 1 outer +4
      region 3 '#' area 8 outer +3 hole -5
        region 5 ' ' area 1 outer +5

    """
}

test "the printed labels, areas, indents and order match the model" (seed: u64) {
  sample = model.random_sample(seed)
  cells = sample.regions().flat_map(row => row)
  parents = sample.parents()

  var printed = List<Int>(), ancestors: List<Int> = [0]
  for line in outline_text(sample.text(), sample.priority).lines() {
    ["region", number, label, "area", area, ..] = line.words().list() else continue
    region = number.to_int() else panic("it's a number")
    first_cell = cells.find(region) else panic("the model has that region")
    expect label == "'{Char(sample.rows.join("")[first_cell])}'"
    expect area.to_int() == cells.count(cell => cell == region)

    depth = (line.size - line.trim_start().size) / 2
    expect ancestors[depth] == parents[region - 1]
    if ancestors.get(depth + 1) is some(sibling) { expect sibling < region }
    ancestors.truncate(depth + 1)
    ancestors.push(region)
    printed.push(region)
  }

  expect printed.sorted() == List.filled_by(parents.size, at => at + 1)
}
