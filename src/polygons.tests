import ./reading

// Returns the points of each of a region's rings.
fn polygons_of(region: Size, text: Str) -> List<Text> {
  ringed = reading.read_with_rings(text)
  ringed.rings[region].map(ring => {
    of_ring(ring, ringed.shapes.borders).map(point => "{point}").join(" ")
  })
}

test "a polygon has no point where its side passes a junction, whichever border comes first" {
  ring = each("+1 -2 -3", "-2 -3 +1", "-3 +1 -2")
  text = """
    size 2 2
    border 1 left outside right 1 points 0,1 0,0 1,0 2,0 2,1
    border 2 left 1 right 3 points 1,1 2,1
    border 3 left 1 right 2 points 0,1 1,1
    border 4 left 3 right 2 points 1,1 1,2
    border 5 left outside right 2 points 1,2 0,2 0,1
    border 6 left outside right 3 points 2,1 2,2 1,2
    region 1 'a' outer {ring}
    region 2 'b' outer +3 +4 +5
    region 3 'c' outer +2 +6 -4
    """
  expect polygons_of(1, text) == ["0,0 2,0 2,1 0,1 0,0"]
}

test "a polygon starts at the leftmost of its topmost points, and keeps its direction" {
  text = """
    size 6 4
    border 1 left outside right 1 points 0,2 0,0 6,0 6,4 0,4 0,2
    border 2 left 1 right 2 points 3,3 1,3 1,2 2,2 2,1 3,1 3,2 4,2 4,1 5,1 5,3 3,3
    region 1 'a' outer +1 hole -2
    region 2 'b' outer +2
    """
  expect polygons_of(2, text) == ["2,1 3,1 3,2 4,2 4,1 5,1 5,3 1,3 1,2 2,2 2,1"]
  expect polygons_of(1, text)
    == ["0,0 6,0 6,4 0,4 0,0", "2,1 2,2 1,2 1,3 5,3 5,1 4,1 4,2 3,2 3,1 2,1"]
}
