// Outline files that the tests of several commands or rules share.

// What `trace` prints for the rows ab and ba.
pub const checker_outlines = """
  size 2 2

  border 1 left outside right 2 points 1,0 2,0 2,1
  border 2 left 2 right 1 points 1,0 1,1 2,1
  border 3 left 1 right outside points 1,0 0,0 0,1
  border 4 left 1 right 3 points 0,1 1,1 1,2
  border 5 left 3 right outside points 0,1 0,2 1,2
  border 6 left outside right 1 points 2,1 2,2 1,2

  region 1 'a' area 2 outer -3 +2 +6 -4
  region 2 'b' area 1 outer +1 -2
  region 3 'b' area 1 outer +4 -5

  """

// What `trace` prints for a thin diamond of # around an o, if # outranks the dots.
pub const diamond_outlines = """
  size 5 5

  border 1 left outside right 1 points 0,0 5,0 5,5 0,5 0,0
  border 2 left 1 right 2 points 2,1 3,1 3,2 4,2 4,3 3,3 3,4 2,4 2,3 1,3 1,2 2,2 2,1
  border 3 left 2 right 3 points 2,2 3,2 3,3 2,3 2,2

  region 1 '.' area 20 outer +1 hole -2
    region 2 '#' area 4 outer +2 hole -3
      region 3 'o' area 1 outer +3

  """

pub const one_cell = """
  size 1 1

  border 1 left outside right 1 points 0,0 1,0 1,1 0,1 0,0

  region 1 'a' area 1 outer +1

  """

// Its second cell is in no region.
pub const with_a_gap = """
  size 2 1
  border 1 left outside right 1 points 0,0 1,0 1,1 0,1 0,0
  region 1 'a' outer +1

  """

pub const dot_without_rings = """
  size 3 3
  border 1 left outside right 1 points 0,0 3,0 3,3 0,3 0,0
  border 2 left 1 right 2 points 1,1 2,1 2,2 1,2 1,1
  region 1 '.'
  region 2 '#' area 1

  """

// The start of a file, five cells by three. Region 1 has its frame, but no line yet.
pub const bare_sea = "size 5 3\nborder 1 left outside right 1 points 0,0 5,0 5,3 0,3 0,0\n"

// The outlines of an island b in a sea of dots, five cells by three.
pub fn island(points: Str) -> Text {
  """
    size 5 3
    region 7 '.' outer +10 hole -20
    region 9 'b' outer +20
    border 10 left outside right 7 points 0,0 5,0 5,3 0,3 0,0
    border 20 left 7 right 9 points {points}
    """
}
