// How a border is spelled as words. Only claims use this: the writer's say that it writes these
// words, and the reader's that it reads them back.
import ./borders { Border }
import ./corners
import ./regions { outside }
import ./steps { Point }

pub spec fn region_word(region: Int) -> [u8] {
  if region == outside { "outside" } else { signed_decimal(region) }
}

pub spec fn point_word(point: Point) -> [u8] {
  opaque

  signed_decimal(point.x) + "," + signed_decimal(point.y)
}

pub spec fn point_words(points: [Point]) -> [[u8]] { points.map(point => point_word(point)) }

// The words are those of a border's line, after "border" and its number, and `points` are corners
// that lead along the border.
pub spec fn spells(words: [[u8]], border: Border, points: [Point]) -> Bool {
  words.size >= 5
    and words[0] == "left"
    and words[1] == region_word(border.left)
    and words[2] == "right"
    and words[3] == region_word(border.right)
    and words[4] == "points"
    and words[5..] == point_words(points)
    and border.steps.size > 0
    and corners.joins(border.steps, points)
    and corners.has_no_slant(points)
}
