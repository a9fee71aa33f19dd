// Random edits that a user might make to an outline file.
import random
import ./drafts { BorderLine, Draft, RegionLine }

// Moves one straight piece of one border sideways, to any grid line. The borders have to come
// first, as `trace` prints them.
pub fn move_a_piece(edit draft: Draft, edit rng: random.Rng) {
  (width, height) = (draft.width, draft.height)
  chosen = rng.below(draft.borders().size)
  :border(border) = edit draft.lines[chosen] else panic("the borders come first")
  at = rng.below(border.corners.size - 1)
  is_vertical = border.corners[at].0 == border.corners[at + 1].0
  place = rng.below(1 + if is_vertical { width } else { height })
  for edit corner in border.corners[at..at + 2] {
    corner = if is_vertical { (place, corner.1) } else { (corner.0, place) }
  }
}

pub fn double_the_size(edit draft: Draft) {
  draft.width *= 2
  draft.height *= 2
  for edit line in draft.lines {
    if edit line is :border(border) {
      for edit corner in border.corners { corner = (2 * corner.0, 2 * corner.1) }
    }
  }
}

// The number of an added island, and of its border. No traced sample has this many.
const island = 999

// Draws a rectangle, either way around, as a hole in any region or in none. It keeps to odd grid
// lines, so in a doubled picture it may cross other borders, but never runs along one.
pub fn add_an_island(edit draft: Draft, edit rng: random.Rng) {
  (x, to_x) = two_odd_lines(draft.width, edit rng)
  (y, to_y) = two_odd_lines(draft.height, edit rng)

  // This is a region's line, or else the last border's, which stands for the outside.
  chosen = draft.lines.size - 1 - rng.below(1 + draft.regions().size)
  var left: Int? = none
  if edit draft.lines[chosen] is :region(host) {
    left = host.number
    host.rings.push([-island])
  }

  corners: List<(Int, Int)> = [(x, y), (to_x, y), (to_x, to_y), (x, to_y), (x, y)]
  draft.lines.push(:border(BorderLine { number: island, left, right: island, corners }))
  draft.lines.push(:region(RegionLine { number: island, label: 'i', area: 0, rings: [[island]] }))
}

fn two_odd_lines(extent: Int, edit rng: random.Rng) -> (Int, Int) {
  var places = List.filled_by(extent / 2, at => 2 * at + 1)
  rng.shuffle(edit places)
  (places[0], places[1])
}

// Cuts every region's line short, or about a half or a third of them, after its label or its area.
pub fn leave_out_rings(edit draft: Draft, edit rng: random.Rng) {
  odds = 1 + rng.below(3)
  for edit line in draft.lines {
    if edit line is :region(region) and rng.below(odds) == 0 {
      region.rings.clear()
      if rng.below(2) == 0 { region.area = none }
    }
  }
}

// Deletes about a third of the regions' lines.
pub fn forget_regions(edit draft: Draft, edit rng: random.Rng) {
  draft.lines.retain(line => line is :border(_) or rng.below(3) > 0)
}

// Deletes the holes of about half of the regions that have any.
pub fn forget_holes(edit draft: Draft, edit rng: random.Rng) {
  for edit line in draft.lines {
    if edit line is :region(region) and region.rings.size > 1 and rng.below(2) == 0 {
      region.rings.truncate(1)
    }
  }
}
