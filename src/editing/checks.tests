// Edits traced text as a user might, and compares `fill` with the painter. An edit that fills has
// to give the same grid as SVG. Each edit is tried again with some rings left out.
import random
import ../filling
import ../helpers
import ../model
import ../picture
import ../reading
import ../viewer
import ../words
import ./drafts { Draft }
import ./edits
import ./painter { Canvas, Repeat }

type Outcome = unchanged | changed | bad_lines | shared_edge | own_edge | dead_end | gap | conflict

fn traced_draft(sample: model.Sample) -> Draft {
  drafts.parse(helpers.outline_text(sample.text(), sample.priority))
}

fn filled(draft: Draft) -> picture.Picture { filling.fill(reading.read(draft.text())) }

// Checks that what the error says of a cell is so, and that the fault is there or next to it.
fn check_error(error: filling.Error, canvas: Canvas?) -> Outcome {
  match error {
    :gap(cell) => {
      expect canvas?.at(cell.x, cell.y).size == 0
      :gap
    }
    :conflict(cell, found, named) => {
      expect canvas?.region(cell.x, cell.y) == found and named != found
      expect [(-1, 0), (1, 0), (0, -1), (0, 1)].any(
        ((dx, dy)) => canvas?.region(cell.x + dx, cell.y + dy) is none
      )
      :conflict
    }
    else => {
      expect canvas is none
      :bad_lines
    }
  }
}

// Checks that the line is a region's without rings, and that the message names a dead end of it,
// and a point where more of its borders start than end. A single gap has just one of each.
fn check_dead_end(error: words.Error, draft: Draft) {
  region = draft.region_on(error.line) else panic("a dead end is reported on a region's line")
  expect region.rings.is_empty()
  paths = painter.paths_beside(region, draft)
  expect painter.dead_ends(paths).any(((x, y)) => error.problem.contains(" to {x},{y}, "))

  loose_starts = painter.dead_ends(paths.map(path => path.reversed()))
  expect loose_starts.any(((x, y)) => error.problem.ends_with(" start than end at {x},{y}"))
}

// Checks that the message names the edge, and each border that draws it.
fn check_repeat(message: Str, repeat: Repeat) -> Outcome {
  Repeat { line, earlier_border, earlier_line, from, to } = repeat
  edge = "line {line}: the edge from {from.0},{from.1} to {to.0},{to.1} is drawn twice"
  if earlier_line == line {
    expect message == "{edge}: border {earlier_border} runs over its own edge"
    return :own_edge
  }

  expect message == "{edge}: it's already on border {earlier_border}, on line {earlier_line}"
  :shared_edge
}

fn check_edit(draft: Draft, unedited: Str) -> Outcome {
  canvas = painter.painted(draft)
  expected = canvas?.grid()
  shapes = reading.read(draft.text()) catch e {
    expect canvas is none
    if painter.first_repeat(draft) is some(repeat) { return check_repeat(e.message(), repeat) }
    if not e.problem.contains("don't join up") { return :bad_lines }
    check_dead_end(e, draft)
    return :dead_end
  }

  cells = filling.fill(shapes) catch e { return check_error(e, canvas) }
  expect expected == picture.to_text(cells)
  expect expected == viewer.grid_of(helpers.svg_text(draft.text()))
  if expected == unedited { :unchanged } else { :changed }
}

fn check_edits(seed: u64) -> Set<Outcome> {
  sample = model.random_sample(seed)
  original = traced_draft(sample)
  expect painter.painted(original)?.grid() == sample.text()

  var rng = random.new(seed), outcomes = Set<Outcome>()
  for round in 0..12 {
    var draft = copy original
    if round < 8 or min(draft.width, draft.height) == 1 {
      edits.move_a_piece(edit draft, edit rng)
    } else {
      edits.double_the_size(edit draft)
      edits.add_an_island(edit draft, edit rng)
    }

    rng.shuffle(edit draft.lines)
    outcome = check_edit(draft, sample.text())
    outcomes.add(outcome)

    var shorter = copy draft
    edits.leave_out_rings(edit shorter, edit rng)
    outcomes.add(check_edit(shorter, sample.text()))
    if outcome is :unchanged | :changed { expect filled(shorter) == filled(draft) }
  }

  outcomes
}

test "an edit is filled as its rings say, or refused for a fault that it has" (seed: u64) {
  _ = check_edits(seed)
}

test "the edits reach every outcome" {
  var outcomes = Set<Outcome>()
  for seed in 0..20 { outcomes.add_all(check_edits(u64(seed))) }
  expect outcomes == Set.of(Outcome.all)
}

test "whatever lines and holes are forgotten, the refusal says which is missing" (seed: u64) {
  var rng = random.new(seed), draft = traced_draft(model.random_sample(seed))
  if each(false, true) { edits.leave_out_rings(edit draft, edit rng) }
  if each(false, true) { edits.forget_regions(edit draft, edit rng) }
  edits.forget_holes(edit draft, edit rng)
  rng.shuffle(edit draft.lines)
  _ = reading.read(draft.text()) catch e {
    expect painter.first_omission(draft) == e.message()
    return
  }

  expect painter.first_omission(draft) is none
}

// Otherwise the edits wouldn't start from the file that a user is given.
test "an unedited draft has the lines that were traced" (seed: u64) {
  sample = model.random_sample(seed)
  traced = helpers.outline_text(sample.text(), sample.priority)
  expect drafts.parse(traced).text().lines()
    == traced.lines().filter(line => not line.is_empty()).map(line => line.trim_start())
}
