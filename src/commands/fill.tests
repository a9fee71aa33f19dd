// What `fill` gives for traced and edited outlines, and which edits it refuses.
import server/scenarios { CommandResult, run_command }
import ../filling
import ../main { expect_output, expect_refusal, refusal, with_tool }
import ../model
import ../picture
import ../reading
import ./samples { bare_sea, checker_outlines, island }

fn refilled(text: Str, listed: Str) -> CommandResult {
  run_command("fill", input: run_command("trace -p '{listed}'", input: text).stdout)
}

test "fill gives back what trace was given" (seed: u64) with scenarios {
  sample = model.random_sample(seed)
  with_tool(() => {
    expect refilled(sample.text(), sample.priority) == CommandResult { stdout: sample.text() }
  })
}

test "labels that look like the format's own marks come back too" with scenarios {
  text = each(" \n", "' \n '\n", "+-,\\\n\"1🟥\u{a0}\n")
  with_tool(() => expect refilled(text, "") == CommandResult { stdout: text })
}

test "outlines that were saved when only checkerboards connected fill the same" with scenarios {
  saved = """
    size 5 5

    border 1 left 2 right 4 points 2,2 3,2
    border 2 left 4 right 3 points 2,2 2,3
    border 3 left 3 right 1 points 2,2 1,2 1,3 2,3
    border 4 left 1 right 2 points 2,2 2,1 3,1 3,2
    border 5 left 1 right 5 points 3,2 4,2 4,3 3,3
    border 6 left 5 right 4 points 3,2 3,3
    border 7 left 4 right 6 points 2,3 3,3
    border 8 left 6 right 1 points 2,3 2,4 3,4 3,3
    border 9 left outside right 1 points 0,0 5,0 5,5 0,5 0,0

    region 1 '.' area 20 outer +9 hole +3 +8 -5 -4
      region 2 '#' area 1 outer +4 -1
      region 3 '#' area 1 outer -3 +2
      region 4 'o' area 1 outer +1 +6 -7 -2
      region 5 '#' area 1 outer +5 -6
      region 6 '#' area 1 outer +7 -8

    """
  expect_output("fill", saved, ".....\n..#..\n.#o#.\n..#..\n.....\n")
}

test "moving one border changes the regions on both of its sides" with scenarios {
  with_tool(() => {
    expect run_command("fill", input: island("1,1 2,1 2,2 1,2 1,1"))
      == CommandResult { stdout: ".....\n.b...\n.....\n" }
    expect run_command("fill", input: island("1,1 4,1 4,2 1,2 1,1"))
      == CommandResult { stdout: ".....\n.bbb.\n.....\n" }
  })
}

test "fill says what's wrong with an edit, and prints no grid" with scenarios {
  with_tool(() => {
    expect run_command("fill", input: island("1,1 2,1 2,2 1,2"))
      == refusal(1, "line 2: the ring is open: -20 ends at 1,1, but -20 starts at 1,2")
    expect run_command("fill", input: island("1,1 5,1 5,2 1,2 1,1")) == refusal(
      1,
      "line 5: the edge from 5,1 to 5,2 is drawn twice: it's already on border 10, on line 4",
    )

    // This island is inside out.
    expect run_command("fill", input: island("1,1 1,2 2,2 2,1 1,1"))
      == refusal(1, "cell 0,1 is in region 7, but a border beside it puts it in region 9")
    expect run_command("fill", input: checker_outlines.replace("size 2", "size 3"))
      == refusal(1, "cell 2,0 is in no region")

    same_sides = island("1,1 2,1 2,2 1,2 1,1").replace("right 9", "right 7")
    expect run_command("fill", input: same_sides.replace("\nregion 9 'b' outer", " hole"))
      == refusal(1, "the edge from 1,1 to 2,1 has the same region on both sides")
  })
}

test "a misplaced island is reported where it is" with scenarios {
  with_tool(() => {
    // The island moves from the dots to the waves, but its border still names the dots.
    seas = run_command("trace", input: "...~~~~~~\n.b.~~~~~~\n...~~~~~~\n").stdout
    expect run_command("fill", input: seas.replace("1,1 2,1 2,2 1,2 1,1", "4,1 5,1 5,2 4,2 4,1"))
      == refusal(1, "cell 3,1 is in region 2, but a border beside it puts it in region 1")

    // The sea has no hole for this island, so they overlap, and there's no gap.
    on_top =
      island("1,1 3,1 3,2 1,2 1,1").replace(" hole -20", "").replace("left 7", "left outside")
    expect run_command("fill", input: on_top)
      == refusal(1, "cell 0,1 is in region 7, but a border beside it puts it in the outside")
  })
}

test "a line's first ring has to be called outer" with scenarios {
  shapes = """
    border 2 left 1 right 2 points 1,1 4,1 4,2 1,2 1,1
    region 1 '.' hole -2 outer +1
    region 2 '#'

    """
  expect_refusal(bare_sea + shapes, `line 4: expected "outer", but found "hole"`)
}

test "an edge that two borders draw is reported with both of their lines" with scenarios {
  shapes = """
    border 2 left 1 right 2 points 1,1 3,1 3,2 1,2 1,1
    border 3 left 1 right 3 points 3,1 4,1 4,2 3,2 3,1
    region 1 '.'
    region 2 '#'
    region 3 'o'

    """
  expect_refusal(
    bare_sea + shapes,
    "line 4: the edge from 3,2 to 3,1 is drawn twice: it's already on border 2, on line 3",
  )
}

test "a border that runs over its own edge is the only one named" with scenarios {
  regions = each("", "region 1 '.'\nregion 2 '#'\n")
  expect_refusal(
    bare_sea + "border 2 left 1 right 2 points 1,1 4,1 4,2 1,2 1,1 2,1\n{regions}",
    "line 3: the edge from 1,1 to 2,1 is drawn twice: border 2 runs over its own edge",
  )
}

test "a forgotten region line is reported as that, with or without other rings" with scenarios {
  region = each("region 1 '.'", "region 1 '.' outer +1 hole -2")
  expect_refusal(
    bare_sea + "border 2 left 1 right 2 points 1,1 4,1 4,2 1,2 1,1\n{region}\n",
    "line 3: border 2 names region 2, but there's no line for that region",
  )
}

// No change of one byte can move a shape and leave it closed, since each point is on two lines.
test "damaged outlines are refused, or still give the same grid" {
  for at in 0..checker_outlines.size {
    is_label = at > 0 and checker_outlines[at - 1] == '\''
    for byte in "0123 9+-,'x\n".bytes {
      var damaged = copy checker_outlines.bytes
      damaged[at] = byte
      cells = filling.fill(reading.read(damaged.utf8_lossy())) catch _ { continue }
      expect is_label or picture.to_text(cells) == "ab\nba\n"
    }

    cells = filling.fill(reading.read(checker_outlines[..at])) catch _ { continue }
    expect picture.to_text(cells) == "ab\nba\n"
  }
}
