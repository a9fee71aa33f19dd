// These tests run the real main on a simulated machine.
import server/scenarios { CommandResult, run_command, start_command }
import ./model

fn with_tool(scene: fn()) {
  scenarios.run(main, autostart: false, files: [("checker", "ab\nba\n")], scene)
}

fn refusal(exit_code: Int, message: Str) -> CommandResult {
  CommandResult { exit_code, stderr: "outline: {message}\n" }
}

const checker_outlines = """
  size 2 2

  border 1 left outside right 2 points 1,0 2,0 2,1
  border 2 left 2 right 1 points 1,0 1,1 2,1
  border 3 left 1 right outside points 1,0 0,0 0,1
  border 4 left 1 right 3 points 0,1 1,1 1,2
  border 5 left 3 right outside points 0,1 0,2 1,2
  border 6 left outside right 1 points 2,1 2,2 1,2

  region 1 'a' area 2 outer -3 +2 +6 -4
  region 2 'b' area 1 outer +1 -2
  region 3 'b' area 1 outer +4 -5

  """

test "trace reads a file or standard input" with scenarios {
  with_tool(() => {
    expect run_command("trace checker") == CommandResult { stdout: checker_outlines }
    expect run_command("trace", input: "ab\nba\n") == run_command("trace checker")
    expect run_command("trace -", input: "ab\nba\n") == run_command("trace checker")
  })
}

test "--priority decides who connects" with scenarios {
  with_tool(() => {
    expect run_command("trace checker --priority ab").stdout == checker_outlines
    expect run_command("trace checker --priority ba").stdout.contains("region 2 'b' area 2 ")
    expect run_command("trace -p '- b' checker").stdout.contains("region 2 'b' area 2 ")
    expect run_command("trace checker -p aba") == refusal(2, "--priority: 'a' is listed twice")
    expect run_command("trace checker -p 'a\t'")
      == refusal(2, "--priority: U+0009 is invisible, so it can't be a label")
  })
}

fn expect_output(command: Str, input: Str, stdout: Str) {
  with_tool(() => expect run_command(command, input: input) == CommandResult { stdout })
}

test "a thin outline between two colors is one region, around its inside" with scenarios {
  expect_output(
    "trace --priority '#'",
    ".....\n..#..\n.#o#.\n..#..\n.....\n",
    """
      size 5 5

      border 1 left outside right 1 points 0,0 5,0 5,5 0,5 0,0
      border 2 left 1 right 2 points 2,1 3,1 3,2 4,2 4,3 3,3 3,4 2,4 2,3 1,3 1,2 2,2 2,1
      border 3 left 2 right 3 points 2,2 3,2 3,3 2,3 2,2

      region 1 '.' area 20 outer +1 hole -2
        region 2 '#' area 4 outer +2 hole -3
          region 3 'o' area 1 outer +3

      """,
  )
}

test "a corner is a junction if one other label outranks the pair" with scenarios {
  expect_output(
    "trace --priority bac",
    "ab\nca\n",
    """
      size 2 2

      border 1 left outside right 2 points 1,0 2,0 2,1
      border 2 left 2 right 1 points 1,0 1,1
      border 3 left 1 right outside points 1,0 0,0 0,1
      border 4 left 1 right 3 points 0,1 1,1
      border 5 left 3 right outside points 0,1 0,2 1,2
      border 6 left 2 right 4 points 1,1 2,1
      border 7 left 4 right 3 points 1,1 1,2
      border 8 left outside right 4 points 2,1 2,2 1,2

      region 1 'a' area 1 outer -3 +2 -4
      region 2 'b' area 1 outer +1 -6 -2
      region 3 'c' area 1 outer +4 +7 -5
      region 4 'a' area 1 outer +6 +8 -7

      """,
  )
}

test "a pair wins a corner of three labels with no priority list" with scenarios {
  expect_output(
    "trace",
    "ba\nac\n",
    """
      size 2 2

      border 1 left outside right 2 points 1,0 2,0 2,1
      border 2 left 2 right 1 points 1,0 1,1 0,1
      border 3 left 1 right outside points 1,0 0,0 0,1
      border 4 left 2 right outside points 0,1 0,2 1,2
      border 5 left outside right 3 points 2,1 2,2 1,2
      border 6 left 3 right 2 points 2,1 1,1 1,2

      region 1 'b' area 1 outer -3 +2
      region 2 'a' area 2 outer +1 +6 -4 -2
      region 3 'c' area 1 outer -6 +5

      """,
  )
}

test "unlike holes that touch at a won corner each have a ring" with scenarios {
  expect_output(
    "trace --priority '#'",
    "####\n#a##\n##b#\n####\n",
    """
      size 4 4

      border 1 left outside right 1 points 0,0 4,0 4,4 0,4 0,0
      border 2 left 1 right 2 points 1,1 2,1 2,2 1,2 1,1
      border 3 left 1 right 3 points 2,2 3,2 3,3 2,3 2,2

      region 1 '#' area 14 outer +1 hole -2 hole -3
        region 2 'a' area 1 outer +2
        region 3 'b' area 1 outer +3

      """,
  )
}

test "an outline breaks only where a higher label touches it" with scenarios {
  expect_output(
    "trace --priority 'x#'",
    "..#..\n.#o#.\n#oox#\n.#o#.\n..#..\n",
    """
      size 5 5

      border 1 left outside right 2 points 2,0 3,0
      border 2 left 2 right 1 points 2,0 2,1 1,1 1,2 0,2
      border 3 left 1 right outside points 2,0 0,0 0,2
      border 4 left outside right 3 points 3,0 5,0 5,2
      border 5 left 3 right 2 points 3,0 3,1 4,1 4,2
      border 6 left 2 right outside points 0,2 0,3
      border 7 left 2 right 5 points 3,2 4,2
      border 8 left 5 right 4 points 3,2 3,3
      border 9 left 4 right 2 points 3,2 3,1 2,1 2,2 1,2 1,3 2,3 2,4 3,4 3,3
      border 10 left 3 right 6 points 4,2 5,2
      border 11 left 6 right 5 points 4,2 4,3
      border 12 left outside right 6 points 5,2 5,3
      border 13 left 2 right 7 points 0,3 1,3 1,4 2,4 2,5
      border 14 left 7 right outside points 0,3 0,5 2,5
      border 15 left 5 right 2 points 3,3 4,3
      border 16 left 6 right 8 points 4,3 5,3
      border 17 left 8 right 2 points 4,3 4,4 3,4 3,5
      border 18 left outside right 8 points 5,3 5,5 3,5
      border 19 left 2 right outside points 2,5 3,5

      region 1 '.' area 3 outer -3 +2
      region 2 '#' area 7 outer +1 +5 -7 +9 +15 +17 -19 -13 -6 -2
      region 3 '.' area 3 outer +4 -10 -5
      region 4 'o' area 4 outer -9 +8
      region 5 'x' area 1 outer +7 +11 -15 -8
      region 6 '#' area 1 outer +10 +12 -16 -11
      region 7 '.' area 3 outer +13 -14
      region 8 '.' area 3 outer +16 +18 -17

      """,
  )
}

test "a quote, a dash and a space are labels, in a file with a mark and CR LF" with scenarios {
  outlines = """
    size 3 2

    border 1 left outside right 2 points 1,0 2,0
    border 2 left 2 right 1 points 1,0 1,1
    border 3 left 1 right outside points 1,0 0,0 0,1
    border 4 left outside right 3 points 2,0 3,0 3,1
    border 5 left 3 right 2 points 2,0 2,1 3,1
    border 6 left 1 right 4 points 0,1 1,1
    border 7 left 4 right outside points 0,1 0,2 1,2
    border 8 left 2 right 5 points 1,1 2,1 2,2
    border 9 left 5 right 4 points 1,1 1,2
    border 10 left outside right 2 points 3,1 3,2 2,2
    border 11 left 5 right outside points 1,2 2,2

    region 1 ''' area 1 outer -3 +2 -6
    region 2 '-' area 2 outer +1 +5 +10 -8 -2
    region 3 ' ' area 1 outer +4 -5
    region 4 ' ' area 1 outer +6 +9 -7
    region 5 ''' area 1 outer +8 -11 -9

    """
  with_tool(() => {
    scenarios.write_file("grid.txt", "\u{feff}'- \r\n '-\r\n")
    expect run_command(`trace grid.txt "--priority=-'"`) == CommandResult { stdout: outlines }
  })
}

test "trace says what's wrong with its input" with scenarios {
  with_tool(() => {
    expect run_command("trace") == refusal(1, "line 1 has no cells")
    expect run_command("trace", input: "ab\na\n")
      == refusal(1, "line 2 has 1 cell, but line 1 has 2")
    expect run_command("trace", input: "ab\nab\n\n")
      == refusal(1, "line 3 has 0 cells, but line 1 has 2")
    expect run_command("trace", input: "a\tb\n")
      == refusal(1, "line 1, column 2: U+0009 is invisible, so it can't be a label")
    expect run_command("trace", input: [0xff]) == refusal(1, "the input isn't UTF-8")
    expect run_command("trace missing") == refusal(2, "\"missing\": no such file or folder")
  })
}

const half_a_flag = "U+1F1EB is half of a flag, so it can't be a label"
const skin_tone = "U+1F3FD is a skin tone, so it can't be a label"

test "flags and skin tones are refused in a grid and in a priority list" with scenarios {
  with_tool(() => {
    expect run_command("trace", input: "🇫🇷🇩🇪\n🇩🇪🇫🇷\n")
      == refusal(1, "line 1, column 1: {half_a_flag}")
    expect run_command("trace", input: "👍🏽👍🏽\n") == refusal(1, "line 1, column 2: {skin_tone}")
    expect run_command("trace", input: "ab\na👍🏽\n") == refusal(1, "line 2, column 3: {skin_tone}")
    expect run_command("trace --priority 👍🏽", input: "ab\n")
      == refusal(2, "--priority: {skin_tone}")
    expect run_command("trace --priority 🇫🇷", input: "ab\n")
      == refusal(2, "--priority: {half_a_flag}")
  })
}

test "flags and skin tones are refused in an outline file, whole or in part" with scenarios {
  (label, problem) = each(
    ("\u{1f1eb}", half_a_flag),
    ("🇫🇷", half_a_flag),
    ("\u{1f3fd}", skin_tone),
    ("👍🏽", skin_tone),
    (" \u{1f3fd}", skin_tone),
    ("👩\u{1f3fd}\u{200d}💻", skin_tone),
    ("\u{301}", "U+0301 is invisible, so it can't be a label"),
    ("👍👍", "expected one character in quotes, such as 'a', but found \"'👍👍'\""),
  )
  edited = checker_outlines.replace("'a'", "'{label}'")
  with_tool(() => expect run_command("fill", input: edited) == refusal(1, "line 10: {problem}"))
}

fn refilled(text: Str, listed: Str) -> CommandResult {
  run_command("fill", input: run_command("trace -p '{listed}'", input: text).stdout)
}

test "fill gives back what trace was given" (seed: u64) with scenarios {
  sample = model.random_sample(seed)
  with_tool(() => {
    expect refilled(sample.text(), sample.priority) == CommandResult { stdout: sample.text() }
  })
}

test "labels that look like the format's own marks come back too" with scenarios {
  text = each(" \n", "' \n '\n", "+-,\\\n\"1🟥\u{a0}\n")
  with_tool(() => expect refilled(text, "") == CommandResult { stdout: text })
}

test "outlines that were saved when only checkerboards connected fill the same" with scenarios {
  saved = """
    size 5 5

    border 1 left 2 right 4 points 2,2 3,2
    border 2 left 4 right 3 points 2,2 2,3
    border 3 left 3 right 1 points 2,2 1,2 1,3 2,3
    border 4 left 1 right 2 points 2,2 2,1 3,1 3,2
    border 5 left 1 right 5 points 3,2 4,2 4,3 3,3
    border 6 left 5 right 4 points 3,2 3,3
    border 7 left 4 right 6 points 2,3 3,3
    border 8 left 6 right 1 points 2,3 2,4 3,4 3,3
    border 9 left outside right 1 points 0,0 5,0 5,5 0,5 0,0

    region 1 '.' area 20 outer +9 hole +3 +8 -5 -4
      region 2 '#' area 1 outer +4 -1
      region 3 '#' area 1 outer -3 +2
      region 4 'o' area 1 outer +1 +6 -7 -2
      region 5 '#' area 1 outer +5 -6
      region 6 '#' area 1 outer +7 -8

    """
  expect_output("fill", saved, ".....\n..#..\n.#o#.\n..#..\n.....\n")
}

// The outlines of an island b in a sea of dots, five cells by three.
fn island(points: Str) -> Text {
  """
    size 5 3
    region 7 '.' outer +10 hole -20
    region 9 'b' outer +20
    border 10 left outside right 7 points 0,0 5,0 5,3 0,3 0,0
    border 20 left 7 right 9 points {points}
    """
}

test "moving one border changes the regions on both of its sides" with scenarios {
  with_tool(() => {
    expect run_command("fill", input: island("1,1 2,1 2,2 1,2 1,1"))
      == CommandResult { stdout: ".....\n.b...\n.....\n" }
    expect run_command("fill", input: island("1,1 4,1 4,2 1,2 1,1"))
      == CommandResult { stdout: ".....\n.bbb.\n.....\n" }
  })
}

test "fill says what's wrong with an edit, and prints no grid" with scenarios {
  with_tool(() => {
    expect run_command("fill", input: island("1,1 2,1 2,2 1,2"))
      == refusal(1, "line 2: the ring is open: -20 ends at 1,1, but -20 starts at 1,2")
    expect run_command("fill", input: island("1,1 5,1 5,2 1,2 1,1")) == refusal(
      1,
      "line 5: the edge from 5,1 to 5,2 is drawn twice: it's already on border 10, on line 4",
    )

    // This island is inside out.
    expect run_command("fill", input: island("1,1 1,2 2,2 2,1 1,1"))
      == refusal(1, "cell 0,1 is in region 7, but a border beside it puts it in region 9")
    expect run_command("fill", input: checker_outlines.replace("size 2", "size 3"))
      == refusal(1, "cell 2,0 is in no region")

    same_sides = island("1,1 2,1 2,2 1,2 1,1").replace("right 9", "right 7")
    expect run_command("fill", input: same_sides.replace("\nregion 9 'b' outer", " hole"))
      == refusal(1, "the edge from 1,1 to 2,1 has the same region on both sides")
  })
}

test "a misplaced island is reported where it is" with scenarios {
  with_tool(() => {
    // The island moves from the dots to the waves, but its border still names the dots.
    seas = run_command("trace", input: "...~~~~~~\n.b.~~~~~~\n...~~~~~~\n").stdout
    expect run_command("fill", input: seas.replace("1,1 2,1 2,2 1,2 1,1", "4,1 5,1 5,2 4,2 4,1"))
      == refusal(1, "cell 3,1 is in region 2, but a border beside it puts it in region 1")

    // The sea has no hole for this island, so they overlap, and there's no gap.
    on_top =
      island("1,1 3,1 3,2 1,2 1,1").replace(" hole -20", "").replace("left 7", "left outside")
    expect run_command("fill", input: on_top)
      == refusal(1, "cell 0,1 is in region 7, but a border beside it puts it in the outside")
  })
}

// No change of one byte can move a shape and leave it closed, since each point is on two lines.
test "damaged outlines are refused, or still give the same grid" {
  for at in 0..checker_outlines.size {
    is_label = at > 0 and checker_outlines[at - 1] == '\''
    for byte in "0123 9+-,'x\n".bytes {
      var damaged = copy checker_outlines.bytes
      damaged[at] = byte
      cells = filling.fill(reading.read(damaged.utf8_lossy())) catch _ { continue }
      expect is_label or picture.to_text(cells) == "ab\nba\n"
    }

    cells = filling.fill(reading.read(checker_outlines[..at])) catch _ { continue }
    expect picture.to_text(cells) == "ab\nba\n"
  }
}

test "a reader that goes away ends the tool with 141" with scenarios {
  with_tool(() => {
    process = start_command("trace checker")
    process.close_output()
    expect process.wait_for_exit(1m) == 141
  })
}

// The first line of an SVG, for a grid of this size.
fn svg_tag(width: Int, height: Int, scale: Int = 10) -> Text {
  `<svg xmlns="http://www.w3.org/2000/svg" `
    + "width=\"{width * scale}\" height=\"{height * scale}\" viewBox=\"0 0 {width} {height}\" "
    + "shape-rendering=\"crispEdges\">\n"
}

test "svg has a group for each label, in order of code point and escaped" with scenarios {
  outlines = """
    size 4 2

    border 1 left 1 right 2 points 0,1 1,1
    border 2 left 2 right outside points 0,1 0,2 1,2
    border 3 left outside right 1 points 0,1 0,0 4,0 4,1
    border 4 left 1 right 3 points 1,1 2,1
    border 5 left 3 right 2 points 1,1 1,2
    border 6 left 1 right 4 points 2,1 3,1
    border 7 left 4 right 3 points 2,1 2,2
    border 8 left 1 right 5 points 3,1 4,1
    border 9 left 5 right 4 points 3,1 3,2
    border 10 left outside right 5 points 4,1 4,2 3,2
    border 11 left 3 right outside points 1,2 2,2
    border 12 left 4 right outside points 2,2 3,2

    region 1 '🟥' area 4 outer +3 -8 -6 -4 -1
    region 2 '&' area 1 outer +1 +5 -2
    region 3 '<' area 1 outer +4 +7 -11 -5
    region 4 '"' area 1 outer +6 +9 -12 -7
    region 5 '>' area 1 outer +8 +10 -9

    """
  drawing = """
      <g data-label="&quot;" fill="#035e12">
        <path id="region-4" d="M2 1H3V2H2Z"/>
      </g>
      <g data-label="&amp;" fill="#7c3bf6">
        <path id="region-2" d="M0 1H1V2H0Z"/>
      </g>
      <g data-label="&lt;" fill="#15005c">
        <path id="region-3" d="M1 1H2V2H1Z"/>
      </g>
      <g data-label="&gt;" fill="#516f4e">
        <path id="region-5" d="M3 1H4V2H3Z"/>
      </g>
      <g data-label="🟥" fill="#ff0000">
        <path id="region-1" d="M0 0H4V1H0Z"/>
      </g>
    </svg>

    """
  with_tool(() => {
    scenarios.write_file("shapes.txt", outlines)
    expect run_command("svg shapes.txt --scale 3")
      == CommandResult { stdout: svg_tag(4, 2, scale: 3) + drawing }
  })
}

test "svg draws an edited file's own regions, with their rings as written" with scenarios {
  outlines = """
    size 5 3
    region 10 'a' outer +7 hole +4
    border 7 left 9 right 10 points 4,2 3,2 3,1 4,1 4,2
    region 9 'a' area 99 outer -7 hole +1 hole -4
    border 1 left outside right 9 points 2,3 0,3 0,0 3,0 5,0 5,3 2,3
    border 4 left 9 right 10 points 1,1 2,1 2,2 1,2 1,1

    """
  drawing = """
      <g data-label="a" fill="#f304d9">
        <path id="region-9" d="M3 1V2H4V1Z M0 0H5V3H0Z M1 1V2H2V1Z"/>
        <path id="region-10" d="M3 1H4V2H3Z M1 1H2V2H1Z"/>
      </g>
    </svg>

    """
  expect_output(each("svg", "svg -"), outlines, svg_tag(5, 3) + drawing)
}

const one_cell = """
  size 1 1

  border 1 left outside right 1 points 0,0 1,0 1,1 0,1 0,0

  region 1 'a' area 1 outer +1

  """

test "--scale is a whole number from 1 to 10000" with scenarios {
  with_tool(() => {
    for scale in [1, 10_000] {
      expect run_command("svg --scale {scale}", input: one_cell).stdout
        == run_command("svg", input: one_cell).stdout.replace(svg_tag(1, 1), svg_tag(1, 1, scale))
    }

    for scale in ["0", "10001", "-1", "1.5", "ten", "''", "99999999999999999999"] {
      for input in [one_cell, "not outlines"] {
        outcome = run_command("svg --scale {scale}", input: input)
        expect outcome.exit_code == 2
          and outcome.stdout == ""
          and outcome.stderr.contains("--scale")
      }
    }
  })
}

test "svg refuses what fill refuses, in the same words" with scenarios {
  input = each(
    "",
    island("1,1 2,1 2,2 1,2"),
    island("1,1 5,1 5,2 1,2 1,1"),
    island("1,1 1,2 2,2 2,1 1,1"),
    one_cell.replace("size 1", "size 2"),
    one_cell.replace("'a'", "'🇫🇷'"),
  )
  with_tool(() => {
    expect run_command("svg", input: input).exit_code == 1
    expect run_command("svg", input: input) == run_command("fill", input: input)
  })
}

test "svg reports input that it can't read as fill does" with scenarios {
  with_tool(() => {
    expect run_command("svg", input: [0xff]) == refusal(1, "the input isn't UTF-8")
    expect run_command("svg missing") == refusal(2, "\"missing\": no such file or folder")
  })
}

fn svg_with_palette(colors: [u8], outlines: [u8], options: Str = "") -> CommandResult {
  scenarios.write_file("colors.txt", colors)
  run_command("svg --palette colors.txt {options}", input: outlines)
}

test "a label that's none gets no group, and a hole stays a hole" with scenarios {
  outlines = """
    size 5 5

    border 1 left outside right 1 points 0,0 5,0 5,5 0,5 0,0
    border 2 left 1 right 2 points 2,1 3,1 3,2 4,2 4,3 3,3 3,4 2,4 2,3 1,3 1,2 2,2 2,1
    border 3 left 2 right 3 points 2,2 3,2 3,3 2,3 2,2

    region 1 '.' area 20 outer +1 hole -2
      region 2 '#' area 4 outer +2 hole -3
        region 3 'o' area 1 outer +3

    """
  drawing = """
    <svg xmlns="http://www.w3.org/2000/svg" width="50" height="50" viewBox="0 0 5 5" shape-rendering="crispEdges">
      <g data-label="#" fill="#000000">
        <path id="region-2" d="M2 1H3V2H4V3H3V4H2V3H1V2H2Z M2 2V3H3V2Z"/>
      </g>
      <g data-label="o" fill="#ffcc00">
        <path id="region-3" d="M2 2H3V3H2Z"/>
      </g>
    </svg>

    """
  with_tool(() => {
    expect svg_with_palette("'.' none\n'#' #000000\n'o' #ffcc00\n", outlines)
      == CommandResult { stdout: drawing }
    expect svg_with_palette("'.' none\n'#' none\n'o' none\n", outlines)
      == CommandResult { stdout: svg_tag(5, 5) + "</svg>\n" }
    expect svg_with_palette("", outlines) == run_command("svg", input: outlines)
  })
}

test "labels that share a color stay apart, and a ring may touch itself" with scenarios {
  colors = "\u{feff}' ' none\r\n\r\n'#'   #AABBCC\r\n''' #aabbcc\r\n'z' #123456\r\n"
  outlines = """
    size 4 4

    border 1 left 1 right 3 points 2,2 3,2 3,3 2,3 2,2
    border 2 left 1 right 2 points 2,2 1,2 1,1 2,1 2,2
    border 3 left outside right 1 points 0,0 4,0 4,4 0,4 0,0

    region 1 '#' area 14 outer +3 hole -1 -2
      region 2 ' ' area 1 outer +2
      region 3 ''' area 1 outer +1

    """
  drawing = """
      <g data-label="#" fill="#aabbcc">
        <path id="region-1" d="M0 0H4V4H0Z M1 1V2H2V3H3V2H2V1Z"/>
      </g>
      <g data-label="'" fill="#aabbcc">
        <path id="region-3" d="M2 2H3V3H2Z"/>
      </g>
    </svg>

    """
  with_tool(() => {
    expect svg_with_palette(colors, outlines, "--scale 1")
      == CommandResult { stdout: svg_tag(4, 4, scale: 1) + drawing }
  })
}

const with_a_gap = """
  size 2 1
  border 1 left outside right 1 points 0,0 1,0 1,1 0,1 0,0
  region 1 'a' outer +1

  """

test "outlines are checked even if nothing would be drawn" with scenarios {
  with_tool(() => {
    expect svg_with_palette("'a' none\n", with_a_gap) == refusal(1, "cell 1,0 is in no region")
  })
}

test "a bad palette is reported by name and line, before the outlines are checked" with scenarios {
  outlines = each(copy one_cell.bytes, copy with_a_gap.bytes, List.filled(1, u8(0xff)))
  name = `--palette: "colors.txt"`
  with_tool(() => {
    expect svg_with_palette("'z' #112233\n\n'z' #112233\n", outlines)
      == refusal(2, "{name}: line 3: 'z' is listed twice")
    expect svg_with_palette("'a' #12345\n", outlines) == refusal(
      2,
      "{name}: line 1: expected a color, such as #ffcc00 or none, but found \"#12345\"",
    )
    expect svg_with_palette([0xff], outlines) == refusal(2, "{name}: it isn't UTF-8 text")
    expect run_command("svg --palette missing", input: outlines)
      == refusal(2, `--palette: "missing": no such file or folder`)
    expect run_command("svg --palette -", input: outlines).exit_code == 2
  })
}

const dot_without_rings = """
  size 3 3
  border 1 left outside right 1 points 0,0 3,0 3,3 0,3 0,0
  border 2 left 1 right 2 points 1,1 2,1 2,2 1,2 1,1
  region 1 '.'
  region 2 '#' area 1

  """

test "a region's line may stop after its label or its area" with scenarios {
  expect_output("fill", dot_without_rings, "...\n.#.\n...\n")
}

test "a file may mix regions with and without rings" with scenarios {
  outlines = """
    size 4 2

    border 1 left outside right 2 points 2,0 4,0 4,1
    border 2 left 2 right 1 points 2,0 2,1
    border 3 left 1 right outside points 2,0 0,0 0,2 2,2
    border 4 left 2 right 3 points 2,1 4,1
    border 5 left 3 right 1 points 2,1 2,2
    border 6 left outside right 3 points 4,1 4,2 2,2

    region 1 'a' area 4
    region 2 'b' area 2 outer +1 -4 -2
      region 3 ' '

    """
  drawing = """
      <g data-label=" " fill="#c6ef20">
        <path id="region-3" d="M2 1H4V2H2Z"/>
      </g>
      <g data-label="a" fill="#f304d9">
        <path id="region-1" d="M0 0H2V2H0Z"/>
      </g>
      <g data-label="b" fill="#913c52">
        <path id="region-2" d="M2 0H4V1H2Z"/>
      </g>
    </svg>

    """
  with_tool(() => {
    expect run_command("fill", input: outlines) == CommandResult { stdout: "aabb\naa  \n" }
    expect run_command("svg", input: outlines) == CommandResult { stdout: svg_tag(4, 2) + drawing }
  })
}

test "holes and separate pieces get rings, in the order of their borders' numbers" with scenarios {
  sea = "border 1 left outside right 1 points 0,0 5,0 5,3 0,3 0,0"
  west = "border 2 left 1 right 2 points 1,1 2,1 2,2 1,2 1,1"
  east = "border 3 left 2 right 1 points 3,1 3,2 4,2 4,1 3,1"
  lines = each("{sea}\n{west}\n{east}", "{east}\n{west}\n{sea}")
  drawing = """
      <g data-label="." fill="#6df7be">
        <path id="region-1" d="M0 0H5V3H0Z M1 1V2H2V1Z M3 1V2H4V1Z"/>
      </g>
      <g data-label="o" fill="#9a0d77">
        <path id="region-2" d="M1 1H2V2H1Z M3 1H4V2H3Z"/>
      </g>
    </svg>

    """
  expect_output("svg", "size 5 3\n{lines}\nregion 1 '.'\nregion 2 'o'\n", svg_tag(5, 3) + drawing)
}

test "a region that touches itself gets rings by border number, and not by line" with scenarios {
  outlines = """
    size 3 3
    region 3 'c'
    region 2 'b'
    region 1 'a'
    border 5 left 1 right outside points 3,2 3,0 0,0 0,3 2,3
    border 4 left outside right 3 points 3,2 3,3 2,3
    border 3 left 1 right 2 points 2,2 1,2 1,1 2,1 2,2
    border 2 left 3 right 1 points 2,2 2,3
    border 1 left 1 right 3 points 2,2 3,2

    """
  drawing = """
      <g data-label="a" fill="#f304d9">
        <path id="region-1" d="M0 0H3V2H2V3H0Z M1 1V2H2V1Z"/>
      </g>
      <g data-label="b" fill="#913c52">
        <path id="region-2" d="M1 1H2V2H1Z"/>
      </g>
      <g data-label="c" fill="#2f73cb">
        <path id="region-3" d="M2 2H3V3H2Z"/>
      </g>
    </svg>

    """
  expect_output("svg", outlines, svg_tag(3, 3) + drawing)
}

test "faults are still found when rings are left out" with scenarios {
  (input, problem) = each(
    (
      "size 2 1\nborder 1 left outside right 1 points 0,0 2,0 2,1 0,1\nregion 1 'a'\n",
      "line 3: region 1's borders don't join up: "
        + "border 1 leads to 0,1, and none is left to go on along; "
        + "with the region on the right, more of them start than end at 0,0",
    ),
    (dot_without_rings + "region 3 'x'\n", "line 6: no border names region 3"),
    (
      dot_without_rings.replace("'.'", "'.' outer +1"),
      "line 3: border 2 names region 1, but isn't in any ring of that region",
    ),
    (with_a_gap.replace(" outer +1", ""), "cell 1,0 is in no region"),
    (
      dot_without_rings.replace("right 2", "right 1").replace("region 2 '#' area 1", ""),
      "the edge from 1,1 to 2,1 has the same region on both sides",
    ),
  )
  with_tool(() => {
    for command in ["fill", "svg"] {
      expect run_command(command, input: input) == refusal(1, problem)
    }
  })
}

// None of these files exists, so reading one first would give another message.
test "an option that's given twice is refused, however it's spelled" with scenarios {
  (command, option) = each(
    ("trace -p b --priority=a", "--priority"),
    ("trace --priority b missing --priority a", "--priority"),
    ("trace --priority= -pa missing", "--priority"),
    ("trace -p a -p a missing", "--priority"),
    ("svg --palette base.txt --palette extra.txt", "--palette"),
    ("svg --palette=base.txt --scale 3 missing --palette base.txt", "--palette"),
    ("svg --scale 3 --scale 3", "--scale"),
    ("svg --scale=10 --palette base.txt missing --scale 3", "--scale"),
  )
  with_tool(() => {
    expect run_command(command, input: one_cell)
      == refusal(2, "{option} was given twice (see --help)")
  })
}

const bare_sea = "size 5 3\nborder 1 left outside right 1 points 0,0 5,0 5,3 0,3 0,0\n"

// Both commands that read outlines refuse these, in these words.
fn expect_refusal(outlines: Str, problem: Str) {
  with_tool(() => {
    for command in ["fill", "svg"] {
      expect run_command(command, input: outlines) == refusal(1, problem)
    }
  })
}

test "a hidden code point in an outline file's label is named" with scenarios {
  (label, code) = each(("❤\u{fe0f}", "U+FE0F"), ("e\u{301}", "U+0301"))
  expect_refusal(
    bare_sea + "region 1 '{label}'\n",
    "line 3: {code} is invisible, so it can't be a label",
  )
}

test "a hidden code point in a palette's label is named, and the rest is a label" with scenarios {
  square = each('⬛', '⬜')
  outlines = bare_sea + "region 1 '{square}'\n"
  with_tool(() => {
    expect svg_with_palette("'{square}\u{fe0f}' #123456\n", outlines)
      == refusal(2, `--palette: "colors.txt": line 1: U+FE0F is invisible, so it can't be a label`)
    expect svg_with_palette("'{square}' #123456\n", outlines).stdout.contains("#123456")
  })
}

test "an unclosed loop without rings is reported at both of its ends" with scenarios {
  expect_refusal(
    bare_sea + "border 2 left 1 right 2 points 1,1 4,1 4,2 1,2\nregion 1 '.'\nregion 2 '#'\n",
    "line 4: region 1's borders don't join up: border 2 leads to 1,1, and none is left to go on "
      + "along; with the region on the right, more of them start than end at 1,2",
  )
}

test "an edge that two borders draw is reported with both of their lines" with scenarios {
  shapes = """
    border 2 left 1 right 2 points 1,1 3,1 3,2 1,2 1,1
    border 3 left 1 right 3 points 3,1 4,1 4,2 3,2 3,1
    region 1 '.'
    region 2 '#'
    region 3 'o'

    """
  expect_refusal(
    bare_sea + shapes,
    "line 4: the edge from 3,2 to 3,1 is drawn twice: it's already on border 2, on line 3",
  )
}

test "a border that runs over its own edge is the only one named" with scenarios {
  regions = each("", "region 1 '.'\nregion 2 '#'\n")
  expect_refusal(
    bare_sea + "border 2 left 1 right 2 points 1,1 4,1 4,2 1,2 1,1 2,1\n{regions}",
    "line 3: the edge from 1,1 to 2,1 is drawn twice: border 2 runs over its own edge",
  )
}

test "a forgotten region line is reported as that, with or without other rings" with scenarios {
  region = each("region 1 '.'", "region 1 '.' outer +1 hole -2")
  expect_refusal(
    bare_sea + "border 2 left 1 right 2 points 1,1 4,1 4,2 1,2 1,1\n{region}\n",
    "line 3: border 2 names region 2, but there's no line for that region",
  )
}

test "an open ring that's written is reported before one that's left out" with scenarios {
  expect_refusal(
    bare_sea
      + "border 2 left 1 right 2 points 1,1 4,1 4,2 1,2\nregion 1 '.'\nregion 2 '#' outer +2\n",
    "line 5: the ring is open: +2 ends at 1,2, but +2 starts at 1,1",
  )
}

test "a line's first ring has to be called outer" with scenarios {
  shapes = """
    border 2 left 1 right 2 points 1,1 4,1 4,2 1,2 1,1
    region 1 '.' hole -2 outer +1
    region 2 '#'

    """
  expect_refusal(bare_sea + shapes, `line 4: expected "outer", but found "hole"`)
}

test "an island without rings is refused if it's inside out" with scenarios {
  expect_refusal(
    bare_sea + "border 2 left 1 right 2 points 1,1 1,2 4,2 4,1 1,1\nregion 1 '.'\nregion 2 '#'\n",
    "cell 0,1 is in region 1, but a border beside it puts it in region 2",
  )
}

test "a palette's label with no closing quote isn't blamed on the tab after it" with scenarios {
  problem = `line 1: expected one character in quotes, such as 'a', but found "'."`
  with_tool(() => {
    expect svg_with_palette("'.\tnone\n", bare_sea + "region 1 '.'\n")
      == refusal(2, "--palette: \"colors.txt\": {problem}")
  })
}
