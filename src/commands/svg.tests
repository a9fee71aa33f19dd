// What `svg` draws and refuses, and its scale and palette.
import server/scenarios { CommandResult, run_command }
import ../main { expect_output, refusal, svg_tag, svg_with_palette, with_tool }
import ./samples { diamond_outlines, island, one_cell, with_a_gap }

test "svg has a group for each label, in order of code point and escaped" with scenarios {
  outlines = """
    size 4 2

    border 1 left 1 right 2 points 0,1 1,1
    border 2 left 2 right outside points 0,1 0,2 1,2
    border 3 left outside right 1 points 0,1 0,0 4,0 4,1
    border 4 left 1 right 3 points 1,1 2,1
    border 5 left 3 right 2 points 1,1 1,2
    border 6 left 1 right 4 points 2,1 3,1
    border 7 left 4 right 3 points 2,1 2,2
    border 8 left 1 right 5 points 3,1 4,1
    border 9 left 5 right 4 points 3,1 3,2
    border 10 left outside right 5 points 4,1 4,2 3,2
    border 11 left 3 right outside points 1,2 2,2
    border 12 left 4 right outside points 2,2 3,2

    region 1 '🟥' area 4 outer +3 -8 -6 -4 -1
    region 2 '&' area 1 outer +1 +5 -2
    region 3 '<' area 1 outer +4 +7 -11 -5
    region 4 '"' area 1 outer +6 +9 -12 -7
    region 5 '>' area 1 outer +8 +10 -9

    """
  drawing = """
      <g data-label="&quot;" fill="#035e12">
        <path id="region-4" d="M2 1H3V2H2Z"/>
      </g>
      <g data-label="&amp;" fill="#7c3bf6">
        <path id="region-2" d="M0 1H1V2H0Z"/>
      </g>
      <g data-label="&lt;" fill="#15005c">
        <path id="region-3" d="M1 1H2V2H1Z"/>
      </g>
      <g data-label="&gt;" fill="#516f4e">
        <path id="region-5" d="M3 1H4V2H3Z"/>
      </g>
      <g data-label="🟥" fill="#ff0000">
        <path id="region-1" d="M0 0H4V1H0Z"/>
      </g>
    </svg>

    """
  with_tool(() => {
    scenarios.write_file("shapes.txt", outlines)
    expect run_command("svg shapes.txt --scale 3")
      == CommandResult { stdout: svg_tag(4, 2, scale: 3) + drawing }
  })
}

test "svg draws an edited file's own regions, with their rings as written" with scenarios {
  outlines = """
    size 5 3
    region 10 'a' outer +7 hole +4
    border 7 left 9 right 10 points 4,2 3,2 3,1 4,1 4,2
    region 9 'a' area 99 outer -7 hole +1 hole -4
    border 1 left outside right 9 points 2,3 0,3 0,0 3,0 5,0 5,3 2,3
    border 4 left 9 right 10 points 1,1 2,1 2,2 1,2 1,1

    """
  drawing = """
      <g data-label="a" fill="#f304d9">
        <path id="region-9" d="M3 1V2H4V1Z M0 0H5V3H0Z M1 1V2H2V1Z"/>
        <path id="region-10" d="M3 1H4V2H3Z M1 1H2V2H1Z"/>
      </g>
    </svg>

    """
  expect_output(each("svg", "svg -"), outlines, svg_tag(5, 3) + drawing)
}

test "svg refuses what fill refuses, in the same words" with scenarios {
  input = each(
    "",
    island("1,1 2,1 2,2 1,2"),
    island("1,1 5,1 5,2 1,2 1,1"),
    island("1,1 1,2 2,2 2,1 1,1"),
    one_cell.replace("size 1", "size 2"),
    one_cell.replace("'a'", "'🇫🇷'"),
  )
  with_tool(() => {
    expect run_command("svg", input: input).exit_code == 1
    expect run_command("svg", input: input) == run_command("fill", input: input)
  })
}

test "svg reports input that it can't read as fill does" with scenarios {
  with_tool(() => {
    expect run_command("svg", input: [0xff]) == refusal(1, "the input isn't UTF-8")
    expect run_command("svg missing") == refusal(2, "\"missing\": no such file or folder")
  })
}

test "outlines are checked even if nothing would be drawn" with scenarios {
  with_tool(() => {
    expect svg_with_palette("'a' none\n", with_a_gap) == refusal(1, "cell 1,0 is in no region")
  })
}

test "--scale is a whole number from 1 to 10000" with scenarios {
  with_tool(() => {
    for scale in [1, 10_000] {
      expect run_command("svg --scale {scale}", input: one_cell).stdout
        == run_command("svg", input: one_cell).stdout.replace(svg_tag(1, 1), svg_tag(1, 1, scale))
    }

    for scale in ["0", "10001", "-1", "1.5", "ten", "''", "99999999999999999999"] {
      for input in [one_cell, "not outlines"] {
        outcome = run_command("svg --scale {scale}", input: input)
        expect outcome.exit_code == 2
          and outcome.stdout == ""
          and outcome.stderr.contains("--scale")
      }
    }
  })
}

test "a label that's none gets no group, and a hole stays a hole" with scenarios {
  drawing = """
    <svg xmlns="http://www.w3.org/2000/svg" width="50" height="50" viewBox="0 0 5 5" shape-rendering="crispEdges">
      <g data-label="#" fill="#000000">
        <path id="region-2" d="M2 1H3V2H4V3H3V4H2V3H1V2H2Z M2 2V3H3V2Z"/>
      </g>
      <g data-label="o" fill="#ffcc00">
        <path id="region-3" d="M2 2H3V3H2Z"/>
      </g>
    </svg>

    """
  with_tool(() => {
    expect svg_with_palette("'.' none\n'#' #000000\n'o' #ffcc00\n", diamond_outlines)
      == CommandResult { stdout: drawing }
    expect svg_with_palette("'.' none\n'#' none\n'o' none\n", diamond_outlines)
      == CommandResult { stdout: svg_tag(5, 5) + "</svg>\n" }
    expect svg_with_palette("", diamond_outlines) == run_command("svg", input: diamond_outlines)
  })
}

test "labels that share a color stay apart, and a ring may touch itself" with scenarios {
  colors = "\u{feff}' ' none\r\n\r\n'#'   #AABBCC\r\n''' #aabbcc\r\n'z' #123456\r\n"
  outlines = """
    size 4 4

    border 1 left 1 right 3 points 2,2 3,2 3,3 2,3 2,2
    border 2 left 1 right 2 points 2,2 1,2 1,1 2,1 2,2
    border 3 left outside right 1 points 0,0 4,0 4,4 0,4 0,0

    region 1 '#' area 14 outer +3 hole -1 -2
      region 2 ' ' area 1 outer +2
      region 3 ''' area 1 outer +1

    """
  drawing = """
      <g data-label="#" fill="#aabbcc">
        <path id="region-1" d="M0 0H4V4H0Z M1 1V2H2V3H3V2H2V1Z"/>
      </g>
      <g data-label="'" fill="#aabbcc">
        <path id="region-3" d="M2 2H3V3H2Z"/>
      </g>
    </svg>

    """
  with_tool(() => {
    expect svg_with_palette(colors, outlines, "--scale 1")
      == CommandResult { stdout: svg_tag(4, 4, scale: 1) + drawing }
  })
}

test "a bad palette is reported by name and line, before the outlines are checked" with scenarios {
  outlines = each(copy one_cell.bytes, copy with_a_gap.bytes, List.filled(1, u8(0xff)))
  name = `--palette: "colors.txt"`
  with_tool(() => {
    expect svg_with_palette("'z' #112233\n\n'z' #112233\n", outlines)
      == refusal(2, "{name}: line 3: 'z' is listed twice")
    expect svg_with_palette("'a' #12345\n", outlines) == refusal(
      2,
      "{name}: line 1: expected a color, such as #ffcc00 or none, but found \"#12345\"",
    )
    expect svg_with_palette([0xff], outlines) == refusal(2, "{name}: it isn't UTF-8 text")
    expect run_command("svg --palette missing", input: outlines)
      == refusal(2, `--palette: "missing": no such file or folder`)
    expect run_command("svg --palette -", input: outlines).exit_code == 2
  })
}
