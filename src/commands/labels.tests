// Which labels are refused, and in what words: in a grid, a priority list, an outline file and a
// palette.
import server/scenarios { CommandResult, run_command }
import ../main { expect_refusal, refusal, svg_with_palette, with_tool }
import ./samples { bare_sea, checker_outlines }

const half_a_flag = "U+1F1EB is half of a flag, so it can't be a label"
const skin_tone = "U+1F3FD is a skin tone, so it can't be a label"

test "a quote, a dash and a space are labels, in a file with a mark and CR LF" with scenarios {
  outlines = """
    size 3 2

    border 1 left outside right 2 points 1,0 2,0
    border 2 left 2 right 1 points 1,0 1,1
    border 3 left 1 right outside points 1,0 0,0 0,1
    border 4 left outside right 3 points 2,0 3,0 3,1
    border 5 left 3 right 2 points 2,0 2,1 3,1
    border 6 left 1 right 4 points 0,1 1,1
    border 7 left 4 right outside points 0,1 0,2 1,2
    border 8 left 2 right 5 points 1,1 2,1 2,2
    border 9 left 5 right 4 points 1,1 1,2
    border 10 left outside right 2 points 3,1 3,2 2,2
    border 11 left 5 right outside points 1,2 2,2

    region 1 ''' area 1 outer -3 +2 -6
    region 2 '-' area 2 outer +1 +5 +10 -8 -2
    region 3 ' ' area 1 outer +4 -5
    region 4 ' ' area 1 outer +6 +9 -7
    region 5 ''' area 1 outer +8 -11 -9

    """
  with_tool(() => {
    scenarios.write_file("grid.txt", "\u{feff}'- \r\n '-\r\n")
    expect run_command(`trace grid.txt "--priority=-'"`) == CommandResult { stdout: outlines }
  })
}

test "flags and skin tones are refused in a grid and in a priority list" with scenarios {
  with_tool(() => {
    expect run_command("trace", input: "🇫🇷🇩🇪\n🇩🇪🇫🇷\n")
      == refusal(1, "line 1, column 1: {half_a_flag}")
    expect run_command("trace", input: "👍🏽👍🏽\n") == refusal(1, "line 1, column 2: {skin_tone}")
    expect run_command("trace", input: "ab\na👍🏽\n") == refusal(1, "line 2, column 3: {skin_tone}")
    expect run_command("trace --priority 👍🏽", input: "ab\n")
      == refusal(2, "--priority: {skin_tone}")
    expect run_command("trace --priority 🇫🇷", input: "ab\n")
      == refusal(2, "--priority: {half_a_flag}")
  })
}

test "flags and skin tones are refused in an outline file, whole or in part" with scenarios {
  (label, problem) = each(
    ("\u{1f1eb}", half_a_flag),
    ("🇫🇷", half_a_flag),
    ("\u{1f3fd}", skin_tone),
    ("👍🏽", skin_tone),
    (" \u{1f3fd}", skin_tone),
    ("👩\u{1f3fd}\u{200d}💻", skin_tone),
    ("\u{301}", "U+0301 is invisible, so it can't be a label"),
    ("👍👍", "expected one character in quotes, such as 'a', but found \"'👍👍'\""),
  )
  edited = checker_outlines.replace("'a'", "'{label}'")
  with_tool(() => expect run_command("fill", input: edited) == refusal(1, "line 10: {problem}"))
}

test "a hidden code point in an outline file's label is named" with scenarios {
  (label, code) = each(("❤\u{fe0f}", "U+FE0F"), ("e\u{301}", "U+0301"))
  expect_refusal(
    bare_sea + "region 1 '{label}'\n",
    "line 3: {code} is invisible, so it can't be a label",
  )
}

test "a hidden code point in a palette's label is named, and the rest is a label" with scenarios {
  square = each('⬛', '⬜')
  outlines = bare_sea + "region 1 '{square}'\n"
  with_tool(() => {
    expect svg_with_palette("'{square}\u{fe0f}' #123456\n", outlines)
      == refusal(2, `--palette: "colors.txt": line 1: U+FE0F is invisible, so it can't be a label`)
    expect svg_with_palette("'{square}' #123456\n", outlines).stdout.contains("#123456")
  })
}

test "a palette's label with no closing quote isn't blamed on the tab after it" with scenarios {
  problem = `line 1: expected one character in quotes, such as 'a', but found "'."`
  with_tool(() => {
    expect svg_with_palette("'.\tnone\n", bare_sea + "region 1 '.'\n")
      == refusal(2, "--palette: \"colors.txt\": {problem}")
  })
}
