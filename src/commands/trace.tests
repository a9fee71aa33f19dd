// What `trace` reads, and who connects at a corner.
import server/scenarios { CommandResult, run_command }
import ../main { expect_output, refusal, with_tool }
import ./samples { checker_outlines, diamond_outlines }

test "trace reads a file or standard input" with scenarios {
  with_tool(() => {
    expect run_command("trace checker") == CommandResult { stdout: checker_outlines }
    expect run_command("trace", input: "ab\nba\n") == run_command("trace checker")
    expect run_command("trace -", input: "ab\nba\n") == run_command("trace checker")
  })
}

test "trace says what's wrong with its input" with scenarios {
  with_tool(() => {
    expect run_command("trace") == refusal(1, "line 1 has no cells")
    expect run_command("trace", input: "ab\na\n")
      == refusal(1, "line 2 has 1 cell, but line 1 has 2")
    expect run_command("trace", input: "ab\nab\n\n")
      == refusal(1, "line 3 has 0 cells, but line 1 has 2")
    expect run_command("trace", input: "a\tb\n")
      == refusal(1, "line 1, column 2: U+0009 is invisible, so it can't be a label")
    expect run_command("trace", input: [0xff]) == refusal(1, "the input isn't UTF-8")
    expect run_command("trace missing") == refusal(2, "\"missing\": no such file or folder")
  })
}

test "--priority decides who connects" with scenarios {
  with_tool(() => {
    expect run_command("trace checker --priority ab").stdout == checker_outlines
    expect run_command("trace checker --priority ba").stdout.contains("region 2 'b' area 2 ")
    expect run_command("trace -p '- b' checker").stdout.contains("region 2 'b' area 2 ")
    expect run_command("trace checker -p aba") == refusal(2, "--priority: 'a' is listed twice")
    expect run_command("trace checker -p 'a\t'")
      == refusal(2, "--priority: U+0009 is invisible, so it can't be a label")
  })
}

test "a thin outline between two colors is one region, around its inside" with scenarios {
  expect_output("trace --priority '#'", ".....\n..#..\n.#o#.\n..#..\n.....\n", diamond_outlines)
}

test "a corner is a junction if one other label outranks the pair" with scenarios {
  expect_output(
    "trace --priority bac",
    "ab\nca\n",
    """
      size 2 2

      border 1 left outside right 2 points 1,0 2,0 2,1
      border 2 left 2 right 1 points 1,0 1,1
      border 3 left 1 right outside points 1,0 0,0 0,1
      border 4 left 1 right 3 points 0,1 1,1
      border 5 left 3 right outside points 0,1 0,2 1,2
      border 6 left 2 right 4 points 1,1 2,1
      border 7 left 4 right 3 points 1,1 1,2
      border 8 left outside right 4 points 2,1 2,2 1,2

      region 1 'a' area 1 outer -3 +2 -4
      region 2 'b' area 1 outer +1 -6 -2
      region 3 'c' area 1 outer +4 +7 -5
      region 4 'a' area 1 outer +6 +8 -7

      """,
  )
}

test "a pair wins a corner of three labels with no priority list" with scenarios {
  expect_output(
    "trace",
    "ba\nac\n",
    """
      size 2 2

      border 1 left outside right 2 points 1,0 2,0 2,1
      border 2 left 2 right 1 points 1,0 1,1 0,1
      border 3 left 1 right outside points 1,0 0,0 0,1
      border 4 left 2 right outside points 0,1 0,2 1,2
      border 5 left outside right 3 points 2,1 2,2 1,2
      border 6 left 3 right 2 points 2,1 1,1 1,2

      region 1 'b' area 1 outer -3 +2
      region 2 'a' area 2 outer +1 +6 -4 -2
      region 3 'c' area 1 outer -6 +5

      """,
  )
}

test "unlike holes that touch at a won corner each have a ring" with scenarios {
  expect_output(
    "trace --priority '#'",
    "####\n#a##\n##b#\n####\n",
    """
      size 4 4

      border 1 left outside right 1 points 0,0 4,0 4,4 0,4 0,0
      border 2 left 1 right 2 points 1,1 2,1 2,2 1,2 1,1
      border 3 left 1 right 3 points 2,2 3,2 3,3 2,3 2,2

      region 1 '#' area 14 outer +1 hole -2 hole -3
        region 2 'a' area 1 outer +2
        region 3 'b' area 1 outer +3

      """,
  )
}

test "an outline breaks only where a higher label touches it" with scenarios {
  expect_output(
    "trace --priority 'x#'",
    "..#..\n.#o#.\n#oox#\n.#o#.\n..#..\n",
    """
      size 5 5

      border 1 left outside right 2 points 2,0 3,0
      border 2 left 2 right 1 points 2,0 2,1 1,1 1,2 0,2
      border 3 left 1 right outside points 2,0 0,0 0,2
      border 4 left outside right 3 points 3,0 5,0 5,2
      border 5 left 3 right 2 points 3,0 3,1 4,1 4,2
      border 6 left 2 right outside points 0,2 0,3
      border 7 left 2 right 5 points 3,2 4,2
      border 8 left 5 right 4 points 3,2 3,3
      border 9 left 4 right 2 points 3,2 3,1 2,1 2,2 1,2 1,3 2,3 2,4 3,4 3,3
      border 10 left 3 right 6 points 4,2 5,2
      border 11 left 6 right 5 points 4,2 4,3
      border 12 left outside right 6 points 5,2 5,3
      border 13 left 2 right 7 points 0,3 1,3 1,4 2,4 2,5
      border 14 left 7 right outside points 0,3 0,5 2,5
      border 15 left 5 right 2 points 3,3 4,3
      border 16 left 6 right 8 points 4,3 5,3
      border 17 left 8 right 2 points 4,3 4,4 3,4 3,5
      border 18 left outside right 8 points 5,3 5,5 3,5
      border 19 left 2 right outside points 2,5 3,5

      region 1 '.' area 3 outer -3 +2
      region 2 '#' area 7 outer +1 +5 -7 +9 +15 +17 -19 -13 -6 -2
      region 3 '.' area 3 outer +4 -10 -5
      region 4 'o' area 4 outer -9 +8
      region 5 'x' area 1 outer +7 +11 -15 -8
      region 6 '#' area 1 outer +10 +12 -16 -11
      region 7 '.' area 3 outer +13 -14
      region 8 '.' area 3 outer +16 +18 -17

      """,
  )
}
