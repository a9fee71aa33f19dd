// What `fill` and `svg` do with regions whose lines leave out their rings.
import server/scenarios { CommandResult, run_command }
import ../main { expect_output, expect_refusal, svg_tag, with_tool }
import ./samples { bare_sea, dot_without_rings, with_a_gap }

test "a region's line may stop after its label or its area" with scenarios {
  expect_output("fill", dot_without_rings, "...\n.#.\n...\n")
}

test "a file may mix regions with and without rings" with scenarios {
  outlines = """
    size 4 2

    border 1 left outside right 2 points 2,0 4,0 4,1
    border 2 left 2 right 1 points 2,0 2,1
    border 3 left 1 right outside points 2,0 0,0 0,2 2,2
    border 4 left 2 right 3 points 2,1 4,1
    border 5 left 3 right 1 points 2,1 2,2
    border 6 left outside right 3 points 4,1 4,2 2,2

    region 1 'a' area 4
    region 2 'b' area 2 outer +1 -4 -2
      region 3 ' '

    """
  drawing = """
      <g data-label=" " fill="#c6ef20">
        <path id="region-3" d="M2 1H4V2H2Z"/>
      </g>
      <g data-label="a" fill="#f304d9">
        <path id="region-1" d="M0 0H2V2H0Z"/>
      </g>
      <g data-label="b" fill="#913c52">
        <path id="region-2" d="M2 0H4V1H2Z"/>
      </g>
    </svg>

    """
  with_tool(() => {
    expect run_command("fill", input: outlines) == CommandResult { stdout: "aabb\naa  \n" }
    expect run_command("svg", input: outlines) == CommandResult { stdout: svg_tag(4, 2) + drawing }
  })
}

test "holes and separate pieces get rings, in the order of their borders' numbers" with scenarios {
  sea = "border 1 left outside right 1 points 0,0 5,0 5,3 0,3 0,0"
  west = "border 2 left 1 right 2 points 1,1 2,1 2,2 1,2 1,1"
  east = "border 3 left 2 right 1 points 3,1 3,2 4,2 4,1 3,1"
  lines = each("{sea}\n{west}\n{east}", "{east}\n{west}\n{sea}")
  drawing = """
      <g data-label="." fill="#6df7be">
        <path id="region-1" d="M0 0H5V3H0Z M1 1V2H2V1Z M3 1V2H4V1Z"/>
      </g>
      <g data-label="o" fill="#9a0d77">
        <path id="region-2" d="M1 1H2V2H1Z M3 1H4V2H3Z"/>
      </g>
    </svg>

    """
  expect_output("svg", "size 5 3\n{lines}\nregion 1 '.'\nregion 2 'o'\n", svg_tag(5, 3) + drawing)
}

test "a region that touches itself gets rings by border number, and not by line" with scenarios {
  outlines = """
    size 3 3
    region 3 'c'
    region 2 'b'
    region 1 'a'
    border 5 left 1 right outside points 3,2 3,0 0,0 0,3 2,3
    border 4 left outside right 3 points 3,2 3,3 2,3
    border 3 left 1 right 2 points 2,2 1,2 1,1 2,1 2,2
    border 2 left 3 right 1 points 2,2 2,3
    border 1 left 1 right 3 points 2,2 3,2

    """
  drawing = """
      <g data-label="a" fill="#f304d9">
        <path id="region-1" d="M0 0H3V2H2V3H0Z M1 1V2H2V1Z"/>
      </g>
      <g data-label="b" fill="#913c52">
        <path id="region-2" d="M1 1H2V2H1Z"/>
      </g>
      <g data-label="c" fill="#2f73cb">
        <path id="region-3" d="M2 2H3V3H2Z"/>
      </g>
    </svg>

    """
  expect_output("svg", outlines, svg_tag(3, 3) + drawing)
}

test "faults are still found when rings are left out" with scenarios {
  (input, problem) = each(
    (
      "size 2 1\nborder 1 left outside right 1 points 0,0 2,0 2,1 0,1\nregion 1 'a'\n",
      "line 3: region 1's borders don't join up: "
        + "border 1 leads to 0,1, and none is left to go on along; "
        + "with the region on the right, more of them start than end at 0,0",
    ),
    (dot_without_rings + "region 3 'x'\n", "line 6: no border names region 3"),
    (
      dot_without_rings.replace("'.'", "'.' outer +1"),
      "line 3: border 2 names region 1, but isn't in any ring of that region",
    ),
    (with_a_gap.replace(" outer +1", ""), "cell 1,0 is in no region"),
    (
      dot_without_rings.replace("right 2", "right 1").replace("region 2 '#' area 1", ""),
      "the edge from 1,1 to 2,1 has the same region on both sides",
    ),
  )
  expect_refusal(input, problem)
}

test "an unclosed loop without rings is reported at both of its ends" with scenarios {
  expect_refusal(
    bare_sea + "border 2 left 1 right 2 points 1,1 4,1 4,2 1,2\nregion 1 '.'\nregion 2 '#'\n",
    "line 4: region 1's borders don't join up: border 2 leads to 1,1, and none is left to go on "
      + "along; with the region on the right, more of them start than end at 1,2",
  )
}

test "an open ring that's written is reported before one that's left out" with scenarios {
  expect_refusal(
    bare_sea
      + "border 2 left 1 right 2 points 1,1 4,1 4,2 1,2\nregion 1 '.'\nregion 2 '#' outer +2\n",
    "line 5: the ring is open: +2 ends at 1,2, but +2 starts at 1,1",
  )
}

test "an island without rings is refused if it's inside out" with scenarios {
  expect_refusal(
    bare_sea + "border 2 left 1 right 2 points 1,1 1,2 4,2 4,1 1,1\nregion 1 '.'\nregion 2 '#'\n",
    "cell 0,1 is in region 1, but a border beside it puts it in region 2",
  )
}
