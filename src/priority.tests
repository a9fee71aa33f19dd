import tasks
import ./tracing

// Returns whether the diagonals \ and / of a two by two picture connect.
fn diagonals(text: Str, listed: Str) -> (Bool, Bool) {
  labels = picture.parse(text)
  priority = parse(listed)
  (
    priority.connects(labels, Cell { x: 0, y: 0 }, Cell { x: 1, y: 1 }),
    priority.connects(labels, Cell { x: 1, y: 0 }, Cell { x: 0, y: 1 }),
  )
}

test "the label that's listed first connects" {
  expect diagonals("ab\nba", each("ab", "a", "za")) == (true, false)
  expect diagonals("ab\nba", each("ba", "b", "bza")) == (false, true)
}

test "among unlisted labels, the lower code point connects" {
  expect diagonals("ab\nba", each("", "z")) == (true, false)
  expect diagonals("ba\nab", each("", "z")) == (false, true)
}

test "at a corner of three labels, a pair that outranks both others connects" {
  listed = each("abc", "acb", "ab", "a", "z", "")
  expect diagonals("ab\nca", listed) == (true, false)
  expect diagonals("ba\nac", listed) == (false, true)
}

test "at a corner of three labels, nothing connects if either other label outranks the pair" {
  expect diagonals(each("ab\nca", "ba\nac"), each("bac", "cab", "bca", "b", "c")) == (false, false)
  expect diagonals(each("ba\ncb", "bc\nab", "ab\nbc", "ca\nbc"), "") == (false, false)
}

test "nothing connects diagonally but like cells that touch only there" {
  expect diagonals(each("aa\nbc", "aa\naa", "aa\nba", "ab\ncd"), "abc") == (false, false)
}

test "a priority list has each label once" {
  expect parse("aba") fails Error.repeated('a')
  expect parse("a\t") fails Error.bad_label('\t')
}

test "a long priority list doesn't slow tracing down" {
  var listed = ""
  for code in 0xf0000..0xff000 {
    listed.push_char(Char.of(u32(code)) else panic("it's a character"))
  }

  (before, after) = each(("", "ba"), ("ba", ""), ("b", "a"), ("", "b"), ("", ""))
  priority = parse(before + listed + after)
  checkerboard = picture.parse(("ab".repeat(150) + "\n" + "ba".repeat(150) + "\n").repeat(150))

  areas = tasks.isolated(
    limits: tasks.Limits { cpu: :total(3s) },
    () => tracing.trace(checkerboard, priority).areas,
  )
  expect (areas[0], areas[1]) == if before + after == "" { (45_000, 1) } else { (1, 45_000) }
}
