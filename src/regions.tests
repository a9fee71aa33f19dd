import ./model { Sample }

fn ids(text: Str, listed: Str) -> List<List<Int>> {
  find(picture.parse(text), priority.parse(listed)).map.rows.map(row => row.map(id => Int(id)))
}

test "only the winner of a checkerboard is one region" {
  expect ids("ab\nba", "ab") == [[1, 2], [3, 1]]
  expect ids("ab\nba", "ba") == [[1, 2], [2, 3]]
}

test "a region can reach up and to the left of where it's entered" {
  expect ids("b.a\na.a\naaa", "") == [[1, 2, 3], [3, 2, 3], [3, 3, 3]]
}

fn check_regions(sample: Sample) {
  expect ids(sample.text(), sample.priority) == sample.regions()
}

test "regions match the model on every small picture" {
  model.each_sample(3, 3, "abc", each("bca", "c"), check_regions)
}

test "regions match the model on larger pictures" (seed: u64) {
  check_regions(model.random_sample(seed))
}
