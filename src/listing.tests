test "the pages have every item once, in order, and say whether more follow" {
  items = List.filled_by(each(0, 1, 99, 100, 101, 200, 250), i => "item {i}")
  var seen = List<Text>(), number = 1
  loop {
    lines = page(items, number, item => item).lines()
    for line in lines[1..] { seen.push(line) }
    if lines[0] == "LIST {lines.size - 1}" { break }
    expect lines[0] == "LIST 100 more" and lines.size == 101
    number += 1
  }

  expect seen == items
  expect page(items, number + 1, item => item) == "LIST 0"
  expect page(items, Int.max_value(), item => item) == "LIST 0"
}
