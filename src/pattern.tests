expect Pattern.read("v1-10x4,v11x12").issue_count() == 52
expect Pattern.read("v1-2x4,v3x4,v4-4x6").write() == "v1-3x4,v4x6"
expect Pattern.read("v1938-1939x4,v1946x4").write() == "v1938-1939x4,v1946x4"

test "a malformed pattern is refused" {
  text = each(
    "",
    "v1",
    "1x4",
    "v1x",
    "v0x4",
    "v1x0",
    "v2-1x4",
    "v1x4,",
    "v1x1000",
    "v10000x1",
    "v1x-4",
    "v1x99999999999999999999",
    "v2x4,v1x4",
    "v1-3x4,v3x4",
  )
  expect Pattern.read(text) fails Refusal { reason: :syntax, .. }
}

test "a journal can have 50,000 issues, and no more" {
  expect Pattern.read("v1-100x500").issue_count() == 50_000
  expect Pattern.read("v1-100x500,v101x1") fails Refusal { reason: :limit, .. }
}

type Few = Int where 1 <= it <= 3

test "a pattern reads back as it was written" (volumes: List<(Few, Few)>) {
  var number = 1, text = "v1x2"
  for (step, issues) in volumes {
    number += step
    text.add(",v{number}x{issues}")
  }

  pattern = Pattern.read(text)
  expect pattern.issue_count() == 2 + volumes.sum(((_, issues)) => issues)
  expect Pattern.read(pattern.write()) == pattern
}
