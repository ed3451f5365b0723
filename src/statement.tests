import sim
import tasks
import ./plain_reader
import ./shelf { Place }

// Two quarterly volumes, a year with none, and then two volumes of three issues.
fn sample() -> Pattern { Pattern.read("v1-2x4,v4-5x3") }

// Lists each piece's issues, with a "|" between pieces.
fn expanded(text: Str) -> Text {
  pattern = sample()
  expand(pattern, text)
    .pieces()
    .map(piece => piece.issues().map(issue => pattern.label(issue)).join(" "))
    .join("|")
}

test "a run expands to loose issues, and skips what was never published" {
  expect expanded("none") == ""
  expect expanded("v4") == "v4:1|v4:2|v4:3"
  expect expanded("v4-5") == "v4:1|v4:2|v4:3|v5:1|v5:2|v5:3"
  expect expanded("v1:4,v1:1-2") == "v1:1|v1:2|v1:4"
  expect expanded("v2:4-v4:1") == "v2:4|v4:1"
  expect expanded("v2:4-v4") == "v2:4|v4:1|v4:2|v4:3"
  expect expanded("v4-v5:1") == "v4:1|v4:2|v4:3|v5:1"
}

test "a combined issue is one piece" {
  expect expanded("v1:1/2,v1:3/4") == "v1:1 v1:2|v1:3 v1:4"
  expect expanded("v1:2/4") == "v1:2 v1:3 v1:4"
  expect expanded("v1:4/v2:1") == "v1:4 v2:1"
}

test "a binding is one piece, and may have gaps" {
  expect expanded("[v4-5]") == "v4:1 v4:2 v4:3 v5:1 v5:2 v5:3"
  expect expanded("[v2]-[v5]") == "v2:1 v2:2 v2:3 v2:4|v4:1 v4:2 v4:3|v5:1 v5:2 v5:3"
  expect expanded("[v1:3/4+v1:1],v1:2") == "v1:1 v1:3 v1:4|v1:2"
}

test "a malformed statement is refused" {
  text = each(
    "",
    "1",
    "v",
    "v1,",
    "v1:",
    "v1-",
    "v2-1",
    "v1:3-2",
    "v1:2/2",
    "v9/10",
    "v1:3/v9",
    "v1:1-2-3",
    "v1:1/2-3",
    "[v1",
    "v1]",
    "[]",
    "[v1+]",
    "[[v1]]",
    "v1+v2",
    "[v2]-[v1]",
    "[v1:1]-[v2]",
    "[v1]-v2",
    "v1,none",
    "v99999999999999999999",
    "vé",
  )
  expect expand(sample(), text) fails Refusal { reason: :syntax, .. }
}

// An issue's number is often no volume's, and `ERR outside` would then hide the slip.
test "a slash that's typed for any colon is refused as malformed" {
  (a, b) = (each(1, 2, 4), each(1, 2, 3, 4, 9))
  for text in [
    "v{a}:{b}",
    "v{a}:{b}-4",
    "v{a}:{b}/4",
    "v{a}:{b}-v5:1",
    "v{a}:{b}/v5:1",
    "[v{a}:{b}]",
    "[v1:1+v{a}:{b}]",
    "v1:1,v{a}:{b}",
  ] {
    for at, byte in text.bytes {
      if byte != ':' { continue }
      expect expand(sample(), "{text[..at]}/{text[at + 1..]}") fails Refusal { reason: :syntax, .. }
    }
  }
}

test "an issue that was never published is refused" {
  text = each("v0", "v3", "v6", "v1-3", "v1:0", "v4:4", "v1:4-5", "[v1]-[v6]", "v1:65537")
  expect expand(sample(), text) fails Refusal { reason: :outside, .. }
}

test "an issue can't be counted twice" {
  text = each("v1,v1:2", "[v1]-[v2],v1:2", "[v1:2+v1:2]", "v1:1/2,v1:2/3")
  expect expand(sample(), text) fails Refusal { reason: :twice, detail: "v1:2 is named twice" }
}

type Scrap = volume | one | two | five | colon | dash | slash | comma | plus | open | close

test "any scraps of notation are refused, or expand to pieces that hold each issue once" (
  scraps: List<Scrap>,
) {
  text = scraps.map(scrap => ["v", "1", "2", "5", ":", "-", "/", ",", "+", "[", "]"][Int(scrap)])
  shelf = expand(sample(), "v1{text.join("")}") catch _ { return }
  issues = shelf.pieces().flat_map(piece => piece.issues())
  for issue in 0..14 {
    expect issues.count(listed => listed == issue) == if shelf.holds(issue) { 1 } else { 0 }
  }
}

fn rewritten(text: Str) -> Text { rewrite(sample(), expand(sample(), text)) }

test "a rewritten statement is compact and in order" {
  expect rewritten("v2,v1:3-4,v1:1,v1:2,v4") == "v1-4"
  expect rewritten("v1:2-v2,v4:2") == "v1:2-v2:4,v4:2"
  expect rewritten("[v4],[v1:1-4],[v2:1-2+v2:3-4]") == "[v1]-[v4]"
  expect rewritten("[v1],[v4]") == "[v1],[v4]"
  expect rewritten("v1:2,[v1:3/4+v1:1]") == "[v1:1+v1:3/4],v1:2"
}

test "rewriting keeps apart what only looks alike" {
  text = each(
    "none",
    "[v1-2]",
    "[v1]-[v2]",
    "v1:1/4",
    "[v1:1/4]",
    "v1:1/2,v1:3/4",
    "[v1:1],[v1:2]",
    "v1:4/v2:1",
  )
  expect rewritten(text) == text
}

expect write_issues(sample(), [0, 1, 2, 3, 5, 7, 8]) == "v1,v2:2,v2:4-v4:1"

// Every way to place six issues: each is missing, loose, in one of two bindings, or combined with
// the one before. The shelves are built without the reader.
test "every small shelf's statement expands to that shelf" {
  (pattern, labels) = journal([(1, 2), (2, 1), (4, 3)])
  for code in 0..5.pow(6) {
    var groups = List.filled(4, List<Run>()), group = 0
    for position in 0..6 {
      issue = Issue(position)
      choice = code / 5.pow(position) % 5
      if choice < 4 {
        group = choice
        groups[group].push(Run { first: issue, last: issue })
      } else if edit groups[group].last() is some(run) {
        run.last = issue
        run.is_combined = true
      }
    }

    var shelf = Shelf.empty(6)
    for run in groups[1] { shelf.add_loose(run) }
    for runs in groups[2..] {
      if not runs.is_empty() { shelf.add_bound(runs) }
    }

    expect expand(pattern, rewrite(pattern, shelf)) == shelf
    check_written(pattern, labels, shelf)
  }
}

// ## Against a second reader

// Takes each volume's number and size.
fn journal(volumes: [(Int, Int)]) -> (Pattern, List<plain_reader.Label>) {
  text = volumes.map(((number, size)) => "v{number}x{size}").join(",")
  (Pattern.read(text), plain_reader.published(volumes))
}

// Checks all three writers: of a shelf, of each of its pieces, and of its issues.
fn check_written(pattern: Pattern, labels: [plain_reader.Label], shelf: Shelf) {
  expect plain_reader.places(labels, rewrite(pattern, shelf)) == shelf.places

  for piece in shelf.pieces() {
    alone =
      shelf.places.map(place => if place?.piece == piece.runs[0].first { place } else { none })
    expect plain_reader.places(labels, write_piece(pattern, piece)) == alone
  }

  loose = List<Place?>.filled_by(labels.size, at => if shelf.places[at] is not none {
    Place { piece: Issue(at), is_bound: false, is_combined_with_previous: false }
  } else {
    none
  })

  expect plain_reader.places(labels, write_issues(pattern, shelf.issues())) == loose
}

// Returns whether the statement was accepted.
fn check_read(pattern: Pattern, labels: [plain_reader.Label], text: Str) -> Bool {
  expected = plain_reader.places(labels, text)
  shelf = expand(pattern, text) catch _ {
    expect expected is none
    return false
  }

  expect expected == shelf.places
  check_written(pattern, labels, shelf)
  true
}

test "every form of entry, between any two points, means what README.md says" {
  (pattern, labels) = journal([(1, 2), (2, 1), (9, 11), (10, 3), (1999, 2)])
  numbers = "0 1 2 3 9 10 11 12 1999"
  volumes = "v0 v1 v2 v3 v9 v10 v1999"
  issues = "v1:1 v1:2 v1:3 v2:1 v9:0 v9:1 v9:2 v9:10 v9:11 v10:1 v10:3 v1999:2"
  points = "{numbers} {volumes} {issues}"
  (before, between, after) = each(
    ("", "-", ""),
    ("", "/", ""),
    ("", ",", ""),
    ("[", "-", "]"),
    ("[", "/", "]"),
    ("[", "+", "]"),
    ("[", "]-[", "]"),
    ("[", "],[", "]"),
    ("[v1999:1+", "/", "],v1:1"),
  )
  var accepted = 0
  for from in points.words() {
    for to in points.words() {
      if check_read(pattern, labels, "{before}{from}{between}{to}{after}") { accepted += 1 }
    }
  }

  expect accepted >= 15
}

test "both readers refuse the same scraps of notation" (scraps: List<Scrap>) {
  (pattern, labels) = journal([(1, 5), (2, 2), (5, 12), (12, 1)])
  text = scraps.map(scrap => ["v", "1", "2", "5", ":", "-", "/", ",", "+", "[", "]"][Int(scrap)])
  for start in ["", "v1", "[v1", "[v1]"] {
    for size in 0..=min(text.size, 12) {
      _ = check_read(pattern, labels, "{start}{text[..size].join("")}")
    }
  }
}

test "issues that are out of order aren't recorded" {
  expect record_issues(sample(), [0, 1, 2, 3, 5]) == "v1,v2:2"
  sim.allow_panics(1)
  expect tasks.isolated(() => record_issues(sample(), [5, 0])) fails tasks.StopReport { .. }
}
