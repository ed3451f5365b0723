// Holdings statements, such as `[v1]-[v9],[v10:1-2+v10:4],v11:1/2,v11:3-v14`. README.md has the
// notation.
import ./pattern { Issue, Pattern, Volume }
import ./refusal { Refusal }
import ./shelf { HeldTwice, Run, Shelf }

data Malformed {}

pub fn expand(pattern: Pattern, text: Str) -> Shelf fails Refusal {
  var shelf = Shelf.empty(pattern.issue_count())
  if text == "none" { return shelf }

  for position, entry in text.split(',').list() {
    add_entry(edit shelf, pattern, entry) catch e {
      fail match e {
        Malformed(_) => Refusal(:syntax, "entry {position + 1} is malformed")
        HeldTwice(held) => Refusal(:twice, "{pattern.label(held.issue)} is named twice")
        Refusal(refusal) => refusal
      }
    }
  }

  shelf
}

fn add_entry(edit shelf: Shelf, pattern: Pattern, entry: Str) {
  opened = entry.strip_prefix("[") else return shelf.add_loose(read_run(pattern, entry))
  inside = opened.strip_suffix("]") else fail Malformed {}
  if inside.cut_text("]-[") is (from, some(to)) {
    first = read_volume(pattern, from)
    last = read_volume(pattern, to)
    if first.number > last.number { fail Malformed {} }
    for volume in pattern.volumes_between(first.first, last.last) {
      shelf.add_bound([Run { first: volume.first, last: volume.last }])
    }
  } else {
    var runs = List<Run>()
    for run in inside.split('+') { runs.push(read_run(pattern, run)) }
    shelf.add_bound(runs)
  }
}

// A whole volume, or one of its issues.
data Point { volume: Volume, issue: Issue? }

fn read_run(pattern: Pattern, text: Str) -> Run {
  is_combined = text.has('/')
  (from, to) = text.cut(if is_combined { '/' } else { '-' })
  start = read_point(pattern, from)
  end = if to is some(written) { read_end(pattern, start, written) } else { start }
  first = start.issue else start.volume.first
  last = end.issue else end.volume.last
  if first > last or (is_combined and first == last) { fail Malformed {} }
  Run { first, last, is_combined }
}

// A bare number is a volume after a volume, as in v1-3, and an issue after an issue, as in v1:1-3.
fn read_end(pattern: Pattern, start: Point, text: Str) -> Point {
  if text.starts_with("v") { return read_point(pattern, text) }
  if start.issue is none {
    return Point { volume: find_volume(pattern, text), issue: none }
  }

  Point { volume: start.volume, issue: find_issue(start.volume, text) }
}

fn read_point(pattern: Pattern, text: Str) -> Point {
  (volume_text, issue_text) = text.cut(':')
  volume = read_volume(pattern, volume_text)
  number = issue_text else return Point { volume, issue: none }
  Point { volume, issue: find_issue(volume, number) }
}

fn read_volume(pattern: Pattern, text: Str) -> Volume {
  find_volume(pattern, text.strip_prefix("v") else fail Malformed {})
}

fn find_volume(pattern: Pattern, digits: Str) -> Volume {
  number = digits.parse_digits(10) else fail Malformed {}
  pattern.volume(number) else fail Refusal(:outside, "the pattern has no v{number}")
}

fn find_issue(volume: Volume, digits: Str) -> Issue {
  number = digits.parse_digits(10) else fail Malformed {}
  volume.issue(number) else fail Refusal(:outside, "the pattern has no v{volume.number}:{number}")
}
