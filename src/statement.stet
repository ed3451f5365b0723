// Holdings statements, such as `[v1]-[v9],[v10:1-2+v10:4],v11:1/2,v11:3-v14`. README.md has the
// notation.
import ./notation { Point }
import ./pattern { Issue, Pattern, Volume }
import ./refusal { Refusal }
import ./shelf { add_run, bound_place, HeldTwice, loose_place, Piece, Place, Run, Shelf }

// The only statement that names no issue.
pub const empty = "none"

pub fn is_empty(text: Str) -> Bool { text == empty }

// What stands between two commas.
type Entry =
  | loose(Run)
  | bound(List<Run>)
  | bound_volumes(first: Volume, last: Volume)  // Each is whole, and bound by itself.

spec fn Entry.place_of(self, pattern: Pattern, issue: Issue) -> Place? {
  match self {
    :loose(run) => loose_place(run, issue)
    :bound(runs) => bound_place(runs, issue)
    :bound_volumes(first, last) => notation.place_in_volumes(pattern, first, last, issue)
  }
}

// ## Reading

data Malformed {}

pub fn expand(pattern: Pattern, text: Str) -> Shelf fails Refusal {
  claim if succeeds { notation.is_statement(pattern, text) }
  claim if succeeds {
    every issue: Issue {
      result.place_of(issue) == notation.place_in(pattern, text, issue)
    }
  }

  var shelf = Shelf.empty(pattern.issue_count())
  if is_empty(text) { return shelf }

  for position, entry in text.split(',').list() {
    invariant every issue: Issue {
      shelf.place_of(issue)
        == notation.place_among(pattern, text.bytes.parts(',')[..position], issue)
    }

    add_entry(edit shelf, pattern, read_entry(pattern, entry)) catch e {
      fail match e {
        Malformed(_) => Refusal(:syntax, "entry {position + 1} is malformed")
        HeldTwice(held) => Refusal(:twice, "{pattern.label(held.issue)} is named twice")
        Refusal(refusal) => refusal
      }
    }
  }

  shelf
}

fn add_entry(edit shelf: Shelf, pattern: Pattern, entry: Entry) {
  proved require if entry is :bound_volumes(first, last) {
    pattern.volumes.has(first) and pattern.volumes.has(last)
  }

  claim if succeeds {
    every issue: Issue {
      shelf.has_gained(old shelf, issue, entry.place_of(pattern, issue))
    }
  }

  match entry {
    :loose(run) => shelf.add_loose(run)
    :bound(runs) => shelf.add_bound(runs)
    :bound_volumes(first, last) => add_bound_volumes(edit shelf, pattern, first, last)
  }
}

fn add_bound_volumes(edit shelf: Shelf, pattern: Pattern, first: Volume, last: Volume) {
  proved require pattern.volumes.has(first) and pattern.volumes.has(last)

  claim if succeeds {
    every issue: Issue {
      shelf.has_gained(old shelf, issue, notation.place_in_volumes(pattern, first, last, issue))
    }
  }

  proof pattern.is_in_order()
  volumes = pattern.volumes_between(first.first, last.last)
  prove every volume in volumes { first.first <= volume.first and volume.last <= last.last }
  for done, volume in volumes {
    invariant every issue: Issue {
      place = notation.place_in_volumes(pattern, first, last, issue)
      is_done = volumes[..done].any(each => each.first <= issue <= each.last)
      shelf.has_gained(old shelf, issue, if is_done { place } else { none })
    }

    proof pattern.finds(volume)
    shelf.add_bound([Run { first: volume.first, last: volume.last }])
  }
}

fn read_entry(pattern: Pattern, text: Str) -> Entry {
  claim if succeeds { notation.is_entry(pattern, text) }
  claim if succeeds {
    every issue: Issue {
      result.place_of(pattern, issue) == notation.place_in_entry(pattern, text, issue)
    }
  }

  claim if succeeds and result is :bound_volumes(first, last) {
    pattern.volumes.has(first) and pattern.volumes.has(last)
  }

  opened = text.strip_prefix("[") else return :loose(read_run(pattern, text))
  inside = opened.strip_suffix("]") else fail Malformed {}
  if inside.cut_text("]-[") is (from, some(to)) {
    first = read_volume(pattern, from)
    last = read_volume(pattern, to)
    if first.number > last.number { fail Malformed {} }
    return :bound_volumes(first, last)
  }

  var runs = List<Run>()
  spec written = inside.bytes.parts('+')
  for run in inside.split('+') {
    invariant runs.size <= written.size and _rest.remaining() == written[runs.size..]
    invariant every each in written[..runs.size] { notation.run_named(pattern, each) is not none }
    invariant runs == written[..runs.size].filter_map(each => notation.run_named(pattern, each))

    runs.push(read_run(pattern, run))
  }

  :bound(runs)
}

fn read_run(pattern: Pattern, text: Str) -> Run {
  claim notation.run_named(pattern, text) == if succeeds { result } else { none }

  is_combined = text.has('/')
  (from, to) = text.cut(if is_combined { '/' } else { '-' })
  if is_combined and not are_issues(from, to) { fail Malformed {} }
  start = read_point(pattern, from)
  end = if to is some(written) { read_end(pattern, start, written) } else { start }
  first = start.issue else start.volume.first
  last = end.issue else end.volume.last
  if first > last or (is_combined and first == last) { fail Malformed {} }
  Run { first, last, is_combined }
}

// Whether both ends of a run have an issue number. This goes by the text alone, so that v1/9, typed
// for v1:9, is malformed whether or not there's a v9.
fn are_issues(from: Str, to: Str?) -> Bool {
  from.has(':') and to is some(end) and (end.has(':') or not end.starts_with("v"))
}

// A bare number is a volume after a volume, as in v1-3, and an issue after an issue, as in v1:1-3.
fn read_end(pattern: Pattern, start: Point, text: Str) -> Point {
  claim notation.end_named(pattern, start, text) == if succeeds { result } else { none }

  if text.starts_with("v") { return read_point(pattern, text) }
  if start.issue is none {
    return Point { volume: find_volume(pattern, text), issue: none }
  }

  Point { volume: start.volume, issue: find_issue(start.volume, text) }
}

fn read_point(pattern: Pattern, text: Str) -> Point {
  claim notation.point_named(pattern, text) == if succeeds { result } else { none }

  (volume_text, issue_text) = text.cut(':')
  volume = read_volume(pattern, volume_text)
  number = issue_text else return Point { volume, issue: none }
  Point { volume, issue: find_issue(volume, number) }
}

fn read_volume(pattern: Pattern, text: Str) -> Volume {
  claim notation.volume_named(pattern, text) == if succeeds { result } else { none }

  find_volume(pattern, text.strip_prefix("v") else fail Malformed {})
}

fn find_volume(pattern: Pattern, digits: Str) -> Volume {
  claim notation.volume_numbered(pattern, digits) == if succeeds { result } else { none }

  number = digits.parse_digits(10) else fail Malformed {}
  pattern.volume(number) else fail Refusal(:outside, "the pattern has no v{number}")
}

fn find_issue(volume: Volume, digits: Str) -> Issue {
  claim notation.issue_numbered(volume, digits) == if succeeds { result } else { none }

  number = digits.parse_digits(10) else fail Malformed {}
  volume.issue(number) else fail Refusal(:outside, "the pattern has no v{volume.number}:{number}")
}

// ## Writing

// Returns the shelf's statement. It's expanded again first, so that a fault in the writer can't
// lose or invent an issue.
pub fn rewrite(pattern: Pattern, shelf: Shelf) -> Text {
  claim expands_to(pattern, result, shelf)
  claim notation.is_statement(pattern, result)
  claim every issue: Issue {
    notation.place_in(pattern, result, issue) == shelf.place_of(issue)
  }

  text = write_pieces(pattern, shelf.pieces())
  if not expands_to(pattern, text, shelf) { panic("a statement didn't expand to its shelf") }
  text
}

fn expands_to(pattern: Pattern, text: Str, shelf: Shelf) -> Bool {
  expanded = expand(pattern, text) catch _ { return false }
  expanded == shelf
}

// Writes issues, which have to be in order, as if they were all loose.
pub fn write_issues(pattern: Pattern, issues: [Issue]) -> Text {
  var runs = List<Run>()
  for issue in issues { add_run(edit runs, Run { first: issue, last: issue }) }
  join_entries(runs.map(run => write_run(pattern, run)))
}

// The same, for text that will be kept and read later. Checking it takes as long as the whole
// pattern does, which is too slow for each line of a review.
pub fn record_issues(pattern: Pattern, issues: [Issue]) -> Text {
  claim notation.is_statement(pattern, result)
  claim every issue: Issue { notation.names(pattern, result, issue) == issues.has(issue) }

  text = write_issues(pattern, issues)
  expanded = expand(pattern, text) catch _ { panic("a record of issues couldn't be read") }
  if expanded.issues() != issues { panic("a record of issues didn't expand to them") }
  text
}

// Librarians discard what this names, so it's read back too.
pub fn write_piece(pattern: Pattern, piece: Piece) -> Text {
  claim notation.names_just(pattern, result, piece)

  text = entry_for(pattern, piece).write(pattern)
  entry = read_entry(pattern, text) catch _ { panic("a piece's name couldn't be read") }
  if entry is :bound_volumes(first, _) {
    proof pattern.finds(first)
  }

  if not entry.is_just(piece) { panic("a piece's name didn't read as that piece") }
  text
}

fn Entry.is_just(self, piece: Piece) -> Bool {
  match self {
    :loose(run) => not piece.is_bound and piece.runs == [run]
    :bound(runs) => piece.is_bound and piece.runs == runs
    :bound_volumes(first, last) => piece.is_bound
      and first == last
      and piece.runs == [Run { first: first.first, last: last.last }]
  }
}

fn write_pieces(pattern: Pattern, pieces: [Piece]) -> Text {
  var entries = List<Entry>()
  for piece in pieces {
    entry = entry_for(pattern, piece)
    if entries.last() is some(previous) and previous.merged_with(entry) is some(merged) {
      entries[entries.size - 1] = merged
    } else {
      entries.push(entry)
    }
  }

  join_entries(entries.map(entry => entry.write(pattern)))
}

fn join_entries(entries: [Text]) -> Text {
  if entries.is_empty() { empty } else { entries.join(",") }
}

fn entry_for(pattern: Pattern, piece: Piece) -> Entry {
  [run] = piece.runs else return :bound(piece.runs)
  if not piece.is_bound { return :loose(run) }

  volume = pattern.volume_of(run.first)
  is_whole_volume = run == Run { first: volume.first, last: volume.last }
  if is_whole_volume { :bound_volumes(volume, volume) } else { :bound(piece.runs) }
}

fn Entry.merged_with(self, next: Entry) -> Entry? {
  match (self, next) {
    (:loose(run), :loose(more)) if run.joins(more) => :loose(Run { ..run, last: more.last })
    (:bound_volumes(first, end), :bound_volumes(start, last)) if end.last + 1 == start.first =>
      :bound_volumes(first, last)
    else => none
  }
}

fn Entry.write(self, pattern: Pattern) -> Text {
  match self {
    :loose(run) => write_run(pattern, run)
    :bound(runs) => "[{runs.map(run => write_run(pattern, run)).join("+")}]"
    :bound_volumes(first, last) if first == last => "[v{first.number}]"
    :bound_volumes(first, last) => "[v{first.number}]-[v{last.number}]"
  }
}

fn write_run(pattern: Pattern, run: Run) -> Text {
  start = pattern.volume_of(run.first)
  end = pattern.volume_of(run.last)
  if not run.is_combined and run.first == start.first and run.last == end.last {
    return if start == end { "v{start.number}" } else { "v{start.number}-{end.number}" }
  }

  from = pattern.label(run.first)
  if run.first == run.last { return from }

  to = if start == end { "{end.number_of(run.last)}" } else { pattern.label(run.last) }
  if run.is_combined { "{from}/{to}" } else { "{from}-{to}" }
}
