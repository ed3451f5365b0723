// What a statement means, as README.md describes it. This is only for claims: the reader in
// statement.stet is proved against it, and so is all that's saved.
part proofs/notation

import ./pattern { Issue, Pattern, Volume }
import ./shelf { bound_place, loose_place, Piece, Place, Run }

// ## Runs

pub spec fn volume_numbered(pattern: Pattern, digits: [u8]) -> Volume? {
  pattern.numbered(try digits.parse_digits(10))
}

// v3
pub spec fn volume_named(pattern: Pattern, text: [u8]) -> Volume? {
  volume_numbered(pattern, try text.strip_prefix("v"))
}

pub spec fn issue_numbered(volume: Volume, digits: [u8]) -> Issue? {
  position = volume.first + (try digits.parse_digits(10)) - 1
  if volume.first <= position <= volume.last { Issue(position) } else { none }
}

// A whole volume, or one of its issues.
pub data Point { volume: Volume, issue: Issue? }

// v3 or v3:2
pub spec fn point_named(pattern: Pattern, text: [u8]) -> Point? {
  (name, number) = text.cut(':')
  volume = try volume_named(pattern, name)
  digits = number else return Point { volume, issue: none }
  Point { volume, issue: try issue_numbered(volume, digits) }
}

// What follows the - or the / of a run. A bare number takes the place of the start's last number.
pub spec fn end_named(pattern: Pattern, start: Point, text: [u8]) -> Point? {
  if text.starts_with("v") { return point_named(pattern, text) }
  if start.issue is none {
    return Point { volume: try volume_numbered(pattern, text), issue: none }
  }

  Point { ..start, issue: try issue_numbered(start.volume, text) }
}

// v3, v3-7, v3:2-v5:1 or v3:1/2
pub spec fn run_named(pattern: Pattern, text: [u8]) -> Run? {
  is_combined = text.has('/')
  (from, to) = text.cut(if is_combined { '/' } else { '-' })
  start = try point_named(pattern, from)
  end = if to is some(rest) { try end_named(pattern, start, rest) } else { start }
  if is_combined and (start.issue is none or end.issue is none) { return none }
  (first, last) = (start.issue else start.volume.first, end.issue else end.volume.last)
  if first < last or (first == last and not is_combined) {
    Run { first, last, is_combined }
  } else {
    none
  }
}

// ## Entries

pub spec type Form = loose | bound(List<List<u8>>) | bound_volumes(List<u8>, List<u8>)

pub spec fn form_of(entry: [u8]) -> Form {
  inside = entry.strip_prefix("[")?.strip_suffix("]") else return :loose
  at = first_split_index(inside, "]-[", 0)
  if at < 0 { :bound(inside.parts('+')) } else { :bound_volumes(inside[..at], inside[at + 3..]) }
}

pub spec fn is_entry(pattern: Pattern, entry: [u8]) -> Bool {
  match form_of(entry) {
    :loose => run_named(pattern, entry) is not none
    :bound(runs) => every run in runs { run_named(pattern, run) is not none }
    :bound_volumes(from, to) => volume_named(pattern, from) is some(first)
      and volume_named(pattern, to) is some(last)
      and first.number <= last.number
  }
}

pub spec fn place_in_entry(pattern: Pattern, entry: [u8], issue: Issue) -> Place? {
  match form_of(entry) {
    :loose => loose_place(try run_named(pattern, entry), issue)
    :bound(runs) => bound_place(runs.filter_map(run => run_named(pattern, run)), issue)
    :bound_volumes(from, to) => place_in_volumes(
      pattern,
      try volume_named(pattern, from),
      try volume_named(pattern, to),
      issue,
    )
  }
}

pub spec fn place_in_volumes(
  pattern: Pattern,
  first: Volume,
  last: Volume,
  issue: Issue,
) -> Place? {
  if not first.first <= issue <= last.last { return none }
  Place {
    piece: (try pattern.containing(issue)).first,
    is_bound: true,
    is_combined_with_previous: false,
  }
}

pub spec fn names_just(pattern: Pattern, entry: [u8], piece: Piece) -> Bool {
  every issue: Issue {
    (place_in_entry(pattern, entry, issue) is not none) == piece.has(issue)
  }
}

// ## Statements

pub spec fn entries_of(statement: [u8]) -> List<List<u8>> {
  if statement == "none" { [] } else { statement.parts(',') }
}

pub spec fn is_statement(pattern: Pattern, statement: [u8]) -> Bool {
  every entry in entries_of(statement) { is_entry(pattern, entry) }
}

// Where the statement puts this issue, or none if it doesn't name it.
pub spec fn place_in(pattern: Pattern, statement: [u8], issue: Issue) -> Place? {
  opaque
  place_among(pattern, entries_of(statement), issue)
}

pub spec fn place_among(pattern: Pattern, entries: [List<u8>], issue: Issue) -> Place? {
  last = entries.last() else return none
  place_among(pattern, entries[..entries.size - 1], issue) else place_in_entry(pattern, last, issue)
}

pub spec fn names(pattern: Pattern, statement: [u8], issue: Issue) -> Bool {
  place_in(pattern, statement, issue) is not none
}
