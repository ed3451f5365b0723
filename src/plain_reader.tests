// A second reader of statements, for tests. It's written from README.md and calls none of the
// server's code, so it doesn't share a slip with the server's reader or writer.
import ./shelf { Place }

// A volume's number, and an issue's number within it.
pub type Label = (Int, Int)

// Lists all that was published, given each volume's number and size.
pub fn published(volumes: [(Int, Int)]) -> List<Label> {
  volumes.flat_map(((volume, size)) => List.filled_by(size, at => (volume, at + 1)))
}

// Returns the place of each published issue, or none if the statement should be refused.
pub fn places(labels: [Label], text: Str) -> List<Place?>? {
  var found = List<Place?>.filled(labels.size, none)
  if text == "none" { return found }

  for entry in text.split(',') {
    for piece in try pieces(labels, entry) {
      first = try piece.prints.flat_map(print => print).min()
      for print in piece.prints {
        for position in print {
          if found[position] is not none { return none }
          found[position] = Place {
            piece: u16(first),
            is_bound: piece.is_bound,
            is_combined_with_previous: position != print[0],
          }
        }
      }
    }
  }

  found
}

// A print is what the publisher sent out as one: the position of an issue, or of several combined.
data PlainPiece { is_bound: Bool, prints: List<List<Int>> }

fn pieces(labels: [Label], entry: Str) -> List<PlainPiece>? {
  match entry.split_in(ascii_set("[]")).list()[..] {
    [run] => (try prints(labels, run)).map(print => PlainPiece { is_bound: false, prints: [print] })
    [_, inside, _] if entry == "[{inside}]" => {
      var all = List<List<Int>>()
      for run in inside.split('+') { all.append(try prints(labels, run)) }
      [PlainPiece { is_bound: true, prints: all }]
    }
    [_, from, _, to, _] if entry == "[{from}]-[{to}]" => {
      [_] = try numbers(from) else return none
      [_] = try numbers(to) else return none
      var volumes = Map<Int, List<List<Int>>>()
      for print in try prints(labels, "{from}-{to}") {
        volumes.get_or_insert(labels[print[0]].0, []).push(print)
      }

      volumes.values().map(prints => PlainPiece { is_bound: true, prints })
    }
    else => none
  }
}

fn prints(labels: [Label], run: Str) -> List<List<Int>>? {
  ends = run.split_in(ascii_set("-/")).list()
  if ends.size > 2 { return none }
  from = try numbers(ends[0])
  last = ends[ends.size - 1]

  // A bare number stands in for the last number of the run's start.
  to = if last.parse_digits(10) is some(n) {
    from[..from.size - 1] + [n]
  } else {
    try numbers(last)
  }

  start = try labels.find_where(label => [label.0, label.1][..from.size] == from)
  end = try labels.find_last_where(label => [label.0, label.1][..to.size] == to)
  if end < start { return none }

  positions = List.filled_by(end - start + 1, at => start + at)
  if not run.has('/') { return positions.map(position => List.filled(1, position)) }
  if from.size == 2 and to.size == 2 and positions.size > 1 { [positions] } else { none }
}

// Reads "v3" or "v3:2".
fn numbers(point: Str) -> List<Int>? {
  var found = List<Int>()
  for digits in (try point.strip_prefix("v")).split(':') { found.push(try digits.parse_digits(10)) }
  if found.size <= 2 { found } else { none }
}
