// What one library holds of one journal, expanded to a place for each issue.
//
// A piece is one thing on the shelf: a loose issue, a combined issue or a bound volume.
import ./pattern { Issue, max_issues }

// Issues in a row. If they're combined, the publisher printed them as one.
pub data Run { first: Issue, last: Issue, is_combined: Bool = false } where first <= last

// The runs are in order. A piece that isn't bound has just one.
pub data Piece { is_bound: Bool, runs: List<Run> }

pub spec fn Run.has(self, issue: Int) -> Bool { @first <= issue <= @last }

pub spec fn Piece.has(self, issue: Int) -> Bool {
  any run in @runs { run.has(issue) }
}

pub fn Piece.issues(self) -> List<Issue> {
  claim every issue: Issue { result.has(issue) == @has(issue) }

  var issues = List<Issue>()
  for run in @runs {
    for issue in run.first..=run.last { issues.push(issue) }
  }

  issues
}

// Where a held issue is. A piece is known by its first issue.
pub data Place { piece: Issue, is_bound: Bool, is_combined_with_previous: Bool }

pub type Shelf { pub readonly places: List<Place?> } where places.size <= max_issues

pub Shelf is Equal

pub data HeldTwice { issue: Issue }

pub fn Shelf.empty(issue_count: Size) -> Shelf {
  claim every issue: Issue { result.place_of(issue) is none }

  Shelf { places: List.filled(issue_count, none) }
}

pub fn Shelf.piece_of(self, issue: Int) -> Issue? { (try @places.get(issue))?.piece }

pub fn Shelf.holds(self, issue: Int) -> Bool {
  claim result == (@place_of(issue) is not none)

  @piece_of(issue) is not none
}

// Claims read the places through these two, and not through the helpers that the code uses.
pub spec fn Shelf.are_together(self, issue: Issue, other: Issue) -> Bool {
  @place_of(issue) is some(place) and @place_of(other)?.piece == some(place.piece)
}

pub spec fn Shelf.place_of(self, issue: Int) -> Place? { try @places.get(issue) }

// Returns the issues that are held, in order.
pub fn Shelf.issues(self) -> List<Issue> {
  claim every issue: Issue { result.has(issue) == @holds(issue) }

  var issues = List<Issue>()
  for position in 0..@places.size {
    if @holds(position) { issues.push(Issue(position)) }
  }

  issues
}

pub fn Shelf.remove(edit self, going: Set<Issue>) {
  claim every issue: Issue {
    @place_of(issue) == if going.has(issue) { none } else { (old self).place_of(issue) }
  }

  for position in 0..@places.size {
    if going.has(Issue(position)) { @places[position] = none }
  }
}

spec fn Run.place_of(self, issue: Issue, piece: Issue, is_bound: Bool) -> Place? {
  if not @has(issue) { return none }
  Place { piece, is_bound, is_combined_with_previous: @is_combined and issue != @first }
}

spec fn place_in_runs(runs: [Run], issue: Issue, piece: Issue, is_bound: Bool) -> Place? {
  (try runs.first_where(run => run.has(issue))).place_of(issue, piece, is_bound)
}

pub spec fn loose_place(run: Run, issue: Issue) -> Place? {
  run.place_of(issue, piece: if run.is_combined { run.first } else { issue }, is_bound: false)
}

pub spec fn bound_place(runs: [Run], issue: Issue) -> Place? {
  place_in_runs(runs, issue, piece: try first_issue(runs), is_bound: true)
}

spec fn first_issue(runs: [Run]) -> Issue? {
  claim (result is none) == runs.is_empty()
  claim if result is some(issue) {
    runs.any(run => run.first == issue) and runs.all(run => issue <= run.first)
  }

  last = try runs.last()
  min(last.first, first_issue(runs[..runs.size - 1]) else last.first)
}

// Whether the issue has been given this place, and wasn't held before. With none, it's unchanged.
pub spec fn Shelf.has_gained(self, was: Shelf, issue: Issue, place: Place?) -> Bool {
  if place is none {
    @place_of(issue) == was.place_of(issue)
  } else {
    @place_of(issue) == place and was.place_of(issue) is none
  }
}

// Each issue becomes a piece of its own, unless they're combined.
pub fn Shelf.add_loose(edit self, run: Run) {
  claim if succeeds {
    every issue: Issue { @has_gained(old self, issue, loose_place(run, issue)) }
  }

  if run.is_combined { return @put(run, piece: run.first, is_bound: false) }
  for issue in run.first..=run.last {
    @put(Run { first: issue, last: issue }, piece: issue, is_bound: false)
  }
}

pub fn Shelf.add_bound(edit self, runs: [Run]) {
  require not runs.is_empty()

  claim if succeeds {
    every issue: Issue { @has_gained(old self, issue, bound_place(runs, issue)) }
  }

  piece = runs.min_by(run => run.first)?.first else panic("there's a run")
  for done, run in runs {
    invariant every issue: Issue {
      @has_gained(old self, issue, place_in_runs(runs[..done], issue, piece, is_bound: true))
    }

    @put(run, piece, is_bound: true)
  }
}

// Where an issue is on a shelf that has this piece.
pub spec fn Piece.place_of(self, issue: Issue) -> Place? {
  if @is_bound { return bound_place(@runs, issue) }
  run = try @runs.first()
  run.place_of(issue, piece: run.first, is_bound: false)
}

pub fn Shelf.add_piece(edit self, piece: Piece) {
  require not piece.runs.is_empty()

  claim if succeeds {
    every issue: Issue {
      @place_of(issue)
        == if piece.has(issue) { piece.place_of(issue) } else { (old self).place_of(issue) }
    }
  }

  claim if succeeds {
    every issue: Issue {
      every other: Issue {
        if piece.has(issue) and piece.has(other) { @are_together(issue, other) }
      }
    }
  }

  if piece.is_bound { return @add_bound(piece.runs) }
  [run] = piece.runs else panic("a piece that isn't bound has one run")
  @put(run, piece: run.first, is_bound: false)
}

// Adds the run to the piece that's known by that issue.
fn Shelf.put(edit self, run: Run, piece: Issue, is_bound: Bool) {
  claim if succeeds {
    every issue: Issue {
      @has_gained(old self, issue, run.place_of(issue, piece, is_bound))
    }
  }

  for issue in run.first..=run.last {
    if @holds(issue) { fail HeldTwice { issue } }
    is_combined_with_previous = run.is_combined and issue > run.first
    @places[issue] = Place { piece, is_bound, is_combined_with_previous }
  }
}

// Whether these are all the issues of one piece on the shelf.
pub spec fn Shelf.has_piece(self, piece: Piece) -> Bool {
  piece.runs.first() is some(run)
    and every issue: Issue { piece.has(issue) == @are_together(run.first, issue) }
}

// If the run has this issue, whether the place combines it with the previous one just as the run
// does.
pub spec fn Run.combines_as(self, issue: Issue, place: Place?) -> Bool {
  not @has(issue) or place?.is_combined_with_previous == (@is_combined and issue != @first)
}

// Whether the shelf has the piece's issues bound and combined as the piece does.
pub spec fn Shelf.has_form_of(self, piece: Piece) -> Bool {
  piece.runs.first() is some(start)
    and @place_of(start.first)?.is_bound == piece.is_bound
    and every run in piece.runs {
      every issue: Issue { run.combines_as(issue, @place_of(issue)) }
    }
}

// Returns the pieces in the order of their first issues.
pub fn Shelf.pieces(self) -> List<Piece> {
  claim every piece in result { @has_piece(piece) and @has_form_of(piece) }
  claim every issue: Issue {
    if @place_of(issue) is not none {
      any piece in result { piece.has(issue) }
    }
  }

  var pieces = Map<Issue, Piece>()
  for position in 0..@places.size {
    invariant every key, piece in pieces {
      not piece.runs.is_empty() and every issue: Issue {
        piece.has(issue) == (issue < position and @place_of(issue)?.piece == key)
      }
    }

    invariant every issue in 0..position {
      if @place_of(issue) is some(place) { pieces.has(place.piece) }
    }

    invariant every _, piece in pieces { @has_form_of(piece) }
    invariant every _, piece in pieces {
      every run in piece.runs {
        if @place_of(run.last + 1)?.is_combined_with_previous == true { run.is_combined }
      }
    }

    place = @places[position] else continue
    issue = Issue(position)
    if place.is_combined_with_previous {
      edit piece = pieces.get(place.piece) else panic("the previous issue is in this piece")
      edit run = piece.runs.last() else panic("the previous issue is in a run")
      if run.last + 1 != issue { panic("the previous issue ends that run") }
      run.last = issue
      continue
    }

    is_combined = @places.get(position + 1) is some(some(next)) and next.is_combined_with_previous
    edit piece = pieces.get_or_insert(place.piece, Piece { is_bound: place.is_bound, runs: [] })
    add_run(edit piece.runs, Run { first: issue, last: issue, is_combined })
  }

  pieces.values()
}

// Returns the first of these that isn't one piece on the shelf, bound and combined the same way.
pub fn Shelf.first_missing(self, pieces: [Piece]) -> Piece? {
  claim if result is none {
    every piece in pieces { @has_piece(piece) and @has_form_of(piece) }
  }

  held = Map.of(@pieces(), piece => (piece.runs[0].first, piece))
  pieces.first_where(piece => held.get(piece.runs[0].first) != piece)
}

// Adds a run to the end of a list, as part of the last one if it can.
pub fn add_run(edit runs: List<Run>, run: Run) {
  claim not runs.is_empty()
  claim every issue: Issue {
    runs.any(each => each.has(issue)) == (run.has(issue) or (old runs).any(each => each.has(issue)))
  }

  if edit runs.last() is some(previous) and previous.joins(run) {
    previous.last = run.last
  } else {
    runs.push(run)
  }
}

pub fn Run.joins(self, next: Run) -> Bool {
  not @is_combined and not next.is_combined and @last + 1 == next.first
}
