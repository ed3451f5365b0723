// What's saved of one library's run of one journal, and how a new statement may change it.
import server/store
import ./notation
import ./pattern { Issue, Pattern }
import ./refusal { Reason, Refusal }
import ./shelf { Piece, Place, Shelf }
import ./statement
import ./stock { left_behind }

// The fields are statements, which take far less room than their shelves would. The last two are
// the records, which keep an old statement from bringing back what has gone.
pub type Holding {
  pub readonly statement: Text = statement.empty,
  pub readonly withdrawn: Text = statement.empty,  // what commits took
  pub readonly lost: Text = statement.empty,       // what corrections struck off
}

pub Holding is store.Row, Equal

pub fn Holding.new() -> Holding { Holding {} }

// The two records of what has left a library's shelf, in the order that they're checked. `reason`
// refuses a statement that would bring one of their issues back.
pub table Record | verb: Str  | reason: Reason {
  withdrawn      | "withdrew" | :withdrawn
  lost           | "lost"     | :lost
}

// A record is always saved as loose issues, in order.
pub fn Holding.record(self, record: Record) -> Str {
  match record {
    :withdrawn => @withdrawn
    :lost => @lost
  }
}

pub spec fn Holding.place_of(self, pattern: Pattern, issue: Issue) -> Place? {
  notation.place_in(pattern, @statement, issue)
}

pub spec fn Holding.are_together(self, pattern: Pattern, issue: Issue, other: Issue) -> Bool {
  @place_of(pattern, issue) is some(place) and @place_of(pattern, other)?.piece == some(place.piece)
}

pub spec fn Holding.has_withdrawn(self, pattern: Pattern, issue: Issue) -> Bool {
  notation.names(pattern, @withdrawn, issue)
}

pub spec fn Holding.has_lost(self, pattern: Pattern, issue: Issue) -> Bool {
  notation.names(pattern, @lost, issue)
}

pub spec fn Holding.has_on_record(self, pattern: Pattern, record: Record, issue: Issue) -> Bool {
  match record {
    :withdrawn => @has_withdrawn(pattern, issue)
    :lost => @has_lost(pattern, issue)
  }
}

pub fn Holding.shelf(self, pattern: Pattern) -> Shelf {
  claim every issue: Issue { result.place_of(issue) == @place_of(pattern, issue) }
  claim notation.is_statement(pattern, @statement)

  expand_saved(pattern, @statement)
}

pub fn Holding.issues_in(self, pattern: Pattern, record: Record) -> List<Issue> {
  claim every issue: Issue { result.has(issue) == @has_on_record(pattern, record, issue) }
  claim notation.is_statement(pattern, @record(record))

  expand_saved(pattern, @record(record)).issues()
}

fn expand_saved(pattern: Pattern, text: Str) -> Shelf {
  statement.expand(pattern, text) catch _ { panic("a saved statement fits its journal's pattern") }
}

// Whether all three statements fit the pattern, and name no issue after this one.
pub spec fn Holding.ends_by(self, pattern: Pattern, last: Issue?) -> Bool {
  notation.is_statement(pattern, @statement)
    and notation.is_statement(pattern, @withdrawn)
    and notation.is_statement(pattern, @lost)
    and every issue: Issue {
      if @place_of(pattern, issue) is not none
          or @has_withdrawn(pattern, issue)
          or @has_lost(pattern, issue) {
        last is some(end) and issue <= end
      }
    }
}

// Returns the latest issue that's held, withdrawn or lost.
pub fn Holding.last_issue(self, pattern: Pattern) -> Issue? {
  claim @ends_by(pattern, result)

  (@shelf(pattern).issues() + @issues_in(pattern, :withdrawn) + @issues_in(pattern, :lost)).max()
}

pub fn Holding.holds_nothing(self) -> Bool { statement.is_empty(@statement) }

pub fn Holding.has_nothing_in(self, record: Record) -> Bool { statement.is_empty(@record(record)) }

// Returns whether nothing is on record but losses, so that no commit can have emptied the shelf.
pub fn Holding.is_struck_off(self) -> Bool { @holds_nothing() and @has_nothing_in(:withdrawn) }

// Takes a library's own statement, which may add issues and bind them. If it could drop an issue
// or split a piece, it would be a withdrawal that nobody had checked.
pub fn Holding.load(edit self, pattern: Pattern, loaded: Shelf) {
  // It's taken exactly when each piece is still in one piece, and nothing withdrawn or lost is
  // back.
  spec keeps_pieces = every issue: Issue {
    every other: Issue {
      if (old self).are_together(pattern, issue, other) { loaded.are_together(issue, other) }
    }
  }

  spec brings_none_back = every issue: Issue {
    if (old self).has_withdrawn(pattern, issue) or (old self).has_lost(pattern, issue) {
      loaded.place_of(issue) is none
    }
  }

  claim succeeds == (keeps_pieces and brings_none_back)
  claim if succeeds {
    every issue: Issue { @place_of(pattern, issue) == loaded.place_of(issue) }
  }

  claim @withdrawn == old @withdrawn and @lost == old @lost

  shelf = @shelf(pattern)
  for piece in shelf.pieces() { check_kept(pattern, piece, loaded) }
  @check_none_back(pattern, issue => loaded.holds(issue))
  @statement = statement.rewrite(pattern, loaded)
}

// Fails for the earliest withdrawn issue that would come back, or else the earliest lost one.
fn Holding.check_none_back(self, pattern: Pattern, comes_back: pure fn(Issue) -> Bool) {
  for record in Record.all {
    if @issues_in(pattern, record).first_where(comes_back) is some(issue) {
      fail Refusal(record.reason, "{pattern.label(issue)} was {record.name}")
    }
  }
}

fn check_kept(pattern: Pattern, piece: Piece, loaded: Shelf) {
  claim succeeds == every issue: Issue {
    every other: Issue {
      if piece.has(issue) and piece.has(other) { loaded.are_together(issue, other) }
    }
  }

  issues = piece.issues()
  for issue in issues {
    if not loaded.holds(issue) { fail Refusal(:drops, "it leaves out {pattern.label(issue)}") }
    if loaded.piece_of(issue) != loaded.piece_of(issues[0]) {
      fail Refusal(:drops, "it splits {statement.write_piece(pattern, piece)}")
    }
  }
}

// Whether the piece has nothing that was withdrawn, and all of each piece that it overlaps.
pub spec fn Holding.has_room_for(self, pattern: Pattern, piece: Piece) -> Bool {
  every issue: Issue {
    if piece.has(issue) {
      not @has_withdrawn(pattern, issue) and every other: Issue {
        if @are_together(pattern, issue, other) { piece.has(other) }
      }
    }
  }
}

pub fn Holding.check_fit(self, pattern: Pattern, piece: Piece) {
  claim succeeds == @has_room_for(pattern, piece)

  shelf = @shelf(pattern)
  arriving = Set.of(piece.issues())
  if left_behind(shelf, arriving) is some(issue) {
    split =
      shelf.pieces().first_where(held => held.issues().has(issue)) else panic("it's in a piece")
    fail Refusal(:drops, "it splits {statement.write_piece(pattern, split)}")
  }

  if @issues_in(pattern, :withdrawn).first_where(issue => arriving.has(issue)) is some(issue) {
    fail Refusal(:withdrawn, "{pattern.label(issue)} was withdrawn")
  }
}

// Shelves a partner's piece that fits, in place of any pieces inside it. It makes good any losses
// among its issues.
pub fn Holding.receive(edit self, pattern: Pattern, piece: Piece) {
  proved require @has_room_for(pattern, piece)

  claim every issue: Issue {
    was = (old self).place_of(pattern, issue)
    @place_of(pattern, issue) == if piece.has(issue) { piece.place_of(issue) } else { was }
  }

  claim every issue: Issue {
    @has_lost(pattern, issue) == ((old self).has_lost(pattern, issue) and not piece.has(issue))
  }

  claim @withdrawn == old @withdrawn

  // It arrives whole, and nothing is dropped or split.
  claim every issue: Issue {
    every other: Issue {
      if (piece.has(issue) and piece.has(other)) or (old self).are_together(pattern, issue, other) {
        @are_together(pattern, issue, other)
      }
    }
  }

  var shelf = @shelf(pattern)
  arriving = Set.of(piece.issues())
  shelf.remove(arriving)
  shelf.add_piece(piece) catch _ { panic("a piece has each issue once") }
  still_lost = @issues_in(pattern, :lost).filter(issue => not arriving.has(issue))
  @lost = statement.record_issues(pattern, still_lost)
  @statement = statement.rewrite(pattern, shelf)
}

// Takes the consortium's word for what's on the shelf. What it strikes off is lost. It may not have
// seen the latest withdrawal or loss, so only what it's `restoring` can come back.
pub fn Holding.correct(edit self, pattern: Pattern, found: Shelf, restoring: Shelf) {
  claim succeeds == every issue: Issue {
    if (old self).has_withdrawn(pattern, issue) or (old self).has_lost(pattern, issue) {
      found.place_of(issue) is none or restoring.place_of(issue) is not none
    }
  }

  claim if succeeds {
    every issue: Issue { @place_of(pattern, issue) == found.place_of(issue) }
  }

  claim if succeeds {
    every issue: Issue {
      @has_withdrawn(pattern, issue)
        == ((old self).has_withdrawn(pattern, issue) and found.place_of(issue) is none)
    }
  }

  claim if succeeds {
    every issue: Issue {
      was_held = (old self).place_of(pattern, issue) is not none
      @has_lost(pattern, issue)
        == ((was_held or (old self).has_lost(pattern, issue)) and found.place_of(issue) is none)
    }
  }

  @check_none_back(pattern, issue => found.holds(issue) and not restoring.holds(issue))
  lost =
    (@issues_in(pattern, :lost) + @shelf(pattern).issues()).filter(issue => not found.holds(issue))
  @lost = statement.record_issues(pattern, lost.sorted())
  still_withdrawn = @issues_in(pattern, :withdrawn).filter(issue => not found.holds(issue))
  @withdrawn = statement.record_issues(pattern, still_withdrawn)
  @statement = statement.rewrite(pattern, found)
}

pub fn Holding.forget(edit self, record: Record) {
  match record {
    :withdrawn => @withdrawn = statement.empty
    :lost => @lost = statement.empty
  }
}

pub fn Holding.record_withdrawal(edit self, pattern: Pattern, gone: Set<Issue>, left: Shelf) {
  claim every issue: Issue { @place_of(pattern, issue) == left.place_of(issue) }
  claim every issue: Issue {
    @has_withdrawn(pattern, issue) == ((old self).has_withdrawn(pattern, issue) or gone.has(issue))
  }

  withdrawn = @issues_in(pattern, :withdrawn) + gone.keys()
  @withdrawn = statement.record_issues(pattern, withdrawn.sorted())
  @statement = statement.rewrite(pattern, left)
}
