// What's saved of one library's run of one journal, and how a new statement may change it.
import server/store
import ./pattern { Issue, Pattern }
import ./refusal { Refusal }
import ./shelf { Shelf }
import ./statement

// Both fields are statements, which take far less room than their shelves would.
pub type Holding {
  pub readonly statement: Text = "none",
  pub readonly withdrawn: Text = "none",  // so that an old statement can't bring these back
}

pub Holding is store.Row, Equal

pub fn Holding.new() -> Holding { Holding {} }

pub fn Holding.shelf(self, pattern: Pattern) -> Shelf { expand_saved(pattern, @statement) }

pub fn Holding.withdrawn_issues(self, pattern: Pattern) -> List<Issue> {
  expand_saved(pattern, @withdrawn).issues()
}

fn expand_saved(pattern: Pattern, text: Str) -> Shelf {
  statement.expand(pattern, text) catch _ { panic("a saved statement fits its journal's pattern") }
}

// Returns the latest issue that's held or was withdrawn.
pub fn Holding.last_issue(self, pattern: Pattern) -> Issue? {
  (@shelf(pattern).issues() + @withdrawn_issues(pattern)).max()
}

// Takes a library's own statement, which may add issues and bind them. If it could drop an issue
// or split a piece, it would be a withdrawal that nobody had checked.
pub fn Holding.load(edit self, pattern: Pattern, loaded: Shelf) {
  for piece in @shelf(pattern).pieces() {
    issues = piece.issues()
    for issue in issues {
      if not loaded.holds(issue) { fail Refusal(:drops, "it leaves out {pattern.label(issue)}") }
      if loaded.piece_of(issue) != loaded.piece_of(issues[0]) {
        fail Refusal(:drops, "it splits {statement.write_piece(pattern, piece)}")
      }
    }
  }

  if @withdrawn_issues(pattern).first_where(issue => loaded.holds(issue)) is some(issue) {
    fail Refusal(:withdrawn, "{pattern.label(issue)} was withdrawn")
  }

  @statement = statement.rewrite(pattern, loaded)
}

// Takes the consortium's word for what's on the shelf.
pub fn Holding.correct(edit self, pattern: Pattern, found: Shelf) {
  still_withdrawn = @withdrawn_issues(pattern).filter(issue => not found.holds(issue))
  @withdrawn = statement.record_issues(pattern, still_withdrawn)
  @statement = statement.rewrite(pattern, found)
}

pub fn Holding.record_withdrawal(edit self, pattern: Pattern, gone: Set<Issue>, left: Shelf) {
  withdrawn = @withdrawn_issues(pattern) + gone.keys()
  @withdrawn = statement.record_issues(pattern, withdrawn.sorted())
  @statement = statement.rewrite(pattern, left)
}
