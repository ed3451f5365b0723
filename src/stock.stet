// Every library's copies of one journal, and the rules for withdrawing them.
import ./names { Name }
import ./pattern { Issue }
import ./shelf { Shelf }

pub const max_libraries = 200  // for one journal

// The number of copies of each issue that the consortium has agreed to keep.
pub type Copies = Int where 1 <= it <= max_libraries

pub type Stock { pub readonly agreed: Copies, pub readonly shelves: Map<Name, Shelf> }

pub fn Stock.new(agreed: Copies, take shelves: Map<Name, Shelf>) -> Stock {
  Stock { agreed, shelves }
}

pub fn Stock.copies(self, issue: Issue) -> Int {
  claim result == @holder_count(issue)

  @shelves.count((_, shelf) => shelf.holds(issue))
}

pub spec fn Stock.holder_count(self, issue: Issue) -> Int {
  @shelves.values().count(shelf => shelf.place_of(issue) is not none)
}

pub fn Stock.has_spare(self, issue: Issue) -> Bool { @copies(issue) > @agreed }

// Why a withdrawal can't go ahead.
pub type Obstacle =
  | not_held(Issue)
  | needed(Issue)  // There would be fewer copies than agreed.
  | split(Issue)   // Only some of its piece would go.

// Takes these issues off a library's shelf, or else fails and takes none.
pub fn Stock.withdraw(edit self, library: Name, going: Set<Issue>) fails Obstacle {
  require @shelves.has(library)

  spec before = old @shelves[library]

  // **Copies.** An issue that loses a copy still has the agreed number. That's at least 1, so the
  // last copy never goes.
  claim every issue: Issue {
    @holder_count(issue) >= min(@agreed, (old self).holder_count(issue))
  }

  // **Pieces.** Issues that are bound or combined stay together or go together.
  claim every issue: Issue {
    every other: Issue {
      if before.are_together(issue, other) {
        @shelves[library].holds(issue) == @shelves[library].holds(other)
      }
    }
  }

  // It goes ahead exactly when it's of whole pieces that can be spared.
  spec can_be_spared = every issue in going {
    before.holds(issue) and (old self).holder_count(issue) > old @agreed
  }

  claim succeeds == (can_be_spared and is_whole(before, going))

  // Just those issues go, and just from that library.
  claim if succeeds {
    every issue: Issue {
      @shelves[library].place_of(issue)
        == if going.has(issue) { none } else { before.place_of(issue) }
    }
  }

  claim every other: Name {
    if other != library { @shelves.get(other) == (old @shelves).get(other) }
  }

  claim @agreed == old @agreed
  claim if fails { identical(self, old self) }

  shelf = @shelves[library]
  for issue in going {
    if not shelf.holds(issue) { fail Obstacle.not_held(issue) }
    if not @has_spare(issue) { fail Obstacle.needed(issue) }
  }

  if left_behind(shelf, going) is some(issue) { fail Obstacle.split(issue) }
  @shelves[library].remove(going)
}

pub spec fn is_whole(shelf: Shelf, going: Set<Issue>) -> Bool {
  every issue: Issue {
    every other: Issue {
      if shelf.are_together(issue, other) and going.has(issue) { going.has(other) }
    }
  }
}

// Finds an issue that would stay while some of its piece goes.
pub fn left_behind(shelf: Shelf, going: Set<Issue>) -> Issue? {
  claim (result is none) == is_whole(shelf, going)

  pieces = pieces_with(shelf, issue => going.has(issue))
  shelf.issues().first_where(issue => not going.has(issue) and pieces.has(shelf.piece_of(issue)))
}

fn pieces_with(shelf: Shelf, test: pure fn(Issue) -> Bool) -> Set<Issue?> {
  Set.of(shelf.issues().filter(issue => test(issue)).map(issue => shelf.piece_of(issue)))
}

// Returns those of the proposed issues that the library can withdraw.
pub fn Stock.spare_issues(self, library: Name, proposed: Set<Issue>) -> Set<Issue> {
  require @shelves.has(library)

  // An issue can go exactly when all of its piece is proposed, and has copies to spare.
  claim every issue: Issue {
    result.has(issue)
      == (@shelves[library].holds(issue) and every other: Issue {
        if @shelves[library].are_together(issue, other) {
          proposed.has(other) and @holder_count(other) > @agreed
        }
      })
  }

  shelf = @shelves[library]
  staying = pieces_with(shelf, issue => not proposed.has(issue) or not @has_spare(issue))
  Set.of(shelf.issues().filter(issue => not staying.has(shelf.piece_of(issue))))
}
