// Why a pattern can change after the last volume that a statement names.
part of notation

pub proof fn keeps_meaning(was: Pattern, now: Pattern, statement: [u8], last: Issue?) {
  require is_statement(was, statement)
  require every issue: Issue {
    if names(was, statement, issue) { last is some(end) and issue <= end }
  }

  require if last is some(end) {
    was.is_kept_through(now, end) and now.is_kept_through(was, end)
  }

  claim is_statement(now, statement)
  claim every issue: Issue {
    place_in(now, statement, issue) == place_in(was, statement, issue)
  }

  entries = entries_of(statement)
  prove every entry in entries {
    is_entry(now, entry) and every issue: Issue {
      place_in_entry(now, entry, issue) == place_in_entry(was, entry, issue)
    }
  } by {
    prove every issue: Issue {
      if place_in_entry(was, entry, issue) is not none { names(was, statement, issue) }
    } by {
      names_its_entries(was, entries, issue)
    }

    entry_keeps_meaning(was, now, entry, if last is some(end) { Int(end) } else { -1 })
  }
}

proof fn names_its_entries(pattern: Pattern, entries: [List<u8>], issue: Issue) {
  claim every entry in entries {
    if place_in_entry(pattern, entry, issue) is not none {
      place_among(pattern, entries, issue) is not none
    }
  }
}

proof fn entry_keeps_meaning(was: Pattern, now: Pattern, entry: [u8], end: Int) {
  require is_entry(was, entry), was.is_kept_through(now, end), now.is_kept_through(was, end)
  require every issue: Issue {
    if place_in_entry(was, entry, issue) is not none { issue <= end }
  }

  claim is_entry(now, entry)
  claim every issue: Issue {
    place_in_entry(now, entry, issue) == place_in_entry(was, entry, issue)
  }

  match form_of(entry) {
    :loose => if run_named(was, entry) is some(run) {
      prove place_in_entry(was, entry, run.last) is not none
      run_keeps_meaning(was, now, entry, end)
    }
    :bound(texts) => {
      runs = texts.filter_map(text => run_named(was, text))
      prove every text in texts { run_named(now, text) == run_named(was, text) } by {
        if run_named(was, text) is some(run) {
          prove place_in_entry(was, entry, run.last) is not none
          run_keeps_meaning(was, now, text, end)  // A binding keeps its meaning run by run.
        }
      }

      prove texts.filter_map(text => run_named(now, text)) == runs
    }
    :bound_volumes(from, to) => if volume_named(was, from) is some(first)
        and volume_named(was, to) is some(last) {
      was.is_in_order()
      was.finds(last)
      prove place_in_entry(was, entry, last.last) is not none
      now.finds(first)
      now.finds(last)
      was.same_volumes_through(now, end)
    }
  }
}

proof fn run_keeps_meaning(was: Pattern, now: Pattern, text: [u8], end: Int) {
  require run_named(was, text) is some(run) and run.last <= end
  require was.is_kept_through(now, end)

  claim run_named(now, text) == run_named(was, text)

  prove every number: Int {
    if was.numbered(number) is some(volume) and volume.first <= end {
      now.numbered(number) == volume
    }
  } by {
    if was.numbered(number) is some(volume) and volume.first <= end { now.finds(volume) }
  }
}
