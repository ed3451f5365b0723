// Who may do what.
import server/config
import ./names { JournalName, Members, Name }
import ./offer { OfferNumber }
import ./pattern { Pattern }
import ./protocol { Request }
import ./refusal { Refusal }
import ./state { State }
import ./statement

// The name in TOKENS that belongs to the consortium's office. Each other name is a library's.
pub const consortium = "consortium"

pub fn read_tokens() -> config.Tokens {
  tokens = config.tokens_from_env("TOKENS")
  if tokens.names().any(name => Name.of(name) is none) {
    fail config.invalid("TOKENS", "a name has 1 to 64 of a-z, 0-9 and -")
  }

  tokens
}

pub fn members_in(tokens: config.Tokens) -> Members {
  Set.of(tokens.names().filter(name => name != consortium).map(name => Name(name)))
}

pub spec fn acts_for(caller: Name, library: Name) -> Bool {
  caller == library or caller == consortium
}

pub spec fn is_allowed(caller: Name, request: Request) -> Bool {
  match request {
    :change(:hold(_, library, _)) | :propose(_, library, _) => acts_for(caller, library)
    :change(:keep(_, _) | :correct(_, _, _, _) | :forget(_, _, _)) => caller == consortium
    else => true
  }
}

pub fn check_allowed(members: Members, caller: Name, request: Request) {
  claim if succeeds { is_allowed(caller, request) }

  match request {
    :journal(_) | :statement(_, _, _) | :expand(_, _, _) | :offers(_, _, _) => {}
    :change(:pattern(_, _)) => {}  // This is left to `check_may_set_pattern`.
    :change(:answer(_, _)) => {}   // This is left to `State.answer`.
    // Each proposal was checked as it came.
    :review | :page(_, _) | :change(:commit) | :abort => {}
    :propose(_, library, _) => check_acts_for(caller, library)
    :change(:keep(_, _) | :forget(_, _, _)) => check_is_consortium(caller)
    :change(:hold(_, library, _)) => {
      check_acts_for(caller, library)
      check_is_member(members, library)
    }
    :change(:correct(_, library, text, _)) => {
      check_is_consortium(caller)

      // A library that has left has no token, and its copies still have to be struck off.
      if not statement.is_empty(text) { check_is_member(members, library) }
    }
  }
}

// This has to be part of the change, or another library could add a volume after the check.
pub fn check_may_set_pattern(state: State, caller: Name, journal: JournalName, pattern: Pattern) {
  current = state.pattern_of(journal) else return
  if caller != consortium and not pattern.extends(current) {
    fail Refusal(:denied, "a library can only add volumes after the last")
  }
}

fn check_is_consortium(caller: Name) {
  if caller != consortium { fail Refusal(:denied, "only the consortium can do that") }
}

pub fn check_acts_for(caller: Name, library: Name) {
  if caller != library and caller != consortium {
    fail Refusal(:denied, "{caller} can't act for {library}")
  }
}

// Holdings under a misspelled name would count as a copy that nobody has.
pub fn check_is_member(members: Members, library: Name) {
  if not members.has(library) { fail Refusal(:missing, "there's no library {library}") }
}

// A library can't change what another holds, withdrew or lost, correct or erase a record, set the
// agreed number of copies, change or remove a volume, or answer or reopen another's offer.
pub spec fn may_change(caller: Name, before: State, after: State) -> Bool {
  if caller == consortium { return true }
  answers_only_own_offers(caller, before, after)
    and after.has_no_override_since(before)
    and every journal: JournalName {
      after.agreed(journal) == before.agreed(journal)
        and after.has_every_volume_of(before, journal)
        and every library: Name {
          if before.has_journal(journal) and library != caller {
            after.keeps_holding(before, journal, library)
          }
        }
    }
}

spec fn answers_only_own_offers(caller: Name, before: State, after: State) -> Bool {
  every number: OfferNumber {
    if before.offer_at(number) is some(was) and after.offer_at(number)?.status != was.status {
      if was.status is :declined {
        caller == was.fill.giver
      } else {
        caller == was.fill.partner
          or (caller == was.fill.giver and after.offer_at(number)?.status == :declined)
      }
    }
  }
}
