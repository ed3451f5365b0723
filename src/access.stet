// Who may do what.
import server/config
import ./names { Name }
import ./protocol { Request }
import ./refusal { Refusal }

// The name in TOKENS that belongs to the consortium's office. Each other name is a library's.
const consortium = "consortium"

pub fn read_tokens() -> config.Tokens {
  tokens = config.tokens_from_env("TOKENS")
  if tokens.names().any(name => Name.of(name) is none) {
    fail config.invalid("TOKENS", "a name has 1 to 64 of a-z, 0-9 and -")
  }

  tokens
}

pub fn check_allowed(tokens: config.Tokens, caller: Name, request: Request) {
  match request {
    :pattern(_, _) | :journal(_) | :statement(_, _) | :expand(_, _, _) => {}
    :review | :page(_, _) | :commit | :abort => {}  // Each proposal was checked as it came.
    :propose(library, _, _) => check_acts_for(caller, library)
    :keep(_, _) => check_is_consortium(caller)
    :hold(library, _, _) => {
      check_acts_for(caller, library)
      check_is_member(tokens, library)
    }
    :correct(library, _, statement) => {
      check_is_consortium(caller)

      // A library that has left has no token, and its copies still have to be struck off.
      if statement != "none" { check_is_member(tokens, library) }
    }
  }
}

fn check_is_consortium(caller: Name) {
  if caller != consortium { fail Refusal(:denied, "only the consortium can do that") }
}

fn check_acts_for(caller: Name, library: Name) {
  if caller != library and caller != consortium {
    fail Refusal(:denied, "{caller} can't act for {library}")
  }
}

// Holdings under a misspelled name would count as a copy that nobody has.
fn check_is_member(tokens: config.Tokens, library: Name) {
  if library == consortium or not tokens.has(library) {
    fail Refusal(:missing, "there's no library {library}")
  }
}
