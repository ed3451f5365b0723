// Who may do what.
import server/config
import ./names { Name }
import ./protocol { Request }
import ./refusal { Refusal }

// The name in TOKENS that belongs to the consortium's office. Each other name is a library's.
const consortium = "consortium"

pub fn read_tokens() -> config.Tokens {
  tokens = config.tokens_from_env("TOKENS")
  if tokens.names().any(name => Name.of(name) is none) {
    fail config.invalid("TOKENS", "a name has 1 to 64 of a-z, 0-9 and -")
  }

  tokens
}

pub fn check_allowed(caller: Name, request: Request) {
  match request {
    :pattern(_, _) | :journal(_) => {}
    :keep(_, _) => check_is_consortium(caller)
  }
}

fn check_is_consortium(caller: Name) {
  if caller != consortium { fail Refusal(:denied, "only the consortium can do that") }
}
