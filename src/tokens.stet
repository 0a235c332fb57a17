// Reads the token of each role from the environment.
import server/config
import ./clients { Role }

// A name that isn't a role is refused now, or it would only show when a client was denied.
pub fn read() -> config.Tokens {
  tokens = config.tokens_from_env("TOKENS")
  if tokens.names().all(name => Role.from_name(name) is not none) { return tokens }

  // The name isn't shown, since it's a token if its pair is the wrong way round.
  fail config.invalid(
    "TOKENS",
    "unknown role. Write ROLE:TOKEN, where the roles are host, caller, producer and transmitter",
  )
}
