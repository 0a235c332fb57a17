// Reads the token of each role from the environment.
import settings
import server/config
import ./clients { Role }

// A name that isn't a role is refused now, or it would only show when a client was denied.
pub fn read() -> config.Tokens {
  tokens = config.tokens_from_env("TOKENS")
  unknown = tokens.names().filter(name => Role.from_name(name) is none)
  if unknown.is_empty() { return tokens }

  // If a pair is the wrong way round, the unknown name may be a token, which mustn't be shown.
  is_swapped = settings.secret("TOKENS") is some(setting) and has_role_as_token(setting.expose())
  fault: LogLine = if is_swapped {
    "a role is where its token belongs, so write ROLE:TOKEN"
  } else {
    "unknown role {unknown.join(", ")}"
  }

  fail config.invalid("TOKENS", "{fault}. The roles are host, caller, producer and transmitter")
}

// The setting is either `name:token` pairs, or a JSON object from tokens to names.
fn has_role_as_token(setting: Str) -> Bool {
  text = setting.words().list().join("") + ","
  Role.all.any(role => text.contains(":{role.name},") or text.contains("\"{role.name}\":"))
}
