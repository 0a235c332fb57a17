// The relay starts only with settings that it understands, and gives no token away.
import server/scenarios
import ../main {
  address, exchange, refusal_of, roles, sign_in, sign_in_line, token, tokens_for, with_server,
  with_settings,
}

with scenarios

// A name that's nearly a role, at any place among the right ones and in either form.
fn with_near_miss() -> Text {
  role = roles[each(0..roles.size)]
  unknown: Text = each(role[1..], "{role}s", role.upper_ascii(), "assistant-to-the-{role}")
  var pairs = roles.map(name => (name, token(name)))
  pairs.insert(each(0, 2, 4), (unknown, "another-secret-token"))
  if each(true, false) {
    pairs.map(((name, secret)) => "{name}:{secret}").join(",")
  } else {
    "\{{pairs.map(((name, secret)) => "\"{secret}\":\"{name}\"").join(",")}}"
  }
}

// Any word but a role as the name, with any other as its token. So some are the wrong way round.
fn with_wrong_pair() -> Text {
  words: List<Text> = [token("host"), "12345678901234567890", "Host", "transmiter"]
  name = words[each(0..words.size)]
  others = (words + roles).filter(word => word != name)
  secret = others[each(0..others.size)]
  each("{name}:{secret}", "{tokens_for(["caller"])},{name}:{secret}", "\{\"{secret}\":\"{name}\"}")
}

// A misspelt role, a pair that's the wrong way round, or both.
fn with_slip() -> Text {
  each(
    tokens_for(["host", "caller", "producer", "transmiter"]),
    tokens_for(["nobody"]),
    "{token("caller")}:caller,{tokens_for(["host"])}",
    "\{ \"host\" : \"{token("host")}\" }",
    "my-long-secret-token-1234:transmiter",
    "transmiter:my-long-secret-token-1234",
  )
}

// Stet's own reader writes this first, if a token is short.
const warning = "tokens: TOKENS has a token under 16 bytes, which can be guessed: generate each "
  + "token from at least 16 random bytes, and check that names and tokens are in the right order "
  + "(name:token, or token to name in JSON)\n"

const unknown_role = "error: TOKENS: unknown role. Write ROLE:TOKEN, where the roles are host, "
  + "caller, producer and transmitter\n"

// A refusal that's always the same can't give anything away.
test "an unknown role stops the relay from starting, in the same words whatever is in TOKENS" {
  tokens = match each(0..3) {
    0 => with_near_miss()
    1 => with_wrong_pair()
    else => with_slip()
  }

  expect refusal_of(tokens).trim_prefix(warning) == unknown_role
}

test "any of the roles may be left out" {
  given = roles.filter(_ => each(true, false))
  tokens = if given.is_empty() { "\{}" } else { tokens_for(given) }
  with_settings(tokens, [], () => {
    for role in roles {
      reply = exchange(role, "{sign_in_line(role)}\n")
      expect reply.starts_with(if given.has(role) { "ok\n" } else { "error denied\n" })
    }
  })
}

test "an option that's out of range or missing stops the relay from starting" {
  option = each("--delay 0", "--delay 61", "--speech-level 0", "--speech-level 32768")
  expect refusal_of(tokens_for(roles), "--listen {address} {option}").contains(option.cut(' ').0)
  expect refusal_of(tokens_for(roles), "").contains("--listen")
}

test "a second relay on the same port exits, and the first carries on" {
  with_server(() => {
    expect scenarios.start_command("--listen {address}").wait_for_exit(5s) == 1
    sign_in("producer")
  })
}
