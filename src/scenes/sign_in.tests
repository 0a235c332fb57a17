// A client signs in only with its role's token, and is always answered.
import server/scenarios { close, write_bytes_until }
import ../main { call_in, exchange, roles, sign_in, sign_in_line, token, told, with_server }

with scenarios

// Returns all that a new client is sent for a sign-in that's refused.
fn answer_to(line: Str) -> Text {
  reply = write_bytes_until("stranger", line, 5s, _ => false)
  expect reply.is_closed()
  close("stranger")
  reply.bytes().utf8_lossy()
}

test "a role needs its own token" {
  with_server(() => {
    for guess in ["guess", token("caller")] {
      expect answer_to("{sign_in_line("transmitter", guess: guess)}\n") == "error denied\n"
    }

    expect answer_to("hello\n") == "error bad-sign-in\n"
  })
}

test "a caller with a name of 400 letters is told that the sign-in is bad" {
  with_server(() => {
    expect answer_to("{sign_in_line("caller", "n".repeat(400))}\n") == "error bad-sign-in\n"
  })
}

test "a sign-in of any size is answered, and it may be 256 bytes before its line ending" {
  (size, ending) = (each(64, 255, 256, 257, 258, 5000, 50_000), each("\n", "\r\n"))
  role = roles[each(0..roles.size)]
  line = sign_in_line(role).pad_end(size) + ending
  with_server(() => {
    if size <= 256 {
      expect exchange(role, line).starts_with("ok\n")
    } else {
      expect answer_to(line) == "error bad-sign-in\n"
    }
  })
}

test "a refusal gives away nothing about the tokens" {
  with_server(() => {
    role = roles[each(0..roles.size)]
    own = token(role)
    near_misses: List<Text> = [own[..own.size - 1], "{own}x", own.upper_ascii()]
    for guess in near_misses + roles.filter(other => other != role).map(other => token(other)) {
      expect answer_to("{sign_in_line(role, guess: guess)}\n") == "error denied\n"
    }
  })
}

test "a caller's name may have 32 letters, and no more" {
  name = "n".repeat(32)
  with_server(() => {
    sign_in("producer")
    call_in(name)
    expect answer_to("{sign_in_line("caller", "{name}n")}\n") == "error bad-sign-in\n"
    expect told() == "waiting 2 {name}\n"
  })
}
