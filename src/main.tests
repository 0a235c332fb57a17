// These tests run the real main on a simulated network and clock.
import server/scenarios { checkpoint, send_sigterm, write_bytes_until }

with scenarios

const roles: List<Text> = ["transmitter", "host", "caller", "producer"]

fn token(role: Str) -> Text { "the-secret-of-the-{role}" }

fn with_server(scene: fn()) {
  tokens = roles.map(role => "{role}:{token(role)}").join(",")
  scenarios.run(main, settings: ["--listen", "127.0.0.1:8090", "TOKENS={tokens}"], scene)
}

// Sends bytes, and returns all that arrives in that time. A scene reads on for an extra 100 ms.
fn exchange(connection: Str, bytes: [u8], time: Duration) -> List<u8> {
  write_bytes_until(connection, bytes, time - 100ms, _ => false).bytes()
}

// Signs in on a connection that's named after the role, and returns the sound that follows.
fn sign_in(role: Str, time: Duration = 200ms) -> ignorable List<u8> {
  reply = exchange(role, "{role} {token(role)}\n", time)
  expect reply.starts_with("ok\n")
  reply[3..]
}

test "the transmitter gets one frame per tick" {
  with_server(() => {
    aired = sign_in("transmitter", 10s + sound.tick / 2)  // This ends between two ticks.
    expect aired == List.filled(500 * sound.bytes_per_frame, u8(0))
  })
}

test "a role needs its own token" {
  with_server(() => {
    (line, answer) = each(
      ("transmitter guess", "error denied\n"),
      ("transmitter {token("caller")}", "error denied\n"),
      ("hello", "error bad-sign-in\n"),
    )
    reply = write_bytes_until("stranger", "{line}\n", 5s, _ => false)
    expect reply.bytes() == answer.bytes and reply.is_closed()
  })
}

test "a shutdown doesn't wait for the clients" {
  with_server(() => {
    sign_in("transmitter")
    since = checkpoint()
    send_sigterm()
    expect since.exit_codes() == [0]
    expect checkpoint().at - since.at < 1000
  })
}
