// Helpers for the tests in scenes/, which run the real main on a simulated network and clock. Each
// connection has a name, which is its role unless the test gives another.
import tasks
import server/scenarios { wait, write_bytes_until }
import ./samples { from_bytes, to_bytes }

pub const roles: List<Text> = ["transmitter", "host", "caller", "producer"]

pub fn token(role: Str) -> Text { "the-secret-of-the-{role}" }

pub fn tokens_for(names: [Text]) -> Text { names.map(name => "{name}:{token(name)}").join(",") }

pub const address = "127.0.0.1:8090"

pub fn with_server(scene: fn()) { with_options([], scene) }

pub fn with_options(options: [Str], scene: fn()) {
  with_settings(tokens_for(roles), options, scene)
}

pub fn with_settings(tokens: Str, options: [Str], scene: fn()) {
  setting = "TOKENS={tokens}"
  var settings: List<Str> = ["--listen", address, setting]
  settings.extend(options)
  scenarios.run(main, settings: settings, scene)
}

// Returns what the relay wrote to standard error as it refused to start.
pub fn refusal_of(tokens: Str, arguments: Str = "--listen {address}") -> Text {
  var message = ""
  scenarios.run(main, autostart: false, settings: ["TOKENS={tokens}"], () => {
    process = scenarios.start_command(arguments)
    expect process.wait_for_exit(5s) == 2 and process.stdout() == ""
    message = process.stderr()
  })

  message
}

// Sends bytes, and returns what arrived, exactly `time` later. A scene reads on for 100 ms past its
// timeout, but only if bytes are still arriving.
pub fn exchange(connection: Str, bytes: [u8], time: Duration = 200ms) -> ignorable List<u8> {
  end = Clock.monotonic() + time
  reply = write_bytes_until(connection, bytes, time - 100ms, _ => false)
  if Clock.monotonic() < end { _ = tasks.sleep(end - Clock.monotonic()) }
  reply.bytes()
}

// Waits up to that long for the relay to close the connection.
pub fn is_closed(connection: Str, time: Duration = 1s) -> Bool {
  write_bytes_until(connection, [], time, _ => false).is_closed()
}

// The line has no ending yet. Only a caller's has the name, and `guess` replaces the right token.
pub fn sign_in_line(role: Str, name: Str = "ann", guess: Str? = none) -> Text {
  line = if guess is some(secret) { "{role} {secret}" } else { "{role} {token(role)}" }
  if role == "caller" { "{line} {name}" } else { line }
}

// Returns the sound that follows the `ok`.
pub fn sign_in(role: Str, name: Str? = none, time: Duration = 200ms) -> ignorable List<u8> {
  connection = name else role
  reply = exchange(connection, "{sign_in_line(role, connection)}\n", time)
  expect reply.starts_with("ok\n")
  reply[3..]
}

pub fn call_in(name: Str) { expect sign_in("caller", name) == [] }

// Sends a command, and returns all that the producer has been told since the last one.
pub fn command(line: Str, producer: Str = "producer", time: Duration = 200ms) -> ignorable Text {
  exchange(producer, "{line}\n", time).utf8_lossy()
}

// The same, without a command.
pub fn told(producer: Str = "producer", time: Duration = 200ms) -> Text {
  exchange(producer, [], time).utf8_lossy()
}

// Sends frames in real time, in bursts of 200 ms, and returns what the speaker heard meanwhile.
pub fn say(speaker: Str, samples: [Int]) -> ignorable List<Int> {
  var heard = List<u8>()
  for burst in samples.chunks(10) { heard.extend(exchange(speaker, to_bytes(burst))) }
  from_bytes(heard)
}

// Runs the show while a transmitter listens, and returns the frames of those first seconds. The
// show and the recording both start between two ticks.
pub fn record(seconds: Int, show: concurrent fn()) -> List<Int> {
  wait(sound.tick / 2)
  (aired, _) = tasks.all(() => sign_in("transmitter", time: seconds * 1s), () => show())
  expect aired.size == seconds * sound.ticks_per_second * sound.bytes_per_frame
  from_bytes(aired)
}
