// Helpers for the tests in scenes/, which run the real main on a simulated network and clock. Each
// connection has a name, which is its role unless the test gives another.
import sim
import tasks
import server/scenarios { checkpoint, close, send_sigterm, wait, write_bytes_until }
import ./samples { from_bytes, quiet, speech, to_bytes, without_silence }

with scenarios

pub const roles: List<Text> = ["transmitter", "host", "caller", "producer"]

pub fn token(role: Str) -> Text { "the-secret-of-the-{role}" }

pub fn tokens_for(names: [Text]) -> Text { names.map(name => "{name}:{token(name)}").join(",") }

pub const address = "127.0.0.1:8090"

pub fn with_server(scene: fn()) { with_options([], scene) }

pub fn with_options(options: [Str], scene: fn()) {
  with_settings(tokens_for(roles), options, scene)
}

pub fn with_settings(tokens: Str, options: [Str], scene: fn()) {
  setting = "TOKENS={tokens}"
  var settings: List<Str> = ["--listen", address, setting]
  settings.extend(options)
  scenarios.run(main, settings: settings, scene)
}

// Returns what the relay wrote to standard error as it refused to start.
pub fn refusal_of(tokens: Str, arguments: Str = "--listen {address}") -> Text {
  var message = ""
  scenarios.run(main, autostart: false, settings: ["TOKENS={tokens}"], () => {
    process = scenarios.start_command(arguments)
    expect process.wait_for_exit(5s) == 2 and process.stdout() == ""
    message = process.stderr()
  })

  message
}

// Sends bytes, and returns what arrived, exactly `time` later. A scene reads on for 100 ms past its
// timeout, but only if bytes are still arriving.
pub fn exchange(connection: Str, bytes: [u8], time: Duration = 200ms) -> ignorable List<u8> {
  end = Clock.monotonic() + time
  reply = write_bytes_until(connection, bytes, time - 100ms, _ => false)
  if Clock.monotonic() < end { _ = tasks.sleep(end - Clock.monotonic()) }
  reply.bytes()
}

// Waits up to that long for the relay to close the connection.
pub fn is_closed(connection: Str, time: Duration = 1s) -> Bool {
  write_bytes_until(connection, [], time, _ => false).is_closed()
}

// The line has no ending yet. Only a caller's has the name, and `guess` replaces the right token.
pub fn sign_in_line(role: Str, name: Str = "ann", guess: Str? = none) -> Text {
  line = if guess is some(secret) { "{role} {secret}" } else { "{role} {token(role)}" }
  if role == "caller" { "{line} {name}" } else { line }
}

// Returns the sound that follows the `ok`.
pub fn sign_in(role: Str, name: Str? = none, time: Duration = 200ms) -> ignorable List<u8> {
  connection = name else role
  reply = exchange(connection, "{sign_in_line(role, connection)}\n", time)
  expect reply.starts_with("ok\n")
  reply[3..]
}

pub fn call_in(name: Str) { expect sign_in("caller", name) == [] }

// Sends a command, and returns all that the producer has been told since the last one.
pub fn command(line: Str, producer: Str = "producer", time: Duration = 200ms) -> ignorable Text {
  exchange(producer, "{line}\n", time).utf8_lossy()
}

// The same, without a command.
pub fn told(producer: Str = "producer", time: Duration = 200ms) -> Text {
  exchange(producer, [], time).utf8_lossy()
}

// Sends frames in real time, in bursts of 200 ms, and returns what the speaker heard meanwhile.
pub fn say(speaker: Str, samples: [Int]) -> ignorable List<Int> {
  var heard = List<u8>()
  for burst in samples.chunks(10) { heard.extend(exchange(speaker, to_bytes(burst))) }
  from_bytes(heard)
}

// Runs the show while a transmitter listens, and returns the frames of those first seconds. The
// show and the recording both start between two ticks.
pub fn record(seconds: Int, show: concurrent fn()) -> List<Int> {
  wait(sound.tick / 2)
  (aired, _) = tasks.all(() => sign_in("transmitter", time: seconds * 1s), () => show())
  expect aired.size == seconds * sound.ticks_per_second * sound.bytes_per_frame
  from_bytes(aired)
}

test "the transmitter gets one frame per tick" {
  with_server(() => {
    aired = sign_in("transmitter", time: 10s + sound.tick / 2)  // This ends between two ticks.
    expect aired == List.filled(500 * sound.bytes_per_frame, u8(0))
  })
}

test "the host airs seven seconds late" {
  with_server(() => {
    aired = record(9, () => {
      sign_in("host")  // This takes ten ticks.
      say("host", speech(1000, 50))
    })

    expect aired == quiet(10 + 350) + speech(1000, 50) + quiet(40)
  })
}

test "a frame that arrives in pieces airs once it's whole" {
  with_server(() => {
    bytes = to_bytes([1000, 2000])
    aired = record(8, () => {
      sign_in("host")
      for piece in [bytes[..1], bytes[1..321], bytes[321..]] { exchange("host", piece) }
    })

    expect aired == quiet(20 + 350) + [1000] + quiet(9) + [2000] + quiet(19)
  })
}

test "a host who reconnects replaces the old connection" {
  with_server(() => {
    aired = record(8, () => {
      sign_in("host")
      expect sign_in("host", "new host") == []
      say("new host", speech(1000, 10))
      expect is_closed("host")
    })

    expect aired == quiet(20 + 350) + speech(1000, 10) + quiet(20)
  })
}

test "host and caller hear each other at once, and air together seven seconds later" {
  with_server(() => {
    aired = record(9, () => {
      sign_in("host")
      sign_in("producer")
      call_in("ann")
      expect command("take 4") == "waiting 4 ann\non-air 4 ann\nok\n"
      heard = tasks.all(() => say("host", speech(1000, 10)), () => say("ann", speech(5000, 5)))
      expect heard == (speech(5000, 5), speech(1000, 10))
    })

    together = [6000, 6002, 6004, 6006, 6008] + speech(1005, 5)
    expect aired == quiet(40 + 350) + together + quiet(50)
  })
}

test "a caller on hold hears nothing, and is heard by nobody" {
  with_server(() => {
    aired = record(9, () => {
      sign_in("host")
      call_in("ann")
      say("ann", speech(5000, 10))
      expect say("host", speech(1000, 10)) == []
      expect say("ann", speech(5010, 10)) == []
    })

    expect aired == quiet(30 + 350) + speech(1000, 10) + quiet(60)
  })
}

test "the producer sees calls come and go" {
  with_server(() => {
    call_in("ann")
    call_in("bo")
    sign_in("producer")
    expect command("take 2") == "on-air 2 bo\nok\n"
    expect command("take 1") == "error caller-on-air\n"
    expect command("status") == """
      status delay=7000 full=7000 muted=no news=off
      waiting 1 ann
      on-air 2 bo
      ok

      """

    expect command("drop 2") == "gone 2\nok\n"
    expect is_closed("bo")
    close("ann")
    wait(100ms)
    expect command("take 1") == "gone 1\nerror no-such-caller\n"
    expect command("drop 3") == "error no-such-caller\n"
  })
}

test "of two producers who take different callers at once, only one succeeds" {
  with_server(() => {
    call_in("ann")
    call_in("bo")
    replies = simulate(only: [], () => tasks.map_index(2, i => {
      command("{sign_in_line("producer")}\ntake {i + 1}", "producer {i}", 1s)
    }))

    expect replies.count(reply => reply.ends_with("\nok\n")) == 1
    expect replies.count(reply => reply.ends_with("error caller-on-air\n")) == 1
  })
}

test "the lined-up caller takes over when the caller on air hangs up" {
  with_server(() => {
    aired = record(10, () => {
      sign_in("host")
      call_in("ann")
      call_in("bo")
      sign_in("producer")
      expect command("take 3\nnext 4") == "on-air 3 ann\nok\nnext 4 bo\nok\n"
      say("host", speech(1000, 10))
      expect say("bo", speech(6000, 10)) == []
      close("ann")
      expect told() == "gone 3\non-air 4 bo\n"
      expect say("host", speech(2000, 10)) == []

      // He owed ten frames when he went on air.
      expect say("bo", speech(6010, 10) + speech(3000, 10)) == speech(2000, 10)
    })

    expect without_silence(aired) == speech(1000, 10) + speech(2000, 10) + speech(3000, 10)
  })
}

test "when two producers line up different callers as a call is dropped, just one goes on air" {
  with_server(() => {
    for name in ["ann", "bo", "cy"] { call_in(name) }
    sign_in("producer")
    command("take 1")
    (lines, _) = simulate(
      only: [],
      () => tasks.all(
        () => told(time: 1s),
        () => tasks.map(["drop 1", "next 2", "next 3"], line => {
          command("{sign_in_line("producer")}\n{line}", producer: line, time: 1s)
        }),
      ),
    )

    // Whoever was lined up when the call ended goes on air, or else the first to be named after.
    expect [("2 bo", "3 cy"), ("3 cy", "2 bo")].any(((first, second)) => {
      lines == "gone 1\nnext {first}\non-air {first}\nnext {second}\n"
        or lines == "next {first}\ngone 1\non-air {first}\nnext {second}\n"
        or lines == "next {first}\nnext {second}\ngone 1\non-air {second}\n"
    })
  })
}

test "no new caller goes on air until the margin is restored" {
  with_server(() => {
    call_in("ann")
    sign_in("host")
    sign_in("producer")
    say("host", speech(1000, 100))
    expect command("dump\nresume") == "dumped removed=2000 aired=0\nmargin lost\nok\nok\n"

    // Talk that isn't muted and has no pause gives nothing back, however long it goes on.
    exchange("host", to_bytes(quiet(10) + speech(2000, 10)))  // Ten frames were owed.
    say("host", speech(2010, 390))
    expect command("take 1") == "error no-margin\n"

    // The 200 ms after the resume were a pause. So it takes 300 ms to end the phrase, and then
    // 1.8 s more. This asks 100 ms too soon.
    say("host", quiet(100))
    (_, lines) = tasks.all(() => say("host", quiet(20)), () => command("take 1"))
    expect lines == "error no-margin\nmargin restored\n"
    expect command("take 1") == "on-air 1 ann\nok\n"
  })
}

test "a take that races with a dump is either before it or refused" {
  with_server(() => {
    call_in("ann")
    sign_in("producer")
    sign_in("producer", "assistant")
    (lines, _) = simulate(
      only: [],
      () => tasks.all(() => command("take 1"), () => command("dump", "assistant")),
    )
    dumped = "dumped removed=7000 aired=0\nmargin lost\n"
    expect lines == "on-air 1 ann\nok\n{dumped}" or lines == "{dumped}error no-margin\n"
  })
}

test "the show ends on time for the news, and its caller is hung up on" {
  with_server(() => {
    aired = record(17, () => {
      sign_in("host")
      sign_in("producer")
      call_in("ann")
      call_in("bo")
      command("take 4")
      expect command("news 13") == "error too-soon\n"
      expect command("news 15") == "margin lost\nok\n"  // The news is at 16.2 s, or tick 810.
      expect command("take 5") == "error caller-on-air\n"
      say("host", speech(1000, 760))
      expect command("drop 5") == "gone 4\nnews started\ngone 5\nok\n"
      expect command("status").contains("muted=yes news=off")
    })

    expect aired[809] == 1729 and aired[810..] == quiet(40)
  })
}

test "no new caller goes on air while the delay is winding down" {
  with_server(() => {
    call_in("ann")
    sign_in("producer")
    expect command("news 100\ntake 1") == "margin lost\nok\nerror no-margin\n"
    expect command("news off") == "ok\n"
    wait(1s)  // Some delay has already been given up.
    expect command("take 1") == "margin restored\non-air 1 ann\nok\n"
  })
}

test "the caller carries on when the host's line drops, and a new host hears them" {
  with_server(() => {
    aired = record(9, () => {
      sign_in("host")
      sign_in("producer")
      call_in("ann")
      command("take 4")
      close("host")
      say("ann", speech(5000, 10))
      expect sign_in("host") == []
      say("ann", speech(5010, 10))
      expect say("host", quiet(1)) == speech(5010, 10)
    })

    expect without_silence(aired) == speech(5000, 20)
  })
}

test "the status counts down to the news" {
  with_server(() => {
    sign_in("producer")
    wait(sound.tick / 2)
    expect command("news 200") == "ok\n"
    expect command("status") == "status delay=7000 full=7000 muted=no news=199800\nok\n"
    expect command("news off\nstatus") == "ok\nstatus delay=7000 full=7000 muted=no news=off\nok\n"
  })
}
