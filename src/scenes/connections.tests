// Who is cut off, and who isn't.
import tasks
import server/scenarios { checkpoint, send_sigterm, wait, write_bytes_until }
import ../main {
  call_in, command, exchange, is_closed, record, say, sign_in, sign_in_line, told, with_server,
}
import ../samples { from_bytes, speech, to_bytes, without_silence }
import ../sound

with scenarios

test "a host whose packets never end with a whole frame isn't timed out" {
  with_server(() => {
    bytes = to_bytes(speech(1000, 750))
    aired = record(23, () => {
      sign_in("host")
      exchange("host", bytes[..1])
      for packet in bytes[1..].chunks(10 * sound.bytes_per_frame) { exchange("host", packet) }
    })

    expect without_silence(aired) == speech(1000, 750)
  })
}

test "a transmitter that stops reading is cut off, and silent clients aren't" {
  with_server(() => {
    _ = record(70, () => {
      sign_in("transmitter", "stalled")
      call_in("ann")
      sign_in("producer")
    })

    expect is_closed("stalled")
    expect command("take 3") == "on-air 3 ann\nok\n"
  })
}

test "a listener in any role loses nothing in a short stall, and is cut off in a long one" {
  (listener, speaker) = each(("transmitter", "host"), ("ann", "host"), ("host", "ann"))
  seconds = each(1, 9, 14)  // The simulated client's own machine accepts two seconds of that.
  with_server(() => {
    call_in("ann")
    sign_in("host")
    sign_in("producer")
    command("take 1")
    if listener == "transmitter" { sign_in(listener) }

    said = speech(1000, seconds * sound.ticks_per_second)
    say(speaker, said)
    reply = write_bytes_until(listener, [], 200ms, _ => false)
    expect reply.is_closed() == (seconds > 10)
    if seconds <= 10 {
      heard = from_bytes(reply.bytes())
      expect heard.size >= said.size and said.starts_with(without_silence(heard))
    }
  })
}

test "a bad command doesn't cost the producer the connection" {
  with_server(() => {
    sign_in("producer")
    expect command(each("dupm", "", "x".repeat(1000))) == "error bad-command\n"
    expect command("drop 7") == "error no-such-caller\n"
  })
}

test "a shutdown doesn't wait for the clients" {
  with_server(() => {
    sign_in("transmitter")
    since = checkpoint()
    send_sigterm()
    expect since.exit_codes() == [0]
    expect checkpoint().at - since.at < 1000
  })
}

test "a command is in lower case, and may be 256 bytes before its line ending" {
  with_server(() => {
    sign_in("producer")
    expect command("{"status".pad_end(256)}\r")
      == "status delay=7000 full=7000 muted=no news=off\nok\n"
    expect command(each("{"status".pad_end(257)}\r", "STATUS")) == "error bad-command\n"
  })
}

test "a client has ten seconds to finish a sign-in, a frame or a line, and may then be silent" {
  unfinished: List<(Text, Text)> = [
    ("stranger", ""),
    ("ann", "{sign_in_line("caller")}\n{"x".repeat(100)}"),
    ("assistant", "{sign_in_line("producer")}\ndump"),
  ]
  with_server(() => {
    sign_in("producer")
    call_in("bo")
    _ = tasks.map(unfinished, ((connection, bytes)) => {
      if connection == "assistant" { wait(1ms) }  // Ann signs in first.
      exchange(connection, bytes)
      expect not is_closed(connection, 8.8s) and is_closed(connection, 2s)
    })

    expect told() == "waiting 2 bo\nwaiting 3 ann\ngone 3\n"
    expect command("status") == "status delay=7000 full=7000 muted=no news=off\nwaiting 2 bo\nok\n"
    expect not is_closed("bo")
  })
}
