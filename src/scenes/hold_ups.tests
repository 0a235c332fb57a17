// A hold-up of the relay lets out nothing that would otherwise have been kept off the air.
import tasks
import server/scenarios { close, wait, write_bytes_until }
import ../main {
  call_in, command, exchange, record, say, sign_in, sign_in_line, with_options, with_server,
}
import ../samples { quiet, speech, to_bytes, without_silence }
import ../sound

with scenarios

// Stops the relay for that long, and returns what the producer is told about a line that's sent
// 200 ms into that.
fn command_in_hold_up(line: Str, length: Duration) -> Text {
  scenarios.main_host().pause(length)
  wait(200ms)
  command(line, time: length)
}

test "a dump or a cut that's sent in a hold-up takes a remark that was in the delay" {
  (line, pause, notice) = each(
    ("dump 3", 50, "dumped removed=3000 aired=0"),
    ("dump", 250, "dumped removed=6000 aired=0"),
    ("cut 1", 250, "cut 1 removed=1300 aired=0"),
    ("cut 1", 300, "cut 1 removed=1300 aired=0"),  // The remark is the very next thing to air.
  )
  with_server(() => {
    aired = record(15, () => {
      sign_in("host")
      sign_in("producer")
      say("host", quiet(50) + speech(6000, 50) + quiet(pause))
      (_, reply) = tasks.all(() => say("host", quiet(200)), () => command_in_hold_up(line, 3s))
      expect reply.lines()[0] == notice
    })

    expect aired == quiet(750)
  })
}

test "whatever is waiting after a hold-up of any length finds the delay as it stood" {
  (line, notice) = each(
    ("dump", "dumped removed=1000 aired=0"),
    ("dump 1", "dumped removed=1000 aired=0"),
    ("cut 1", "cut 1 removed=500 aired=0"),
  )
  length = each(50ms, 290ms, 1s, 11s)

  // The command may be behind other lines, and its producer may only just have connected.
  (connection, first_lines) = each(
    ("producer", ""),
    ("producer", "status\nheld\n"),
    ("assistant", "{sign_in_line("producer")}\n"),
  )
  with_options(["--delay=1"], () => {
    aired = record(14, () => {
      sign_in("host")
      sign_in("producer")
      say("host", speech(6000, 10) + quiet(40))  // Its first word is due at the next tick.
      scenarios.main_host().pause(length)
      reply = command("{first_lines}{line}", connection, length + 200ms)
      expect reply.lines().has(notice)
    })

    expect aired == quiet(700)
  })
}

test "a remark that begins in a hold-up doesn't escape a dump that's sent in it" {
  with_server(() => {
    aired = record(15, () => {
      sign_in("host")
      sign_in("producer")
      say("host", quiet(10))
      scenarios.main_host().pause(3s)
      wait(2s)
      _ = tasks.all(
        () => command("dump 2", time: 2s),
        () => {
          exchange("host", to_bytes(quiet(50) + speech(6000, 50)))
          say("host", speech(6050, 100) + quiet(50) + speech(2000, 10))
        },
      )
    })

    expect without_silence(aired) == speech(2000, 10)
  })
}

test "what a caller said on hold isn't heard, though the call before ended in a hold-up" {
  with_options(["--delay=1"], () => {
    aired = record(7, () => {
      sign_in("host")
      call_in("ann")
      call_in("bo")
      sign_in("producer")
      command("take 3\nnext 4")
      say("bo", quiet(1))
      scenarios.main_host().pause(3s)
      close("ann")
      wait(2.8s)
      exchange("bo", to_bytes(speech(6000, 160)), 400ms)
      say("bo", speech(2000, 10))
    })

    expect without_silence(aired) == speech(2000, 10)
  })
}

type Event = dump | resume | put_on_air | hang_up

// Sets the scene for that event, and returns whose words it should keep off the air.
fn prepare_for(event: Event) -> Text {
  sign_in("host")
  call_in("ann")
  call_in("bo")
  sign_in("producer")
  if event is :hang_up { command("take 3\nnext 4") }
  if event is :resume {
    command("news 2")
    wait(3s)
  }

  if event is :dump | :resume { "host" } else { "bo" }
}

fn cause(event: Event) {
  match event {
    :dump => command("dump 1")
    :resume => command("resume")
    :put_on_air => command("take 4")
    :hang_up => {
      close("ann")
      wait(200ms)
    }
  }
}

test "in whatever order a hold-up's sound is read, just what's said after it airs" {
  (event, ticks) = (Event.all[each(0..Event.all.size)], each(10, 150))
  private = List.filled(10 + ticks, 6000)  // The first ten are from just before the hold-up.

  // So many frames come before the event, and the rest may be in a stall that outlasts the hold-up.
  (early, stall) = (each(0, ticks / 2, private.size), each(0s, 1s))
  with_options(["--delay=1"], () => {
    aired = record(13, () => {
      speaker = prepare_for(event)
      say(speaker, quiet(1))
      scenarios.main_host().pause(sound.tick * ticks)
      wait(sound.tick * (ticks - 5))
      _ = tasks.all(
        () => {
          wait(20ms)
          cause(event)
        },
        () => write_in_two(speaker, private, early, 40ms + stall),
      )
      wait(100ms)
      rest = if event is :dump { speech(6000, 10) + quiet(45) } else { quiet(5) }
      say(speaker, rest + speech(2000, 10))
    })

    expect without_silence(aired) == speech(2000, 10)
  })
}

fn write_in_two(speaker: Str, samples: [Int], first: Int, between: Duration) {
  _ = write_bytes_until(speaker, to_bytes(samples[..first]), between, _ => false)
  _ = write_bytes_until(speaker, to_bytes(samples[first..]), 20ms, _ => false)
}
