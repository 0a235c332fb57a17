// One caller at a time goes on air, at a producer's word, and only with the margin.
import tasks
import server/scenarios { close, wait }
import ../main {
  call_in, command, exchange, is_closed, record, say, sign_in, sign_in_line, told, with_server,
}
import ../samples { quiet, speech, to_bytes, without_silence }

with scenarios

test "the producer sees calls come and go" {
  with_server(() => {
    call_in("ann")
    call_in("bo")
    sign_in("producer")
    expect command("take 2") == "on-air 2 bo\nok\n"
    expect command("take 1") == "error caller-on-air\n"
    expect command("status") == """
      status delay=7000 full=7000 muted=no news=off
      waiting 1 ann
      on-air 2 bo
      ok

      """

    expect command("drop 2") == "gone 2\nok\n"
    expect is_closed("bo")
    close("ann")
    wait(100ms)
    expect command("take 1") == "gone 1\nerror no-such-caller\n"
    expect command("drop 3") == "error no-such-caller\n"
  })
}

test "of two producers who take different callers at once, only one succeeds" {
  with_server(() => {
    call_in("ann")
    call_in("bo")
    replies = simulate(only: [], () => tasks.map_index(2, i => {
      command("{sign_in_line("producer")}\ntake {i + 1}", "producer {i}", 1s)
    }))

    expect replies.count(reply => reply.ends_with("\nok\n")) == 1
    expect replies.count(reply => reply.ends_with("error caller-on-air\n")) == 1
  })
}

test "the lined-up caller takes over when the caller on air hangs up" {
  with_server(() => {
    aired = record(10, () => {
      sign_in("host")
      call_in("ann")
      call_in("bo")
      sign_in("producer")
      expect command("take 3\nnext 4") == "on-air 3 ann\nok\nnext 4 bo\nok\n"
      say("host", speech(1000, 10))
      expect say("bo", speech(6000, 10)) == []
      close("ann")
      expect told() == "gone 3\non-air 4 bo\n"
      expect say("host", speech(2000, 10)) == []

      // He owed ten frames when he went on air.
      expect say("bo", speech(6010, 10) + speech(3000, 10)) == speech(2000, 10)
    })

    expect without_silence(aired) == speech(1000, 10) + speech(2000, 10) + speech(3000, 10)
  })
}

test "when two producers line up different callers as a call is dropped, just one goes on air" {
  with_server(() => {
    for name in ["ann", "bo", "cy"] { call_in(name) }
    sign_in("producer")
    command("take 1")
    (lines, _) = simulate(
      only: [],
      () => tasks.all(
        () => told(time: 1s),
        () => tasks.map(["drop 1", "next 2", "next 3"], line => {
          command("{sign_in_line("producer")}\n{line}", producer: line, time: 1s)
        }),
      ),
    )

    // Whoever was lined up when the call ended goes on air, or else the first to be named after.
    expect [("2 bo", "3 cy"), ("3 cy", "2 bo")].any(((first, second)) => {
      lines == "gone 1\nnext {first}\non-air {first}\nnext {second}\n"
        or lines == "next {first}\ngone 1\non-air {first}\nnext {second}\n"
        or lines == "next {first}\nnext {second}\ngone 1\non-air {second}\n"
    })
  })
}

test "no new caller goes on air until the margin is restored" {
  with_server(() => {
    call_in("ann")
    sign_in("host")
    sign_in("producer")
    say("host", speech(1000, 100))
    expect command("dump\nresume") == "dumped removed=2000 aired=0\nmargin lost\nok\nok\n"

    // Talk that isn't muted and has no pause gives nothing back, however long it goes on.
    exchange("host", to_bytes(quiet(10) + speech(2000, 10)))  // Ten frames were owed.
    say("host", speech(2010, 390))
    expect command("take 1") == "error no-margin\n"

    // The 200 ms after the resume were a pause. So it takes 300 ms to end the phrase, and then
    // 1.8 s more. This asks 100 ms too soon.
    say("host", quiet(100))
    (_, lines) = tasks.all(() => say("host", quiet(20)), () => command("take 1"))
    expect lines == "error no-margin\nmargin restored\n"
    expect command("take 1") == "on-air 1 ann\nok\n"
  })
}

test "a take that races with a dump is either before it or refused" {
  with_server(() => {
    call_in("ann")
    sign_in("producer")
    sign_in("producer", "assistant")
    (lines, _) = simulate(
      only: [],
      () => tasks.all(() => command("take 1"), () => command("dump", "assistant")),
    )
    dumped = "dumped removed=7000 aired=0\nmargin lost\n"
    expect lines == "on-air 1 ann\nok\n{dumped}" or lines == "{dumped}error no-margin\n"
  })
}
