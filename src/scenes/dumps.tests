// What's dumped or cut never airs, and every producer is told.
import sim
import tasks
import server/scenarios
import ../main { call_in, command, exchange, record, say, sign_in, told, with_options, with_server }
import ../samples { quiet, speech, to_bytes, without_silence }

with scenarios

test "a dumped remark never airs, even the part that was still waiting for its tick" {
  with_server(() => {
    aired = record(10, () => {
      sign_in("host")
      sign_in("producer")
      say("host", speech(1000, 10) + quiet(20))
      exchange("host", to_bytes(speech(6000, 25)))
      expect command("dump") == "dumped removed=200 aired=0\nmargin lost\nok\n"
      say("host", quiet(50) + speech(2000, 10))
    })

    expect without_silence(aired) == speech(1000, 10) + speech(2000, 10)
  })
}

test "every producer is told how much of a long remark had aired" {
  with_server(() => {
    aired = record(10, () => {
      sign_in("host")
      sign_in("producer")
      sign_in("producer", "assistant")
      say("host", speech(1000, 400))
      expect command("dump") == "dumped removed=7000 aired=1000\nmargin lost\nok\n"
      expect told("assistant") == "dumped removed=7000 aired=1000\nmargin lost\n"
    })

    expect without_silence(aired) == speech(1000, 50)
  })
}

test "two producers who take out the same remark at once lose nothing else" {
  (line, notice, removed) = each(("cut 2", "cut 2", 500), ("dump 1", "dumped", 1200))
  with_server(() => {
    aired = record(11, () => {
      sign_in("host")
      sign_in("producer")
      sign_in("producer", "assistant")
      say("host", speech(1000, 10) + quiet(20) + speech(6000, 10) + quiet(40))
      expect command("held") == """
        phrase 1 who=host length=200 airs-in=5400
        phrase 2 who=host length=200 airs-in=6000
        ok

        """

      // They act within one tick. calls/timed_dumps.tests has a repeat that comes later.
      sim.set_max_delay(0s)
      (lines, assistant_lines) =
        simulate(only: [], () => tasks.all(() => command(line), () => command(line, "assistant")))
      first = "{notice} removed={removed} aired=0\nmargin lost\n"
      second = "{notice} removed=0 aired=0\n"
      expect Set.of([lines, assistant_lines])
        == Set.of(["{first}ok\n{second}", "{first}{second}ok\n"])
    })

    expect without_silence(aired) == speech(1000, 10)
  })
}

test "a resume airs the host again, but nothing that was said before it" {
  with_server(() => {
    aired = record(9, () => {
      sign_in("host")
      sign_in("producer")
      expect command("resume") == "error not-muted\n"
      exchange("host", to_bytes(speech(6000, 25)))
      expect command("dump\nresume") == "dumped removed=200 aired=0\nmargin lost\nok\nok\n"
      say("host", speech(6025, 10) + speech(2000, 10))  // The first ten were owed.
    })

    expect without_silence(aired) == speech(2000, 10)
  })
}

// Signs in a host and a producer, and puts Ann on air.
fn start_call() {
  sign_in("host")
  sign_in("producer")
  call_in("ann")
  id = copy told().words().list()[1]
  expect command("take {id}") == "on-air {id} ann\nok\n"
}

// The host says that, while Ann sends silence.
fn say_to_ann(samples: [Int]) {
  _ = tasks.all(() => say("host", samples), () => say("ann", quiet(samples.size)))
}

test "the speech level decides where a phrase begins, and so what a cut takes" {
  (options, length, removed, left) = each<(List<Str>, Int, Int, List<Int>)>(
    (["--speech-level=500"], 200, 500, speech(460, 40)),
    ([], 1000, 1300, []),
  )
  with_options(options, () => {
    aired = record(12, () => {
      start_call()
      say_to_ann(speech(460, 50) + quiet(30))
      _ = tasks.all(
        () => say_to_ann(quiet(350)),
        () => {
          expect command("held").lines().map(line => copy line.cut_text(" airs-in=").0)
            == ["phrase 1 who=host length={length}", "ok"]
          expect command("cut 1") == "cut 1 removed={removed} aired=0\nmargin lost\nok\n"
        },
      )
    })

    expect without_silence(aired) == left
  })
}
