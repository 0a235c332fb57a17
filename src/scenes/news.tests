// The show ends on time for the news.
import server/scenarios { wait }
import ../main { call_in, command, record, say, sign_in, with_server }
import ../samples { quiet, speech }
import ../sound

with scenarios

test "the show ends on time for the news, and its caller is hung up on" {
  with_server(() => {
    aired = record(17, () => {
      sign_in("host")
      sign_in("producer")
      call_in("ann")
      call_in("bo")
      command("take 4")
      expect command("news 13") == "error too-soon\n"
      expect command("news 15") == "margin lost\nok\n"  // The news is at 16.2 s, or tick 810.
      expect command("take 5") == "error caller-on-air\n"
      say("host", speech(1000, 760))
      expect command("drop 5") == "gone 4\nnews started\ngone 5\nok\n"
      expect command("status").contains("muted=yes news=off")
    })

    expect aired[809] == 1729 and aired[810..] == quiet(40)
  })
}

test "no new caller goes on air while the delay is winding down" {
  with_server(() => {
    call_in("ann")
    sign_in("producer")
    expect command("news 100\ntake 1") == "margin lost\nok\nerror no-margin\n"
    expect command("news off") == "ok\n"
    wait(1s)  // Some delay has already been given up.
    expect command("take 1") == "margin restored\non-air 1 ann\nok\n"
  })
}

test "the status counts down to the news" {
  with_server(() => {
    sign_in("producer")
    wait(sound.tick / 2)
    expect command("news 200") == "ok\n"
    expect command("status") == "status delay=7000 full=7000 muted=no news=199800\nok\n"
    expect command("news off\nstatus") == "ok\nstatus delay=7000 full=7000 muted=no news=off\nok\n"
  })
}
