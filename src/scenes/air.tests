// Who hears what, and when it airs.
import tasks
import server/scenarios { close }
import ../main { call_in, command, exchange, is_closed, record, say, sign_in, with_server }
import ../samples { quiet, speech, to_bytes, without_silence }
import ../sound

with scenarios

test "the transmitter gets one frame per tick" {
  with_server(() => {
    aired = sign_in("transmitter", time: 10s + sound.tick / 2)  // This ends between two ticks.
    expect aired == List.filled(500 * sound.bytes_per_frame, u8(0))
  })
}

test "the host airs seven seconds late" {
  with_server(() => {
    aired = record(9, () => {
      sign_in("host")  // This takes ten ticks.
      say("host", speech(1000, 50))
    })

    expect aired == quiet(10 + 350) + speech(1000, 50) + quiet(40)
  })
}

test "a frame that arrives in pieces airs once it's whole" {
  with_server(() => {
    bytes = to_bytes([1000, 2000])
    aired = record(8, () => {
      sign_in("host")
      for piece in [bytes[..1], bytes[1..321], bytes[321..]] { exchange("host", piece) }
    })

    expect aired == quiet(20 + 350) + [1000] + quiet(9) + [2000] + quiet(19)
  })
}

test "a host who reconnects replaces the old connection" {
  with_server(() => {
    aired = record(8, () => {
      sign_in("host")
      expect sign_in("host", "new host") == []
      say("new host", speech(1000, 10))
      expect is_closed("host")
    })

    expect aired == quiet(20 + 350) + speech(1000, 10) + quiet(20)
  })
}

test "host and caller hear each other at once, and air together seven seconds later" {
  with_server(() => {
    aired = record(9, () => {
      sign_in("host")
      sign_in("producer")
      call_in("ann")
      expect command("take 4") == "waiting 4 ann\non-air 4 ann\nok\n"
      heard = tasks.all(() => say("host", speech(1000, 10)), () => say("ann", speech(5000, 5)))
      expect heard == (speech(5000, 5), speech(1000, 10))
    })

    together = [6000, 6002, 6004, 6006, 6008] + speech(1005, 5)
    expect aired == quiet(40 + 350) + together + quiet(50)
  })
}

test "a caller on hold hears nothing, and is heard by nobody" {
  with_server(() => {
    aired = record(9, () => {
      sign_in("host")
      call_in("ann")
      say("ann", speech(5000, 10))
      expect say("host", speech(1000, 10)) == []
      expect say("ann", speech(5010, 10)) == []
    })

    expect aired == quiet(30 + 350) + speech(1000, 10) + quiet(60)
  })
}

test "the caller carries on when the host's line drops, and a new host hears them" {
  with_server(() => {
    aired = record(9, () => {
      sign_in("host")
      sign_in("producer")
      call_in("ann")
      command("take 4")
      close("host")
      say("ann", speech(5000, 10))
      expect sign_in("host") == []
      say("ann", speech(5010, 10))
      expect say("host", quiet(1)) == speech(5010, 10)
    })

    expect without_silence(aired) == speech(5000, 20)
  })
}
