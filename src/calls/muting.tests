// How long a dump mutes the line, and what happens meanwhile.
import ../samples { quiet, speech, without_silence }
import ./call { Call, Network, ann, bob, with_callers_waiting }

test "the margin comes back while a long remark is muted, in time for the next one" {
  var call = Call()
  call.say(:caller, speech(1000, 140))
  expect call.ask("dump")[0] == "dumped removed=2800 aired=0"
  call.say(:caller, speech(1140, 139))
  expect call.told(call.producer) == []
  call.say(:caller, [1279])
  expect call.told(call.producer) == ["margin restored"]

  expect call.ask("status")
    == ["status delay=3000 full=3000 muted=yes news=off", "on-air {ann} ann", "ok"]

  call.say(:caller, speech(1280, 70) + quiet(20) + speech(2000, 25))
  expect call.ask("dump")[0] == "dumped removed=500 aired=0"
  call.say(:caller, speech(2025, 25))
  expect call.finish() == []
}

test "a dump in a stall spares what's said after the frames that were owed" {
  (stall, dump_at, start, aired) = each(
    (20, 10, 11, speech(2000, 50)),
    (100, 75, 90, speech(2011, 39)),  // The microphone had no room for its first words.
    (100, 100, 101, speech(2000, 50)),
  )
  var call = Call()
  call.say(:host, quiet(1))
  call.stall(:host, stall)
  call.say(:host, quiet(dump_at))
  call.take_out("dump 1")
  call.say(:host, quiet(start - dump_at) + speech(2000, 50))
  expect call.finish() == aired
}

test "a dump waits for no frames from a speaker who is on hold, has left or stays silent" {
  (ending, wait) = each(("hold", 1), ("drop", 1), ("silence", 101))
  var call = with_callers_waiting()
  if ending == "hold" { call.send_at_once(bob, [0]) }
  call.say(:caller, quiet(1))
  if ending != "hold" { call.stall(:caller, 1000) }
  call.say(:caller, quiet(50))
  call.take_out("dump 1")
  if ending == "drop" { call.ask("drop {ann}") }
  call.say(:host, quiet(wait - 1))
  expect call.ask("status")[0].contains("muted=yes")
  call.say(:host, speech(2000, 10))
  expect call.finish() == speech(2000, 10)
}

test "a dump's muting lasts into the next call, to the end of the phrase" {
  var call = with_callers_waiting(50)
  call.expect_notices("next {bob}", ["next {bob} bob"])
  for sample in speech(1000, 25) {
    call.send_at_once(bob, [0])
    call.say(:host, [sample])
  }

  call.expect_notices("dump", ["dumped removed=500 aired=0", "margin lost"])
  call.expect_notices("drop {ann}", ["gone {ann}"])
  call.caller = Network { client: bob }
  call.say(:host, speech(1025, 25))
  call.expect_told(["margin restored", "on-air {bob} bob"])
  expect call.ask("status")[0].contains("muted=yes")

  call.say(:host, speech(1050, 100) + quiet(5))
  call.say(:caller, speech(2000, 10) + quiet(30) + speech(3000, 10))
  expect without_silence(call.heard_by(call.host.client)) == speech(2000, 10) + speech(3000, 10)
  expect call.finish() == speech(3000, 10)
}
