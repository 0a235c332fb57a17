// Phrases are numbered, and `held` lists those that are in the delay.
import ../samples { quiet, speech }
import ./call { Call, ann, after_exchange, reply }

test "`held` lists the phrases in the delay, to the producer who asked" {
  var call = Call(350)
  expect call.ask("held") == ["ok"]

  call = after_exchange()
  expect call.ask("held") == [
    "phrase 1 who=host length=800 airs-in=2500",
    "phrase 2 who=caller length=1000 airs-in=3800",
    "phrase 3 who=host length=1200 airs-in=5300",
    "ok",
  ]
  expect call.told(call.assistant) == []
}

test "`held` lists a phrase that has begun to air, and not one that has wholly aired" {
  var call = after_exchange(150)
  expect call.ask("held") == [
    "phrase 2 who=caller length=1000 airs-in=0",
    "phrase 3 who=host length=1200 airs-in=1300",
    "ok",
  ]
}

test "a phrase that's on air in a gap between its words airs in no time" {
  var call = Call(50)
  call.say(:host, speech(1000, 5) + quiet(10) + speech(2000, 40))
  expect call.ask("held") == ["phrase 1 who=host length=1100 airs-in=0", "ok"]
}

test "a phrase is one speaker's only if just their own frames count as speech" {
  (host, caller, who) =
    each((200, 199, "host"), (199, 200, "caller"), (200, 200, "both"), (100, 100, "both"))
  var call = Call()
  call.send_at_once(call.host.client, [host])
  call.send_at_once(ann, [caller])
  call.tick()
  expect call.ask("held") == ["phrase 1 who={who} length=20 airs-in=2980", "ok"]
}

test "a phrase that begins while muted gets no number" {
  var call = Call()
  call.say(:host, speech(1000, 5) + quiet(15))
  call.send_at_once(call.host.client, [2000])
  call.take_out("dump")
  call.say(:host, speech(2001, 5) + quiet(20))
  call.say(:caller, speech(3000, 5))
  expect call.ask("held") == ["phrase 2 who=caller length=100 airs-in=2900", "ok"]
}

test "a phrase's number is good for two minutes after it has ended" {
  var call = Call()
  call.say(:caller, reply + quiet(15 + 6000))
  expect call.ask("cut 1") == ["cut 1 removed=0 aired=1000", "ok"]
  call.say(:caller, quiet(1))
  expect call.ask("cut 1") == ["error no-such-phrase"]
  call.say(:caller, [3000])
  expect call.ask("cut 2")[0] == "cut 2 removed=20 aired=0"
}

test "the longest delay, full of the shortest phrases, can be listed, cut and dumped" {
  var call = Call(3000)
  for i in 0..400 { call.say(:host, [1000 + i] + quiet(15)) }
  listed = call.ask("held")
  expect listed.size == 187 + 1 and listed[0] == "phrase 214 who=host length=20 airs-in=160"
  expect call.ask("cut 24") == ["error no-such-phrase"]
  expect call.ask("cut 25") == ["cut 25 removed=0 aired=20", "ok"]
  expect call.ask("cut 300")[0] == "cut 300 removed=320 aired=0"
  expect call.ask("dump 60")[0] == "dumped removed=59680 aired=20"
  expect call.finish() == speech(1000, 213)
}
