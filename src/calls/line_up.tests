// Who goes on air next, and when.
import ../samples { quiet, speech }
import ./call { Network, ann, bob, cy, with_callers_waiting }

test "the lined-up caller goes on air when the call is dropped, and then nobody is lined up" {
  var call = with_callers_waiting()
  call.expect_notices("next {bob}", ["next {bob} bob"])
  expect call.callers() == ["on-air {ann} ann", "next {bob} bob", "waiting {cy} cy"]
  call.expect_notices("drop {ann}", ["gone {ann}", "on-air {bob} bob"])
  expect call.callers() == ["on-air {bob} bob", "waiting {cy} cy"]
  call.expect_notices("drop {bob}", ["gone {bob}"])
  expect call.callers() == ["waiting {cy} cy"]
}

test "a later `next` replaces the lined-up caller, and naming them again repeats the notice" {
  var call = with_callers_waiting()
  call.expect_notices("next {bob}", ["next {bob} bob"])
  call.expect_notices("next {cy}", ["next {cy} cy"])
  expect call.callers() == ["on-air {ann} ann", "waiting {bob} bob", "next {cy} cy"]
  call.expect_notices("next {cy}", ["next {cy} cy"])
  call.expect_notices("drop {ann}", ["gone {ann}", "on-air {cy} cy"])
}

test "`next off` lines up nobody, and says so even if nobody was lined up" {
  var call = with_callers_waiting()
  call.expect_notices("next {bob}", ["next {bob} bob"])
  for _ in 0..2 { call.expect_notices("next off", ["next off"]) }
  expect call.callers() == ["on-air {ann} ann", "waiting {bob} bob", "waiting {cy} cy"]
  call.expect_notices("drop {ann}", ["gone {ann}"])

  // With nobody on air, there's no call to wait for.
  call.expect_notices("next {cy}", ["next {cy} cy", "on-air {cy} cy"])
}

test "a lined-up caller who leaves isn't lined up when they ring again" {
  var call = with_callers_waiting()
  call.expect_notices("next {bob}", ["next {bob} bob"])
  if each(true, false) {
    call.expect_notices("drop {bob}", ["gone {bob}"])
  } else {
    call.studio.leave(bob)
    call.expect_told(["gone {bob}"])
  }

  again = call.studio.join(:caller("bob")) else panic("it's full")
  call.expect_told(["waiting {again} bob"])
  call.expect_notices("drop {ann}", ["gone {ann}"])
  expect again != bob and call.callers() == ["waiting {cy} cy", "waiting {again} bob"]
}

test "a refused command leaves whoever was lined up" {
  var call = with_callers_waiting()
  call.expect_notices("next {bob}", ["next {bob} bob"])
  for line in ["next {ann}", "take {bob}"] { expect call.ask(line) == ["error caller-on-air"] }
  for id in [999, 0, call.host.client, call.producer] {
    expect call.ask("next {id}") == ["error no-such-caller"]
  }

  for rest in ["", "bob", "-1", "+{cy}", "{bob} {cy}", "off {cy}", "99999999999999999999"] {
    expect call.ask("next {rest}") == ["error bad-command"]
  }

  call.expect_told([])
  expect call.callers() == ["on-air {ann} ann", "next {bob} bob", "waiting {cy} cy"]
  call.expect_notices("drop {ann}", ["gone {ann}", "on-air {bob} bob"])
}

test "the line-up outlasts the producer who made it" {
  var call = with_callers_waiting()
  call.expect_notices("next {bob}", ["next {bob} bob"])
  call.studio.leave(call.producer)
  expect call.told(call.assistant) == []
  expect call.ask("drop {ann}", sender: call.assistant) == ["gone {ann}", "on-air {bob} bob", "ok"]
}

test "after a dump or a cut, the lined-up caller waits on hold until the margin is back" {
  (line, notice) = each(("dump", "dumped"), ("cut 1", "cut 1"), ("dump 1", "dumped"))
  is_lined_up_first = each(true, false)
  var call = with_callers_waiting()
  if is_lined_up_first { call.expect_notices("next {bob}", ["next {bob} bob"]) }
  call.say(:caller, speech(6000, 50))
  call.expect_notices(line, ["{notice} removed=1000 aired=0", "margin lost"])
  if each(true, false) {
    call.expect_notices("drop {ann}", ["gone {ann}"])
  } else {
    call.studio.leave(ann)
    call.expect_told(["gone {ann}"])
  }

  if not is_lined_up_first { call.expect_notices("next {bob}", ["next {bob} bob"]) }
  call.caller = Network { client: bob }
  call.say(:caller, speech(7000, 49))
  call.expect_told([])
  expect call.callers() == ["next {bob} bob", "waiting {cy} cy"] and call.heard_by(bob) == []

  call.say(:caller, [7049])
  call.expect_told(["margin restored", "on-air {bob} bob"])
  call.say(:caller, speech(2000, 5))
  expect call.finish() == speech(2000, 5)
}

test "the lined-up caller waits through the wind-down, and goes on air if that's called off" {
  var call = with_callers_waiting()
  call.expect_notices("next {bob}", ["next {bob} bob"])
  call.expect_notices("news 149", ["margin lost"])
  call.expect_notices("drop {ann}", ["gone {ann}"])
  call.expect_notices(each("news off", "news 150"), ["margin restored", "on-air {bob} bob"])
}

test "the line-up lasts into the news, and its caller waits for the resume" {
  var call = with_callers_waiting(50)
  is_lined_up_first = each(true, false)
  if is_lined_up_first { call.expect_notices("next {bob}", ["next {bob} bob"]) }
  call.expect_notices("news 3", ["margin lost"])
  call.say(:host, quiet(150 + 49))
  call.expect_told(["gone {ann}", "news started"])
  call.say(:host, quiet(1))
  call.expect_told(["margin restored"])
  if not is_lined_up_first { call.expect_notices("next {bob}", ["next {bob} bob"]) }

  call.caller = Network { client: bob }
  call.say(:host, speech(6000, 50))
  call.say(:caller, speech(7000, 50))
  expect call.callers() == ["next {bob} bob", "waiting {cy} cy"] and call.heard_by(bob) == []
  call.expect_notices("resume", ["on-air {bob} bob"])
  expect call.finish() == []
}

test "after an early resume, the lined-up caller still waits for the margin" {
  var call = with_callers_waiting(50)
  call.expect_notices("next {bob}", ["next {bob} bob"])
  call.expect_notices("news 3", ["margin lost"])
  call.say(:host, quiet(150 + 10))
  call.expect_told(["gone {ann}", "news started"])
  call.expect_notices("resume", [])
  call.say(:host, quiet(39))
  call.expect_told([])
  call.say(:host, quiet(1))
  call.expect_told(["margin restored", "on-air {bob} bob"])
}

test "a take works during the news, and the end of that call doesn't start the lined-up one" {
  var call = with_callers_waiting(50)
  call.expect_notices("next {bob}", ["next {bob} bob"])
  call.expect_notices("news 3", ["margin lost"])
  call.say(:host, quiet(150 + 50))
  call.expect_told(["gone {ann}", "news started", "margin restored"])
  call.expect_notices("take {cy}", ["on-air {cy} cy"])
  call.expect_notices("drop {cy}", ["gone {cy}"])
  call.expect_notices("take {bob}", ["on-air {bob} bob"])
}
