// Nobody hears what's said on hold or during the news, even if a stall holds it back.
import ../samples { quiet, speech, without_silence }
import ./call {
  Call, Network, Speaker, StallLength, TicksIntoStall, ann, bob, with_callers_waiting,
}

test "a lined-up caller neither hears nor is heard until the caller on air hangs up" {
  var call = with_callers_waiting()
  call.expect_notices("next {bob}", ["next {bob} bob"])
  for (by_ann, by_bob) in [(speech(1000, 50), speech(6000, 50)), (quiet(50), quiet(50))] {
    for i, sample in by_ann {
      call.send_at_once(bob, [by_bob[i]])
      call.say(:caller, [sample])
    }
  }

  call.studio.leave(ann)
  call.expect_told(["gone {ann}", "on-air {bob} bob"])
  call.caller = Network { client: bob }
  call.say(:caller, speech(2000, 30))
  expect call.heard_by(call.host.client) == speech(1000, 50) + quiet(50) + speech(2000, 30)
  expect call.heard_by(bob) == quiet(30)
  expect call.finish() == speech(1000, 50) + speech(2000, 30)
}

test "what a caller said on hold isn't heard, though a stall holds it back until they're on air" {
  is_lined_up = each(true, false)
  var call = with_callers_waiting()
  call.ask(if is_lined_up { "next {bob}" } else { "drop {ann}" })
  call.caller = Network { client: bob }
  call.say(:caller, quiet(10))
  call.stall(:caller, 120)
  call.say(:caller, speech(6000, 90) + quiet(10))
  if is_lined_up { call.studio.leave(ann) } else { call.ask("take {bob}") }
  call.say(:caller, quiet(10) + speech(2000, 10) + quiet(10))
  expect without_silence(call.heard_by(call.host.client)) == speech(2000, 10)
  expect call.finish() == speech(2000, 10)
}

test "what the host said during the news doesn't air, though a stall spans the resume" {
  var call = Call(50)
  call.ask("news 3")
  call.say(:host, quiet(150 + 100))
  call.stall(:host, 120)
  call.say(:host, speech(6000, 90) + quiet(10))
  call.ask("resume")
  call.say(:host, quiet(10) + speech(2000, 10))
  expect call.finish() == speech(2000, 10)
}

// Each way in which a speaker who couldn't be broadcast comes to be.
type Opening =
  | taken
  | lined_up
  | after_hang_up
  | after_drop
  | after_margin
  | after_news
  | host_resumed
  | caller_resumed

// Returns a call that's ready for that, and stays so. The speaker is Bob, unless it's the host.
fn before_opening(opening: Opening) -> Call {
  var call = with_callers_waiting(50)
  call.caller = Network { client: bob }
  match opening {
    :taken | :lined_up => call.ask("drop {ann}")
    :after_hang_up | :after_drop => call.ask("next {bob}")
    :after_margin => for line in ["news 20", "drop {ann}", "next {bob}"] { call.ask(line) }
    :after_news | :host_resumed | :caller_resumed => {
      call.ask("news 2")
      call.say(:host, quiet(150))
      call.ask(if opening is :after_news { "next {bob}" } else { "take {bob}" })
    }
  }

  call.say(:host, quiet(1))
  call
}

fn open(edit call: Call, opening: Opening) {
  match opening {
    :taken => call.ask("take {bob}")
    :lined_up => call.ask("next {bob}")
    :after_hang_up => call.studio.leave(ann)
    :after_drop => call.ask("drop {ann}")
    :after_margin => {
      call.ask("news off")
      while not call.callers().has("on-air {bob} bob") { call.say(:caller, [6000]) }
    }
    :after_news | :host_resumed | :caller_resumed => call.ask("resume")
  }
}

test "wherever in a stall a speaker goes on air, just what they say from then on is heard" (
  opening: Opening,
  stall: StallLength,
  into_stall: TicksIntoStall,
) {
  var call = before_opening(opening)
  (speaker, listener) = if opening is :host_resumed {
    (Speaker.host, bob)
  } else {
    (Speaker.caller, call.host.client)
  }

  call.stall(speaker, stall)
  call.say(speaker, List.filled(min(into_stall, stall), 6000))
  open(edit call, opening)

  // They're silent in the frame that they're in the middle of. With it, the hello fills a
  // microphone.
  stall_left = if speaker is :host { call.host.stall_left } else { call.caller.stall_left }
  hello = speech(2000, 24)
  call.say(speaker, [0] + hello + quiet(stall_left))
  expect without_silence(call.heard_by(listener)) == hello and call.finish() == hello
}

test "a speaker who has sent nothing yet, or nothing for over three seconds, owes nothing" {
  (before_take, after_take) = each((none, 0), (some(152), 0), (some(100), 52))
  var call = with_callers_waiting()
  call.ask("drop {ann}")
  if before_take is not none { call.send_at_once(bob, [0]) }
  call.say(:host, quiet(before_take else 10))
  call.ask("take {bob}")
  call.say(:host, quiet(after_take))
  call.caller = Network { client: bob }
  call.say(:caller, speech(2000, 10))
  expect call.finish() == speech(2000, 10)
}
