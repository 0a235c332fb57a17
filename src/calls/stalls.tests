// A stall of up to 3 s neither splits a remark nor lets it out. Silence and longer stalls end one.
import ../samples { quiet, speech }
import ./call { Call, Length, Speaker, StallLength, TicksIntoStall, ann }

test "a stall after a gap between words doesn't split the remark" {
  var call = Call()
  call.say(:caller, speech(1000, 40) + quiet(8))
  call.stall(:caller, 10)
  call.say(:caller, speech(2000, 40))
  expect call.take_out("dump") == 0
  expect call.finish() == []
}

test "a stall after a dump doesn't let the rest of the remark out" {
  var call = Call()
  call.say(:caller, speech(1000, 30))
  call.take_out("dump")
  call.say(:caller, speech(1030, 10))
  call.stall(:caller, 20)
  call.say(:caller, speech(1040, 60))
  expect call.finish() == []
}

test "a dump of some seconds, in a stall, takes the remark from before the stall and after it" {
  var call = Call(350)
  call.say(:caller, speech(1000, 40))
  call.stall(:caller, 100)
  call.say(:caller, speech(1040, 75))
  expect call.ask("dump 1") == ["dumped removed=2300 aired=0", "margin lost", "ok"]
  call.say(:caller, speech(1115, 75))
  expect call.finish() == []
}

test "a stall that loses words doesn't split the remark" {
  var call = Call(350)
  call.say(:caller, speech(1000, 40))
  call.stall(:caller, 100)
  call.say(:caller, speech(1040, 150))
  expect call.take_out("dump") == 0
  expect call.finish() == []
}

test "the gaps on either side of lost words aren't a pause" {
  var call = Call(350)
  call.say(:caller, speech(1000, 40))
  call.stall(:caller, 50)  // The microphone keeps 15 words and a gap, and loses the next 26 words.
  call.say(:caller, speech(2000, 15) + quiet(10) + speech(3000, 26) + quiet(10) + speech(4000, 40))
  expect call.take_out("dump") == 0
  expect call.finish() == []
}

test "a hold-up of the relay doesn't use up the three seconds of a stall that follows it" {
  var call = Call(500)
  call.say(:caller, speech(1000, 40))
  for _ in 0..200 { call.tick(:held_up) }
  call.stall(:caller, 150)
  call.say(:caller, speech(2000, 190))
  expect call.take_out("dump") == 0
  expect call.finish() == []
}

test "silent frames end a phrase" {
  var call = Call()
  call.say(:caller, speech(1000, 40) + quiet(20) + speech(2000, 40))
  call.take_out("dump")
  expect call.finish() == speech(1000, 40)
}

test "a speaker who sends nothing for four seconds has paused" {
  var call = Call(350)
  call.say(:caller, speech(1000, 40))
  for _ in 0..200 {
    call.send_at_once(call.host.client, [0])
    call.tick()
  }

  call.say(:caller, speech(2000, 40))
  call.take_out("dump")
  expect call.finish() == speech(1000, 40)
}

test "a caller who has been dropped holds no phrase open" {
  var call = Call()
  call.say(:caller, speech(1000, 40))
  call.ask("drop {ann}")
  call.say(:host, quiet(50) + speech(2000, 40))
  call.take_out("dump")
  expect call.finish() == speech(1000, 40)
}

// A remark goes on for as long as the speaker leaves no 300 ms of silence, whatever the networks
// do.
type Step = words(Length) | gap(Length) | stall(Speaker, StallLength)

type Remark { speaker: Speaker, gap: Int = 0 }

const remark_word = 6000

fn Remark.go_on(edit self, edit call: Call, steps: [Step]) {
  for step in steps {
    match step {
      :words(count) => {
        call.say(@speaker, List.filled(count, remark_word))
        @gap = 0
      }
      :gap(length) => {
        ticks = min(length, 14 - @gap)
        call.say(@speaker, quiet(ticks))
        @gap += ticks
      }
      :stall(speaker, ticks) => call.stall(speaker, ticks)
    }
  }
}

// Takes out a remark between two innocent phrases, and checks that just the remark has gone.
fn dump_remark(speaker: Speaker, before_dump: [Step], after_dump: [Step]) {
  // A `dump 1` would reach the first phrase if that had ended less than a second before.
  (command, pause) = each(("dump", 15), ("cut 2", 15), ("dump 1", 64))
  var call = Call(), remark = Remark { speaker }
  call.say(speaker, speech(1000, 5) + quiet(pause))
  remark.go_on(edit call, [Step.words(1)] + before_dump)

  // The producer is told the time from the remark's first word to the last that had aired.
  first = call.aired.find(remark_word)
  last = call.aired.find_last_where(sample => sample == remark_word)
  expect call.take_out(command)
    == if first is some(from) and last is some(to) { (to - from + 1) * 20 } else { 0 }
  too_late = call.aired.filter(sample => sample == remark_word)

  remark.go_on(edit call, after_dump + [Step.words(1)])
  call.say(speaker, quiet(200) + speech(2000, 5))
  expect call.finish() == speech(1000, 5) + too_late + speech(2000, 5)
}

test "whatever stalls for up to three seconds, one dump or cut takes the whole remark" (
  speaker: Speaker,
  before_dump: List<Step>,
  after_dump: List<Step>,
) {
  dump_remark(speaker, before_dump, after_dump)
}

test "a remark with the longest gaps survives a stall that begins at any tick of one" {
  (offset, ticks) = (each(0..=14), each(1, 24, 25, 26, 39, 40, 41, 149, 150))
  var steps: List<Step> = if offset > 0 { [:gap(offset)] } else { [] }
  steps.push(:stall(:caller, ticks))
  for _ in 0..14 { steps += [:gap(14), :words(1)] }
  if each(true, false) { dump_remark(:caller, steps, []) } else { dump_remark(:caller, [], steps) }
}

test "a remark that begins in a stall doesn't escape a dump that's sent in the stall" {
  (command, kept) = each(("dump 2", speech(1000, 50)), ("dump", List<Int>()))
  said = quiet(each(0, 40)) + speech(6000, 150)
  var call = Call(350)
  call.say(:caller, speech(1000, 50) + quiet(150))
  call.stall(:host, 100)
  call.say(:host, said[..75])
  expect call.take_out(command) == 0
  call.say(:host, said[75..] + quiet(100) + speech(2000, 20))
  expect call.finish() == kept + speech(2000, 20)
}

// Dumps a remark that begins that far into a stall, and checks that only what follows it airs.
fn dump_stalled_remark(speaker: Speaker, stall: Int, start: Int, before: [Step], after: [Step]) {
  var call = Call(3000), remark = Remark { speaker }
  call.say(speaker, quiet(1))
  call.stall(speaker, stall)
  call.say(speaker, quiet(start))
  remark.go_on(edit call, [Step.words(1)] + before.first_items(50))
  expect call.take_out(each("dump", "dump 1")) == 0
  remark.go_on(edit call, after + [Step.words(1)])
  call.say(speaker, quiet(200) + speech(2000, 5))
  expect call.finish() == speech(2000, 5)
}

test "wherever in a stall a remark begins, a dump at any time in it takes it all" (
  speaker: Speaker,
  stall: StallLength,
  start: TicksIntoStall,
  before_dump: List<Step>,
  after_dump: List<Step>,
) {
  dump_stalled_remark(speaker, stall, start, before_dump, after_dump)
}

test "a dump takes a remark whose words so far were all lost, at any tick around the stall's end" {
  stall = each(40, 150)
  start = stall - each(0, 1, 2, 14)
  dump_stalled_remark(:host, stall, start, [:gap(each(1..=14))], [:gap(14), :words(1), :gap(14)])
}
