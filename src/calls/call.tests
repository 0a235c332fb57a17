// A call in which both speakers send a frame for every tick, over networks that can stall. The
// tests in this folder play such calls, and judge them only by what each client is sent.
import ../clients { ClientId }
import ../delay_line { Delay }
import ../hold_ups { TickKind }
import ../protocol
import ../samples { quiet, speech, without_silence }
import ../studio { Studio }

pub type Speaker = host | caller

// These are for generated inputs, and are counted in ticks.
pub type Length = Int where 1 <= it <= 30
pub type StallLength = Int where 1 <= it <= 150
pub type TicksIntoStall = Int where 0 <= it <= 150

// The frames that are due during a stall all come at its end.
pub data Network { client: ClientId, in_transit: List<Int> = [], stall_left: Int = 0 }

fn Network.send(edit self, sample: Int, edit to: Studio) {
  @in_transit.push(sample)
  if @stall_left > 0 {
    @stall_left -= 1
  } else {
    for each in replace(edit @in_transit, []) { to.hear(@client, samples.frame(each)) }
  }
}

pub data Call {
  studio: Studio,
  delay: Delay,
  host: Network,
  caller: Network,
  producer: ClientId,
  assistant: ClientId,  // a second producer
  transmitter: ClientId,
  aired: List<Int> = [],
}

pub const ann: ClientId = 2
pub const bob: ClientId = 6
pub const cy: ClientId = 7

// Ann is on air.
pub fn Call.new(delay: Delay = 150) -> Call {
  var studio = Studio(delay, 200)
  host = studio.join(:host) else panic("it's full")
  expect studio.join(:caller("ann")) == ann
  producer = studio.join(:producer) else panic("it's full")
  transmitter = studio.join(:transmitter) else panic("it's full")
  assistant = studio.join(:producer) else panic("it's full")
  var call = Call {
    studio,
    delay,
    host: Network { client: host },
    caller: Network { client: ann },
    producer,
    assistant,
    transmitter,
  }

  call.expect_notices("take {ann}", ["on-air {ann} ann"])
  call
}

// Ann is on air, and Bob and Cy are on hold.
pub fn with_callers_waiting(delay: Delay = 350) -> Call {
  var call = Call(delay)
  expect call.studio.join(:caller("bob")) == bob and call.studio.join(:caller("cy")) == cy
  call.expect_told(["waiting {bob} bob", "waiting {cy} cy"])
  call
}

// The host asks, the caller makes a remark, and the host answers.
pub const question: List<Int> = speech(1000, 40)
pub const reply: List<Int> = speech(2000, 50)
pub const answer: List<Int> = speech(3000, 60)

pub fn after_exchange(delay: Delay = 350) -> Call {
  var call = Call(delay)
  call.say(:host, question + quiet(25))
  call.say(:caller, reply + quiet(25))
  call.say(:host, answer + quiet(25))
  call
}

pub fn Call.tick(edit self, kind: TickKind = :ordinary) {
  @studio.tick(kind)
  [:sound(frame)] =
    @studio.take_output(@transmitter).messages else panic("the tick didn't send exactly one frame")

  @aired.push(frame[0])
}

// The other speaker sends the frame `by_other` at each tick meanwhile.
pub fn Call.say(edit self, speaker: Speaker, said: [Int], by_other: Int = 0) {
  for sample in said {
    @host.send(if speaker is :host { sample } else { by_other }, edit @studio)
    @caller.send(if speaker is :caller { sample } else { by_other }, edit @studio)
    @tick()
  }
}

// These frames all arrive now, with no tick between them.
pub fn Call.send_at_once(edit self, speaker: ClientId, said: [Int]) {
  for sample in said { @studio.hear(speaker, samples.frame(sample)) }
}

// A stall doesn't begin until the one before has ended, since the two would be one longer stall.
pub fn Call.stall(edit self, speaker: Speaker, ticks: Int) {
  edit network = if speaker is :host { @host } else { @caller }
  if network.in_transit.is_empty() { network.stall_left = ticks }
}

// Lets the delay run out, and returns all the words that aired in the call.
pub fn Call.finish(edit self) -> List<Int> {
  @say(:host, quiet(25 + @delay))
  without_silence(@aired)
}

// Returns what a speaker has heard since the last time.
pub fn Call.heard_by(edit self, speaker: ClientId) -> List<Int> {
  @studio.take_output(speaker).messages.map(message => {
    if message is :sound(frame) { Int(frame[0]) } else { panic("a speaker was sent a notice") }
  })
}

// Returns the lines that a producer has been sent since the last time.
pub fn Call.told(edit self, producer: ClientId) -> ignorable List<Text> {
  messages = @studio.take_output(producer).messages
  messages.map(message => copy protocol.encode(message).utf8_lossy().trim_end())
}

// Sends a line, as the first producer unless it says otherwise, and returns just the lines that
// answer it. Every command in these tests goes through here.
pub fn Call.ask(edit self, line: Str, sender: ClientId? = none) -> ignorable List<Text> {
  producer = sender else @producer
  @told(producer)
  @studio.obey(producer, protocol.parse_command(line))
  @told(producer)
}

// Sends a dump or a cut, and returns how many milliseconds it says had aired.
pub fn Call.take_out(edit self, line: Str) -> ignorable Int {
  aired = @ask(line)[0].cut_text(" aired=").1 else panic("nothing was taken out")
  aired.to_int() else panic("that isn't a time")
}

// Returns the lines that `status` gives for the callers.
pub fn Call.callers(edit self) -> List<Text> {
  lines = @ask("status")
  lines[1..lines.size - 1]
}

// Checks all that both producers have been told since the last time.
pub fn Call.expect_told(edit self, lines: [Text]) {
  for producer in [@producer, @assistant] { expect @told(producer) == lines }
}

// Sends a command that has to be accepted, and checks that both producers are told just that.
pub fn Call.expect_notices(edit self, command: Str, lines: [Text]) {
  @expect_told([])
  expect @ask(command) == lines + ["ok"] and @told(@assistant) == lines
}
