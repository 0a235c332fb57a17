// Plays generated shows in a studio, and checks them in two ways. Every client has to be sent
// exactly what the plain studio in model.tests sends it. What airs also has to follow a model that
// knows nothing of the delay line: it only keeps a script of the words that ought to air, in order.
import ./model { PlainStudio }
import ./samples

const delay = 40

// The real studio and the plain one, which are given the same events.
type Twins {
  real: Studio = Studio(delay, model.speech_level),
  plain: PlainStudio = PlainStudio(delay),
}

fn Twins.join(edit self, arrival: Arrival) -> ClientId? {
  joined = @real.join(arrival)
  expect (joined is not none) == @plain.has_room_for(arrival)
  if joined is some(id) { @plain.join(id, arrival) }
  joined
}

fn Twins.admit(edit self, arrival: Arrival) -> ClientId { @join(arrival) else panic("it's full") }

fn Twins.leave(edit self, id: ClientId) {
  @real.leave(id)
  @plain.leave(id)
}

fn Twins.hear(edit self, speaker: ClientId, sample: Int) {
  @real.hear(speaker, samples.frame(sample))
  @plain.hear(speaker, sample)
}

fn Twins.tick(edit self, kind: TickKind = :ordinary) {
  @real.tick(kind)
  @plain.tick(was_held_up: kind is :held_up)
}

fn Twins.fall_behind(edit self, ticks: Int) {
  due = @plain.ticks_run() + ticks
  @real.note_time(due)
  @plain.note_time(due)
}

fn Twins.obey(edit self, producer: ClientId, command: Command) {
  @real.obey(producer, command)
  @plain.obey(producer, command)
}

// Returns what the client has been sent, which has to be the same in both.
fn Twins.messages(edit self, id: ClientId) -> ignorable List<Message> {
  expected = @plain.take_output(id)
  expect @real.has_output(id) == (expected != Outbox {})
  expect @real.take_output(id) == expected
  expected.messages
}

fn Twins.compare_all(edit self) {
  for id in @plain.clients() { @messages(id) }
}

type Length = Int where 1 <= it <= 60

// A cut names one of the latest phrases, or the next number to be given.
type PhrasesBack = Int where -1 <= it <= 3

// The delay is under a second, so this reaches well into what has aired.
type SecondsBack = Int where 1 <= it <= 4

type Step =
  | host_talks(Length)
  | caller_talks(Length)
  | pause(Length)
  | cut(PhrasesBack)
  | dump
  | dump_last(SecondsBack)
  | resume
  | take_caller
  | caller_redials
  | news(seconds: u8)

// One frame of speech. Its sample is 1000 more than the tick at which it was said.
data Word { said_at: Int, phrase_start: Int }

type Mute = open | until_pause | for_news

type Script {
  now: Int = 0,
  words: List<Word> = [],
  aired_count: Int = 0,
  last_spoke_at: Int = -100,
  phrase_start: Int = 0,
  numbered: List<Int> = [],          // the start of each phrase that has a number
  under_way: Map<Int, Int> = Map(),  // the start of the phrase at each tick that was in one
  mute: Mute = :open,
  news_at: Int? = none,
}

fn Script.tick(edit self, is_speech: Bool) {
  @now += 1
  has_paused = @now - @last_spoke_at > 15
  if has_paused and @mute is :until_pause { @mute = :open }
  if is_speech and @mute is not :for_news {
    if has_paused { @phrase_start = @now }
    if has_paused and @mute is :open { @numbered.push(@now) }
    @last_spoke_at = @now
    if @mute is :open {
      @words.push(Word { said_at: @now, phrase_start: @phrase_start })
    }
  }

  if @now - @last_spoke_at <= 15 { @under_way[@now] = @phrase_start }
}

// A merged frame has one word at each end.
fn Script.check_aired(edit self, frame: Frame) {
  for sample in Set.of([frame[0], frame[frame.size - 1]]) {
    if sample == 0 { continue }
    expect @words.get(@aired_count)?.said_at == Int(sample) - 1000
    @aired_count += 1
  }

  if @news_at == @now {
    expect @aired_count == @words.size
    @news_at = none
    @mute = :for_news
  }
}

// Returns how many ticks of the phrase had aired.
fn Script.dump(edit self) -> Int {
  if @mute is :open { @mute = :until_pause }
  start = @words.last()?.phrase_start else return 0
  @take_out(start)
}

// Strikes out the phrase's words that haven't aired, and returns how many ticks of it had.
fn Script.take_out(edit self, start: Int) -> Int {
  (aired, to_come) = (copy @words[..@aired_count], copy @words[@aired_count..])
  @words = aired + to_come.filter(word => word.phrase_start != start)
  last = aired.last_where(word => word.phrase_start == start) else return 0
  last.said_at - start + 1
}

// Returns none if the cut has to be refused.
fn Script.cut(edit self, number: Int) -> Int? {
  start = try @numbered.get(number - 1)
  if not @under_way.any((tick, phrase) => phrase == start and @now - tick <= 6000) { return none }
  if @mute is :open and @phrase_start == start and @now - @last_spoke_at < 15 {
    @mute = :until_pause
  }

  @take_out(start)
}

fn Script.dump_last(edit self, seconds: Int) -> Int {
  if @mute is :open { @mute = :until_pause }
  reached = @under_way.filter((tick, _) => @now - tick < seconds * 50).values()
  var aired = 0
  for start in Set.of(reached) { aired += @take_out(start) }
  aired
}

type Show {
  studio: Twins,
  script: Script,
  host: ClientId,
  caller: ClientId,
  producer: ClientId,
  transmitter: ClientId,
  is_caller_on_air: Bool = false,
}

fn Show.new() -> Show {
  var studio = Twins {}
  (host, caller) = (studio.admit(:host), studio.admit(:caller("ann")))
  (producer, transmitter) = (studio.admit(:producer), studio.admit(:transmitter))
  Show { studio, script: Script {}, host, caller, producer, transmitter }
}

fn Show.messages(edit self, id: ClientId) -> ignorable List<Message> { @studio.messages(id) }

fn Show.command(edit self, command: Command) -> List<Message> {
  @messages(@producer)
  @studio.obey(@producer, command)
  @messages(@producer)
}

fn Show.is_accepted(edit self, command: Command) -> Bool {
  @command(command).last() == :notice(:ok)
}

fn Show.tick(edit self, speaker: ClientId?) {
  sample = 1000 + @script.now + 1
  for id in [@host, @caller] {
    @studio.hear(id, if speaker == id { sample } else { 0 })
  }

  // Host and caller hear each other before the clock has moved.
  for (id, other) in [(@host, @caller), (@caller, @host)] {
    said = samples.frame(if speaker == other { sample } else { 0 })
    expect @messages(id) == if @is_caller_on_air { [:sound(said)] } else { [] }
  }

  @studio.tick()
  @script.tick(speaker == @host or (speaker == @caller and @is_caller_on_air))
  if @script.news_at == @script.now { @is_caller_on_air = false }
  [:sound(aired)] = @messages(@transmitter) else panic("the tick didn't send exactly one frame")
  @script.check_aired(aired)
  @messages(@producer)
}

fn Show.play(edit self, step: Step) {
  match step {
    :host_talks(length) => for _ in 0..length { @tick(@host) }
    :caller_talks(length) => for _ in 0..length { @tick(@caller) }
    :pause(length) => for _ in 0..length { @tick(none) }
    :cut(back) => {
      number = max(@script.numbered.size - back, 0)
      told = @command(:cut(number))
      aired = if told[0] is :notice(:cut(_, removal)) { removal.aired } else { none }
      expect aired == @script.cut(number)
    }
    :dump_last(seconds) => {
      [:notice(:dumped(removal)), ..] =
        @command(:dump_last(seconds)) else panic("it wasn't reported")
      expect removal.aired == @script.dump_last(seconds)
    }
    :dump => {
      [:notice(:dumped(removal)), ..] = @command(:dump) else panic("the dump wasn't reported")
      expect removal.aired == @script.dump()
    }
    :resume => {
      expect @is_accepted(:resume) == (@script.mute is not :open)
      if @script.mute is not :open { @script.last_spoke_at = -100 }
      @script.mute = :open
    }
    :take_caller => if @is_accepted(:put_on_air(@caller)) { @is_caller_on_air = true }
    :caller_redials => {
      @studio.leave(@caller)
      @caller = @studio.admit(:caller("ann"))
      @is_caller_on_air = false
    }
    :news(seconds) => if @script.news_at is none and @is_accepted(:schedule_news(seconds % 16)) {
      @script.news_at = @script.now + Int(seconds % 16) * 50
    }
  }
}

test "whatever happens in a show, just the words that weren't taken out air" (steps: List<Step>) {
  var show = Show()
  for step in steps {
    show.play(step)
    show.studio.compare_all()
  }

  show.play(:pause(delay))
  expect show.script.aired_count == show.script.words.size
}

test "a dump is exact about a word that was merged with the gap after it" {
  var show = Show()
  for step in [Step.news(2), :host_talks(each(1..=20)), :pause(60), :dump] { show.play(step) }
}

test "a producer who reads nothing is cut off after 500 notices" {
  var show = Show()
  for _ in 0..251 { show.play(:caller_redials) }
  expect show.messages(show.producer).size == 500
}

test "a caller who floods the line doesn't flood the host" {
  var show = Show()
  show.play(:take_caller)
  for _ in 0..1000 { show.studio.hear(show.caller, 1000) }
  expect show.messages(show.host).size == 25
}

test "when every line is taken, callers are turned away and the studio isn't" {
  var show = Show()
  for _ in 1..max_callers { _ = show.studio.admit(:caller("bo")) }
  expect show.studio.join(:caller("cy")) is none
  expect show.studio.join(each(Arrival.host, :producer, :transmitter)) is not none

  expect show.is_accepted(:drop(show.caller))
  expect show.studio.join(:caller("cy")) is not none
}

// A rehearsal is a wilder show, in which anyone does anything. Only the plain studio judges it.
type Speaker = host | ann | bo

// Each murmur is too soft to be speech, but some pairs of them aren't. Two shouts clip.
type Voice = nothing | silence | murmur | speech | shout

// The wind-down takes 26 s, so this reaches to either side of it.
type SecondsToNews = Int where 0 <= it <= 28

type Cue =
  | talk(host: Voice, callers: Voice, Length)
  | talk_in_bursts(Speaker, Voice, Length)  // Each burst is as late as it's long.
  | send_ahead(Speaker, Voice, Length)
  | hold_up(Voice, Length)  // The relay wakes to find that much of the host's sound waiting.
  | fall_behind(Length)     // That many ticks are due, and the next cues come before they run.
  | long_pause
  | long_stall(Length)  // Nobody sends anything, for about as long as a speaker is waited for.
  | hang_up(Speaker)
  | redial(Speaker)
  | put_on_air(Speaker)
  | line_up(Speaker)
  | next_off
  | drop(Speaker)
  | list_held
  | cut(PhrasesBack)
  | dump
  | dump_last(SecondsBack)
  | resume
  | news(SecondsToNews)
  | news_off
  | status

type Rehearsal {
  studio: Twins = Twins {},
  speakers: Map<Speaker, ClientId> = Map(),  // each one's latest connection, even if it has ended
  producers: List<ClientId> = [],
  transmitters: List<ClientId> = [],
  frames_sent: Int = 0,
}

fn Rehearsal.new() -> Rehearsal {
  var rehearsal = Rehearsal {}
  for _ in 0..2 {
    rehearsal.producers.push(rehearsal.studio.admit(:producer))
    rehearsal.transmitters.push(rehearsal.studio.admit(:transmitter))
  }

  for speaker in Speaker.all { rehearsal.play(:redial(speaker)) }
  rehearsal
}

fn Rehearsal.say(edit self, speaker: Speaker, voice: Voice) {
  @frames_sent += 1
  sample = match voice {
    :nothing => return
    :silence => 0
    :murmur => 199 - @frames_sent % 197
    :speech => 200 + @frames_sent % 997
    :shout => -20_000 - @frames_sent % 997
  }

  @studio.hear(@speakers[speaker], sample)
}

fn Rehearsal.tick(edit self, kind: TickKind = :ordinary) {
  @studio.compare_all()
  @studio.hear(@transmitters[0], 9999)  // A transmitter can send sound too.
  @studio.tick(kind)
}

fn Rehearsal.command(edit self, command: Command) {
  @producers.reverse()
  @studio.obey(@producers[0], command)
}

fn Rehearsal.play(edit self, cue: Cue) {
  match cue {
    :talk(host, callers, length) => for _ in 0..length {
      for speaker in Speaker.all {
        @say(speaker, if speaker is :host { host } else { callers })
      }

      @tick()
    }
    :talk_in_bursts(speaker, voice, length) => for _ in 0..3 {
      for _ in 0..length { @tick() }
      for _ in 0..length { @say(speaker, voice) }
    }
    :send_ahead(speaker, voice, length) => for _ in 0..length { @say(speaker, voice) }
    :hold_up(voice, length) => {
      @studio.fall_behind(length)
      for _ in 0..length { @say(:host, voice) }
      for _ in 0..length { @tick(:held_up) }
    }
    :fall_behind(length) => @studio.fall_behind(length)
    :long_pause => for _ in 0..2 { @play(:talk(:silence, :silence, 50)) }
    :long_stall(length) => for _ in 0..120 + length { @tick() }
    :hang_up(speaker) => if @studio.plain.clients().has(@speakers[speaker]) {
      @studio.leave(@speakers[speaker])
    }
    :redial(:host) => @speakers[:host] = @studio.admit(:host)
    :redial(caller) => if @studio.join(:caller(CallerName(caller.name))) is some(id) {
      @speakers[caller] = id
    }
    :put_on_air(speaker) => @command(:put_on_air(@speakers[speaker]))
    :line_up(speaker) => @command(:line_up(@speakers[speaker]))
    :next_off => @command(:cancel_line_up)
    :drop(speaker) => @command(:drop(@speakers[speaker]))
    :list_held => @command(:list_held)
    :cut(back) => @command(:cut(max(@studio.plain.numbered_phrases().size - back, 0)))
    :dump => @command(:dump)
    :dump_last(seconds) => @command(:dump_last(seconds))
    :resume => @command(:resume)
    :news(seconds) => @command(:schedule_news(seconds))
    :news_off => @command(:cancel_news)
    :status => @command(:status)
  }

  @studio.compare_all()
}

fn rehearse(cues: [Cue]) {
  var rehearsal = Rehearsal()
  for cue in cues { rehearsal.play(cue) }
  rehearsal.play(:status)
  rehearsal.play(:list_held)
  rehearsal.play(:long_pause)
}

// Few generated shows would get a caller on air before they lost the margin, so half start there.
test "whatever anyone does, each client is sent just what the plain studio sends" (
  cues: List<Cue>,
) {
  opening: List<Cue> = each([], [Cue.put_on_air(:ann)])
  rehearse(opening + cues)
}

test "whatever happens around a line-up, each client is sent just what the plain studio sends" (
  before: List<Cue>,
  after: List<Cue>,
) {
  rehearse([Cue.line_up(:ann), :line_up(:bo)] + before + [Cue.hang_up(:ann)] + after)
}

test "frames that the last caller left waiting air ahead of the lined-up caller's" {
  rehearse([
    :put_on_air(:ann),
    :line_up(:bo),
    :send_ahead(:ann, :speech, each(1, 24, 25)),
    :send_ahead(:bo, :shout, 5),
    each(Cue.hang_up(:ann), :drop(:ann)),
    :talk(:silence, :speech, 30),
    each(Cue.status, :dump, :cut(0)),
  ])
}

test "callers who keep redialing fill the lines" { rehearse(List.filled(99, Cue.redial(:bo))) }

test "a take is accepted up to the very tick at which the wind-down starts" {
  for ticks in 49..=51 {
    rehearse([:news(27), :talk(:speech, :nothing, ticks), :put_on_air(:ann)])
  }
}

test "a take is accepted from the very tick at which the margin is back" {
  voice = each(Voice.murmur, :speech, :nothing)
  for ticks in 39..=41 {
    rehearse([
      :talk(:speech, :nothing, 60),
      :dump,
      :talk(voice, :nothing, ticks),
      :put_on_air(:ann),
    ])
  }
}

test "only a speaker who is on air, and has sent a frame there, holds a phrase open" {
  change: List<Cue> = each(
    [],
    [Cue.hang_up(:host)],
    [Cue.redial(:host)],
    [Cue.hang_up(:ann)],
    [Cue.hang_up(:bo)],
    [Cue.drop(:ann), Cue.put_on_air(:bo)],
  )
  (host, callers) = each((Voice.nothing, Voice.silence), (Voice.silence, Voice.nothing))
  rehearse(
    [Cue.put_on_air(:ann), :talk(:speech, :silence, 5)]
      + change
      + [Cue.talk(host, callers, 20), :talk(:speech, :speech, 5), :dump]
  )
}

test "lost words keep a phrase going through the gaps around them, but not through a pause" {
  (speaker, gap) = (each(Speaker.host, :ann), each(14, 15))
  rehearse([
    :put_on_air(:ann),
    :send_ahead(speaker, :speech, 25 - gap),
    :send_ahead(speaker, :silence, gap),
    :send_ahead(speaker, each(Voice.murmur, :speech), 1),
    :talk(:nothing, :nothing, 1),
    :talk(:silence, :silence, each(14, 15)),
    if speaker is :host { :talk(:speech, :silence, 30) } else { :talk(:silence, :speech, 30) },
    :dump,
  ])
}

test "the delay is rebuilt during the news, even if the host has stopped sending" {
  rehearse([:news(2), :talk(:speech, :nothing, 50), :talk(:speech, :nothing, 50), :long_stall(1)])
}

test "a dump mutes what's waiting in the fuller microphone, wherever the speech is in it" {
  (ahead, other) = each((Speaker.host, Speaker.ann), (Speaker.ann, Speaker.host))
  rehearse([
    :put_on_air(:ann),
    :send_ahead(ahead, :murmur, each(1, 15, 24)),
    :send_ahead(ahead, :speech, 1),
    :send_ahead(other, :murmur, 2),
    each(Cue.dump, :dump_last(1)),
  ])
}

test "a resume discards what's waiting in either microphone" {
  rehearse([:put_on_air(:ann), :send_ahead(each(Speaker.host, :ann), :speech, 20), :dump, :resume])
}

test "a dump takes a phrase's first word, even if it was merged with the quiet before it" {
  rehearse([
    :news(2),
    :talk(:speech, :nothing, each(10, 11)),
    :talk(:murmur, :nothing, 15),
    :talk(:speech, :nothing, 5),
    :dump,
  ])
}

test "a cut is exact about the frames that the wind-down has merged, within and between phrases" {
  rehearse([
    :news(2),
    :talk(:speech, :nothing, each(1..=4)),
    :talk(:murmur, :nothing, each(15, 16, 18)),
    :talk(:speech, :nothing, each(1, 2, 5)),
    :list_held,
    :cut(each(0, 1)),
  ])
}

test "a hold-up neither splits a remark, nor lets the rest of a dumped one out" {
  var studio = Twins {}
  (host, producer) = (studio.admit(:host), studio.admit(:producer))
  transmitter = studio.admit(:transmitter)
  dump_at = each(5, 75)
  for now in 0..80 {
    // All that's said in the hold-up arrives as it ends, and only 25 frames of that fit.
    was_held_up = 10 <= now < 70
    count = if now == 10 { 60 } else if was_held_up { 0 } else { 1 }
    for _ in 0..count { studio.hear(host, 6000) }
    if now == dump_at { studio.obey(producer, :dump) }
    studio.tick(if was_held_up { :held_up } else { :ordinary })
  }

  for _ in 0..delay { studio.tick() }
  aired = max(dump_at - delay, 0)
  expect studio.messages(producer)[0]
    == :notice(:dumped(delay_line.Removal { removed: dump_at - aired, aired }))
  expect studio.messages(transmitter).count(message => message == :sound(samples.frame(6000)))
    == aired
}

test "only a producer is obeyed" {
  var show = Show()
  show.studio.real.obey(each(show.host, show.caller, show.transmitter), :dump)
  show.studio.compare_all()
}

// After three seconds the speaker counts as silent, and then it takes 300 ms to end the phrase.
test "a remark that stalls on the network is one phrase, if the stall is under 3.3 s" {
  (stall, dumps_needed) = each((14, 1), (15, 1), (164, 1), (165, 2))
  long_delay = 200
  var studio = Twins {
    real: Studio(long_delay, model.speech_level),
    plain: PlainStudio(long_delay),
  }

  (host, producer) = (studio.admit(:host), studio.admit(:producer))
  transmitter = studio.admit(:transmitter)
  for (burst, ticks) in [(5, 5 + stall), (stall, 5)] {
    for _ in 0..burst { studio.hear(host, 6000) }
    for _ in 0..ticks { studio.tick() }
  }

  dumps = each(1, 2)
  for _ in 0..dumps { studio.obey(producer, :dump) }
  for _ in 0..long_delay { studio.tick() }
  aired = studio.messages(transmitter).count(message => message != :sound(sound.silence))
  expect aired == if dumps < dumps_needed { 5 } else { 0 }
}
