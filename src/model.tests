// A slow, plain studio, written from README.md and NOTES.md, that says exactly what every client is
// sent. It shares no rule or constant with the real one. It marks no frames either: it keeps all
// that was said, and looks back through that at each command.
import ./clients { ClientId, Message, Outbox }
import ./delay_line { Removal, HeldPhrase }
import ./desk { CallerName, Command, Notice, Refusal, Status }
import ./phrase_log { Who }
import ./samples
import ./sound { Frame }
import ./studio { Arrival }

pub const speech_level = 200

fn is_loud(sample: Int) -> Bool { sample.abs() >= speech_level }

// `at` is its place in all that its voice was sent, and `lost_words` came just after it.
data Sample { value: Int, at: Int, lost_words: Int = 0 }

fn Sample.is_quiet(self) -> Bool { not is_loud(@value) and @lost_words == 0 }

// `backed_up` is how many ticks in a row have taken one of three frames or more.
type Voice {
  waiting: List<Sample> = [],
  taken: List<Sample> = [],
  backed_up: Int = 0,
  sent: List<Int> = [],  // lost or not, with silence for each tick of a speaker who isn't there
  before_dump: Int = 0,  // how many of those were said before the latest dump
}

// Whether it was said before a dump, or in a phrase of this voice's that had begun by then.
fn Voice.is_dumped(self, sample: Sample) -> Bool {
  for at in @before_dump..=sample.at {
    if not @sent[..at].last_items(15).any(is_loud) { return false }
  }

  true
}

fn Voice.can_skip(self) -> Bool {
  @backed_up >= 50
    and @waiting.size >= 3
    and (@taken.last_items(15) + [@waiting[0]]).all(sample => sample.is_quiet())
}

// The one who is further behind goes first, and two who are level go together.
fn catch_up(edit host: Voice, edit caller: Voice) {
  loop {
    most = max(host.waiting.size, caller.waiting.size)
    if [host, caller].any(voice => voice.waiting.size == most and not voice.can_skip()) { return }
    if host.waiting.size == most { host.waiting.remove(0) }
    if caller.waiting.size == most { caller.waiting.remove(0) }
  }
}

fn Voice.next(edit self, is_missing: Bool) -> Sample {
  @backed_up = if @waiting.size >= 3 { @backed_up + 1 } else { 0 }
  if @waiting.is_empty() {
    silence = Sample { value: 0, at: @sent.size }
    if not is_missing { @sent.push(0) }
    return silence
  }

  @taken = @taken.last_items(15) + [@waiting[0]]
  @waiting.remove(0)
}

// A frame in the delay, and the ticks whose sound is in it.
data Held { frame: Frame, ticks: List<Int> }

// Every tick for which a phrase has lasted, those with its words, and who was loud enough in any.
pub data Phrase {
  is_numbered: Bool,
  ticks: List<Int> = [],
  words: List<Int> = [],
  speakers: Set<Who> = Set(),
}

// A speaker owed frames at some moment, and has paid them once they have sent `end` in all.
data Owed { speaker: ClientId, end: Int }

data News { at: Int, pace: Int }

type Mute = open | dumped | for_news

pub type PlainStudio {
  full_delay: Int,
  held: List<Held>,
  now: Int = 0,
  spoken: List<Int> = [],  // the ticks with speech since the last resume, muted or not
  words: List<Int> = [],   // the ticks with speech that was let in and hasn't been dumped
  resumes: List<Int> = [],
  phrases: List<Phrase> = [],
  let_in: Set<Int> = Set(),            // the ticks that weren't muted
  aired: Set<Int> = Set(),             // the ticks whose sound has left the delay
  losses: Set<Int> = Set(),            // the ticks just after which words were lost
  missing: Set<Int> = Set(),           // the ticks at which a speaker's frame hadn't come
  missed: Map<ClientId, Int> = Map(),  // how many in a row, for each who has sent a frame on air
  sent: Map<ClientId, Int> = Map(),
  owes: Map<ClientId, Int> = Map(),
  // the ticks since each one's last frame, but for hold-ups
  silent_for: Map<ClientId, Int> = Map(),
  due: Int = 0,
  off_air: List<Owed> = [],
  dumped: List<Owed> = [],
  mute: Mute = :open,
  news: News? = none,
  host_voice: Voice = Voice {},
  caller_voice: Voice = Voice {},
  arrivals: Map<ClientId, Arrival> = Map(),
  outboxes: Map<ClientId, Outbox> = Map(),
  host: ClientId? = none,
  on_air: ClientId? = none,
  last_named: ClientId? = none,  // in a `next`, unless a `next off` has followed
  have_been_on_air: Set<ClientId> = Set(),
}

pub fn PlainStudio.new(full_delay: Int) -> PlainStudio {
  PlainStudio {
    full_delay,
    held: List.filled(full_delay, Held { frame: samples.frame(0), ticks: [0] }),
  }
}

pub fn PlainStudio.clients(self) -> List<ClientId> { @outboxes.keys() }

pub fn PlainStudio.take_output(edit self, id: ClientId) -> Outbox {
  edit outbox = @outboxes.get(id) else panic("that client has left")
  Outbox { messages: replace(edit outbox.messages, []), is_last: outbox.is_last }
}

fn PlainStudio.send(edit self, id: ClientId?, message: Message) {
  edit outbox = @outboxes.get(id else return) else return
  if outbox.messages.size == 500 { outbox.is_last = true }
  if not outbox.is_last { outbox.messages.push(message) }
}

fn PlainStudio.send_to_all(edit self, arrival: Arrival, message: Message) {
  for id in @arrivals.keys() {
    if @arrivals[id] == arrival { @send(id, message) }
  }
}

fn PlainStudio.announce(edit self, notice: Notice) { @send_to_all(:producer, :notice(notice)) }

fn PlainStudio.caller_name(self, id: ClientId) -> CallerName? {
  if @arrivals.get(id) is some(:caller(name)) { name } else { none }
}

fn PlainStudio.lined_up(self) -> ClientId? {
  id = try @last_named
  if @arrivals.has(id) and not @have_been_on_air.has(id) { id } else { none }
}

// A speaker owes frames while their next is late, by up to three seconds.
fn PlainStudio.owed_by(self, speakers: [ClientId?]) -> List<Owed> {
  speakers.filter_map(each => {
    speaker = try each
    count = try @owes.get(speaker)
    if count > 1 { Owed { speaker, end: @sent[speaker] + count } } else { none }
  })
}

pub fn PlainStudio.note_time(edit self, due: Int) {
  while @due < due {
    @due += 1
    for _, edit count in @owes { count += 1 }
  }
}

pub fn PlainStudio.ticks_run(self) -> Int { @now }

fn PlainStudio.is_unpaid(self, owed: Owed) -> Bool { @sent[owed.speaker] < owed.end }

fn PlainStudio.put_on_air(edit self, id: ClientId, name: CallerName) {
  @on_air = id
  @have_been_on_air.add(id)
  @off_air += @owed_by([id])
  @announce(:on_air(id, name))
}

fn PlainStudio.start_next_call(edit self) {
  id = @lined_up() else return
  name = @caller_name(id) else panic("only a caller can be lined up")
  if @on_air is none and @has_margin() and @mute is not :for_news { @put_on_air(id, name) }
}

fn PlainStudio.hang_up(edit self, id: ClientId) {
  if @caller_name(id) is not none { @announce(:gone(id)) }
  if @host == id { @host = none }
  if @on_air == id { @on_air = none }
  @arrivals.retain((other, _) => other != id)
  @outboxes[id].is_last = true
}

pub fn PlainStudio.has_room_for(self, arrival: Arrival) -> Bool {
  arrival is not :caller(_) or @arrivals.count((_, other) => other is :caller(_)) < 100
}

pub fn PlainStudio.join(edit self, id: ClientId, arrival: Arrival) {
  expect not @outboxes.has(id)
  @arrivals[id] = arrival
  @outboxes[id] = Outbox {}
  if arrival is :caller(name) { @announce(:waiting(id, name)) }
  if arrival is :host {
    if @host is some(previous) { @hang_up(previous) }
    @host = id
  }
}

pub fn PlainStudio.leave(edit self, id: ClientId) {
  @hang_up(id)
  @outboxes.swap_remove(id)
  @start_next_call()
}

pub fn PlainStudio.hear(edit self, speaker: ClientId, sample: Int) {
  was_off_air = @off_air.any(owed => owed.speaker == speaker and @is_unpaid(owed))
  was_dumped = @dumped.any(owed => owed.speaker == speaker and @is_unpaid(owed))
  @sent.increment(speaker)
  @silent_for[speaker] = 0
  @owes[speaker] = if @due > @now + 1 { max((@owes.get(speaker) else 0) - 1, 0) } else { 0 }
  if was_off_air or (speaker != @host and speaker != @on_air) { return }
  @missed[speaker] = 0
  edit voice = if speaker == @host { @host_voice } else { @caller_voice }
  voice.sent.push(sample)
  if was_dumped { voice.before_dump = voice.sent.size }
  if voice.waiting.size == 25 {
    if is_loud(sample) { voice.waiting[24].lost_words += 1 }
    return
  }

  voice.waiting.push(Sample { value: sample, at: voice.sent.size - 1 })
  @send(if speaker == @host { @on_air } else { @host }, :sound(samples.frame(sample)))
}

fn PlainStudio.wanted_delay(self) -> Int {
  news = @news else return @full_delay
  ((news.at - @now - 500) / 20).clamp(0, @full_delay)
}

fn PlainStudio.has_margin(self) -> Bool {
  @held.size == @full_delay and @wanted_delay() == @full_delay
}

fn PlainStudio.announce_margin(edit self, had_margin: Bool) {
  if had_margin and not @has_margin() { @announce(:margin_lost) }
  if @has_margin() and not had_margin { @announce(:margin_restored) }
}

// Returns whether the speaker's frame is missing.
fn PlainStudio.note_missing(
  edit self,
  speaker: ClientId?,
  voice: Voice,
  was_held_up: Bool,
) -> Bool {
  edit missed = @missed.get(speaker else return false) else return false
  if voice.waiting.size > 0 or missed == 150 { return false }
  @missing.add(@now)
  if not was_held_up { missed += 1 }
  true
}

// Whether 300 ms of quiet lie between two ticks, given that no speech was heard between them.
fn PlainStudio.has_pause_between(self, earlier: Int, later: Int) -> Bool {
  var quiet = 0
  for tick in earlier + 1..later {
    if not @missing.has(tick) { quiet += 1 }
    if quiet == 15 { return true }
    if @losses.has(tick) { quiet = 0 }
  }

  false
}

pub fn PlainStudio.tick(edit self, was_held_up: Bool) {
  had_margin = @has_margin()
  @now += 1
  @note_time(@now)
  if not was_held_up {
    for speaker in @silent_for.keys() { @silent_for.increment(speaker) }
  }

  @owes.retain((speaker, _) => @silent_for[speaker] - 1 <= 150)
  @off_air.retain(owed => @silent_for[owed.speaker] - 1 <= 150)
  @dumped.retain(owed => @silent_for[owed.speaker] - 1 <= 150)
  is_host_missing = @note_missing(@host, @host_voice, was_held_up)
  is_caller_missing = @note_missing(@on_air, @caller_voice, was_held_up)
  if @mute is :for_news { @missing.swap_remove(@now) }

  catch_up(edit @host_voice, edit @caller_voice)
  (host, caller) = (@host_voice.next(is_host_missing), @caller_voice.next(is_caller_missing))
  if host.lost_words + caller.lost_words > 0 and @mute is not :for_news { @losses.add(@now) }
  live = (host.value + caller.value).clamp(-32_768, 32_767)
  has_paused = @spoken.last().map(tick => @has_pause_between(tick, @now)) else true
  has_come_through = not @host_voice.is_dumped(host)
    and not @caller_voice.is_dumped(caller)
    and not @dumped.any(owed => [@host, @on_air].has(owed.speaker) and @is_unpaid(owed))
  if @mute is :dumped and has_come_through and has_paused { @mute = :open }

  is_speech = (is_loud(live) or (was_held_up and not has_paused)) and @mute is not :for_news
  if is_speech { @spoken.push(@now) }
  if is_speech and @mute is :open { @words.push(@now) }
  if @mute is :open { @let_in.add(@now) }
  if is_speech and has_paused { @phrases.push(Phrase { is_numbered: @mute is :open }) }
  if is_speech or not has_paused {
    edit phrase = @phrases[@phrases.size - 1]
    phrase.ticks.push(@now)
    if is_speech and @mute is :open { phrase.words.push(@now) }
    if is_loud(host.value) { phrase.speakers.add(:host) }
    if is_loud(caller.value) { phrase.speakers.add(:caller) }
  }

  is_pause = (has_paused and not is_speech) or @mute is :dumped
  @take_in(if @mute is :open { live } else { 0 }, is_pause)
  leaving = @held.remove(0)
  @aired.extend(leaving.ticks)
  @send_to_all(:transmitter, :sound(leaving.frame))

  if @news?.at == @now {
    expect @held.is_empty()
    (@news, @mute) = (none, :for_news)
    if @on_air is some(id) { @hang_up(id) }
    @announce(:news_started)
  }

  @announce_margin(had_margin)
  @start_next_call()
}

fn PlainStudio.take_in(edit self, sample: Int, is_pause: Bool) {
  fresh = Held { frame: samples.frame(sample), ticks: [@now] }
  if is_pause and @held.size > @wanted_delay() { return }
  if is_pause and @held.size < @wanted_delay() { @held.push(fresh) }
  if not is_pause and @news is some(news) and @held.size * news.pace > news.at - @now {
    last = @held.remove(@held.size - 1)
    @held.push(Held { frame: sound.crossfade(last.frame, fresh.frame), ticks: last.ticks + [@now] })
  } else {
    @held.push(fresh)
  }
}

pub fn PlainStudio.obey(edit self, producer: ClientId, command: Command) {
  had_margin = @has_margin()
  refusal = @carry_out(producer, command)
  @announce_margin(had_margin)
  @start_next_call()
  @send(producer, :notice(if refusal is some(reason) { :refused(reason) } else { :ok }))
}

fn PlainStudio.carry_out(edit self, producer: ClientId, command: Command) -> Refusal? {
  match command {
    :put_on_air(id) => {
      name = @caller_name(id) else return :no_such_caller
      if @on_air is not none { return :caller_on_air }
      if not @has_margin() { return :no_margin }
      @put_on_air(id, name)
    }
    :line_up(id) => {
      name = @caller_name(id) else return :no_such_caller
      if id == @on_air { return :caller_on_air }
      @last_named = id
      @announce(:lined_up(id, name))
    }
    :cancel_line_up => {
      @last_named = none
      @announce(:line_up_canceled)
    }
    :drop(id) => if @caller_name(id) is none { return :no_such_caller } else { @hang_up(id) }
    :list_held => @list_held(producer)
    :cut(number) => return @cut(number)
    :dump => @dump()
    :dump_last(seconds) => @dump_last(seconds)
    :resume => {
      if @mute is :open { return :not_muted }
      (@mute, @spoken) = (:open, [])
      @host_voice = Voice { taken: @host_voice.taken, backed_up: @host_voice.backed_up }
      @caller_voice = Voice { taken: @caller_voice.taken, backed_up: @caller_voice.backed_up }
      @dumped = []
      @off_air += @owed_by([@host, @on_air])
      @resumes.push(@now)
    }
    :schedule_news(seconds) => {
      ticks = seconds * 50
      if ticks == 0 or ticks < 2 * @held.size { return :too_soon }
      @news = News { at: @now + ticks, pace: min(ticks / max(@held.size, 1), 10) }
    }
    :cancel_news => @news = none
    :status => @report_status(producer)
  }

  none
}

pub fn PlainStudio.numbered_phrases(self) -> List<Phrase> {
  @phrases.filter(phrase => phrase.is_numbered)
}

fn Held.has_any(self, ticks: [Int]) -> Bool { @ticks.any(tick => ticks.has(tick)) }

fn PlainStudio.list_held(edit self, producer: ClientId) {
  for i, phrase in @numbered_phrases() {
    ahead = @held.find_where(held => held.has_any(phrase.words)) else continue
    listed = HeldPhrase {
      number: i + 1,
      who: if phrase.speakers.keys() is [only] { only } else { :both },
      length: phrase.words[phrase.words.size - 1] - phrase.words[0] + 1,
      airs_in: if @aired.has(phrase.words[0]) { 0 } else { ahead },
    }

    @send(producer, :notice(:held(listed)))
  }
}

fn PlainStudio.aired_of(self, phrase: Phrase) -> Int {
  last = phrase.words.last_where(tick => @aired.has(tick)) else return 0
  last - phrase.words[0] + 1
}

// Returns how many frames that was.
fn PlainStudio.remove(edit self, gone: [Held]) -> Int {
  @held.retain(held => not gone.any(other => other.ticks == held.ticks))
  @words.retain(tick => not gone.any(held => held.ticks.has(tick)))
  gone.size
}

fn PlainStudio.cut(edit self, number: Int) -> Refusal? {
  phrase = @numbered_phrases().get(number - 1) else return :no_such_phrase
  last_tick = phrase.ticks[phrase.ticks.size - 1]
  if @now - last_tick > 120 * 50 { return :no_such_phrase }

  own_ticks = phrase.ticks.filter(tick => @let_in.has(tick))
  other_words = @words.filter(tick => not phrase.words.has(tick))
  removed = @remove(@held.filter(held => held.has_any(own_ticks) and not held.has_any(other_words)))
  @announce(:cut(number, Removal { removed, aired: @aired_of(phrase) }))

  goes_on = @spoken.last().map(tick => not @has_pause_between(tick, @now + 1)) else false
  if last_tick == @now and goes_on and @mute is :open { @mute = :dumped }
  none
}

fn PlainStudio.dump(edit self) {
  start = @latest_phrase_start()
  removed = @remove(@held.filter(held => held.ticks.any(tick => tick >= start)))

  // Whatever is left of the phrase has aired.
  aired = if @words.last() is some(last) and last >= start { last - start + 1 } else { 0 }
  @finish_dump(Removal { removed, aired })
}

fn PlainStudio.dump_last(edit self, seconds: Int) {
  ticks = List.filled_by(seconds * 50, back => @now - back)
  reached = @phrases.filter(phrase => phrase.ticks.any(tick => ticks.has(tick)))
  said = Set.of(ticks + reached.flat_map(phrase => phrase.ticks)).intersection(@let_in)
  removed = @remove(@held.filter(held => held.ticks.any(tick => said.has(tick))))
  @finish_dump(Removal { removed, aired: reached.sum(phrase => @aired_of(phrase)) })
}

fn PlainStudio.finish_dump(edit self, removal: Removal) {
  @announce(:dumped(removal))
  if @mute is not :for_news { @mute = :dumped }
  @host_voice.before_dump = @host_voice.sent.size
  @caller_voice.before_dump = @caller_voice.sent.size
  @dumped += @owed_by([@host, @on_air])
}

// Goes back from the last word until there's 300 ms of quiet, or a resume.
fn PlainStudio.latest_phrase_start(self) -> Int {
  var start = @words.last() else return 0
  for _, earlier in reverse @words {
    if @has_pause_between(earlier, start) or @resumes.any(tick => earlier <= tick < start) { break }
    start = earlier
  }

  start
}

fn PlainStudio.report_status(edit self, producer: ClientId) {
  status = Status {
    delay: @held.size,
    full_delay: @full_delay,
    is_muted: @mute is not :open,
    to_news: @news.map(news => Size(news.at - @now)),
  }

  @send(producer, :notice(:status(status)))
  for id in @arrivals.keys() {
    name = @caller_name(id) else continue
    on_hold: Notice = if id == @lined_up() { :lined_up(id, name) } else { :waiting(id, name) }
    @send(producer, :notice(if id == @on_air { :on_air(id, name) } else { on_hold }))
  }
}
