// The state that all connections share, and its rules. It's changed in place, where a panic would
// take the station off the air, so its guards are proved.
must only panic explicitly

part studio/specs

import ./clients { ClientId, Clients, Message, Outbox, Role }
import ./delay_line { Delay, DelayLine }
import ./desk { CallerName, Command, DumpSeconds, Notice, Refusal, Status }
import ./hold_ups { TickKind, Time }
import ./ledger { Ledger }
import ./mixer { Mixer, Side }
import ./phrase_log { PhraseNumber }
import ./phrases { Heard }
import ./sound { Frame, Level }

const max_callers = 100

pub type Arrival = host | caller(CallerName) | producer | transmitter

pub fn Arrival.role(self) -> Role {
  match self {
    :host => :host
    :caller(_) => :caller
    :producer => :producer
    :transmitter => :transmitter
  }
}

pub type Studio {
  line: DelayLine,
  mixer: Mixer,
  clients: Clients = Clients(),
  host: ClientId? = none,
  callers: Map<ClientId, CallerName> = Map(),  // All but `caller_on_air` are on hold.
  caller_on_air: ClientId? = none,
  lined_up: ClientId? = none,
  time: Time = Time(),
  ledger: Ledger = Ledger(),
  had_margin: Bool = true,  // what the producers were last told
}
  claim if @host is some(id) { @clients.role_of(id) == :host }
  claim every id, _ in @callers { @clients.role_of(id) == :caller }
  claim if @caller_on_air is some(id) { @callers.has(id) }
  claim if @lined_up is some(id) { @callers.has(id) and @caller_on_air != id }

  // Frames enter a microphone only when they're heard, and leave only at a tick or a resume. Only a
  // dump adds to those that must be muted.
  claim every method except [
    hear,
    tick,
    obey,
    carry_out,
    dump,
    dump_last,
    mute_in_transit,
    resume,
  ] { @has_in_transit_of(old self) }

  // No command can cut short the wait for a speaker who has stalled, or prolong it.
  claim every method except [hear, tick] {
    every side: Side {
      @mixer.microphone(side).waits_as((old @mixer).microphone(side))
    }
  }

  // The five that are left out each claim what they do instead.
  claim every method except [join, leave, hear, tick, take_output] {
    every id: ClientId { only_tells_producers(old @clients, @clients, id) }
  }

  // Only a tick or a command changes the delay line.
  claim every method except [tick, obey, carry_out, cut, dump, dump_last, resume] {
    identical(@line, old @line)
  }
  claim every method { @line.full_delay == old @line.full_delay }
  claim every method { @mixer.speech_level == old @mixer.speech_level }

  // Only these change who is speaking or lined up, and each claims how.
  claim every method except [join, leave] { @host == old @host }
  claim every method except [
    leave,
    tick,
    end_show,
    obey,
    carry_out,
    put_on_air,
    take_lined_up,
    end_call,
  ] { @caller_on_air == old @caller_on_air }
  claim every method except [
    leave,
    tick,
    obey,
    carry_out,
    put_on_air,
    line_up,
    take_lined_up,
    end_call,
  ] { @lined_up == old @lined_up }

  // A caller on air never loses their place to another. They leave it only when their call ends.
  claim every method {
    if old @caller_on_air is some(id) and @callers.has(id) { @caller_on_air == id }
  }

  // No new caller goes on air without the whole delay, or once the wind-down has begun.
  claim every method {
    if @caller_on_air is not none and @caller_on_air != old @caller_on_air {
      @line.is_safe_for_new_caller()
    }
  }

  // From the news to the resume, nobody goes on air but by a `take`.
  claim every method except [obey, carry_out, put_on_air] {
    if @line.is_closed() and @caller_on_air is not none { @caller_on_air == old @caller_on_air }
  }

  // Nothing else touches the count of owed frames.
  claim every method except [
    leave,
    hear,
    tick,
    obey,
    carry_out,
    put_on_air,
    take_lined_up,
    dump,
    dump_last,
    mute_in_transit,
    resume,
  ] { identical(@ledger, old @ledger) }

  // What a caller owes on going on air is discarded, and only frames and time change what's owed.
  claim every method {
    if @caller_on_air != old @caller_on_air { @ledger.discards_owed(@caller_on_air, @time) }
  }
  claim every method except [hear, tick] { @ledger.keeps_debts_of(old @ledger, @time) }
  claim every method except [note_time, tick] { @time == old @time }

pub fn Studio.new(delay: Delay, speech_level: Level) -> Studio {
  claim result.line.full_delay == delay and result.line.delay() == delay
  claim result.caller_on_air is none and result.lined_up is none

  Studio { line: DelayLine(delay), mixer: Mixer(speech_level) }
}

// Returns none for a caller who finds every line taken.
pub fn Studio.join(edit self, arrival: Arrival) -> ClientId? {
  claim (result is none) == (arrival is :caller(_) and old @callers.size >= 100)
  claim if result is some(id) {
    (@host == id) == (arrival is :host) and @callers.has(id) == (arrival is :caller(_))
  }

  claim arrival is :host or @host == old @host

  claim if result is some(id) {
    @clients.role_of(id) == arrival.role() and @clients.queued(id) == []
  }

  claim every id: ClientId {
    id == result or only_tells_producers(old @clients, @clients, id)
  }

  if arrival is :caller(_) and @callers.size >= max_callers { return none }
  id = @clients.add(arrival.role())
  match arrival {
    :host => {
      // A host who reconnects can't wait for the dead connection to time out.
      if @host is some(previous) { @clients.hang_up(previous) }
      @host = id
    }
    :caller(name) => {
      @callers[id] = name
      @announce(:waiting(id, name))
    }
    :producer | :transmitter => {}
  }

  id
}

pub fn Studio.leave(edit self, id: ClientId) {
  claim @clients.role_of(id) is none
  claim @host == if old @host == id { none } else { old @host }
  claim @has_moved_on(unless(old @caller_on_air, id), unless(old @lined_up, id))
  claim every other: ClientId {
    other == id or only_tells_producers(old @clients, @clients, other)
  }

  if @host == id { @host = none }
  if @callers.has(id) { @end_call(id) }
  @clients.remove(id)
  @take_lined_up()
}

// The other speaker hears a frame at once, and only if it's also on its way to the air. So one who
// sends too fast can't flood the other.
pub fn Studio.hear(edit self, speaker: ClientId, frame: Frame) {
  spec is_discarded = old @ledger.to_discard(speaker) > 0
  spec must_mute = old @ledger.to_mute(speaker) > 0
  spec is_host = old @host == speaker and not is_discarded
  spec is_caller = old @caller_on_air == speaker and not is_discarded
  spec from_host = is_host and old @mixer.microphone(:host).backlog() < 25
  spec from_caller = is_caller and old @mixer.microphone(:caller).backlog() < 25

  // Nobody else is heard, on air or off, and nor is what was owed on going on air or at a resume.
  claim is_host or is_caller or identical(self, Studio { ..old self, ledger: @ledger })
  claim if old @host == speaker or old @callers.has(speaker) {
    @ledger.has_counted_frame(old @ledger, speaker)
  } else {
    identical(@ledger, old @ledger)
  }

  // A speaker's frame goes to their microphone and to the other speaker, unless they're half a
  // second ahead. It goes to nobody else.
  claim every side: Side {
    (before, after) = ((old @mixer).microphone(side), @mixer.microphone(side))
    if @speaker_on(side) == speaker and not is_discarded {
      after.has_received(before, speaker, frame, @mixer.speech_level, must_mute)
    } else {
      identical(after, before)
    }
  }

  claim every id: ClientId {
    if (from_host and @caller_on_air == id) or (from_caller and @host == id) {
      @clients.was_sent(old @clients, id, :sound(frame))
    } else {
      @clients.is_as_in(old @clients, id)
    }
  }

  if @host != speaker and not @callers.has(speaker) { return }
  verdict = @ledger.note_frame(speaker, @time)
  if verdict is :discard or (@host != speaker and @caller_on_air != speaker) { return }

  (side, listener) = if @host == speaker {
    (Side.host, @caller_on_air)
  } else {
    (Side.caller, @host)
  }

  if not @mixer.add(side, speaker, frame, precedes_dump: verdict is :mute) { return }
  if listener is some(id) { @clients.send(id, :sound(frame)) }
}

// Speakers owe frames for the ticks that have fallen due, even if those have yet to run.
pub fn Studio.note_time(edit self, ticks_due: Size) { @time.note_due(ticks_due) }

pub fn Studio.tick(edit self, kind: TickKind) {
  // The delay moves on once, and each transmitter is given the frame that left it, and nothing
  // else.
  claim DelayLine.tick.calls.size == 1
  claim before DelayLine.tick(line, _, _) { identical(line, old @line) }
  claim every DelayLine.tick(line, _, _) returned aired {
    identical(line, @line) and every id: ClientId {
      if old @clients.role_of(id) == :transmitter {
        @clients.was_sent(old @clients, id, :sound(aired))
      }
    }
  }

  // What enters is the mix of each microphone's next frame.
  claim every side: Side {
    (before, speaker) = ((old @mixer).microphone(side), (old self).speaker_on(side))
    @mixer.microphone(side).has_ticked(before, speaker, @mixer.speech_level, kind)
  }

  claim every DelayLine.tick(_, frame, heard) returned _ {
    from_host = @mixer.taken_since(old @mixer, :host)
    from_caller = @mixer.taken_since(old @mixer, :caller)
    frame == sound.mix(from_host.frame, from_caller.frame)
      and heard.precedes_lost_words
        == (from_host.precedes_lost_words or from_caller.precedes_lost_words)
      and heard.is_speech == sound.is_speech(frame, @mixer.speech_level)
      and heard.kind == kind
  }

  // The tick is missing just if the host or the caller on air owes it a frame.
  claim every DelayLine.tick(_, _, heard) returned _ {
    heard.is_missing == any side: Side {
      (old @mixer).microphone(side).is_waiting_for((old self).speaker_on(side))
    }
  }

  // It's muted if either frame must be, or if one that was owed at a dump has yet to come.
  claim @line.was_last_tick_muted()
    == (old @line.stays_muted() or any side: Side {
      @mixer.taken_since(old @mixer, side).must_mute
        or (old @ledger).will_await_frames_to_mute((old self).speaker_on(side), kind)
    })

  // No speaker is let off until they're over 3 s late.
  claim every id: ClientId {
    if old @ledger.outlasts_tick(id, kind) {
      @ledger.to_discard(id) >= old @ledger.to_discard(id)
        and @ledger.owed_by(id, @time) >= (old @ledger).owed_by(id, old @time)
        and (id == old @lined_up or @ledger.to_mute(id) == old @ledger.to_mute(id))
    }
  }

  // A transmitter never gets the live frame, unless the delay is used up.
  claim every id: ClientId {
    if old @clients.is_keeping_up(id, :transmitter) and old @line.delay() > 1 {
      @clients.queued(id) == old @clients.queued(id) + [:sound((old @line.frames())[0])]
    }
  }

  // The news ends the call, and otherwise a tick can only put the lined-up caller on air.
  claim if old @line.ticks_to_news() == 1 {
    @caller_on_air is none and @lined_up == old @lined_up
  } else {
    @has_moved_on(old @caller_on_air, old @lined_up)
  }

  // The speakers are sent nothing.
  claim every id: ClientId {
    old @clients.role_of(id) == :transmitter or only_tells_producers(old @clients, @clients, id)
  }

  @time.note_tick()
  @ledger.note_tick(kind)
  (live, heard) = @mixer.next_frame(@host, @caller_on_air, kind)
  must_mute = heard.must_mute or @awaits_frames_to_mute()
  is_last_before_news = @line.ticks_to_news() == 1
  aired = @line.tick(live, Heard { ..heard, must_mute })
  @clients.send_to_all(:transmitter, :sound(aired))
  if is_last_before_news { @end_show() }
  @announce_margin()
  @take_lined_up()
}

fn Studio.awaits_frames_to_mute(self) -> Bool {
  @ledger.awaits_frames_to_mute(@host) or @ledger.awaits_frames_to_mute(@caller_on_air)
}

fn Studio.end_show(edit self) {
  claim @caller_on_air is none and @lined_up == old @lined_up

  if @caller_on_air is some(caller) { @end_call(caller) }
  @announce(:news_started)
}

// `command` is none for a line that wasn't understood.
pub fn Studio.obey(edit self, producer: ClientId, command: Command?) {
  spec is_producer = old @clients.role_of(producer) == :producer

  claim is_producer or identical(self, old self)
  claim if is_producer and command == :dump {
    @has_dumped(old self)
  } else if is_producer and command is some(:dump_last(seconds)) {
    @has_dumped_last(old self, seconds)
  } else if is_producer and command is some(:cut(number)) and old @line.knows_phrase(number) {
    @has_cut(old self, number)
  } else {
    @line.frames() == old @line.frames()
  }

  // The news is set for just the time that was asked, unless that's too soon.
  claim match command {
    some(:schedule_news(seconds)) if is_producer and old @is_in_time(seconds) => {
      @line.ticks_to_news() == seconds * 50
    }
    some(:cancel_news) if is_producer => @line.ticks_to_news() is none
    else => @line.ticks_to_news() == old @line.ticks_to_news()
  }

  // A dump covers all that's waiting or owed, and a resume discards it. A cut leaves it.
  claim if is_producer and command is some(:dump | :dump_last(_)) {
    @has_muted_in_transit(old self)
  } else if is_producer and command == :resume and old @line.is_muted() {
    @has_resumed()
  } else if is_producer and command is some(:cut(number)) and old @line.knows_phrase(number) {
    @has_in_transit_of(old self)
  } else {
    @has_in_transit_of(old self) and @line.stays_muted() == old @line.stays_muted()
  }

  // A `take` puts its caller on air just if it may. Nobody else goes on air but the one who's lined
  // up, and only a `next` lines anyone up.
  claim if is_producer {
    match command {
      some(:put_on_air(id)) if old @may_take(id) => {
        @caller_on_air == id and @lined_up == unless(old @lined_up, id)
      }
      some(:line_up(id)) if old @callers.has(id) and old @caller_on_air != id => {
        @has_moved_on(old @caller_on_air, id)
      }
      some(:cancel_line_up) => @caller_on_air == old @caller_on_air and @lined_up is none
      some(:drop(id)) if old @callers.has(id) => {
        @has_moved_on(unless(old @caller_on_air, id), unless(old @lined_up, id))
      }
      none | some(:put_on_air(_) | :line_up(_) | :drop(_)) => @has_line_up_of(old self)

      // Any other command that's carried out may have brought the margin back.
      else => @has_moved_on(old @caller_on_air, old @lined_up) or @has_line_up_of(old self)
    }
  }

  // Whatever the command, nobody is on air or lined up whom a producer didn't name.
  claim every id: ClientId {
    if @caller_on_air == id or @lined_up == id {
      old @caller_on_air == id
        or old @lined_up == id
        or command == :put_on_air(id)
        or command == :line_up(id)
    }
  }

  // Only a resume ends the news, and until then only a `take` puts anyone on air.
  claim @line.is_closed() == (old @line.is_closed() and not (is_producer and command == :resume))
  claim if @line.is_closed() and @caller_on_air is some(id) {
    old @caller_on_air == id or command == :put_on_air(id)
  }

  // No command leaves the lined-up caller waiting for nothing.
  claim if not old @is_overdue() { not @is_overdue() }

  if @clients.role_of(producer) != :producer { return }
  @carry_out(producer, command) catch refusal { return @tell(producer, :refused(refusal)) }
  @announce_margin()
  @take_lined_up()
  @tell(producer, :ok)
}

fn Studio.carry_out(edit self, producer: ClientId, command: Command?) fails Refusal {
  proved require @clients.role_of(producer) == :producer
  claim if command is some(:dump | :dump_last(_)) { succeeds and @has_muted_in_transit(old self) }
  claim if command == :resume and old @line.is_muted() { succeeds and @has_resumed() }
  claim @line.is_closed() == (old @line.is_closed() and command != :resume)

  match command else fail Refusal.bad_command {
    :put_on_air(id) => @put_on_air(id)
    :line_up(id) => @line_up(id)
    :cancel_line_up => {
      @lined_up = none
      @announce(:line_up_canceled)
    }
    :drop(id) => if @callers.has(id) { @end_call(id) } else { fail Refusal.no_such_caller }
    :list_held => @list_held(producer)
    :cut(number) => @cut(number)
    :dump => @dump()
    :dump_last(seconds) => @dump_last(seconds)
    :resume => @resume()
    :schedule_news(seconds) => {
      if not @line.schedule_news(seconds * sound.ticks_per_second) { fail Refusal.too_soon }
    }
    :cancel_news => @line.cancel_news()
    :status => @report_status(producer)
  }
}

fn Studio.put_on_air(edit self, id: ClientId) fails Refusal {
  name = @callers.get(id) else fail Refusal.no_such_caller
  if @caller_on_air is not none { fail Refusal.caller_on_air }
  if not @line.has_margin() { fail Refusal.no_margin }
  @caller_on_air = id
  @ledger.discard_owed(id, @time)
  if @lined_up == id { @lined_up = none }
  @announce(:on_air(id, name))
}

fn Studio.line_up(edit self, id: ClientId) fails Refusal {
  name = @callers.get(id) else fail Refusal.no_such_caller
  if @caller_on_air == id { fail Refusal.caller_on_air }
  @lined_up = id
  @announce(:lined_up(id, name))
}

// The lined-up caller goes on air as soon as a `take` would be accepted, except during the news,
// when they'd hear what the host says off air.
fn Studio.take_lined_up(edit self) {
  claim @has_moved_on(old @caller_on_air, old @lined_up)
  claim every id: ClientId {
    @ledger.to_mute(id)
      == if @caller_on_air == id and old @caller_on_air != id { 0 } else { old @ledger.to_mute(id) }
  }

  if @lined_up is some(id) and not @line.is_closed() {
    @put_on_air(id) catch _ {}
  }
}

fn Studio.end_call(edit self, id: ClientId) {
  proved require @callers.has(id)
  claim @caller_on_air == unless(old @caller_on_air, id) and @lined_up == unless(old @lined_up, id)

  @callers.retain((other, _) => other != id)
  if @caller_on_air == id { @caller_on_air = none }
  if @lined_up == id { @lined_up = none }
  @clients.hang_up(id)
  @announce(:gone(id))
}

fn Studio.list_held(edit self, producer: ClientId) {
  proved require @clients.role_of(producer) == :producer

  for phrase in @line.held_phrases() { @clients.send(producer, :notice(:held(phrase))) }
}

fn Studio.cut(edit self, number: PhraseNumber) fails Refusal {
  claim succeeds == old @line.knows_phrase(number)
  claim if succeeds { @has_cut(old self, number) } else { identical(self, old self) }

  removal = @line.cut(number) else fail Refusal.no_such_phrase
  @announce(:cut(number, removal))
}

fn Studio.dump(edit self) {
  claim @has_dumped(old self)
  claim @has_muted_in_transit(old self)

  removal = @line.dump()
  @mute_in_transit()
  @announce(:dumped(removal))
}

fn Studio.dump_last(edit self, seconds: DumpSeconds) {
  claim @has_dumped_last(old self, seconds)
  claim @has_muted_in_transit(old self)

  removal = @line.dump_last(seconds * sound.ticks_per_second)
  @mute_in_transit()
  @announce(:dumped(removal))
}

// Mutes all that has been said and has yet to reach the delay line. A cut doesn't, since that may
// begin the next phrase.
fn Studio.mute_in_transit(edit self) {
  claim @has_muted_in_transit(old self) and identical(@clients, old @clients)

  @mixer.mute()
  @ledger.mute_owed(@host, @time)
  @ledger.mute_owed(@caller_on_air, @time)
}

fn Studio.resume(edit self) fails Refusal {
  claim succeeds == old @line.is_muted()
  claim if succeeds { @has_resumed() } else { identical(self, old self) }

  if not @line.is_muted() { fail Refusal.not_muted }

  // What's waiting or owed was said while the line was muted.
  @mixer.clear()
  @ledger.discard_owed(@host, @time)
  @ledger.discard_owed(@caller_on_air, @time)
  @line.resume()
}

fn Studio.report_status(edit self, producer: ClientId) {
  proved require @clients.role_of(producer) == :producer

  status = Status {
    delay: @line.delay(),
    full_delay: @line.full_delay,
    is_muted: @line.is_muted(),
    to_news: @line.ticks_to_news(),
  }

  @tell(producer, :status(status))
  for id, name in @callers {
    notice: Notice = if @caller_on_air == id {
      :on_air(id, name)
    } else if @lined_up == id {
      :lined_up(id, name)
    } else {
      :waiting(id, name)
    }

    @clients.send(producer, :notice(notice))
  }
}

fn Studio.announce_margin(edit self) {
  if @had_margin == @line.has_margin() { return }
  @had_margin = @line.has_margin()
  @announce(if @had_margin { :margin_restored } else { :margin_lost })
}

fn Studio.tell(edit self, producer: ClientId, notice: Notice) {
  proved require @clients.role_of(producer) == :producer

  @clients.send(producer, :notice(notice))
}

fn Studio.announce(edit self, notice: Notice) { @clients.send_to_all(:producer, :notice(notice)) }

pub fn Studio.has_output(self, id: ClientId) -> Bool { @clients.has_output(id) }

pub fn Studio.take_output(edit self, id: ClientId) -> Outbox {
  // Each message is handed over once, and to the client that it was for.
  claim result.messages == old @clients.queued(id) and @clients.queued(id) == []
  claim result.is_last == old @clients.is_ending(id) and @clients.is_ending(id) == result.is_last
  claim every other: ClientId { other == id or @clients.is_as_in(old @clients, other) }

  @clients.take_output(id)
}
