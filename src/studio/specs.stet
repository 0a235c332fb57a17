// The terms that the studio's claims use. They never run, and are kept apart from the code that
// they check.
part of studio

spec fn Studio.speaker_on(self, side: Side) -> ClientId? {
  if side is :host { @host } else { @caller_on_air }
}

spec fn Studio.has_in_transit_of(self, before: Studio) -> Bool {
  identical(@mixer, before.mixer) and every side: Side {
    speaker = before.speaker_on(side)
    @ledger.to_mute(speaker) == before.ledger.to_mute(speaker)
  }
}

spec fn Studio.has_muted_in_transit(self, before: Studio) -> Bool {
  every side: Side {
    @mixer.microphone(side).has_muted_all_of(before.mixer.microphone(side))
      and @ledger.has_muted_owed(before.ledger, before.speaker_on(side), before.time)
  }
}

spec fn Studio.has_resumed(self) -> Bool {
  not @line.is_muted() and every side: Side {
    @mixer.microphone(side).is_clear()
      and @ledger.discards_owed(@speaker_on(side), @time)
      and @ledger.to_mute(@speaker_on(side)) == 0
  }
}

spec fn Studio.is_in_time(self, seconds_to_news: Int) -> Bool {
  seconds_to_news > 0 and seconds_to_news * 50 >= 2 * @line.delay()
}

spec fn Studio.may_take(self, id: ClientId) -> Bool {
  @callers.has(id) and @caller_on_air is none and @line.is_safe_for_new_caller()
}

// The lined-up caller could be on air, and isn't.
spec fn Studio.is_overdue(self) -> Bool {
  @lined_up is not none
    and @caller_on_air is none
    and @line.is_safe_for_new_caller()
    and not @line.is_closed()
}

spec fn Studio.has_line_up_of(self, before: Studio) -> Bool {
  @caller_on_air == before.caller_on_air and @lined_up == before.lined_up
}

// If the air was left free, the margin is there and the news isn't on, whoever was left lined up is
// now on air, and nobody is lined up. Otherwise both are as they were left.
spec fn Studio.has_moved_on(self, caller_on_air: ClientId?, lined_up: ClientId?) -> Bool {
  if caller_on_air is none and @line.is_safe_for_new_caller() and not @line.is_closed() {
    @caller_on_air == lined_up and @lined_up is none
  } else {
    @caller_on_air == caller_on_air and @lined_up == lined_up
  }
}

spec fn unless(caller: ClientId?, gone: ClientId) -> ClientId? {
  if caller == gone { none } else { caller }
}

// The latest phrase is gone and its rest is muted. The first thing that each producer has been told
// since is how much was removed, and how much of it had aired.
spec fn Studio.has_dumped(self, before: Studio) -> Bool {
  @line.has_dumped(before.line) and @line.is_muted() and every id: ClientId {
    if before.clients.is_keeping_up(id, :producer) {
      @clients.queued(id).get(before.clients.queued(id).size) is some(:notice(:dumped(removal)))
        and removal.removed == before.line.delay() - @line.delay()
        and removal.aired == before.line.aired_of_latest_phrase()
    }
  }
}

// The same, for all that was said in that many seconds.
spec fn Studio.has_dumped_last(self, before: Studio, seconds: Int) -> Bool {
  @line.has_dumped_last(before.line, seconds * 50) and @line.is_muted() and every id: ClientId {
    if before.clients.is_keeping_up(id, :producer) {
      @clients.queued(id).get(before.clients.queued(id).size) is some(:notice(:dumped(removal)))
        and removal.removed == before.line.delay() - @line.delay()
        and removal.aired == before.line.aired_of_last(seconds * 50)
    }
  }
}

// The same, for the phrase with that number.
spec fn Studio.has_cut(self, before: Studio, number: Int) -> Bool {
  @line.has_cut(before.line, number) and every id: ClientId {
    if before.clients.is_keeping_up(id, :producer) {
      @clients.queued(id).get(before.clients.queued(id).size) is some(:notice(:cut(told, removal)))
        and told == number
        and removal.removed == before.line.delay() - @line.delay()
        and removal.aired == before.line.aired_of_numbered(number)
    }
  }
}

// Nobody but a producer has been sent anything, and no transmitter has been hung up on.
spec fn only_tells_producers(before: Clients, after: Clients, id: ClientId) -> Bool {
  after.role_of(id) == before.role_of(id)
    and before.queued(id).is_prefix_of(after.queued(id))
    and (after.role_of(id) == :producer or after.queued(id) == before.queued(id))
    and if after.role_of(id) == :transmitter { after.is_as_in(before, id) }
}
