// Joins the studio to the clock. Sessions reach the studio only through the port here, which tells
// it the time before anything that changes or depends on what a speaker owes.
must only panic explicitly

import ./clients { ClientId, Outbox }
import ./desk { Command }
import ./hold_ups { TickKind }
import ./sound { bytes_per_frame }
import ./studio { Arrival, Studio }

pub shared port Relay = LiveStudio { join, leave, hear, tick, obey, has_output, take_output }

pub type LiveStudio { studio: Studio, start: MonotonicTime }

pub fn LiveStudio.new(take studio: Studio, start: MonotonicTime) -> LiveStudio {
  LiveStudio { studio, start }
}

fn LiveStudio.tell_time(edit self) {
  elapsed = max(Clock.monotonic() - @start, 0s)
  @studio.note_time(ticks_due: elapsed.ms() / sound.tick_ms)
}

pub fn LiveStudio.join(edit self, arrival: Arrival) -> ClientId? {
  claim Studio.join.calls.size == 1 and Studio.join(_, arrival) returned result

  @studio.join(arrival)
}

pub fn LiveStudio.leave(edit self, id: ClientId) {
  @tell_time()
  @studio.leave(id)
}

// Hears each whole frame in `bytes`, and returns how many bytes that was.
pub fn LiveStudio.hear(edit self, speaker: ClientId, bytes: [u8]) -> Size {
  claim before Studio.hear(_, id, _) { id == speaker }

  @tell_time()
  var used = 0
  while bytes.slice(used, used + bytes_per_frame) is some(frame) {
    @studio.hear(speaker, sound.decode(frame))
    used += bytes_per_frame
  }

  used
}

pub fn LiveStudio.tick(edit self, kind: TickKind) {
  claim Studio.tick.calls.size == 1 and Studio.tick(_, kind) called

  @tell_time()
  @studio.tick(kind)
}

pub fn LiveStudio.obey(edit self, producer: ClientId, command: Command?) {
  claim Studio.obey.calls.size == 1 and Studio.obey(_, producer, command) called

  @tell_time()
  @studio.obey(producer, command)
}

pub fn LiveStudio.has_output(self, id: ClientId) -> Bool { @studio.has_output(id) }

pub fn LiveStudio.take_output(edit self, id: ClientId) -> Outbox {
  claim Studio.take_output.calls.size == 1 and Studio.take_output(_, id) returned result

  @studio.take_output(id)
}
