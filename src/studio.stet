// The state that all connections share, and its rules. It's changed in place, where a panic would
// take the station off the air, so its guards are proved.
must only panic explicitly

import ./clients { ClientId, Clients, Outbox, Role }
import ./delay_line { Delay, DelayLine }
import ./microphone { Microphone }
import ./sound { Frame }

pub shared port Relay = Studio { join, leave, hear, tick, has_output, take_output }

pub type Studio {
  line: DelayLine,
  clients: Clients = Clients(),
  host: ClientId? = none,
  host_microphone: Microphone = Microphone(),
}

pub fn Studio.new(delay: Delay) -> Studio { Studio { line: DelayLine(delay) } }

pub fn Studio.join(edit self, role: Role) -> ClientId {
  id = @clients.add(role)

  // A host who reconnects can't wait for the dead connection to time out.
  if role is :host {
    if @host is some(previous) { @clients.hang_up(previous) }
    @host = id
  }

  id
}

pub fn Studio.leave(edit self, id: ClientId) {
  @clients.remove(id)
  if @host == id { @host = none }
}

pub fn Studio.hear(edit self, speaker: ClientId, frame: Frame) {
  if @host == speaker { @host_microphone.add(frame) }
}

pub fn Studio.tick(edit self) {
  aired = @line.tick(@host_microphone.next_frame())
  @clients.send_to_all(:transmitter, :sound(aired))
}

pub fn Studio.has_output(self, id: ClientId) -> Bool { @clients.has_output(id) }

pub fn Studio.take_output(edit self, id: ClientId) -> Outbox { @clients.take_output(id) }
