// Who is connected, and what each has yet to be sent. Only a client's own task writes to its
// socket, so one that stops reading holds nobody else up.
must only panic explicitly

import tasks
import ./desk { Notice }
import ./sound { Frame }

const max_outbox_size = 500  // Ten seconds of sound. A client that's further behind is cut off.
const output_added = tasks.Notify.new()

pub type ClientId = Size
pub type Role = host | caller | producer | transmitter
pub type Message = sound(Frame) | notice(Notice)

// If `is_last` is set, the connection ends once the messages have been sent.
pub data Outbox { messages: List<Message> = [], is_last: Bool = false }

data Client { role: Role, outbox: Outbox = Outbox {} }

pub type Clients { by_id: Map<ClientId, Client> = Map(), last_id: ClientId = 0 }
  claim every id, _ in @by_id { id <= @last_id }

pub fn Clients.new() -> Clients { Clients {} }

// Is woken when the client's outbox changes.
pub fn output_signal(id: ClientId) -> tasks.Notify { output_added.derive(id) }

pub fn Clients.add(edit self, role: Role) -> ClientId {
  claim old @role_of(result) is none and @is_keeping_up(result, role) and @queued(result) == []
  claim every id: ClientId { id == result or @is_as_in(old self, id) }

  @last_id += 1
  @by_id[@last_id] = Client { role }
  @last_id
}

pub fn Clients.remove(edit self, id: ClientId) {
  claim @role_of(id) is none
  claim every other: ClientId { other == id or @is_as_in(old self, other) }

  @by_id.retain((other, _) => other != id)
}

// Ends the client's connection, once it has been sent what's in its outbox.
pub fn Clients.hang_up(edit self, id: ClientId) {
  edit client = @by_id.get(id) else return
  client.outbox.is_last = true
  output_signal(id).wake_all()
}

pub fn Clients.send(edit self, id: ClientId, message: Message) {
  if edit @by_id.get(id) is some(client) { client.outbox.add(id, message) }
}

pub fn Clients.send_to_all(edit self, role: Role, message: Message) {
  claim every id: ClientId {
    if old @role_of(id) == role {
      @was_sent(old self, id, message)
    } else {
      @is_as_in(old self, id)
    }
  }

  for id, edit client in @by_id {
    if client.role == role { client.outbox.add(id, message) }
  }
}

pub fn Clients.role_of(self, id: ClientId) -> Role? { @by_id.get(id)?.role }

pub fn Clients.has_output(self, id: ClientId) -> Bool {
  @by_id.get(id) is some(client) and (client.outbox.is_last or client.outbox.messages.size > 0)
}

pub fn Clients.take_output(edit self, id: ClientId) -> Outbox {
  claim result.messages == old @queued(id) and result.is_last == old @is_ending(id)
  claim @queued(id) == [] and @is_ending(id) == old @is_ending(id)
  claim @role_of(id) == old @role_of(id)
  claim every other: ClientId { other == id or @is_as_in(old self, other) }

  edit client = @by_id.get(id) else return Outbox { is_last: true }
  Outbox { messages: replace(edit client.outbox.messages, []), is_last: client.outbox.is_last }
}

pub spec fn Clients.queued(self, id: ClientId) -> [Message] {
  if @by_id.get(id) is some(client) { client.outbox.messages } else { [] }
}

pub spec fn Clients.is_ending(self, id: ClientId) -> Bool {
  @by_id.get(id)?.outbox.is_last else true
}

pub spec fn Clients.is_keeping_up(self, id: ClientId, role: Role) -> Bool {
  @role_of(id) == role and not @is_ending(id) and @queued(id).size < 500
}

pub spec fn Clients.is_as_in(self, before: Clients, id: ClientId) -> Bool {
  @role_of(id) == before.role_of(id)
    and @queued(id) == before.queued(id)
    and @is_ending(id) == before.is_ending(id)
}

// The client has that one message more. If it was too far behind, it's cut off instead.
pub spec fn Clients.was_sent(self, before: Clients, id: ClientId, message: Message) -> Bool {
  @role_of(id) == before.role_of(id)
    and if before.is_ending(id) or before.queued(id).size >= 500 {
      @is_ending(id) and @queued(id) == before.queued(id)
    } else {
      not @is_ending(id) and @queued(id) == before.queued(id) + [message]
    }
}

// A full outbox ends the connection, since skipping a frame would leave a hole that nobody saw.
fn Outbox.add(edit self, owner: ClientId, message: Message) {
  if @messages.size >= max_outbox_size { @is_last = true }
  if not @is_last { @messages.push(message) }
  output_signal(owner).wake_all()
}

test "a client that falls too far behind is cut off, and the others carry on" {
  var clients = Clients()
  slow = clients.add(:transmitter)
  quick = clients.add(:transmitter)
  for _ in 0..=max_outbox_size {
    clients.send_to_all(:transmitter, :sound(sound.silence))
    expect clients.take_output(quick) == Outbox { messages: [:sound(sound.silence)] }
  }

  outbox = clients.take_output(slow)
  expect outbox.is_last and outbox.messages.size == max_outbox_size
}
