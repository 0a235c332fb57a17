// The state that all connections share, and its rules. It's changed in place, where a panic would
// take the station off the air, so its guards are proved.
must only panic explicitly

import ./clients { ClientId, Clients, Outbox, Role }
import ./sound

pub shared port Relay = Studio { join, leave, tick, has_output, take_output }

pub type Studio { clients: Clients = Clients() }

pub fn Studio.new() -> Studio { Studio {} }

pub fn Studio.join(edit self, role: Role) -> ClientId { @clients.add(role) }

pub fn Studio.leave(edit self, id: ClientId) { @clients.remove(id) }

pub fn Studio.tick(edit self) { @clients.send_to_all(:transmitter, :sound(sound.silence)) }

pub fn Studio.has_output(self, id: ClientId) -> Bool { @clients.has_output(id) }

pub fn Studio.take_output(edit self, id: ClientId) -> Outbox { @clients.take_output(id) }
