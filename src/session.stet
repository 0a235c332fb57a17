// Handles one connection: it signs the client in, and then carries its traffic.
import net { Net }
import tasks
import server/auth_throttle
import server/config
import server/listener { Connection }
import ./clients { ClientId }
import ./protocol { SignIn }
import ./relay { Relay }
import ./sound

pub const options: listener.Options = listener.Options {
  idle_timeout: 10s,  // This is the time to sign in. After that, a client may stay silent.
  request_read_timeout: 10s,
  write_timeout: 10s,
  shutdown_timeout: 4s,
  limits: tasks.Limits { cpu: :per_slice(10s), memory: 4 << 20 },
  files_per_connection: 0,
  memory_per_connection: 512 << 10,
}

// A listener is cut off once that much sound has been waiting for it. It has a moment to catch up
// first, since a relay that was held up sends all the missed frames at once.
const max_lag = 10s
const time_to_catch_up = 1s

// However the connection ends, its Member is dropped, and the client leaves the studio.
unique type Member { id: ClientId } cleanup Relay.leave(id)

pub fn handle_connection(edit connection: Connection, tokens: config.Tokens) {
  // A client joins only in a role that its token opens, and then acts only as itself.
  claim before Relay.join(arrival) {
    any is_allowed(_, asked, _) returned true { asked.arrival == arrival }
  }

  claim before Relay.hear(id, _) { Relay.join returned some(id) }
  claim before Relay.obey(id, _) { Relay.join returned some(id) }
  claim before Relay.take_output(id) { Relay.join returned some(id) }

  connection.mark_idle()
  line = connection.read_line(protocol.max_line_size) catch :too_long {
    return connection.send("error bad-sign-in\n")
  }

  sign_in = protocol.parse_sign_in(line) else return connection.send("error bad-sign-in\n")
  if not is_allowed(connection.socket, sign_in, tokens) { return connection.send("error denied\n") }

  id = Relay.join(sign_in.arrival) else return connection.send("error lines-full\n")
  member = Member { id }
  connection.idle_timeout = forever
  connection.send("ok\n")
  match sign_in.arrival {
    :host | :caller(_) | :transmitter => carry_sound(edit connection, member)
    :producer => carry_commands(edit connection, member)
  }
}

// A token opens only the role that it's named after.
fn is_allowed(socket: net.Conn, sign_in: SignIn, tokens: config.Tokens) -> Bool {
  claim result == any auth_throttle.verify_token_text(_, token, _) returned outcome {
    token == sign_in.token and outcome is :valid(owner) and owner == sign_in.arrival.role().name
  }

  auth_throttle.verify_token_text(socket, sign_in.token, tokens) is :valid(owner)
    and owner == sign_in.arrival.role().name
}

fn carry_sound(edit connection: Connection, member: Member) {
  claim never uses Connection.send except [send_output]
  claim never uses Relay.take_output except [send_output]

  var kept_up_at = Clock.monotonic()
  while send_output(edit connection, member) {
    // A late transmitter would run over the news. Aborting also discards what it hasn't received.
    lag = lag_of(connection.socket)
    if lag < max_lag { kept_up_at = Clock.monotonic() }
    if Clock.monotonic() - kept_up_at > time_to_catch_up { fail listener.EndReason.aborted }

    // If the system's buffer is smaller than that, a write waits while the lag goes on growing.
    connection.write_timeout = max(max_lag - lag, 0s) + time_to_catch_up

    _ = connection.wait_for_more_input_or(
      clients.output_signal(member.id),
      forever,
      () => Relay.has_output(member.id),
    )
    used = Relay.hear(member.id, connection.buffered())
    if used > 0 { connection.skip(used) }
  }
}

// How much sound has left the outbox, and hasn't reached the client's machine. The system can hold
// minutes of it.
fn lag_of(socket: net.Conn) -> Duration {
  sound.tick * (Net.unacked_bytes(socket) / sound.bytes_per_frame)
}

// A bad line doesn't end the connection, or a typing slip would cost the producer the dump button.
fn carry_commands(edit connection: Connection, member: Member) {
  claim never uses Connection.send except [send_output]
  claim never uses Relay.take_output except [send_output]

  while send_output(edit connection, member) {
    line = connection.read_line_or(
      protocol.max_line_size,
      clients.output_signal(member.id),
      () => Relay.has_output(member.id),
    ) catch :too_long {
      connection.skip_line()
      Relay.obey(member.id, none)
      continue
    }

    if line is some(bytes) { Relay.obey(member.id, protocol.parse_command(bytes)) }
  }
}

// Returns false if that was the last of the client's output.
fn send_output(edit connection: Connection, member: Member) -> Bool {
  // What's taken from the outbox is sent once, as it is.
  claim Relay.take_output.calls.size == 1 and Connection.send.calls.size == 1
  claim before Connection.send(_, bytes) {
    last Relay.take_output(member.id) returned taken
      and bytes == taken.messages.flat_map(protocol.encode)
  }

  outbox = Relay.take_output(member.id)
  connection.send(outbox.messages.flat_map(protocol.encode))
  connection.mark_idle()
  if listener.is_draining() { fail listener.EndReason.draining }
  not outbox.is_last
}
