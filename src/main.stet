// A phone-in relay that holds a conversation briefly before broadcast. README.md has the protocol.
import cli
import net
import tasks
import server/listener
import ./quiet_count
import ./schedule { Schedule }
import ./session
import ./sound
import ./studio { Relay, Studio }
import ./tokens

// Nothing that a client does can add a tick.
claim never uses Relay.tick except [run_clock]

type DelaySeconds = Int where 1 <= it <= 60

data Options is cli.Cli {
  listen: net.Address,              // where clients connect
  delay: DelaySeconds = 7,          // how many seconds the conversation is held
  speech_level: sound.Level = 200,  // the mean sample size from which a frame counts as speech
}

// The exit code is 2 for a bad option or setting, and 1 for any other failure.
fn main() {
  Options { listen: address, delay, speech_level } = cli.read<Options>("relay")
  known_tokens = tokens.read()
  schedule = Schedule { start: Clock.monotonic() }
  with Relay = Studio(delay * sound.ticks_per_second, speech_level) {
    has_listened = listener.serve(
      address.host,
      address.port,
      session.options,
      port => Console.line("listening on {address.line_with_port(port)}"),
      connection => session.handle_connection(edit connection, known_tokens, schedule),
      (_, _) => {},  // There's no goodbye, since a client might play the words as sound.
      background: () => run_clock(schedule),
    )
    if not has_listened { tasks.quit(1) }
  }
}

// A shorter hold-up loses no sound, and can't pass for a pause.
const long_hold_up = sound.tick * quiet_count.max_gap

fn run_clock(schedule: Schedule) {
  var ran_at = schedule.start, held_up_until = ran_at, due = ran_at + sound.tick
  while tasks.sleep(max(due - Clock.monotonic(), 0s)) is :woke {
    now = Clock.monotonic()
    if now - due >= long_hold_up { held_up_until = now }

    // Once it's behind, only a long wait counts, or a busy relay would never catch up.
    is_waking = if due > ran_at { now - due >= sound.tick } else { now - ran_at >= long_hold_up }
    ran_at = now
    if is_waking {
      let_sessions_read()
    } else {
      schedule.tell_time()
      Relay.tick(was_held_up: due <= held_up_until)
      due += sound.tick
    }
  }
}

// A dump that came during a hold-up has to act before the missed ticks put its remark on air. There
// are two sleeps, since one can pass without the sessions running if the relay is held up again.
fn let_sessions_read() {
  for _ in 0..2 { _ = tasks.sleep(sound.tick / 2) }
}
