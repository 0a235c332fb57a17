// A phone-in relay that holds a conversation briefly before broadcast. README.md has the protocol.
import cli
import net
import tasks
import server/listener
import ./hold_ups { Metronome }
import ./relay { LiveStudio, Relay }
import ./session
import ./sound
import ./studio { Studio }
import ./tokens

// Nothing that a client does can add a tick.
claim never uses Relay.tick except [run_clock]
claim never uses Studio.tick except [LiveStudio.tick]

type DelaySeconds = Int where 1 <= it <= 60

data Options is cli.Cli {
  listen: net.Address,              // where clients connect
  delay: DelaySeconds = 7,          // how many seconds the conversation is held
  speech_level: sound.Level = 200,  // the mean sample size from which a frame counts as speech
}

// The exit code is 2 for a bad option or setting, and 1 for any other failure.
fn main() {
  Options { listen: address, delay, speech_level } = cli.read<Options>("relay")
  known_tokens = tokens.read()
  start = Clock.monotonic()
  with Relay = LiveStudio(Studio(delay * sound.ticks_per_second, speech_level), start) {
    has_listened = listener.serve(
      address.host,
      address.port,
      session.options,
      port => Console.line("listening on {address.line_with_port(port)}"),
      connection => session.handle_connection(edit connection, known_tokens),
      (_, _) => {},  // There's no goodbye, since a client might play the words as sound.
      background: () => run_clock(start),
    )
    if not has_listened { tasks.quit(1) }
  }
}

fn run_clock(start: MonotonicTime) {
  var metronome = Metronome(start)
  while tasks.sleep(max(metronome.next_due - Clock.monotonic(), 0s)) is :woke {
    match metronome.wake(Clock.monotonic()) {
      :let_sessions_read => for time in hold_ups.reading_sleeps { _ = tasks.sleep(time) }
      :tick(kind) => Relay.tick(kind)
    }
  }
}
