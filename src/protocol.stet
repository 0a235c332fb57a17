// The lines that clients send, and the bytes that they're sent. README.md describes both.
import ./clients { ClientId, Message }
import ./delay_line { Removal, HeldPhrase }
import ./desk { CallerName, Command, DumpSeconds, NewsSeconds, Notice, Status }
import ./sound
import ./studio { Arrival }

pub const max_line_size = 256

pub data SignIn { arrival: Arrival, token: Text }

pub fn parse_sign_in(line: [u8]) -> SignIn? {
  match (try line.utf8()).words().list() {
    ["host", token] => SignIn { arrival: :host, token }
    ["caller", token, name] => SignIn { arrival: :caller(try CallerName.of(name)), token }
    ["producer", token] => SignIn { arrival: :producer, token }
    ["transmitter", token] => SignIn { arrival: :transmitter, token }
    else => none
  }
}

pub fn parse_command(line: [u8]) -> Command? {
  match (try line.utf8()).words().list() {
    ["take", id] => :put_on_air(try parse_id(id))
    ["next", "off"] => :cancel_line_up
    ["next", id] => :line_up(try parse_id(id))
    ["drop", id] => :drop(try parse_id(id))
    ["held"] => :list_held
    ["cut", number] => :cut(try number.parse_size_clamped())  // Any run of digits is a number.
    ["dump"] => :dump
    ["dump", seconds] => :dump_last(try DumpSeconds.of(try seconds.parse_digits(10)))
    ["resume"] => :resume
    ["news", "off"] => :cancel_news
    ["news", seconds] => :schedule_news(try NewsSeconds.of(try seconds.parse_digits(10)))
    ["status"] => :status
    else => none
  }
}

fn parse_id(word: Str) -> ClientId? { ClientId.of(try word.parse_digits(10)) }

pub fn encode(message: Message) -> List<u8> {
  claim if message is :sound(frame) { sound.is_encoding(result, frame) }

  match message {
    :sound(frame) => sound.encode(frame)
    :notice(notice) => "{describe(notice)}\n".into_bytes()
  }
}

fn describe(notice: Notice) -> Text {
  match notice {
    :ok => "ok"
    :refused(refusal) => "error {refusal.name.replace("_", "-")}"
    :waiting(id, name) => "waiting {id} {name}"
    :lined_up(id, name) => "next {id} {name}"
    :line_up_canceled => "next off"
    :on_air(id, name) => "on-air {id} {name}"
    :gone(id) => "gone {id}"
    :held(phrase) => describe_held(phrase)
    :cut(number, removal) => "cut {number} {describe_removal(removal)}"
    :dumped(removal) => "dumped {describe_removal(removal)}"
    :margin_lost => "margin lost"
    :margin_restored => "margin restored"
    :news_started => "news started"
    :status(status) => describe_status(status)
  }
}

fn describe_held(phrase: HeldPhrase) -> Text {
  times = "length={to_ms(phrase.length)} airs-in={to_ms(phrase.airs_in)}"
  "phrase {phrase.number} who={phrase.who.name} {times}"
}

fn describe_removal(removal: Removal) -> Text {
  "removed={to_ms(removal.removed)} aired={to_ms(removal.aired)}"
}

fn describe_status(status: Status) -> Text {
  muted = if status.is_muted { "yes" } else { "no" }
  news = if status.to_news is some(ticks) { "{to_ms(ticks)}" } else { "off" }
  "status delay={to_ms(status.delay)} full={to_ms(status.full_delay)} muted={muted} news={news}"
}

fn to_ms(ticks: Int) -> Int { ticks * sound.tick_ms }

expect parse_sign_in("transmitter abc") == SignIn { arrival: :transmitter, token: "abc" }
expect parse_sign_in("caller abc Ann") == SignIn { arrival: :caller("Ann"), token: "abc" }
expect parse_sign_in(each("", "transmitter", "listener abc", "transmitter abc def")) is none

expect parse_sign_in(each("caller abc", "caller abc \u{1b}[2J", "caller abc {"n".repeat(33)}"))
  is none

expect parse_command(each("take", "take -1", "take 99999999999999999999", "status 1", "news 86401"))
  is none
