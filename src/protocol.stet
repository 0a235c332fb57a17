// The lines that clients send, and the bytes that they're sent. README.md describes both.
import ./clients { Message, Role }
import ./sound

pub const max_line_size = 256

pub data SignIn { role: Role, token: Text }

pub fn parse_sign_in(line: [u8]) -> SignIn? {
  [role, token] = (try line.utf8()).words().list() else return none
  SignIn { role: try Role.from_name(role), token }
}

pub fn encode(message: Message) -> List<u8> {
  match message {
    :sound(frame) => sound.encode(frame)
  }
}

expect parse_sign_in("transmitter abc") == SignIn { role: :transmitter, token: "abc" }
expect parse_sign_in(each("", "transmitter", "listener abc", "transmitter abc def")) is none
