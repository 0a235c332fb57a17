// Telephone sound: 8,000 samples a second, each 16 bits and little-endian, in frames of one tick.

pub const tick_ms = 20
pub const tick: Duration = Duration.from_ms(tick_ms)
pub const ticks_per_second = 1000 / tick_ms
pub const samples_per_frame = 160
pub const bytes_per_frame = 2 * samples_per_frame

pub type Frame = [i16; samples_per_frame]

pub const silence: Frame = [0; samples_per_frame]

pub fn encode(frame: Frame) -> List<u8> {
  var bytes = List<u8>()
  for sample in frame { bytes.put_le16(u16.wrap(sample)) }
  bytes
}

pub fn decode(bytes: [u8]) -> Frame {
  require bytes.size == bytes_per_frame

  var frame = silence
  for i in 0..samples_per_frame {
    frame[i] = i16.wrap(Int(bytes[2 * i]) + 256 * Int(bytes[2 * i + 1]))
  }

  frame
}

expect encode([-2; samples_per_frame])[..4] == [0xfe, 0xff, 0xfe, 0xff]

test "a frame reads back the same" (frame: Frame) { expect decode(encode(frame)) == frame }
