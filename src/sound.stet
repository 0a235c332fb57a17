// Telephone sound: 8,000 samples a second, each 16 bits and little-endian, in frames of one tick.

pub const tick_ms = 20
pub const tick: Duration = Duration.from_ms(tick_ms)
const samples_per_frame = 160
pub const bytes_per_frame = 2 * samples_per_frame

pub type Frame = [i16; samples_per_frame]

pub const silence: Frame = [0; samples_per_frame]

pub fn encode(frame: Frame) -> List<u8> {
  var bytes = List<u8>()
  for sample in frame { bytes.put_le16(u16.wrap(sample)) }
  bytes
}

expect encode([-2; samples_per_frame])[..4] == [0xfe, 0xff, 0xfe, 0xff]
expect encode(silence).size == bytes_per_frame
