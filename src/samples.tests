// Sound for tests. Each frame holds one sample over and over, so a number can stand for it.
import ./sound { Frame }

pub fn frame(sample: Int) -> Frame { [i16(sample); sound.samples_per_frame] }

// Returns `count` frames of speech that can be told apart, numbered from `first`.
pub fn speech(first: Int, count: Int) -> List<Int> { List.filled_by(count, i => first + i) }

pub fn quiet(count: Int) -> List<Int> { List.filled(count, 0) }

pub fn without_silence(samples: [Int]) -> List<Int> { samples.filter(sample => sample != 0) }

pub fn to_bytes(samples: [Int]) -> List<u8> {
  samples.flat_map(sample => sound.encode(frame(sample)))
}

pub fn from_bytes(bytes: [u8]) -> List<Int> {
  expect bytes.size % sound.bytes_per_frame == 0
  bytes.chunks(sound.bytes_per_frame).map(chunk => Int(sound.decode(chunk)[0]))
}
