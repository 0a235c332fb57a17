// Telephone sound: 8,000 samples a second, each 16 bits and little-endian, in frames of one tick.
must only panic explicitly

pub const tick_ms = 20
pub const tick: Duration = Duration.from_ms(tick_ms)
pub const ticks_per_second = 1000 / tick_ms
pub const samples_per_frame = 160
pub const bytes_per_frame = 2 * samples_per_frame

pub type Frame = [i16; samples_per_frame]

pub const silence: Frame = [0; samples_per_frame]

pub type Level = Int where 1 <= it <= 32_767

// Compares the mean size of the samples, so that one click on the line isn't taken for speech.
pub fn is_speech(frame: Frame, level: Level) -> Bool {
  frame.sum(sample => Int(sample).abs()) >= level * samples_per_frame
}

// Two loud voices clip, as they would on a mixing desk.
pub fn mix(first: Frame, second: Frame) -> Frame {
  claim every i, sample in result { sample == min(max(first[i] + second[i], -32_768), 32_767) }

  var frame = silence
  for i in 0..samples_per_frame {
    frame[i] = i16((Int(first[i]) + Int(second[i])).clamp(-32_768, 32_767))
  }

  frame
}

// Fits two frames into the time of one. It begins as the first and ends as the second, so there's
// no click at either edge.
pub fn crossfade(first: Frame, second: Frame) -> Frame {
  claim result.first() == first.first() and result.last() == second.last()
  claim every i, sample in result {
    min(first[i], second[i]) <= sample <= max(first[i], second[i])
  }

  last = samples_per_frame - 1
  var frame = silence
  for i in 0..=last {
    frame[i] = i16((Int(first[i]) * (last - i) + Int(second[i]) * i) / last)
  }

  frame
}

pub fn encode(frame: Frame) -> List<u8> {
  claim is_encoding(result, frame)

  var bytes = List<u8>()
  for sample in frame { bytes.put_le16(u16.wrap(sample)) }
  bytes
}

pub fn decode(bytes: [u8]) -> Frame {
  require bytes.size == bytes_per_frame
  claim is_encoding(bytes, result)

  var frame = silence
  for i in 0..samples_per_frame {
    frame[i] = i16.wrap(Int(bytes[2 * i]) + 256 * Int(bytes[2 * i + 1]))
  }

  frame
}

pub spec fn is_encoding(bytes: [u8], frame: Frame) -> Bool {
  bytes.size == 320 and every i, sample in frame {
    bytes[2 * i] + 256 * bytes[2 * i + 1] == if sample < 0 { sample + 65_536 } else { sample }
  }
}

expect is_speech([-200; samples_per_frame], 200) and not is_speech([199; samples_per_frame], 200)
expect mix([1000; samples_per_frame], [-300; samples_per_frame])[0] == 700
expect mix([30_000; samples_per_frame], [30_000; samples_per_frame])[0] == 32_767
expect mix([-30_000; samples_per_frame], [-30_000; samples_per_frame])[0] == -32_768
expect encode([-2; samples_per_frame])[..4] == [0xfe, 0xff, 0xfe, 0xff]

test "a frame reads back the same" (frame: Frame) { expect decode(encode(frame)) == frame }

test "a crossfade joins up with the frames on both sides" (first: Frame, second: Frame) {
  faded = crossfade(first, second)
  expect faded.first() == first.first() and faded.last() == second.last()
}
