// A 256 × 256 array of detectors, and a counter that writes its photons.
import timetags { Detector, Event, Field, Layout, Marker }

pub const pixels = 1 << 16
pub const period = 1 << 32
pub const chunk_bytes = 256 * 1024

const clock = Field { lowest_bit: 0, width: 32 }
const tag_mask: u64 = 0xffff << 48
const rollovers: u64 = 1 << 48
pub const loss: u64 = 2 << 48

pub const layout = Layout {
  word_bytes: 8,
  detector: Field { lowest_bit: 32, width: 16 },
  clock,
  markers: [
    Marker { mask: tag_mask, value: rollovers, meaning: :rollovers(clock) },
    Marker { mask: tag_mask, value: loss, meaning: :loss },
  ],
}

pub fn detectors(count: Int) -> List<Detector> {
  List.filled_by(count, number => Detector { number })
}

pub fn word(detector: Int, reading: Int) -> u64 { (u64(detector) << 32) | u64(reading) }

// Photon i, when ten million come in each second of picoseconds.
pub fn steady(i: Int, detector: Int) -> Event { Event { time: 100_000 * (i + 1), detector } }

// Writes a photon, after any rollovers that `wraps` hasn't counted yet.
pub fn write(time: Int, detector: Int, edit wraps: Int, edit bytes: List<u8>) {
  if time / period > wraps { bytes.put_le64(rollovers | u64(time / period - wraps)) }
  wraps = time / period
  bytes.put_le64(word(detector, time % period))
}

// Writes that many photons, and hands over each chunk when it's full, so a long run needs no
// memory.
pub fn stream<E>(count: Int, photon: fn(Int) -> Event, receive: fn([u8]) fails E) fails E {
  var bytes = List<u8>(), wraps = 0
  for i in 0..count {
    Event { time, detector } = photon(i)
    write(time, detector, edit wraps, edit bytes)
    if bytes.size >= chunk_bytes {
      receive(bytes[..chunk_bytes])
      bytes.remove_range(0, chunk_bytes)
    }
  }

  receive(bytes)
}

pub fn recording(count: Int, photon: fn(Int) -> Event) -> List<u8> {
  var bytes = List<u8>()
  stream(count, photon, chunk => bytes.extend(chunk))
  bytes
}

// Drops one detector's photons.
pub fn ignoring(detector: Int) -> Marker {
  Marker { mask: 0xffff_ffff << 32, value: word(detector, 0), meaning: :ignored }
}

// Drops 3,000 detectors, which are all over the array.
pub fn noisy_pixels() -> List<Marker> { List.filled_by(3000, k => ignoring(21 * k + 1)) }

pub fn with_markers(more: [Marker]) -> Layout {
  Layout { ..layout, markers: layout.markers + more }
}
