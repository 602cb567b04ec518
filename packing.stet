// Packs a photon into one 32-bit number, its key, so that a vector can handle 16 at a time.
//
// A key has the photon's delay-corrected time in its upper bits, and its detector's position in the
// lower ones. So keys compare as their events do, ties included. The time is counted from an
// origin, which is the start of some period less the longest delay, and only a few periods fit.

part proofs/packing

import ./key_rows { Mask, Row, lanes, look_up, mask_of, row_of }
import ./layout { Detector }
import ./model { are_valid, matches, meaning_of }
import ./timeline { max_delay }
import ./words { Bits, Format }

pub const word_size = 4

pub type PositionBits = Int where 0 <= it <= 4

// No photon has this key, so it can mark the end of a list.
pub const past_all_keys = u32.max_value()

pub type Packing {
  pub readonly format: Format,
  pub readonly detectors: List<Detector>,
  pub readonly position_bits: PositionBits,
  pub readonly longest_delay: Int,
  pub readonly spread: Int,       // From the shortest delay to the longest.
  pub readonly max_periods: Int,  // How many periods can share an origin.
  pub readonly numbers: Row,      // The detector for each value of a key's lowest four bits.

  // For each value of the seven bits that start at the detector field, four bits with a position.
  positions: Row,

  // A word that has a detector's `photon_bits` in its `checked_bits` is a photon from that
  // detector. Here and in `first_keys`, the lanes after the last detector's repeat it, so a wrong
  // position can't turn a word into a photon.
  checked_bits: u32,
  photon_bits: Row,

  // Each detector's key for a clock reading of 0, in the origin's own period.
  first_keys: Row,
}
  claim @format.word_size == word_size and are_valid(@detectors, @format.detector.mask)
  claim @detectors.size <= 1 << @position_bits
  claim every detector in @detectors { 0 <= @longest_delay - detector.delay <= @spread }
  claim -max_delay <= @longest_delay <= max_delay and @spread >= 0

  // No key wraps, or is the end marker.
  claim @max_periods >= 1
    and (@max_periods * @format.period + @spread) << @position_bits <= past_all_keys

  claim every bits, number in @numbers {
    if @detectors.get(bits % (1 << @position_bits)) is some(detector) { number == detector.number }
  }

  claim every lane in 0..lanes {
    position = min(lane, @detectors.size - 1)
    @first_keys[lane] == @key_of(position, 0)
      and marks_photon(@format, @checked_bits, @photon_bits[lane], @detectors[position].number)
  }

// A photon's timestamp, counted from the start of some period, and its detector's position.
pub spec data Stamp { time: Int, position: Int }

pub spec fn Stamp.can_precede(self, next: Stamp) -> Bool {
  @time < next.time or (@time == next.time and @position <= next.position)
}

// The key of a photon that reached the counter that many ticks into the origin's period.
pub spec fn Packing.key_of(self, position: Int, ticks: Int) -> Int {
  delay = @detectors.get(position)?.delay else 0
  ((ticks + @longest_delay - delay) << @position_bits) + position
}

pub spec fn Packing.position_of(self, key: u32) -> Int { key % (1 << @position_bits) }

// What a key stands for, if its origin is in the period that follows `wraps` rollovers.
pub spec fn Packing.stamp_of(self, key: u32, wraps: Int) -> Stamp {
  Stamp {
    time: wraps * @format.period - @longest_delay + (key >> @position_bits),
    position: @position_of(key),
  }
}

// Whether each word that has these bits is a photon from that detector.
pub spec fn marks_photon(format: Format, checked_bits: u32, bits: u32, number: Int) -> Bool {
  opaque

  every word: u32 {
    if (word & checked_bits) == bits {
      meaning_of(format.layout, word) is :photon(found, clock)
        and found == number
        and clock == format.clock.of(word)
    }
  }
}

// Returns none if the counter's photons can't be packed. The detectors must have been checked.
internal fn Packing.of(format: Format, detectors: [Detector]) -> Packing? {
  proved require are_valid(detectors, format.detector.mask)
  claim if result is some(packing) { packing.format == format and packing.detectors == detectors }

  if format.word_size != word_size or detectors.size > lanes { return none }

  position_bits: PositionBits = (detectors.size - 1).bit_width()
  delays = detectors.map(detector => detector.delay)
  longest_delay = try delays.max()
  spread = longest_delay - (try delays.min())
  max_periods = (Int(past_all_keys >> position_bits) - spread) / format.period
  if max_periods < 1 { return none }

  tag_bits = tag_bits_of(format)
  checked_bits = u32(tag_bits | format.detector.in_place())
  var photon_bits = [u32(0); lanes], first_keys = [u32(0); lanes]
  for lane in 0..lanes {
    invariant every earlier in 0..lane {
      at = min(earlier, detectors.size - 1)
      first_keys[earlier] == ((longest_delay - detectors[at].delay) << position_bits) + at
        and marks_photon(format, checked_bits, photon_bits[earlier], detectors[at].number)
    }

    position = min(lane, detectors.size - 1)
    detector = detectors[position]
    photon_bits[lane] = try bits_of_photon(format, detector.number, tag_bits)
    first_keys[lane] = u32(((longest_delay - detector.delay) << position_bits) + position)
  }

  Packing {
    format,
    detectors,
    position_bits,
    longest_delay,
    spread,
    max_periods,
    numbers: list_numbers(detectors, position_bits),
    positions: try list_positions(format, detectors),
    checked_bits,
    photon_bits,
    first_keys,
  }
}

// No key has a position that's past the last detector, so the number for one doesn't matter.
fn list_numbers(detectors: [Detector], position_bits: PositionBits) -> Row {
  proved require are_valid(detectors, 0xffff)
  claim every bits, number in result {
    if detectors.get(bits % (1 << position_bits)) is some(detector) { number == detector.number }
  }

  var numbers = [u32(0); lanes]
  for bits in 0..lanes {
    if detectors.get(bits % (1 << position_bits)) is some(detector) {
      numbers[bits] = u32(detector.number)
    }
  }

  numbers
}

// The bits that some marker looks at, outside the detector and clock fields.
fn tag_bits_of(format: Format) -> u64 {
  proved require format.word_size == word_size
  claim are_tag_bits(format, result)

  var bits: u64 = 0
  for pattern in format.patterns {
    invariant bits <= u32.max_value()

    bits |= pattern.mask
  }

  fields = format.clock.in_place() | format.detector.in_place()
  prove ((bits & ~fields) | fields) == (bits | fields)
  prove every pattern in format.patterns { (pattern.mask & ~(bits | fields)) == 0 } by {
    stays_inside(pattern.mask, bits, fields)
  }

  bits & ~fields
}

// Guesses that a photon's tag bits are all clear or all set. Returns none if either could be a
// marker, for some clock reading.
fn bits_of_photon(format: Format, number: Int, tag_bits: u64) -> u32? {
  proved require format.word_size == word_size and are_tag_bits(format, tag_bits)
  proved require 0 <= number <= format.detector.mask
  claim if result is some(bits) {
    marks_photon(format, u32.wrap(tag_bits | format.detector.in_place()), bits, number)
  }

  for tag in [0, tag_bits] {
    bits = (u64(number) << format.detector.shift) | tag
    known = ~format.clock.in_place()
    if format.patterns.all(pattern => ((bits ^ pattern.value) & pattern.mask & known) != 0) {
      proof no_marker_matches(format, number, tag_bits, tag, bits)
      return u32(bits)
    }
  }

  none
}

// Returns none if seven bits can't tell the detectors apart. Any other word gets position 0, and
// then fails to match its `photon_bits`.
fn list_positions(format: Format, detectors: [Detector]) -> Row? {
  proved require detectors.size <= lanes and every detector in detectors { detector.number >= 0 }

  var positions = [u32(0); lanes], is_taken = [false; 128]
  for position, detector in detectors {
    if replace(edit is_taken[detector.number % 128], true) { return none }

    // The bits above a narrow field may be anything.
    for bits in detector.number % 128..128 by Int(format.detector.mask) + 1 {
      positions[bits % lanes] |= u32(position) << (bits / lanes * 4)
    }
  }

  positions
}

// A row of words, read as photons in the origin's own period.
pub data Photons {
  clocks: Row,
  keys: Row,
  is_photon: Mask,  // Any other word may be a marker, a bad word or an unusual photon.
}

// A key is only meant for a photon whose reading is less than the period, and then it doesn't wrap.
pub inline fn Packing.photons_in(self, words: Row) -> Photons {
  claim every lane in 0..lanes {
    if has_bit(result.is_photon, lane) {
      @reads(words[lane], result.clocks[lane], result.keys[lane])
    }
  }

  claim result.is_photon < 1 << lanes

  clock = @format.clock
  clocks = row_of(lane => (words[lane] >> (clock.shift & 31)) & clock.mask)
  numbers = row_of(lane => words[lane] >> (@format.detector.shift & 31))
  choices = look_up(@positions, numbers)
  positions = row_of(lane => choices[lane] >> ((numbers[lane] >> 2) & 28))
  expected = look_up(@photon_bits, positions)
  first_keys = look_up(@first_keys, positions)
  keys = row_of(lane => (clocks[lane] <<% @position_bits) +% first_keys[lane])
  prove every lane in 0..lanes {
    if (words[lane] & @checked_bits) == expected[lane] {
      @reads(words[lane], clocks[lane], keys[lane])
    }
  } by {
    lane_is_read(self, words[lane], positions[lane] & 15, clocks[lane], keys[lane])
  }

  Photons {
    clocks,
    keys,
    is_photon: mask_of(lane => (words[lane] & @checked_bits) == expected[lane]),
  }
}

// Whether a word is a listed detector's photon that has this reading and, if that's in range, this
// key.
pub spec fn Packing.reads(self, word: u32, clock: u32, key: u32) -> Bool {
  opaque

  meaning_of(@format.layout, word) is :photon(number, reading)
    and reading == clock
    and model.is_listed(@detectors, number)
    and (clock >= @format.period or key == @key_of(model.position_in(@detectors, number), clock))
}

// What a key gains when its photon is that many periods after the origin.
pub inline fn Packing.key_step(self, periods: Int) -> u32 {
  require 0 <= periods < @max_periods
  claim result == (periods * @format.period) << @position_bits

  u32((periods * @format.period) << @position_bits)
}

pub inline fn Packing.position_mask(self) -> u32 { (u32(1) << @position_bits) - 1 }

// Returns the counter's ticks from the start of the origin's period to a key's photon, or none
// if no photon could have that key.
pub fn Packing.ticks_of(self, key: u32) -> u32? {
  claim if @position_of(key) < @detectors.size and key >= @key_of(@position_of(key), 0) {
    result is some(ticks) and @key_of(@position_of(key), ticks) == key
  }

  (try key.checked_sub(@first_keys[key & @position_mask()])) >> @position_bits
}

// A photon's key fits, isn't the end marker, and widens to the photon's exact timestamp.
pub proof fn key_is_exact(packing: Packing, position: Int, ticks: Int, wraps: Int) {
  spec key = packing.key_of(position, ticks)

  require 0 <= position < packing.detectors.size
  require 0 <= ticks < packing.max_periods * packing.format.period

  claim 0 <= key < past_all_keys
  claim packing.stamp_of(u32(key), wraps) == Stamp {
    time: wraps * packing.format.period + ticks - packing.detectors[position].delay,
    position,
  }
}

// Keys that share an origin compare as their events do, ties included.
pub proof fn keys_compare_as_events(packing: Packing, a: u32, b: u32, wraps: Int) {
  claim (a <= b) == packing.stamp_of(a, wraps).can_precede(packing.stamp_of(b, wraps))
}
