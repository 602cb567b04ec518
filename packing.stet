// Packs a photon into one 32-bit number, its key, so that a vector can handle 16 at a time.
//
// A key has the photon's delay-corrected time in its upper bits, and its detector's position in the
// lower ones. So keys compare as their events do, ties included. The time is counted from an
// origin, which is the start of some period less the longest delay, and only a few periods fit.
import ./layout { Detector }
import ./wide { Mask, Row, lanes, look_up, mask_of, row_of }
import ./words { Format }

pub const word_size = 4

pub type PositionBits = Int where 0 <= it <= 4

// No photon has this key, so it can mark the end of a list.
pub const past_all_keys = u32.max_value()

pub type Packing {
  pub readonly format: Format,
  pub readonly detectors: List<Detector>,
  pub readonly position_bits: PositionBits,
  pub readonly longest_delay: Int,
  pub readonly spread: Int,       // From the shortest delay to the longest.
  pub readonly max_periods: Int,  // How many periods can share an origin.
  pub readonly numbers: Row,      // The detector for each value of a key's lowest four bits.

  // For each value of the seven bits that start at the detector field, four bits with a position.
  positions: Row,

  // A word that has a detector's `photon_bits` in its `checked_bits` is a photon from that
  // detector.
  checked_bits: u32,
  photon_bits: Row,

  // Each detector's key for a clock reading of 0, in the origin's own period.
  first_keys: Row,
}

// Returns none if the counter's photons can't be packed. The detectors must have been checked.
pub fn Packing.of(format: Format, detectors: [Detector]) -> Packing? {
  if format.word_size != word_size or detectors.size > lanes { return none }

  position_bits: PositionBits = (detectors.size - 1).bit_width()
  delays = detectors.map(detector => detector.delay)
  longest_delay = try delays.max()
  spread = longest_delay - (try delays.min())
  max_periods = (Int(past_all_keys >> position_bits) - spread) / format.period
  if max_periods < 1 { return none }

  var tag_bits: u64 = 0
  for pattern in format.patterns { tag_bits |= pattern.mask }
  tag_bits &= ~(format.clock.in_place() | format.detector.in_place())

  var photon_bits = [u32(0); lanes], first_keys = [u32(0); lanes]
  for position, detector in detectors {
    photon_bits[position] = try bits_of_photon(format, detector.number, tag_bits)
    first_keys[position] = u32(((longest_delay - detector.delay) << position_bits) + position)
  }

  Packing {
    format,
    detectors,
    position_bits,
    longest_delay,
    spread,
    max_periods,
    numbers: row_of(bits => u32(detectors.get(bits % (1 << position_bits))?.number else 0)),
    positions: try list_positions(format, detectors),
    checked_bits: u32(tag_bits | format.detector.in_place()),
    photon_bits,
    first_keys,
  }
}

// Guesses that a photon's tag bits are all clear or all set. Returns none if either could be a
// marker, for some clock reading.
fn bits_of_photon(format: Format, number: Int, tag_bits: u64) -> u32? {
  for tag in [0, tag_bits] {
    bits = (u64(number) << format.detector.shift) | tag
    known = ~format.clock.in_place()
    if format.patterns.all(pattern => ((bits ^ pattern.value) & pattern.mask & known) != 0) {
      return u32(bits)
    }
  }

  none
}

// Returns none if seven bits can't tell the detectors apart. Any other word gets position 0, and
// then fails to match its `photon_bits`.
fn list_positions(format: Format, detectors: [Detector]) -> Row? {
  var positions = [u32(0); lanes], is_taken = [false; 128]
  for position, detector in detectors {
    if replace(edit is_taken[detector.number % 128], true) { return none }

    // The bits above a narrow field may be anything.
    for bits in detector.number % 128..128 by Int(format.detector.mask) + 1 {
      positions[bits % lanes] |= u32(position) << (bits / lanes * 4)
    }
  }

  positions
}

// A row of words, read as photons in the origin's own period.
pub data Photons {
  clocks: Row,
  keys: Row,
  is_photon: Mask,  // Any other word may be a marker, a bad word or an unusual photon.
}

// A key is only meant for a photon whose reading is less than the period, and then it doesn't wrap.
pub inline fn Packing.photons_in(self, words: Row) -> Photons {
  clock = @format.clock
  clocks = row_of(lane => (words[lane] >> (clock.shift & 31)) & clock.mask)
  numbers = row_of(lane => words[lane] >> (@format.detector.shift & 31))
  choices = look_up(@positions, numbers)
  positions = row_of(lane => choices[lane] >> ((numbers[lane] >> 2) & 28))
  expected = look_up(@photon_bits, positions)
  first_keys = look_up(@first_keys, positions)
  Photons {
    clocks,
    keys: row_of(lane => (clocks[lane] <<% @position_bits) +% first_keys[lane]),
    is_photon: mask_of(lane => (words[lane] & @checked_bits) == expected[lane]),
  }
}

// What a key gains when its photon is that many periods after the origin.
pub inline fn Packing.key_step(self, periods: Int) -> u32 {
  u32((periods * @format.period) << @position_bits)
}

pub inline fn Packing.position_mask(self) -> u32 { (u32(1) << @position_bits) - 1 }

// Returns the counter's ticks from the start of the origin's period to a key's photon.
pub fn Packing.ticks_of(self, key: u32) -> u32 {
  (key - @first_keys[key & @position_mask()]) >> @position_bits
}
