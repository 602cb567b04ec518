// Checks a layout, and reads single words by it.

part proofs/words

import ./layout { ByteOrder, Field, Layout, Marker, SetupError }
import ./marker_index { MarkerIndex, hides_by_masks }
import ./model { matches, meaning_as, meaning_of, number_in, period_of, value_of }

pub type WordSize = Int where 1 <= it <= 8
pub type Period = Int where 1 <= it <= 1 << 32
type Shift = Int where 0 <= it < 64

// A field that's known to fit in 32 bits. The mask applies after the shift.
pub data Bits { shift: Shift, mask: u32 }

const no_bits = Bits { shift: 0, mask: 0 }

pub inline fn Bits.of(self, word: u64) -> u32 { u32.wrap(word >> @shift) & @mask }

pub fn Bits.in_place(self) -> u64 { u64(@mask) <<% @shift }

// A marker that has been checked. It stands for `count.of(word) + extra` rollovers.
pub data Pattern {
  mask: u64,
  value: u64,
  count: Bits = no_bits,
  extra: u32 = 0,
  is_loss: Bool = false,
}

// A photon has a detector number and then a clock reading. An ignored marker reads as zero
// rollovers.
pub type Word = photon(u32, u32) | rollovers(u32) | loss

// Looking up one mask takes about as long as trying this many markers in turn.
const markers_per_lookup = 24

// A layout that has been checked.
pub type Format {
  pub readonly word_size: WordSize,
  pub readonly byte_order: ByteOrder,
  pub readonly detector: Bits,
  pub readonly clock: Bits,
  pub readonly period: Period,
  pub readonly patterns: List<Pattern>,
  pub readonly index: MarkerIndex?,  // This is none if trying each pattern is quicker.
  pub readonly layout: ProofOnly<Layout>,
}
  claim @word_size == @layout.word_bytes and @byte_order == @layout.byte_order
  claim @period == period_of(@layout) and @period <= @clock.mask + 1
  claim @detector.stands_for(@layout.detector, @word_size) and @detector.mask <= 0xffff
  claim @clock.stands_for(@layout.clock, @word_size)
  claim (@detector.in_place() & @clock.in_place()) == 0
  claim @patterns.size == @layout.markers.size
  claim every at, pattern in @patterns { pattern.stands_for(@layout.markers[at], @word_size) }
  claim if @index is some(index) { index.markers == @layout.markers }

pub fn Format.new(layout: Layout) -> Format fails SetupError {
  claim succeeds == model.is_valid(layout)
  claim if succeeds { result.layout == layout }
  claim if fails error { model.is_wrong_with_layout(error, layout) }

  word_size = WordSize.of(layout.word_bytes) else fail :word_size
  detector = checked_bits(layout.detector, word_size, 0, 16) else fail :detector_field
  clock = checked_bits(layout.clock, word_size, 1, 32) else fail :clock_field
  proof overlap_by_masks(detector, layout.detector, clock, layout.clock, word_size)
  if (detector.in_place() & clock.in_place()) != 0 { fail :fields_overlap }

  readings = Int(clock.mask) + 1
  period = layout.period else readings
  if not (1 <= period <= readings) { fail :period }

  var patterns = List<Pattern>(), index = MarkerIndex(layout.markers.size)
  for at, marker in layout.markers {
    invariant patterns.size == at and index.markers == layout.markers[..at]
    invariant every i in 0..at {
      model.is_valid_marker(layout.markers[i], word_size)
        and every earlier in 0..i { not model.hides(layout.markers[earlier], layout.markers[i]) }
    }

    pattern = checked_pattern(marker, at, word_size)
    prove every i in 0..at {
      hides_by_masks(layout.markers[i], marker) == model.hides(layout.markers[i], marker)
    } by {
      masks_show_hiding(layout.markers[i], marker)
    }

    // Markers in the wrong order would silently turn rollovers or losses into something else.
    if index.hides(marker) { fail :marker_hidden(at) }
    patterns.push(pattern)
    index.add(marker, at)
  }

  Format {
    word_size,
    byte_order: layout.byte_order,
    detector,
    clock,
    period,
    index: if patterns.size > markers_per_lookup * index.masks.size { index } else { none },
    patterns,
    layout: proof_only(layout),
  }
}

fn checked_bits(field: Field, word_size: WordSize, min_width: Int, max_width: Int) -> Bits? {
  require 0 <= min_width, max_width <= 32
  claim (result is not none) == model.fits(field, word_size, min_width, max_width)
  claim if result is some(bits) { bits.stands_for(field, word_size) }

  if not (min_width <= field.width <= max_width) { return none }
  if not (0 <= field.lowest_bit <= 8 * word_size - field.width) { return none }
  if field.width == 0 { return no_bits }
  Bits { shift: field.lowest_bit, mask: u32.max_value() >> (32 - field.width) }
}

fn checked_pattern(marker: Marker, at: Int, word_size: WordSize) -> Pattern fails SetupError {
  claim succeeds == model.is_valid_marker(marker, word_size)
  claim if succeeds { result.stands_for(marker, word_size) }
  claim if fails error {
    if model.has_valid_pattern(marker, word_size) {
      error == :marker_count(at)
    } else {
      error == :marker_pattern(at)
    }
  }

  mask = marker.mask
  value = marker.value
  if mask.bit_width() > 8 * word_size or (value & ~mask) != 0 { fail :marker_pattern(at) }

  match marker.meaning {
    :rollover => Pattern { mask, value, extra: 1 }
    :rollovers(field) => {
      count = checked_bits(field, word_size, 1, 32) else fail :marker_count(at)
      Pattern { mask, value, count }
    }
    :loss => Pattern { mask, value, is_loss: true }
    :ignored => Pattern { mask, value }
  }
}

// Returns the word that starts at `at`, as a number.
pub inline fn Format.load(self, bytes: [u8], at: Size) -> u64 {
  require at + @word_size <= bytes.size
  claim result == number_in(@layout, bytes[at..at + @word_size])

  eight = bytes.le64(at) else bytes[at..].load_le64_padded()
  proof first_bytes_of(eight, bytes[at..at + @word_size])
  unused_bits = 64 - 8 * @word_size
  match @byte_order {
    :little_endian => eight & (u64.max_value() >> unused_bits)
    :big_endian => eight.swap_bytes() >> unused_bits
  }
}

pub inline fn Format.read(self, word: u64) -> Word {
  claim result == meaning_of(@layout, word)

  at = @first_match(word) else return :photon(@detector.of(word), @clock.of(word))
  pattern = @patterns[at]
  proof reads_field(pattern.count, count_field(@layout.markers[at]), @word_size, word)
  if pattern.is_loss { :loss } else { :rollovers(pattern.count.of(word) + pattern.extra) }
}

inline fn Format.first_match(self, word: u64) -> Int? {
  claim result == @layout.markers.find_where(marker => matches(marker, word))

  if @index is some(index) { return index.first_match(word) }
  @patterns.find_where(pattern => (word & pattern.mask) == pattern.value)
}

pub spec fn Bits.stands_for(self, field: Field, word_size: Int) -> Bool {
  0 <= field.width <= 32
    and @mask == (1 << field.width) - 1
    and @shift == (if field.width == 0 { 0 } else { field.lowest_bit })
    and @shift + field.width <= 8 * word_size
}

pub spec fn Pattern.stands_for(self, marker: Marker, word_size: WordSize) -> Bool {
  @mask == marker.mask
    and @value == marker.value
    and @mask < 1 << (8 * word_size)
    and (@value & ~@mask) == 0
    and @count.stands_for(count_field(marker), word_size)
    and @extra == Int(marker.meaning is :rollover)
    and @is_loss == (marker.meaning is :loss)
}

pub spec fn count_field(marker: Marker) -> Field {
  if marker.meaning is :rollovers(field) { field } else { Field { lowest_bit: 0, width: 0 } }
}
