// Unpacks up to 1,024 words at a time with vector instructions. A photon stays in 32-bit lanes, as
// a clock reading and a count of rollovers, until the last step widens it to a timestamp.
import masks
import ./outline { Outline, Reading }
import ./rows { Column, Count, Row, compact, lanes, load, mask_of, max_items, row_of, store }
import ./words { Bits, Format, Pattern, Period }

// Each word gets a code. A photon's is its detector number, and a marker's is made of these flags
// and its count of rollovers.
const marker_flag: u32 = 1 << 31
const loss_flag: u32 = 1 << 30

// This stands for any count so large that a whole batch's total might not fit in a lane.
const too_many_flag: u32 = (1 << 32) / max_items

inline fn rollovers_of(code: u32) -> u32 {
  if code >= marker_flag { code & (too_many_flag - 1) } else { 0 }
}

const blank: Column = [0; max_items + lanes]

pub type Batch {
  // The halves of each word. `high` is only used for words of more than four bytes.
  low: Column = blank,
  high: Column = blank,
  codes: Column = blank,

  // The photons. `wraps` counts the rollovers from the start of the batch to each one.
  pub readonly size: Count = 0,
  pub readonly numbers: Column = blank,
  pub readonly clocks: Column = blank,
  pub readonly wraps: Column = blank,
  pub readonly outline: Outline = Outline(),

  // Loss markers cut the photons into runs. This has where each run ends, the last one included.
  run_ends: List<Size> = [],
}

pub fn Batch.new() -> Batch { Batch {} }

// Finds the photons in some whole rows of words. Returns false if a marker counts too many
// rollovers for a lane, or a clock reading is out of range or out of order.
pub fn Batch.read(edit self, format: Format, bytes: [u8]) -> Bool {
  require bytes.size % (lanes * format.word_size) == 0

  words: Count = bytes.size / format.word_size
  split_words(format, bytes, words, edit @low, edit @high)
  @find_photons(format, words) and @clocks_are_sound(format.period)
}

simd fn split_words(
  format: Format,
  bytes: [u8],
  words: Count,
  edit low: Column,
  edit high: Column,
) {
  require bytes.size == words * format.word_size

  // A loop is only vectorized if its stride is a constant.
  match (format.word_size, format.byte_order) {
    (2, :little_endian) => for at in 0..words { low[at] = bytes.load_le16(2 * at) }
    (2, :big_endian) => for at in 0..words { low[at] = bytes.load_be16(2 * at) }
    (4, :little_endian) => for at in 0..words { low[at] = bytes.load_le32(4 * at) }
    (4, :big_endian) => for at in 0..words { low[at] = bytes.load_be32(4 * at) }
    (8, :little_endian) => for at in 0..words {
      (low[at], high[at]) = (bytes.load_le32(8 * at), bytes.load_le32(8 * at + 4))
    }
    (8, :big_endian) => for at in 0..words {
      (high[at], low[at]) = (bytes.load_be32(8 * at), bytes.load_be32(8 * at + 4))
    }
    else => for at in 0..words {
      word = format.load(bytes, at * format.word_size)
      (low[at], high[at]) = (u32.wrap(word), u32(word >> 32))
    }
  }
}

// Eight words. `is_wide` is a constant wherever this is used, so short words pay nothing for
// `high`.
data Words { low: Row, high: Row, is_wide: Bool }

inline fn Words.field(self, bits: Bits) -> Row {
  shift = bits.shift & 31
  if not @is_wide { return row_of(lane => (@low[lane] >> shift) & bits.mask) }
  if bits.shift >= 32 { return row_of(lane => (@high[lane] >> shift) & bits.mask) }
  row_of(lane => ((@low[lane] >> shift) | ((@high[lane] <<% 1) <<% (31 - shift))) & bits.mask)
}

// A lane is 0 if its word matches.
inline fn Words.differences(self, pattern: Pattern) -> Row {
  low = row_of(lane => (@low[lane] & u32.wrap(pattern.mask)) ^ u32.wrap(pattern.value))
  if not @is_wide { return low }
  row_of(lane => low[lane] | ((@high[lane] & u32(pattern.mask >> 32)) ^ u32(pattern.value >> 32)))
}

simd fn Batch.find_photons(edit self, format: Format, count: Count) -> Bool {
  if format.word_size > 4 {
    @assign_codes(format, count, true)
    @remove_markers(format.clock, count, true)
  } else {
    @assign_codes(format, count, false)
    @remove_markers(format.clock, count, false)
  }
}

inline fn Batch.words_at(self, at: Count, is_wide: Bool) -> Words {
  Words { low: load(@low, at), high: load(@high, at), is_wide }
}

inline fn Batch.assign_codes(edit self, format: Format, count: Count, is_wide: Bool) {
  for at in 0..count by lanes {
    store(@words_at(at, is_wide).field(format.detector), edit @codes, at)
  }

  // The patterns go in reverse, so that the first one that matches decides.
  for pattern in reverse format.patterns {
    flags = marker_flag | (if pattern.is_loss { loss_flag } else { 0 }) | pattern.extra
    for at in 0..count by lanes {
      words = @words_at(at, is_wide)
      differences = words.differences(pattern)
      counts = words.field(pattern.count)
      markers = row_of(lane => flags | min(counts[lane], too_many_flag))
      earlier = load(@codes, at)
      codes = row_of(lane => if differences[lane] == 0 { markers[lane] } else { earlier[lane] })
      store(codes, edit @codes, at)
    }
  }
}

// Returns false if a marker has too many rollovers.
inline fn Batch.remove_markers(edit self, clock: Bits, count: Count, is_wide: Bool) -> Bool {
  var size: Count = 0, wraps = [u32(0); lanes], all_bits = [u32(0); lanes]
  for at in 0..count by lanes {
    invariant size <= at  // So the stores stay inside their columns.

    codes = load(@codes, at)
    all_bits = row_of(lane => all_bits[lane] | codes[lane])
    wraps = rows.running_sums(row_of(lane => rollovers_of(codes[lane])), wraps)
    photons = mask_of(lane => codes[lane] < marker_flag)
    store(compact(codes, photons), edit @numbers, size)
    store(compact(@words_at(at, is_wide).field(clock), photons), edit @clocks, size)
    store(compact(wraps, photons), edit @wraps, size)
    size += photons.count_ones()
  }

  store([marker_flag; lanes], edit @numbers, size)  // No detector claims the spare lanes.
  @size = size
  @run_ends.clear()
  if mask_of(lane => (all_bits[lane] & loss_flag) != 0) != 0 { @find_losses(count) }
  @run_ends.push(size)
  @outline.set(@run_ends, wraps[lanes - 1], at => Reading { wraps: @wraps[at], clock: @clocks[at] })
  mask_of(lane => (all_bits[lane] & too_many_flag) != 0) == 0
}

inline fn Batch.find_losses(edit self, count: Count) {
  var earlier_photons = 0
  for at in 0..count by lanes {
    codes = load(@codes, at)
    photons = u64(mask_of(lane => codes[lane] < marker_flag))
    var losses = u64(mask_of(lane => (codes[lane] & loss_flag) != 0))
    while losses != 0 {
      earlier_lanes = (losses - 1) & ~losses
      @run_ends.push(earlier_photons + (photons & earlier_lanes).count_ones())
      losses = masks.clear_first_set_bit(losses)
    }

    earlier_photons += photons.count_ones()
  }
}

simd fn Batch.clocks_are_sound(self, period: Period) -> Bool {
  var highest: u32 = 0, backward: u32 = 0
  for at in 0..@size { highest = max(highest, @clocks[at]) }
  for at in 1..@size {
    backward |= u32((@wraps[at] == @wraps[at - 1]) & (@clocks[at] < @clocks[at - 1]))
  }

  highest < period and backward == 0
}

// A batch's photons, with each detector's after those of the one before.
pub type Sorted { pub readonly size: Count = 0, clocks: Column = blank, wraps: Column = blank }

pub fn Sorted.new() -> Sorted { Sorted {} }
pub fn Sorted.clear(edit self) { @size = 0 }

// Appends one detector's photons. No detector may be added twice.
pub simd fn Sorted.add_detector(edit self, batch: Batch, number: u32) {
  var size = @size
  for at in 0..batch.size by lanes {
    numbers = load(batch.numbers, at)
    mask = mask_of(lane => numbers[lane] == number)
    store(compact(load(batch.clocks, at), mask), edit @clocks, size)
    store(compact(load(batch.wraps, at), mask), edit @wraps, size)
    size += mask.count_ones()
  }

  @size = size
}

// Appends the timestamps of the photons in `start..end`, given that of the batch's first period.
// The caller has checked that they're within the limit on times, so nothing here wraps.
pub simd fn Sorted.widen(
  self,
  start: Count,
  end: Count,
  origin: Int,
  period: Period,
  edit times: List<Int>,
) {
  require start <= end

  // A vector multiplies 32-bit numbers, and the period may be 2^32.
  last_tick = u32(period - 1)
  first = times.size
  times.grow_by(end - start, 0)
  for at, edit time in times[first..] {
    wraps = u64(@wraps[start + at])
    time = origin +% Int.wrap(wraps * u64(last_tick) + wraps + u64(@clocks[start + at]))
  }
}
