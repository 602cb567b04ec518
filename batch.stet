// Unpacks up to 1,024 words at a time with vector instructions. A photon stays in 32-bit lanes, as
// a clock reading and a count of rollovers, until the last step widens it to a timestamp.

part proofs/batch

import masks
import ./batch_rows { Column, Count, Row, compact, lanes, load, mask_of, max_items, row_of, store }
import ./marker_index { MarkerIndex }
import ./model { matches, meaning_of, number_at, number_in, words_in }
import ./outline { Outline, Reading }
import ./proofs/digest { Photon, are_sound, digest_of, from_detector, one_more_word }
import ./proofs/ranks { lanes_before, rank, rank_counts_ones }
import ./timeline { max_ticks, timestamp_limit }
import ./words { Bits, Format, Pattern, Period, Word }

// Each word gets a code. A photon's is its detector number, and a marker's is made of these flags
// and its count of rollovers.
const marker_flag: u32 = 1 << 31
const loss_flag: u32 = 1 << 30

// This stands for any count so large that a whole batch's total might not fit in a lane.
const too_many_flag: u32 = (1 << 32) / max_items

inline fn rollovers_of(code: u32) -> u32 {
  if code >= marker_flag { code & (too_many_flag - 1) } else { 0 }
}

inline fn flags_of(pattern: Pattern) -> u32 {
  marker_flag | (if pattern.is_loss { loss_flag } else { 0 }) | pattern.extra
}

const blank: Column = [0; max_items + lanes]

pub type Batch {
  // The halves of each word. `high` is only used for words of more than four bytes.
  low: Column = blank,
  high: Column = blank,
  codes: Column = blank,

  // The photons. `wraps` counts the rollovers from the start of the batch to each one.
  pub readonly size: Count = 0,
  pub readonly numbers: Column = blank,
  pub readonly clocks: Column = blank,
  pub readonly wraps: Column = blank,
  pub readonly outline: Outline = Outline(),

  // Loss markers cut the photons into runs. This has where each run ends, the last one included.
  run_ends: List<Size> = [],
}

pub spec fn Batch.photons(self) -> [Photon] { digest_of(@outline.words).photons }

// Whether the columns have the photons of the outline's words, and nothing else.
pub spec fn Batch.is_valid(self) -> Bool {
  @size == @photons().size
    and have_photons(@numbers, @clocks, @wraps, @photons())
    and every at in @size..@size + lanes { @numbers[at] == marker_flag }
}

pub fn Batch.new() -> Batch { Batch {} }

// Finds the photons in some whole rows of words. Returns false if a marker counts too many
// rollovers for a lane, or a clock reading is out of range or out of order.
pub fn Batch.read(edit self, format: Format, bytes: [u8]) -> Bool {
  require bytes.size % (lanes * format.word_size) == 0, bytes.size <= max_items * format.word_size
  claim if result {
    @outline.words == words_in(format.layout, bytes)
      and @is_valid()
      and @outline.is_sound(format.period)
  }

  words: Count = bytes.size / format.word_size
  split_words(format, bytes, words, edit @low, edit @high)
  @find_photons(format, words, proof_only(words_in(format.layout, bytes)))
    and @clocks_are_sound(format.period)
}

simd fn split_words(
  format: Format,
  bytes: [u8],
  words: Count,
  edit low: Column,
  edit high: Column,
) {
  require bytes.size == words * format.word_size
  claim every at in 0..words {
    joined(low[at], high[at], format.word_size > 4) == number_at(format.layout, bytes, at)
  }

  prove every at in 0..words { loads_agree(format, bytes, at) } by {
    loads_read_number(format, bytes, at)
  }

  // A loop is only vectorized if its stride is a constant.
  match (format.word_size, format.byte_order) {
    (2, :little_endian) => for at in 0..words { low[at] = bytes.load_le16(2 * at) }
    (2, :big_endian) => for at in 0..words { low[at] = bytes.load_be16(2 * at) }
    (4, :little_endian) => for at in 0..words { low[at] = bytes.load_le32(4 * at) }
    (4, :big_endian) => for at in 0..words { low[at] = bytes.load_be32(4 * at) }
    (8, :little_endian) => for at in 0..words {
      (low[at], high[at]) = (bytes.load_le32(8 * at), bytes.load_le32(8 * at + 4))
    }
    (8, :big_endian) => for at in 0..words {
      (high[at], low[at]) = (bytes.load_be32(8 * at), bytes.load_be32(8 * at + 4))
    }
    else => for at in 0..words {
      word = format.load(bytes, at * format.word_size)
      (low[at], high[at]) = (u32.wrap(word), u32(word >> 32))
    }
  }
}

// Eight words. `is_wide` is a constant wherever this is used, so short words pay nothing for
// `high`.
data Words { low: Row, high: Row, is_wide: Bool }

inline fn Words.field(self, bits: Bits) -> Row {
  proved require @is_wide or bits.shift < 32
  claim every lane in 0..lanes {
    result[lane] == bits.of(joined(@low[lane], @high[lane], @is_wide))
  }

  prove every lane in 0..lanes {
    field_of_halves(bits, @low[lane], @high[lane], @is_wide)
      == bits.of(joined(@low[lane], @high[lane], @is_wide))
  } by {
    halves_give_field(bits, @low[lane], @high[lane], @is_wide)
  }

  shift = bits.shift & 31
  if not @is_wide { return row_of(lane => (@low[lane] >> shift) & bits.mask) }
  if bits.shift >= 32 { return row_of(lane => (@high[lane] >> shift) & bits.mask) }
  row_of(lane => ((@low[lane] >> shift) | ((@high[lane] <<% 1) <<% (31 - shift))) & bits.mask)
}

// A lane is 0 if its word matches.
inline fn Words.differences(self, pattern: Pattern) -> Row {
  proved require @is_wide or (pattern.mask | pattern.value) <= u32.max_value()
  claim every lane in 0..lanes {
    (result[lane] == 0)
      == ((joined(@low[lane], @high[lane], @is_wide) & pattern.mask) == pattern.value)
  }

  prove every lane in 0..lanes {
    halves_match(pattern, @low[lane], @high[lane], @is_wide)
      == ((joined(@low[lane], @high[lane], @is_wide) & pattern.mask) == pattern.value)
  } by {
    halves_give_match(pattern, @low[lane], @high[lane], @is_wide)
  }

  low = row_of(lane => (@low[lane] & u32.wrap(pattern.mask)) ^ u32.wrap(pattern.value))
  if not @is_wide { return low }
  row_of(lane => low[lane] | ((@high[lane] & u32(pattern.mask >> 32)) ^ u32(pattern.value >> 32)))
}

simd fn Batch.find_photons(
  edit self,
  format: Format,
  count: Count,
  words: ProofOnly<List<Word>>,
) -> Bool {
  proved require count % lanes == 0 and words.size == count
  proved require every at, word in words {
    word == meaning_of(format.layout, joined(@low[at], @high[at], format.word_size > 4))
  }

  claim if result {
    @outline.words == words and @is_valid() and @outline.stands_for(digest_of(words))
  }

  if format.word_size > 4 {
    @assign_codes(format, count, true)
    proof codes_agree(self, format, words)
    @remove_markers(format.clock, count, true, words)
  } else {
    @assign_codes(format, count, false)
    @remove_markers(format.clock, count, false, words)
  }
}

inline fn Batch.words_at(self, at: Count, is_wide: Bool) -> Words {
  Words { low: load(@low, at), high: load(@high, at), is_wide }
}

inline fn Batch.assign_codes(edit self, format: Format, count: Count, is_wide: Bool) {
  proved require count % lanes == 0 and is_wide == (format.word_size > 4)
  claim @low == old @low and @high == old @high
  claim every at in 0..count {
    @codes[at] == code_from(format, 0, joined(@low[at], @high[at], is_wide))
  }

  for at in 0..count by lanes {
    invariant every i in 0..at {
      @codes[i] == format.detector.of(joined(@low[i], @high[i], is_wide))
    }

    store(@words_at(at, is_wide).field(format.detector), edit @codes, at)
  }

  if format.index is some(index) { return @look_up_markers(format, index, count, is_wide) }

  // The patterns go in reverse, so that the first one that matches decides.
  for which, pattern in reverse format.patterns {
    invariant every i in 0..count {
      @codes[i] == code_from(format, which, joined(@low[i], @high[i], is_wide))
    }

    flags = flags_of(pattern)
    prove is_wide
      or ((pattern.mask | pattern.value) <= u32.max_value() and pattern.count.shift < 32)
    for at in 0..count by lanes {
      invariant at % lanes == 0
      invariant every i in 0..at {
        @codes[i] == code_from(format, which, joined(@low[i], @high[i], is_wide))
      }

      invariant every i in at..count {
        @codes[i] == code_from(format, which + 1, joined(@low[i], @high[i], is_wide))
      }

      words = @words_at(at, is_wide)
      differences = words.differences(pattern)
      counts = words.field(pattern.count)
      markers = row_of(lane => flags | min(counts[lane], too_many_flag))
      earlier = load(@codes, at)
      codes = row_of(lane => if differences[lane] == 0 { markers[lane] } else { earlier[lane] })
      prove every lane in 0..lanes {
        codes[lane] == code_from(format, which, joined(@low[at + lane], @high[at + lane], is_wide))
      }

      store(codes, edit @codes, at)
    }
  }
}

// Changes the codes of the words that are markers, without a pass for each pattern.
fn Batch.look_up_markers(
  edit self,
  format: Format,
  index: MarkerIndex,
  count: Count,
  is_wide: Bool,
) {
  proved require index.markers == format.layout.markers
  proved require every at in 0..count {
    @codes[at] == format.detector.of(joined(@low[at], @high[at], is_wide))
  }

  claim @low == old @low and @high == old @high
  claim every at in 0..count {
    @codes[at] == code_from(format, 0, joined(@low[at], @high[at], is_wide))
  }

  for at in 0..count {
    word = u64(@low[at]) | (if is_wide { u64(@high[at]) << 32 } else { 0 })
    if index.first_match(word) is some(which) {
      pattern = format.patterns[which]
      @codes[at] = flags_of(pattern) | min(pattern.count.of(word), too_many_flag)
    }
  }
}

// Returns false if a marker has too many rollovers.
inline fn Batch.remove_markers(
  edit self,
  clock: Bits,
  count: Count,
  is_wide: Bool,
  words: ProofOnly<List<Word>>,
) -> Bool {
  spec seen = words.map(word => capped(word))
  proved require count % lanes == 0 and words.size == count and (is_wide or clock.shift < 32)
  proved require every at, word in words {
    is_code_of(@codes[at], clock.of(joined(@low[at], @high[at], is_wide)), word)
  }

  claim @outline.words == seen and @is_valid() and @outline.stands_for(digest_of(seen))
  claim if result { seen == words }

  var size: Count = 0, wraps = [u32(0); lanes], all_bits = [u32(0); lanes]
  for at in 0..count by lanes {
    invariant at % lanes == 0
    invariant size <= at  // So the stores stay inside their columns.
    invariant size == digest_of(seen[..at]).photons.size
    invariant have_photons(@numbers, @clocks, @wraps, digest_of(seen[..at]).photons)
    invariant wraps[lanes - 1] == digest_of(seen[..at]).wraps <= at * (too_many_flag - 1)
    invariant every i in 0..at { has_flags_of(all_bits[i % lanes], @codes[i]) }

    codes = load(@codes, at)
    spec earlier_bits = all_bits
    all_bits = row_of(lane => all_bits[lane] | codes[lane])
    prove every i in 0..at + lanes { has_flags_of(all_bits[i % lanes], @codes[i]) } by {
      flags_stay(earlier_bits[i % lanes], codes[i % lanes], @codes[i])
    }

    wraps = batch_rows.running_sums(row_of(lane => rollovers_of(codes[lane])), wraps)
    photons = mask_of(lane => codes[lane] < marker_flag)
    clocks = @words_at(at, is_wide).field(clock)
    prove every lane in 0..lanes { is_code_of(codes[lane], clocks[lane], words[at + lane]) }
    prove every lane in 0..lanes {
      wraps[lane] == digest_of(seen[..at + lane + 1]).wraps <= (at + lane + 1) * (too_many_flag - 1)
    } by {
      one_more_word(seen, at + lane)
    }

    store(compact(codes, photons), edit @numbers, size)
    store(compact(clocks, photons), edit @clocks, size)
    store(compact(wraps, photons), edit @wraps, size)
    prove every lane in 0..lanes {
      match seen[at + lane] {
        :photon(number, reading) => has_bit(photons, lane)
          and @numbers[size + rank(photons, lane)] == number
          and @clocks[size + rank(photons, lane)] == reading
          and @wraps[size + rank(photons, lane)] == digest_of(seen[..at + lane + 1]).wraps
        else => not has_bit(photons, lane)
      }
    }

    proof row_is_stored(@numbers, @clocks, @wraps, seen, at, photons, lanes)
    proof rank_counts_ones(photons, lanes)
    size += photons.count_ones()
  }

  store([marker_flag; lanes], edit @numbers, size)  // No detector claims the spare lanes.
  @size = size
  @run_ends.clear()
  prove seen[..count] == seen
  losses = mask_of(lane => (all_bits[lane] & loss_flag) != 0)
  if losses != 0 {
    find_losses(@codes, count, edit @run_ends, proof_only(seen))
  } else {
    prove every i, word in seen { word is not :loss } by { prove not has_bit(losses, i % lanes) }
    proof same_losses(seen, 0, count)
  }

  @run_ends.push(size)
  @outline.set(@run_ends, wraps[lanes - 1], proof_only(seen), at => Reading {
    wraps: try @wraps.get(at),
    clock: try @clocks.get(at),
  })

  too_many = mask_of(lane => (all_bits[lane] & too_many_flag) != 0)
  prove every i, word in words { too_many != 0 or capped(word) == word } by {
    prove too_many != 0 or not has_bit(too_many, i % lanes)
  }

  too_many == 0
}

inline fn find_losses(
  all_codes: Column,
  count: Count,
  edit run_ends: List<Size>,
  words: ProofOnly<List<Word>>,
) {
  proved require count % lanes == 0 and words.size == count and run_ends.is_empty()
  proved require every at, word in words {
    (all_codes[at] < marker_flag) == (word is :photon(_, _))
      and ((all_codes[at] & loss_flag) != 0) == (word is :loss)
  }

  claim run_ends == digest_of(words).losses

  var earlier_photons = 0
  for at in 0..count by lanes {
    invariant at % lanes == 0
    invariant earlier_photons == digest_of(words[..at]).photons.size
    invariant run_ends == digest_of(words[..at]).losses

    codes = load(all_codes, at)
    photons = u64(mask_of(lane => codes[lane] < marker_flag))
    var losses = u64(mask_of(lane => (codes[lane] & loss_flag) != 0))
    prove every lane in 0..lanes + 1 {
      digest_of(words[..at + lane]).photons.size == earlier_photons + rank(photons, lane)
    } by {
      if lane > 0 { one_more_word(words, at + lane - 1) }
    }

    spec var from = 0
    while losses != 0 {
      invariant 0 <= from <= lanes
        and losses < 1 << lanes
        and run_ends == digest_of(words[..at + from]).losses
      invariant every lane in 0..lanes {
        has_bit(losses, lane) == (lane >= from and words[at + lane] is :loss)
      }

      earlier_lanes = (losses - 1) & ~losses
      spec lane = masks.first_set_bit(losses)
      proof lanes_before(losses)
      prove every i in at + from..at + lane { words[i] is not :loss } by {
        prove not has_bit(losses, i - at)
      }

      proof same_losses(words, at + from, at + lane)
      proof one_more_word(words, at + lane)
      proof rank_counts_ones(photons, lane)
      run_ends.push(earlier_photons + (photons & earlier_lanes).count_ones())
      losses = masks.clear_first_set_bit(losses)
      spec from = lane + 1
    }

    prove every i in at + from..at + lanes { words[i] is not :loss } by {
      prove not has_bit(losses, i - at)
    }

    proof same_losses(words, at + from, at + lanes)
    proof rank_counts_ones(photons, lanes)
    earlier_photons += photons.count_ones()
  }

  prove words[..count] == words
}

simd fn Batch.clocks_are_sound(self, period: Period) -> Bool {
  proved require @is_valid()
  claim result == are_sound(@photons(), period)

  var highest: u32 = 0, backward: u32 = 0
  for at in 0..@size {
    invariant (highest < period) == every i in 0..at { @clocks[i] < period }

    highest = max(highest, @clocks[at])
  }

  for at in 1..@size {
    invariant (backward == 0) == every i in 1..at { @photons()[i - 1].can_precede(@photons()[i]) }

    backward |= u32((@wraps[at] == @wraps[at - 1]) & (@clocks[at] < @clocks[at - 1]))
  }

  highest < period and backward == 0
}

// A batch's photons, with each detector's after those of the one before. They aren't sorted by
// time.
pub type Grouped {
  pub readonly size: Count = 0,
  clocks: Column = blank,
  wraps: Column = blank,
  pub readonly photons: ProofOnly<List<Photon>> = proof_only([]),
}
  claim @photons.size == @size
  claim every at, photon in @photons { photon.clock == @clocks[at] and photon.wraps == @wraps[at] }

pub fn Grouped.new() -> Grouped { Grouped {} }

pub fn Grouped.clear(edit self) {
  claim @photons.is_empty()

  @size = 0
  @photons = proof_only([])
}

// Appends one detector's photons. No detector may be added twice.
internal simd fn Grouped.add_detector(edit self, batch: Batch, number: u32) {
  spec photons = batch.photons()
  proved require batch.is_valid() and number < marker_flag
  proved require @size + from_detector(photons, number).size <= max_items
  claim @photons == old @photons + from_detector(photons, number)

  var size = @size
  for at in 0..batch.size by lanes {
    spec so_far = @photons + from_detector(photons[..min(at, photons.size)], number)

    invariant at % lanes == 0 and size == so_far.size and have_readings(@clocks, @wraps, so_far)

    numbers = load(batch.numbers, at)
    mask = mask_of(lane => numbers[lane] == number)
    store(compact(load(batch.clocks, at), mask), edit @clocks, size)
    store(compact(load(batch.wraps, at), mask), edit @wraps, size)
    prove every lane in 0..lanes {
      has_bit(mask, lane) == (at + lane < photons.size and photons[at + lane].number == number)
    }

    prove every lane in 0..lanes {
      if has_bit(mask, lane) {
        photons[at + lane].clock == @clocks[size + rank(mask, lane)]
          and photons[at + lane].wraps == @wraps[size + rank(mask, lane)]
      }
    }

    proof row_is_chosen(@clocks, @wraps, @photons, photons, number, at, mask, lanes)
    size += mask.count_ones()
  }

  @size = size
  @photons = proof_only(@photons + from_detector(photons, number))
}

// Appends the timestamps of the photons in `start..end`, given that of the batch's first period.
internal simd fn Grouped.widen(
  self,
  start: Count,
  end: Count,
  origin: Int,
  period: Period,
  edit times: List<Int>,
) {
  require start <= end

  // So nothing here wraps.
  proved require end <= @size and origin.abs() <= timestamp_limit
  proved require every photon in @photons[start..end] {
    photon.ticks(period) < max_ticks and origin + photon.ticks(period) < timestamp_limit
  }

  claim times == old times + @photons[start..end].map(photon => origin + photon.ticks(period))

  // A vector multiplies 32-bit numbers, and the period may be 2^32.
  last_tick = u32(period - 1)
  first = times.size
  times.grow_by(end - start, 0)
  for at, edit time in times[first..] {
    wraps = u64(@wraps[start + at])
    time = origin +% Int.wrap(wraps * u64(last_tick) + wraps + u64(@clocks[start + at]))
  }
}
