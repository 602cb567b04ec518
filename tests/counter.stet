// A simulated counter, which knows when each photon really came.
import random { Rng }
import timetags { Detector, Field, Layout, Marker }

// What a word's two tag bits say that it is.
const photon_tag = 0
const rollover_tag = 1
const loss_tag = 2
const ignored_tag = 3

pub type Counter { pub layout: Layout, pub detectors: List<Detector>, tag: Field }

// A rollover marker has its count in the clock field, where 0 stands for one rollover.
pub fn Counter.new(
  word_bytes: Int,
  tag_at: Int,
  detector: Field,
  clock: Field,
  detectors: [Detector],
) -> Counter {
  tag = Field { lowest_bit: tag_at, width: 2 }
  mask = mask_of(tag)
  markers: List<Marker> = [
    Marker { mask: mask | mask_of(clock), value: placed(tag, rollover_tag), meaning: :rollover },
    Marker { mask, value: placed(tag, rollover_tag), meaning: :rollovers(clock) },
    Marker { mask, value: placed(tag, loss_tag), meaning: :loss },
    Marker { mask, value: placed(tag, ignored_tag), meaning: :ignored },
  ]

  Counter { layout: Layout { word_bytes, detector, clock, markers }, detectors, tag }
}

// The large tests and the benchmarks share these three counters. This one's 32-bit word has two
// bits of tag, then five of detector, then 25 of picoseconds.
pub fn lab_with(detectors: [Detector]) -> Counter {
  Counter(4, 30, Field { lowest_bit: 25, width: 5 }, Field { lowest_bit: 0, width: 25 }, detectors)
}

// The last of this one's four detectors is behind 100 km of fiber.
pub fn fiber_lab() -> Counter {
  delays = [0, 4200, -13_000, 490_000_000]
  lab_with(List.filled_by(4, number => Detector { number, delay: delays[number] }))
}

// This one has the most detectors that a layout can have.
pub fn camera() -> Counter {
  pixels = List.filled_by(1 << 16, number => Detector { number, delay: number % 1000 })
  Counter(8, 62, Field { lowest_bit: 32, width: 16 }, Field { lowest_bit: 0, width: 32 }, pixels)
}

// Makes up a counter, with any word size, and with its fields anywhere in the word.
pub fn any_counter(edit rng: Rng) -> Counter { any_counter_of(1 + rng.below(8), edit rng) }

// Makes up a counter with 32-bit words, whose detectors are behind a few lengths of fiber.
pub fn any_lab_counter(edit rng: Rng) -> Counter {
  var counter = any_counter_of(4, edit rng)
  period = counter.period()
  fibers = 1 + rng.below(5)
  fiber = [1, period / 100, period / 7, 2 * period][rng.below(4)]
  cable = [0, 2, period / 500, period / 50][rng.below(4)]
  for edit detector in counter.detectors {
    detector.delay = rng.below(fibers) * fiber - rng.below(cable + 1)
  }

  counter
}

fn any_counter_of(word_bytes: Int, edit rng: Rng) -> Counter {
  room = 8 * word_bytes - 2
  clock_width = min(if rng.chance(0.25) { 32 } else { 1 + rng.below(32) }, room)
  detector_width = rng.below(min(room - clock_width, 16) + 1)

  widths = [2, detector_width, clock_width]
  var order = [0, 1, 2], starts = [0; 3], next = 0, spare = room - clock_width - detector_width
  rng.shuffle(edit order)
  for which in order {
    gap = rng.below(spare + 1)
    starts[which] = next + gap
    next += gap + widths[which]
    spare -= gap
  }

  var counter = Counter(
    word_bytes,
    starts[0],
    Field { lowest_bit: starts[1], width: detector_width },
    Field { lowest_bit: starts[2], width: clock_width },
    any_detectors(edit rng, 1 << detector_width, 1 << clock_width),
  )

  if rng.chance(0.5) { counter.layout.byte_order = :big_endian }
  if rng.chance(0.5) { counter.layout.period = 1 + rng.below(1 << clock_width) }
  counter
}

fn any_detectors(edit rng: Rng, numbers: Int, period: Int) -> List<Detector> {
  count = min(1 + rng.below([6, 6, 6, 17, 40][rng.below(5)]), numbers)
  spread = [0, 3, period / 20, 5 * period][rng.below(4)]
  var chosen = Set<Int>()
  while chosen.size < count { chosen.add(rng.below(numbers)) }
  chosen.map(number => Detector { number, delay: rng.below(2 * spread + 1) - spread })
}

pub fn Counter.period(self) -> Int { @layout.period else (1 << @layout.clock.width) }

// `longest_gap` is the most ticks between two photons. The chances are for each photon.
pub data Light { photons: Int, longest_gap: Int, ignored_chance: F64 = 0.0, loss_chance: F64 = 0.0 }

// `kept` has each detector's true times, and `dropped` has those that the counter left out.
pub data Recording { bytes: List<u8> = [], kept: List<List<Int>>, dropped: List<Int> = [] }

pub fn Counter.record(self, light: Light, edit rng: Rng) -> Recording {
  var recording = Recording { kept: List.filled(@detectors.size, List<Int>()) }
  var time = 0, wraps = 0, owes_marker = false
  period = @period()
  for _ in 0..light.photons {
    time += rng.below(light.longest_gap + 1)
    at = rng.below(@detectors.size)
    arrival = time - @detectors[at].delay
    is_dropped = rng.chance(light.loss_chance)

    // A counter may report a loss at once, or only when it has room for the next photon.
    if is_dropped {
      recording.dropped.push(arrival)
      owes_marker = rng.chance(0.5)
      if not owes_marker { @write(edit recording.bytes, loss_tag, 0, 0, rng.next()) }
    }

    @write_rollovers(edit recording.bytes, time / period - wraps, edit rng)
    wraps = time / period
    if rng.chance(light.ignored_chance) {
      @write(edit recording.bytes, ignored_tag, 0, rng.below(period), rng.next())
    }

    if is_dropped { continue }
    if replace(edit owes_marker, false) { @write(edit recording.bytes, loss_tag, 0, 0, rng.next()) }
    @write(edit recording.bytes, photon_tag, @detectors[at].number, time % period, rng.next())
    recording.kept[at].push(arrival)
  }

  if owes_marker { @write(edit recording.bytes, loss_tag, 0, 0, rng.next()) }
  recording
}

fn Counter.write_rollovers(self, edit bytes: List<u8>, total: Int, edit rng: Rng) {
  var left = total
  while left > 0 {
    count = if rng.chance(0.3) { 0 } else { min(left, (1 << @layout.clock.width) - 1) }
    @write(edit bytes, rollover_tag, 0, count, rng.next())
    left -= max(count, 1)
  }
}

// The bits that no field uses are taken from `noise`.
fn Counter.write(self, edit bytes: List<u8>, tag: Int, number: Int, clock: Int, noise: u64) {
  unused = ~(mask_of(@tag) | mask_of(@layout.detector) | mask_of(@layout.clock))
  fields = placed(@tag, tag) | placed(@layout.detector, number) | placed(@layout.clock, clock)
  word = fields | (noise & unused)
  match @layout.byte_order {
    :little_endian => bytes.extend(word.le_bytes()[..@layout.word_bytes])
    :big_endian => bytes.extend(word.be_bytes()[8 - @layout.word_bytes..])
  }
}

fn placed(field: Field, value: Int) -> u64 {
  if field.width == 0 { 0 } else { u64(value) << field.lowest_bit }
}

fn mask_of(field: Field) -> u64 { placed(field, (1 << field.width) - 1) }
