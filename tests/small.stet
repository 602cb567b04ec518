// Two layouts for worked examples. In both, a word has 16 bits. Its first hex digit is the detector
// and its other three are the clock, and every marker begins with f.
import timetags { Detector, Field, Layout, Marker }

// These are from the first example in README.md. The period is 4,096 ticks.
pub const layout = Layout {
  word_bytes: 2,
  detector: Field { lowest_bit: 12, width: 4 },
  clock: Field { lowest_bit: 0, width: 12 },
  markers: [
    Marker { mask: 0xffff, value: 0xf000, meaning: :rollover },
    Marker { mask: 0xffff, value: 0xf001, meaning: :loss },
  ],
}

pub const detectors: List<Detector> = [Detector { number: 1 }, Detector { number: 2, delay: 30 }]

// This has a marker of every kind. The last takes all the words that begin with f and are left.
pub const full_layout = Layout {
  ..layout,
  markers: [
    Marker { mask: 0xffff, value: 0xf000, meaning: :rollover },
    Marker { mask: 0xff00, value: 0xf000, meaning: :rollovers(Field { lowest_bit: 0, width: 8 }) },
    Marker { mask: 0xff00, value: 0xf100, meaning: :loss },
    Marker { mask: 0xf000, value: 0xf000, meaning: :ignored },
  ],
}
