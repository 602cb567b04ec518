// How a caller describes a counter: the layout of its words, and its detectors.

pub type ByteOrder = little_endian | big_endian

// A run of bits in a word. Bit 0 is the least significant.
pub data Field { lowest_bit: Int, width: Int }

pub type Meaning =
  | rollover  // The clock wrapped once.
  | rollovers(Field)  // The clock wrapped as many times as this field says.
  | loss  // The counter dropped photons, somewhere between the previous photon and the next.
  | ignored  // Anything else that isn't a photon, such as padding or an external trigger.

// A word is this marker if `word & mask == value`.
pub data Marker { mask: u64, value: u64, meaning: Meaning }

// A word is the first of the markers that it matches, or a photon if it matches none.
pub data Layout {
  word_bytes: Int,
  byte_order: ByteOrder = :little_endian,
  detector: Field,
  clock: Field,
  period: Int? = none,  // The ticks between rollovers, if the clock wraps before its field is full.
  markers: List<Marker>,
}

// `number` is what the detector's words hold. `delay` is how many ticks late its photons reach the
// counter, and may be negative.
pub data Detector { number: Int, delay: Int = 0 }

// A case that holds a number gives the position of a marker or a detector in its list.
pub type SetupError =
  | word_size
  | detector_field
  | clock_field
  | fields_overlap
  | period
  | marker_pattern(Int)
  | marker_count(Int)
  | marker_hidden(Int)
  | no_detectors
  | detector_number(Int)
  | detector_repeated(Int)
  | delay(Int)

SetupError is Shown {
  fn text(self) -> Text {
    match self {
      :word_size => "a word must have 1 to 8 bytes"
      :detector_field => "the detector field must lie inside the word, and have at most 16 bits"
      :clock_field => "the clock field must lie inside the word, and have 1 to 32 bits"
      :fields_overlap => "the detector field and the clock field overlap"
      :period => "the period must be at least 1, and no longer than the clock field can count"
      :marker_pattern(at) =>
        "markers[{at}] has a mask outside the word, or a value outside its mask"
      :marker_count(at) =>
        "the count of markers[{at}] must lie inside the word, and have 1 to 32 bits"
      :marker_hidden(at) => "markers[{at}] can't match, since an earlier marker takes all its words"
      :no_detectors => "there must be at least one detector"
      :detector_number(at) => "the number of detectors[{at}] doesn't fit in the detector field"
      :detector_repeated(at) => "detectors[{at}] has the number of an earlier detector"
      :delay(at) => "the delay of detectors[{at}] is more than 2^60 ticks either way"
    }
  }
}
