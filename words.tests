import ./tests/small { full_layout }

fn field(lowest_bit: Int, width: Int) -> Field { Field { lowest_bit, width } }

fn with_markers(markers: [Marker]) -> Layout { Layout { ..full_layout, markers } }

test "a word is the first marker that it matches, or else a photon" {
  format = Format(full_layout)
  expect format.read(0x3abc) == :photon(3, 0xabc)
  expect format.read(0xf000) == :rollovers(1)
  expect format.read(0xf007) == :rollovers(7)
  expect format.read(0xf1ff) == :loss
  expect format.read(0xf234) == :rollovers(0)
}

test "words are loaded in either byte order, up to the last byte" {
  bytes: List<u8> = [1, 2, 3, 4, 5, 6, 7, 8, 9]
  little = Format(Layout { ..full_layout, word_bytes: 3 })
  big = Format(Layout { ..full_layout, word_bytes: 3, byte_order: :big_endian })
  expect little.load(bytes, 0) == 0x030201 and little.load(bytes, 6) == 0x090807
  expect big.load(bytes, 0) == 0x010203 and big.load(bytes, 6) == 0x070809
  expect Format(Layout { ..full_layout, word_bytes: 8 }).load(bytes, 1) == 0x0908_0706_0504_0302
}

test "the period is the clock field's whole range, unless a shorter one is given" {
  expect Format(full_layout).period == 4096
  expect Format(Layout { ..full_layout, period: 4000 }).period == 4000
  expect Format(Layout { ..full_layout, word_bytes: 8, clock: field(32, 32) }).period == 1 << 32
  expect Format(Layout { ..full_layout, period: each(0, 4097) }) fails :period
}

test "a counter with one detector needs no detector field" {
  expect Format(Layout { ..full_layout, detector: field(0, 0) }).read(0x3abc) == :photon(0, 0xabc)
}

test "fields must fit the word, and keep apart" {
  expect Format(Layout { ..full_layout, word_bytes: each(0, 9) }) fails :word_size
  expect Format(Layout { ..full_layout, detector: field(13, 4) }) fails :detector_field
  expect Format(Layout {
    ..full_layout,
    word_bytes: 8,
    detector: field(12, 17),
  }) fails :detector_field

  expect Format(Layout { ..full_layout, clock: field(-1, 12) }) fails :clock_field
  expect Format(Layout { ..full_layout, clock: field(0, 0) }) fails :clock_field
  expect Format(Layout { ..full_layout, word_bytes: 8, clock: field(16, 33) }) fails :clock_field
  expect Format(Layout { ..full_layout, clock: field(0, 13) }) fails :fields_overlap
}

test "a marker that could never match is refused" {
  too_wide = Marker { mask: 0x1_0000, value: 0, meaning: :loss }
  outside_mask = Marker { mask: 0xf000, value: 0xf001, meaning: :loss }
  expect Format(with_markers([each(too_wide, outside_mask)])) fails :marker_pattern(0)
  expect Format(with_markers(full_layout.markers.reversed())) fails :marker_hidden(1)
}

test "a rollover count must fit the word" {
  marker = Marker { mask: 0xf000, value: 0xf000, meaning: :rollovers(field(10, 7)) }
  expect Format(with_markers([marker])) fails :marker_count(0)
}

test "any layout is either refused or can read any word" (layout: Layout, word: u64) {
  format = Format(layout) catch e {
    expect not "{e}".is_empty()
    return
  }

  _ = format.read(word)
}
