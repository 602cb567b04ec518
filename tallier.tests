import ./layout { Detector, Field, Layout, Marker }

const word_layout = Layout {
  word_bytes: 2,
  detector: Field { lowest_bit: 12, width: 4 },
  clock: Field { lowest_bit: 0, width: 12 },
  markers: [
    Marker { mask: 0xffff, value: 0xf000, meaning: :rollover },
    Marker { mask: 0xffff, value: 0xf001, meaning: :loss },
  ],
}

fn Tallier.held(self) -> Int {
  @herald_times.size + @partner_times.sum(times => times.size) + @matches.size
}

test "what a tallier holds doesn't grow with the run, even if a detector is dark or all is lost" {
  pair = Tally { herald: 1, partners: [2], first_offset: -5, width: 11, bins: 1 }
  given = each(
    pair,
    Tally { ..pair, first_offset: 300 },
    Tally { ..pair, first_offset: -300, bins: 4 },
    Tally { ..pair, first_offset: -(1 << 60), width: 1 << 45, bins: 65_536 },
    Tally { ..pair, hold_off: 20 },
    Tally { ..pair, hold_off: 1 << 60 },
  )

  // These words are repeated, with later and later clock readings in the photons.
  pattern: List<u16> = each([0x1000, 0x2000], [0x1000], [0x2000], [0x1000, 0x2000, 0xf001])
  var bytes = List<u8>()
  for clock in 0..4096 by 64 {
    for word in pattern {
      bytes.put_le16(if word < 0xf000 { word + u16(clock) } else { word })
    }
  }

  bytes.put_le16(0xf000)

  var decoder = Decoder(word_layout, [Detector { number: 1 }, Detector { number: 2, delay: 30 }])
  var talliers = [Tallier(Plan(given, decoder), decoder)]
  for _ in 0..50 {
    marks = marks_of(talliers, decoder)
    earlier = copy decoder
    decoder.add([], bytes)
    catch_up(
      edit talliers,
      decoder,
      marks,
      is_complete: false,
      bytes: bytes.size,
      earlier: proof_only(earlier),
    )
    expect talliers[0].held() <= 20
  }
}
