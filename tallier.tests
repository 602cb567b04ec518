import ./talliers { Talliers }
import ./tests/shorthand { encode }
import ./tests/small

fn Tallier.held(self) -> Int {
  @herald_times.size + @partner_times.sum(times => times.size) + @matches.size
}

test "what a tallier holds doesn't grow with the run, even if a detector is dark or all is lost" {
  pair = Tally { herald: 1, partners: [2], first_offset: -5, width: 11, bins: 1 }
  given = each(
    pair,
    Tally { ..pair, first_offset: 300 },
    Tally { ..pair, first_offset: -300, bins: 4 },
    Tally { ..pair, first_offset: -(1 << 60), width: 1 << 45, bins: 65_536 },
    Tally { ..pair, hold_off: 20 },
    Tally { ..pair, hold_off: 1 << 60 },
  )

  // These words are repeated all through a period, at later and later clock readings.
  pattern = each("1@t 2@t", "1@t", "2@t", "1@t 2@t L")
  words = List.filled_by(64, step => pattern.replace("t", "{64 * step}")).join(" ")
  bytes = encode(small.layout, "{words} R")

  var decoder = Decoder(small.layout, small.detectors)
  var talliers = Talliers.of([given], decoder)
  for _ in 0..50 {
    talliers.mark(decoder)
    earlier = copy decoder
    decoder.add([], bytes)
    talliers.count_new(edit decoder, bytes.size, proof_only(earlier))
    expect talliers.all[0].held() <= 20
  }
}
