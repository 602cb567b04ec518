// Checks README.md's table of the rates that an overloaded counter gives, and its rule of thumb.
import random
import timetags { Tally, Unpacker }
import ../tests/array

const true_rate = 10.0  // In millions a second, like every rate here. A tick is a picosecond.
const buffer_size = 1024

// Once its buffer is full, the counter drops photons until it has room for `room_to_resume`.
data Row { sends: F64, room_to_resume: Int = 1, losses_per_herald: F64, reads: F64 }

const rows: List<Row> = [
  Row { sends: 9.9, losses_per_herald: 0.005, reads: 9.9 },
  Row { sends: 9.0, losses_per_herald: 0.06, reads: 8.9 },
  Row { sends: 5.0, losses_per_herald: 0.8, reads: 3.5 },
  Row { sends: 3.0, losses_per_herald: 4.0, reads: 0.9 },
  Row { sends: 5.0, room_to_resume: buffer_size / 2, losses_per_herald: 0.001, reads: 10.0 },
]

fn ticks_of(microseconds: F64) -> Int {
  (1e6 * microseconds).to_int() else panic("a gap is finite")
}

// Records a second of random photons on detector 0.
fn record(row: Row) -> List<u8> {
  var rng = random.new(1), bytes = List<u8>()
  var time = 0, wraps = 0, empty_at = 0, is_dropping = false
  send_ticks = ticks_of(1.0 / row.sends)
  while time < 1_000_000_000_000 {
    time += ticks_of(-(1.0 - rng.float()).ln() / true_rate)
    room = buffer_size - max(empty_at - time, 0).ceil_div(send_ticks)
    if room < (if is_dropping { row.room_to_resume } else { 1 }) {
      is_dropping = true
      continue
    }

    if replace(edit is_dropping, false) { bytes.put_le64(array.loss) }
    array.write(time, 0, edit wraps, edit bytes)
    empty_at = max(empty_at, time) + send_ticks
  }

  bytes
}

fn check(row: Row) {
  singles = Tally { herald: 0, partners: [], first_offset: 0, width: 1, bins: 1 }
  var unpacker = Unpacker.with_tallies(array.layout, array.detectors(1), [singles])
  unpacker.push(record(row))
  totals = unpacker.tallies()[0]
  rate = 1e6 * F64(totals.heralds) / F64(totals.ticks)
  share = F64(unpacker.take_losses().size) / F64(totals.heralds)
  Console.print(
    "sends {row.sends}: reads {rate.to_fixed(3)}, with {share.to_fixed(4)} losses a herald"
  )

  if rate.to_fixed(1) != row.reads.to_fixed(1) { panic("README.md has the wrong rate") }
  if (share / row.losses_per_herald - 1.0).abs() > 0.1 { panic("README.md has the wrong losses") }

  // Chance alone moves a count by about its square root.
  if 1.0 - rate / true_rate > 2.0 * share + 3.0 / F64(totals.heralds).sqrt() {
    panic("the rate is lower than the losses show")
  }
}

fn main() {
  for row in rows { check(row) }
}
