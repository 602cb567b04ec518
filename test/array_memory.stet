// Checks that the built code stays small on a large array, if its photons and losses are taken.
import io
import random { Rng }
import timetags { Detector, Event, Tally, Unpacker }
import ../tests/array { pixels, steady }

// Keeping the photons of any of these runs would take 160 MB.
const photons = 20_000_000
const max_megabytes = 50

const status_file: Path = "/proc/self/status"

fn check_memory(light: Str) {
  line = io.read_text(status_file).lines().first_where(one => one.starts_with("VmHWM:"))
    else panic("the status has no peak")
  kilobytes = line.words().get(1)?.to_int() else panic("the peak isn't a number")
  Console.print("{kilobytes / 1000} MB after {light}")
  if kilobytes > max_megabytes * 1000 { panic("the process is too large") }
}

fn scanned(i: Int) -> Event { steady(i, i / 10_000) }

fn take_scanned(edit unpacker: Unpacker, edit taken: Int) {
  for event in unpacker.take_ordered() {
    if event != scanned(taken) { panic("wrong event") }
    taken += 1
  }

  _ = unpacker.take_losses()
}

fn scan_a_beam() {
  var unpacker = Unpacker(array.layout, array.detectors(pixels)), taken = 0
  array.stream(photons, scanned, chunk => {
    unpacker.push(chunk)
    take_scanned(edit unpacker, edit taken)
  })

  unpacker.finish()
  take_scanned(edit unpacker, edit taken)
  if taken != photons { panic("some events didn't come out") }
  check_memory("a scanned beam")
}

// Makes up an array, with or without delays. A small one may have a tally on every detector.
fn any_unpacker(count: Int, edit rng: Rng) -> Unpacker {
  spread = [0, 1_000_000, 5_000_000_000][rng.below(3)]
  detectors = List.filled_by(count, number => Detector { number, delay: rng.below(spread + 1) })
  tallies = List.filled_by(if count <= 1024 and rng.chance(0.5) { count } else { 0 }, herald => {
    Tally { herald, partners: [(herald + 1) % count], first_offset: -500, width: 1000, bins: 1 }
  })

  Unpacker.with_tallies(array.layout, detectors, tallies)
}

// A spot of any width steps over the array at any speed, over a background that may keep all the
// detectors busy. The photons are taken in either way, after every few chunks.
fn move_a_spot(seed: Int) {
  var rng = random.new(u64(seed)), chunks = 0
  count = [16, 200, 1024, pixels, pixels][seed % 5]
  var unpacker = any_unpacker(count, edit rng), light = random.stream(seed, 1)
  (width, stride) = ([1, 4, 100][rng.below(3)], 1 + 2 * rng.below(count))
  dwell = width * [30, 300, 10_000][rng.below(3)]
  background = [0.0, 0.1, 0.5][rng.below(3)]
  (chunks_per_take, ordered_chance) = (1 + rng.below(3), [1.0, 1.0, 0.9, 0.0][rng.below(4)])
  array.stream(
    photons,
    i => {
      in_spot = (i / dwell * stride + light.below(width)) % count
      steady(i, if light.chance(background) { light.below(count) } else { in_spot })
    },
    chunk => {
      unpacker.push(chunk)
      if rng.chance(0.1) { unpacker.push(array.loss.le_bytes()) }
      chunks += 1
      if chunks % chunks_per_take != 0 { return }

      _ = unpacker.take_losses()
      if rng.chance(ordered_chance) {
        _ = unpacker.take_ordered()
      } else {
        _ = unpacker.take_by_detector()
      }
    },
  )

  check_memory("a spot on {count} detectors, with seed {seed}")
}

fn main() {
  if not io.exists(status_file) {
    note = Env.get("SKIP_FILE") else panic("there's no status to read")
    io.save("{note}", "This system doesn't say how large a process is.")
    return
  }

  scan_a_beam()
  for seed in 0..25 { move_a_spot(seed) }
}
