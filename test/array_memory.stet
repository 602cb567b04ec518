// Checks that the built code stays small on a large array, if its photons and losses are taken.
import io
import timetags { Event, Unpacker }
import ../tests/array { pixels, steady }

// Keeping the photons of any of these runs would take 160 MB.
const photons = 20_000_000
const max_megabytes = 50

const status_file: Path = "/proc/self/status"

fn check_memory(light: Str) {
  line = io.read_text(status_file).lines().first_where(one => one.starts_with("VmHWM:"))
    else panic("the status has no peak")
  kilobytes = line.words().get(1)?.to_int() else panic("the peak isn't a number")
  Console.print("{kilobytes / 1000} MB after {light}")
  if kilobytes > max_megabytes * 1000 { panic("the process is too large") }
}

fn scanned(i: Int) -> Event { steady(i, i / 10_000) }

fn take_scanned(edit unpacker: Unpacker, edit taken: Int) {
  for event in unpacker.take_ordered() {
    if event != scanned(taken) { panic("wrong event") }
    taken += 1
  }

  _ = unpacker.take_losses()
}

fn scan_a_beam() {
  var unpacker = Unpacker(array.layout, array.detectors(pixels)), taken = 0
  array.stream(photons, scanned, chunk => {
    unpacker.push(chunk)
    take_scanned(edit unpacker, edit taken)
  })

  unpacker.finish()
  take_scanned(edit unpacker, edit taken)
  if taken != photons { panic("some events didn't come out") }
  check_memory("a scanned beam")
}

fn main() {
  if not io.exists(status_file) {
    note = Env.get("SKIP_FILE") else panic("there's no status to read")
    io.save("{note}", "This system doesn't say how large a process is.")
    return
  }

  scan_a_beam()
}
