// Prints how many microseconds it takes to copy an index of a log, and to restore that copy. Each
// is the quickest of several tries, and includes freeing the index that it replaces.
import textpos { TextIndex }

const line = "2027-01-06T09:00:00Z\tINFO\tworker-7\trequest served\n"

fn run(size: Int) {
  var index = TextIndex("")
  for piece in line.repeat(size / line.size).bytes.chunks(50_000) {
    index.insert(index.size(), piece)
  }

  var kept = copy index, copying = forever, restoring = forever
  for _ in 0..7 {
    start = Clock.monotonic()
    kept = copy index
    copying = min(copying, Clock.monotonic() - start)

    index.insert(0, "x")
    edited = Clock.monotonic()
    index.restore(kept)
    restoring = min(restoring, Clock.monotonic() - edited)
    if index.size() != kept.size() { panic("the edit wasn't undone") }
  }

  Console.print("{index.size()} bytes: copy {copying.micros()} restore {restoring.micros()}")
}

fn main() {
  for size in [3_000_000, 30_000_000, 300_000_000] { run(size) }
}
