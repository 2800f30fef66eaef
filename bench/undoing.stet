// Prints how long it takes to copy an index of a log, and to restore that copy, and fails if that's
// much longer. Each is the quickest of several tries, and includes freeing the index that it
// replaces.
import ./texts { fixed_line }
import ./timing { TooSlow }

fn run(size: Int) {
  var index = texts.appended(fixed_line.repeat(size / fixed_line.size), 50_000)
  var kept = copy index, copying = forever, restoring = forever
  for _ in 0..7 {
    start = Clock.monotonic()
    kept = copy index
    copying = min(copying, Clock.monotonic() - start)

    index.insert(0, "x")
    edited = Clock.monotonic()
    index.restore(kept)
    restoring = min(restoring, Clock.monotonic() - edited)
    if index.size() != kept.size() { panic("the edit wasn't undone") }
  }

  Console.print("{index.size()} bytes: copy {copying}, restore {restoring}")
  limit = copying * 2 + 5ms  // This leaves room for a busy machine.
  if restoring > limit { fail TooSlow { what: "restore", took: restoring, limit } }
}

fn main() {
  for size in [3_000_000, 30_000_000, 300_000_000] { run(size) }
}
