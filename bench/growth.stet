// Follows a log that grows by one short line at a time, and prints how many milliseconds the
// slowest of those edits took. An average would hide one that waits for the whole text.
import textpos { TextIndex }
import ./texts { fixed_line }

fn slowest_append(first_size: Int, last_size: Int) -> Duration {
  var index = TextIndex(fixed_line.repeat(first_size / fixed_line.size)), slowest = 0s
  while index.size() < last_size {
    start = Clock.monotonic()
    index.insert(index.size(), fixed_line)
    slowest = max(slowest, Clock.monotonic() - start)
  }

  slowest
}

fn main() -> u8 {
  if Env.args() is [first, last]
      and first.to_int() is some(first_size)
      and last.to_int() is some(last_size)
      and first_size >= 0 {
    Console.print("{slowest_append(first_size, last_size).ms()}")
    return 0
  }

  Log.line("usage: growth FIRST_BYTES LAST_BYTES")
  2
}
