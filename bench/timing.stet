// Times a part of a benchmark, prints a line about it, and holds it to a limit.

pub data TooSlow { what: Text, took: Duration, limit: Duration }

TooSlow is Shown {
  fn text(self) -> Text { "too slow: {@what} took {@took}, and its limit is {@limit}" }
}

// Does some work that makes `count` calls, and fails if they average over `limit`.
pub fn timed<R, E>(what: Str, count: Int, limit: Duration, work: fn() -> R fails E) -> R
    fails E | TooSlow {
  start = Clock.monotonic()
  answer = work()
  took = Clock.monotonic() - start

  micros = F64(took.micros())
  each = if count > 1 { "{(micros / F64(count)).to_fixed(2).pad_start(8)} us each" } else { "" }
  Console.print("  {what.pad_end(28)}{(micros / 1000.0).to_fixed(0).pad_start(6)} ms{each}")
  if took > limit * count { fail TooSlow { what, took, limit: limit * count } }
  answer
}
