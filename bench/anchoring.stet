// Times a million anchors in a log of 300 MB, or as many as you ask for. It fails if an anchor
// isn't where it should be, or a kind of call is over its limit.
import random
import textpos { Anchor, Lean, TextIndex }
import ./texts
import ./timing { TooSlow, timed }

const text_size = 300_000_000
const letters = 100_000
const questions = 200_000
const screen_size = 6_000

// This leaves room for a slow machine. A call that paid for each anchor would still be far over.
const call_limit = 100us

type Run { index: TextIndex, anchors: List<Anchor> = [], rng: random.Rng }

fn time_calls<E>(what: Str, count: Int, call: fn(Int) fails E) fails E | TooSlow {
  timed(what, count, call_limit, () => {
    for i in 0..count { call(i) }
  })
}

// The limit for a call that's meant to pay for each anchor.
fn limit_for_all(anchor_count: Int) -> Duration { 2s * anchor_count.ceil_div(1_000_000) }

fn check(is_right: Bool) {
  if not is_right { panic("an anchor is in the wrong place") }
}

fn lean_of(number: Int) -> Lean {
  if number % 2 == 0 { :left } else { :right }
}

fn Run.any_offset(edit self) -> Int { @rng.below(@index.size() + 1) }

fn Run.any_anchor(edit self) -> Anchor { @anchors[@rng.below(@anchors.size)] }

fn Run.spread_out(edit self, count: Int) {
  step = text_size / count
  @anchors.reserve_exact(count)
  time_calls("place-in-order", count, i => @anchors.push(@index.place_anchor(i * step, lean_of(i))))
  time_calls("type-spread", letters, i => @index.insert(step / 2 + i, "x"))
  for i, anchor in @anchors {
    check(@index.anchor_offset(anchor) == if i == 0 { 0 } else { i * step + letters })
  }
}

fn Run.ask(edit self) {
  time_calls("offset", questions, _ => {
    anchor = @any_anchor()
    check(@index.anchor_offset(anchor) is some(offset) and offset >= 0)
  })

  time_calls("position", questions, _ => {
    anchor = @any_anchor()
    check(@index.anchor_position(anchor) is some(position) and position.column >= 0)
  })

  time_calls("count", questions, _ => {
    last = @any_offset()
    check(@index.count_anchors(0, last) is some(count) and count > 0)
  })

  time_calls("previous", questions, _ => {
    offset = max(@any_offset(), 1)
    check(@index.previous_anchor_offset(offset) is some(previous) and previous < offset)
  })

  time_calls("list-screen", questions, _ => {
    last = max(@any_offset(), screen_size)
    check(@index.anchors_between(last - screen_size, last) is not none)
  })

  timed("all-listed", 1, limit_for_all(@anchors.size), () => {
    check(@index.anchors_between(0, @index.size())?.size == @anchors.size)
  })
}

fn Run.pile_up(edit self) {
  count = @anchors.size
  timed("all-deleted", 1, limit_for_all(count), () => @index.delete(0, @index.size()))
  time_calls("count-pile", questions, _ => check(@index.count_anchors(0, 0) == count))
  time_calls("type-pile", letters, i => @index.insert(i, "x"))
  check(@index.count_anchors(0, 0) == count - count / 2)
  check(@index.count_anchors(letters, letters) == count / 2)
  time_calls("next-pile", questions, _ => check(@index.next_anchor_offset(0) == letters))
  time_calls(
    "list-by-piles",
    questions,
    _ => check(@index.anchors_between(1, letters - 1)?.size == 0),
  )
  time_calls("backspace-pile", letters, i => @index.delete(letters - i - 1, letters - i))
  check(@index.count_anchors(0, 0) == count)
  time_calls(
    "part-and-join",
    letters,
    i => @index.replace(0, i % 2, if i % 2 == 0 { "x" } else { "" }),
  )
  check(@anchors.all(anchor => @index.anchor_offset(anchor) == 0))
}

fn Run.scatter(edit self) {
  count = @anchors.size
  @rng.shuffle(edit @anchors)
  time_calls("remove", count, i => check(@index.remove_anchor(@anchors[i])))
  @index.insert(0, "x".repeat(count))
  time_calls("place-anywhere", count, i => {
    offset = @any_offset()
    @anchors[i] = @index.place_anchor(offset, lean_of(i))
  })

  check(@index.count_anchors(0, count) == count)
}

fn main() -> u8 {
  count = match Env.args() {
    [] => 1_000_000
    [arg] if arg.to_int() is some(number) and 2 <= number <= text_size => number
    else => {
      Log.line("usage: anchoring [ANCHORS]")
      return 2
    }
  }

  var rng = random.new(1)
  index = TextIndex(texts.make(:log, text_size, edit rng), tab_width: 4)
  var run = Run { index, rng }
  time_calls("type-without", letters, i => run.index.insert(150 + i, "x"))
  run.index.delete(150, 150 + letters)

  run.spread_out(count)
  run.ask()
  run.pile_up()
  run.scatter()
  0
}
