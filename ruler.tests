import random
import ./summary { Cursor, Summary, TabWidth }
import ./test/samples { SmallTabWidth }

// Long runs without a newline, or without a tab, come up as often as mixtures do.
fn any_part(edit rng: random.Rng, kinds: Int) -> Summary {
  size = rng.between(1, 9)
  match if rng.chance(0.3) { rng.below(kinds) } else { 0 } {
    0 => Summary { size, motion: :forward(rng.below(4)) }
    1 => Summary { size, motion: :tabbed(rng.below(4), rng.below(12)) }
    else => Summary { size, newlines: rng.between(1, 2), motion: :to_column(rng.below(4)) }
  }
}

// Compares every answer with the one that comes from passing over the parts in turn.
fn check<Count: Tally + Number, Column: Tally + Number, n>(
  ruler: Ruler<Count, Column, n>,
  parts: [Summary],
  start: Cursor,
  tab_width: TabWidth,
) {
  var places = List<Cursor>(), end = start, whole = Summary {}
  for index, part in parts {
    expect ruler.part(index, tab_width) == part and ruler.place_of(index, start, tab_width) == end
    for offset in whole.size..whole.size + part.size {
      expect ruler.part_at_offset(offset) == index
    }

    for line in 1..=part.newlines {
      expect ruler.part_before_line(whole.newlines + line) == index
    }

    places.push(end)
    end = end.after(part, tab_width)
    whole = whole.then(part, tab_width)
  }

  expect ruler.count == parts.size and ruler.summary(tab_width) == whole
  expect ruler.part_at_offset(whole.size) == parts.size - 1
  for near in places + [end] {
    for column in [near.column - 1, near.column, near.column + 1, Int.max_value()] {
      if (near.line, column) < (start.line, start.column) { continue }
      expect ruler.part_at_position(near.line, column, start, tab_width)
        == places.find_last_where(place => (place.line, place.column) <= (near.line, column))
    }
  }
}

fn check_changes<Count: Tally + Number, Column: Tally + Number, n>(
  take ruler: Ruler<Count, Column, n>,
  seed: Int,
  tab_width: TabWidth,
) {
  var rng = random.new(seed), parts = List<Summary>()
  kinds = rng.between(1, 3)
  for _ in 0..8 {
    if rng.chance(0.3) or parts.is_empty() {
      parts.truncate(rng.below(max(parts.size, 1)))
      ruler.truncate(parts.size, proof_only(tab_width))
      for _ in 0..rng.between(1, n - 1 - parts.size) {
        part = any_part(edit rng, kinds)
        ruler.push(part, tab_width)
        parts.push(part)
      }
    } else {
      index = rng.below(if rng.chance(0.5) { min(parts.size, 3) } else { parts.size })
      before = ruler.summary(tab_width)
      parts[index] = any_part(edit rng, 3)
      if not ruler.set(index, parts[index], tab_width) {
        expect ruler.summary(tab_width) == Summary { ..before, size: ruler.size() }
      }
    }

    check(ruler, parts, Cursor { offset: 5, line: 2, column: rng.below(20) }, tab_width)
  }
}

test "a narrow ruler follows its parts through changes" (seed: u16, tab_width: SmallTabWidth) {
  check_changes(Ruler<i16, i32, 16>(), seed, tab_width)
}

test "a wide ruler follows its parts through changes" (seed: u16, tab_width: SmallTabWidth) {
  check_changes(Ruler<Int, Int, 64>(), seed, tab_width)
}
