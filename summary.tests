test next_tab_stop {
  0, 8 => 8
  7, 8 => 8
  8, 8 => 16
  5, 1 => 6
  5, 3 => 6
  6, 3 => 9
}

const letter = Summary { size: 1, motion: :forward(1) }
const tab = Summary { size: 1, motion: :tabbed(0, 0) }
const newline = Summary { size: 1, newlines: 1, motion: :to_column(0) }

fn joined(parts: [Summary], tab_width: TabWidth) -> Summary {
  var whole = Summary {}
  for part in parts { whole = whole.then(part, tab_width) }
  whole
}

test "a stretch with tabs is as wide as its starting column makes it" {
  stretch = joined([letter, tab, letter, tab, letter], 4)
  expect Cursor { column: 0 }.after(stretch, 4) == Cursor { offset: 5, column: 9 }
  expect Cursor { column: 2 }.after(stretch, 4) == Cursor { offset: 5, column: 9 }
  expect Cursor { column: 3 }.after(stretch, 4) == Cursor { offset: 5, column: 13 }
}

test "a newline forgets the starting column" {
  stretch = joined([tab, newline, letter, tab], 4)
  expect Cursor { column: 99 }.after(stretch, 4) == Cursor { offset: 4, line: 1, column: 4 }
}

test "any six characters move a cursor alike, one at a time or as two stretches" {
  tab_width = each(1, 3, 4)
  start = Cursor { column: each(0..4) }
  for code in 0..3.pow(6) {
    parts = List.filled_by(6, i => [letter, tab, newline][code / 3.pow(i) % 3])
    var expected = start
    for part in parts { expected = expected.after(part, tab_width) }

    for cut in 0..=parts.size {
      whole = joined(parts[..cut], tab_width).then(joined(parts[cut..], tab_width), tab_width)
      expect start.after(whole, tab_width) == expected
    }
  }
}
