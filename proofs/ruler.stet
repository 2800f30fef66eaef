// The terms and lemmas that only the ruler's proofs use.
part of ruler

spec fn Ruler.is_padded(self) -> Bool {
  0 <= @count and every k in @count + 1..n {
    @offsets[k] == Count.largest()
      and @lines[k] == Count.largest()
      and @columns[k] == Column.largest()
  }
}

pub spec fn Ruler.offsets_rise(self) -> Bool {
  (n == 16 or n == 64) and 0 <= @count < n and @offsets[0].int() == 0 and every high in 0..n {
    every low in 0..high { @offsets[low].int() <= @offsets[high].int() }
  }
}

pub spec fn Ruler.lines_rise(self) -> Bool {
  (n == 16 or n == 64)
    and 0 <= @count < n
    and @lines[0].int() == 0
    and (every k in @count + 1..n { @lines[k] == Count.largest() })
    and every high in 0..n {
      every low in 0..high { @lines[low].int() <= @lines[high].int() }
    }
}

// The marks are in order, so each search's test is passed by the first few.
pub proof fn Ruler.marks_are_ordered(self, tab_width: Int) {
  require @is_sound(tab_width)

  spec row = @row(tab_width)

  claim @offsets_rise() and @lines_rise()
  claim every k in 0..=@count {
    @offset(k) == row.up_to(k).size and @line(k) == row.up_to(k).newlines
  }

  claim every high in 0..n {
    every low in 0..high {
      @lines[low] != @lines[high] or @columns[low].int() <= @columns[high].int()
    }
  }

  prove every high in 0..=@count {
    every low in 0..high {
      @offsets[low].int() <= @offsets[high].int()
        and @lines[low].int() <= @lines[high].int()
        and (@lines[low] != @lines[high] or @columns[low].int() <= @columns[high].int())
    }
  } by {
    marks_rise(row, low, high, 0)
  }
}

proof fn stops_at_first_uneven<Count: Tally + Number, Column: Tally + Number, n>(
  ruler: Ruler<Count, Column, n>,
  start: Int,
  found: Int,
  tab_width: Int,
) {
  require ruler.is_sound(tab_width), 0 <= start <= found <= ruler.count
  require every k in start..found {
    ruler.leads[k].int() == no_lead and ruler.lines[k + 1] == ruler.lines[start]
  }

  require found == ruler.count
    or ruler.leads[found].int() != no_lead
    or ruler.lines[found + 1] != ruler.lines[start]

  spec row = ruler.row(tab_width)

  claim found == row.first_uneven(start)

  first = row.first_uneven(start)
  if first < found { mark_steps(row, first) }
  if found < first { even_marks(row, start, found + 1) }
}

proof fn low_bits_are_counted(mask: u16) {
  require every k in 1..16 { has_bit(mask, k - 1) or not has_bit(mask, k) }

  claim mask.count_ones() <= 16
    and every k in 0..16 { has_bit(mask, k) == (k < mask.count_ones()) } by bits
}
