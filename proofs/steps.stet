// A step is made of jumps. These show that the jumps land on the nearest stop.
import ../scan {
  column_at, first_byte, has_no_stop, is_cursor_stop, is_line_end, line_at, stops_jump,
}
import ./jumps { before_return, columns_rise }

// Whether a jump to a line and column lands at `offset`.
spec fn lands_at(text: [u8], offset: Int, line: Int, column: Int, tab_width: Int) -> Bool {
  stops_jump(text, offset, line, column, tab_width)
    and every earlier in 0..offset { not stops_jump(text, earlier, line, column, tab_width) }
}

pub proof fn no_stop_inside_char(text: [u8], at: Int) {
  claim has_no_stop(text, first_byte(text, at) + 1, at + 1)
}

pub proof fn landing_is_stop(text: [u8], landing: Int, line: Int, column: Int, tab_width: Int) {
  require lands_at(text, landing, line, column, tab_width), column >= 0

  claim is_cursor_stop(text, landing) and column_at(text, landing, tab_width) <= column
}

// All that follows a stop on its line is in a later column, apart from the LF of a CR LF.
proof fn past_a_stop(text: [u8], at: Int, later: Int, tab_width: Int) {
  require 0 <= at < later <= text.size, tab_width >= 1

  claim 0 <= line_at(text, at) <= line_at(text, later)
  claim if line_at(text, at) == line_at(text, later) {
    column_at(text, at + 1, tab_width) <= column_at(text, later, tab_width)
      and if is_line_end(text, at) {
        before_return(text, later) == at
      } else {
        is_cursor_stop(text, at)
          == (column_at(text, at, tab_width) < column_at(text, at + 1, tab_width))
      }
  }
}

proof fn column_is_not_negative(text: [u8], at: Int, tab_width: Int) {
  require 0 <= at <= text.size, tab_width >= 1
  decreases at

  claim column_at(text, at, tab_width) >= 0

  if at > 0 { column_is_not_negative(text, at - 1, tab_width) }
}

// Every offset has a position that can be jumped to.
pub proof fn position_is_valid(text: [u8], at: Int, tab_width: Int) {
  require 0 <= at <= text.size, tab_width >= 1

  claim 0 <= line_at(text, at) <= line_at(text, text.size) and column_at(text, at, tab_width) >= 0
}

// A jump to an offset's own position lands on the first stop from there on, or from its CR if it's
// the LF of a CR LF.
pub proof fn jump_in_place(text: [u8], at: Int, landing: Int, tab_width: Int) {
  require 0 <= at <= text.size, tab_width >= 1

  spec (line, column) = (line_at(text, at), column_at(text, at, tab_width))
  spec start = before_return(text, at)

  require lands_at(text, landing, line, column, tab_width)

  claim is_cursor_stop(text, landing) and start <= landing
  claim has_no_stop(text, start, landing) and (start == at or landing == start)

  column_is_not_negative(text, at, tab_width)
  if landing < at { past_a_stop(text, landing, at, tab_width) }
  prove every offset in at..landing { not is_cursor_stop(text, offset) } by {
    // A stop on the way would have put the landing in a later column.
    past_a_stop(text, offset, landing, tab_width)
    columns_rise(text, at, offset, tab_width)
  }
}

// A jump to the column before an offset's lands on the last stop before it.
pub proof fn back_a_column(text: [u8], at: Int, landing: Int, tab_width: Int) {
  require 0 <= at <= text.size, tab_width >= 1, before_return(text, at) == at

  spec (line, column) = (line_at(text, at), column_at(text, at, tab_width))

  require column > 0, lands_at(text, landing, line, column - 1, tab_width)

  claim is_cursor_stop(text, landing) and landing < at and has_no_stop(text, landing + 1, at)

  // The landing is a stop in an earlier column, so it's before `at`.
  landing_is_stop(text, landing, line, column - 1, tab_width)
  prove every offset in landing + 1..at { not is_cursor_stop(text, offset) } by {
    past_a_stop(text, landing, offset, tab_width)
    past_a_stop(text, offset, at, tab_width)
  }
}

// The last stop before an offset in column 0 is the end of the line before, if there's one.
pub proof fn back_a_line(text: [u8], at: Int, tab_width: Int) {
  require 0 <= at <= text.size, tab_width >= 1
  require before_return(text, at) == at, column_at(text, at, tab_width) == 0

  claim if line_at(text, at) == 0 { has_no_stop(text, 0, at) }
  claim every end in 0..=text.size {
    if is_line_end(text, end) and line_at(text, end) == line_at(text, at) - 1 {
      end < at and has_no_stop(text, end + 1, at)
    }
  }

  prove every offset in 0..at {
    if is_cursor_stop(text, offset) { 0 <= line_at(text, offset) < line_at(text, at) }
  } by {
    past_a_stop(text, offset, at, tab_width)
    column_is_not_negative(text, offset, tab_width)
  }
}
