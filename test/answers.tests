// The plain scan's answer to every question about a text, for tests to compare with.
import textpos { Position }
import ./plain { Place }

// A short way to write an answer that was worked out by hand.
pub fn at(line: Int, column: Int) -> Position { Position { line, column } }

// Returns the place of each offset from 0 to the size, if the text begins in `first_column`.
pub fn places(text: [u8], tab_width: Int, first_column: Int = 0) -> List<Place> {
  var found = List<Place>(), place = Place { column: first_column }
  for offset in 0..=text.size {
    place = plain.at_offset(text, offset, tab_width, place)
    found.push(place)
  }

  found
}

// `landings` has every column up to just past the line's end, with the offset that it gives.
pub data Line { start: Int, end: Int, landings: List<(Int, Int)> }

pub fn lines(text: [u8], tab_width: Int, first_column: Int = 0) -> List<Line> {
  var found = List<Line>()
  for line, start in plain.line_starts(text) {
    var place = Place { offset: start, line, column: if line == 0 { first_column } else { 0 } }
    end = plain.at_column(text, line, Int.max_value(), tab_width, place) else panic("no such line")
    var landings = List<(Int, Int)>()
    for column in place.column..end.column + 2 {
      place = plain.at_column(text, line, column, tab_width, place) else panic("no such line")
      landings.push((column, place.offset))
    }

    found.push(Line { start, end: end.offset, landings })
  }

  found
}
