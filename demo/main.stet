// Follows a cursor through a small log, as an editor would.
import textpos { Position, TextIndex }

// Prints the cursor's line as it would look on screen, with a caret under the cursor.
fn show(index: TextIndex, cursor: Int, action: Str) {
  position = index.position_of(cursor) else panic("the cursor is in the text")
  Console.print("{action}: byte {cursor} is line {position.line}, column {position.column}")
  Console.print(drawn_line(index, position.line))
  Console.print(" ".repeat(position.column) + "^")
}

fn drawn_line(index: TextIndex, line: Int) -> Text {
  start = index.line_start(line) else panic("the line exists")
  end = index.line_end(line) else panic("the line exists")
  var drawn = List<u8>()
  for i, byte in index.slice(start, end) else panic("a line is a range of the text") {
    if byte == '\t' {
      drawn.extend(" ".repeat(column_of(index, start + i + 1) - column_of(index, start + i)))
    } else {
      drawn.push(byte)
    }
  }

  drawn.utf8_lossy()
}

fn column_of(index: TextIndex, offset: Int) -> Int {
  index.position_of(offset)?.column else panic("the offset is in the text")
}

fn jump(index: TextIndex, line: Int, column: Int) -> Int {
  cursor = index.offset_of(Position { line, column }) else panic("the line exists")
  show(index, cursor, "Jump to {line}:{column}")
  cursor
}

fn main() {
  var index = TextIndex("09:00\tINFO\tstarted\n09:01\tWARN\t東京 is slow\n")
  _ = jump(index, 1, 21)
  cursor = jump(index, 1, 14)  // This column is inside a tab.

  index.insert(cursor, "ING!")
  show(index, cursor + 5, "Type ING! and step over the tab")

  index.delete(0, index.line_start(1) else panic("the line exists"))
  _ = jump(index, 0, 999)
}
