import random
import ./tests/plain
import ./tests/samples { Style }

test "newlines and tabs are found where a plain scan finds them" (
  seed: u16,
  style: Style,
  pieces: u8,
) {
  var rng = random.new(seed)
  text = samples.text(edit rng, style, pieces)
  starts = plain.line_starts(text)
  expect count_newlines(text) == (starts.size - 1, starts[starts.size - 1])

  for byte in "\n\t".bytes {
    var seen = 0
    for offset in 0..text.size {
      if text[offset] != byte { continue }
      expect find(text, byte, seen) == offset
      seen += 1
    }

    expect find(text, byte, seen) is none
  }
}

test "a newline is found in every lane of a whole or partial block" {
  size = each(1, 63, 64, 65, 128, 130)
  for offset in 0..size {
    var text = List.filled(size, u8('x'))
    text[offset] = '\n'
    expect count_newlines(text) == (1, offset + 1)
    expect find(text, '\n') == offset
  }
}
