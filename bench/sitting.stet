// Times an editor's long sitting with a huge text. It prints how long each part takes, and a
// digest of the answers, so that two builds can be compared.
import random
import textpos { Position, TabWidth, TextIndex }
import ./texts { Kind }
import ./timing { timed }

const piece_size = 64 * 1024
const screen_lines = 50
const screen_columns = 200

type Sitting { index: TextIndex, rng: random.Rng, digest: Int = 0 }

fn Sitting.note(edit self, answer: Int?) {
  @digest = @digest *% 31 +% (answer else panic("every question is about the text"))
}

fn Sitting.note_position(edit self, offset: Int) -> ignorable Position {
  position = @index.position_of(offset) else panic("the offset is in the text")
  @note(position.line)
  @note(position.column)
  position
}

fn Sitting.any_offset(edit self) -> Int { @rng.below(@index.size() + 1) }

// Returns where a click on the character at `offset` puts the cursor.
fn Sitting.click(edit self, offset: Int) -> Int {
  position = @note_position(offset)
  @index.offset_of(position) else panic("the position is in the text")
}

// Returns where the character before the cursor starts.
fn Sitting.previous_char(self, cursor: Int) -> Int {
  start = max(cursor - 4, 0)
  before = @index.slice(start, cursor) else panic("the cursor is in the text")
  start + (before.find_last_where(byte => byte is not 0x80..=0xbf) else 0)
}

fn Sitting.type_in_bursts(edit self, keys: [Text], count: Int) {
  var left = count, typed_sizes = List<Int>()
  while left > 0 {
    var cursor = @click(@any_offset())
    burst = min(@rng.between(10, 30), left)
    typed_sizes.clear()
    for _ in 0..burst {
      if @rng.below(4) == 0 {
        start = if typed_sizes.pop() is some(size) { cursor - size } else { @previous_char(cursor) }
        @index.delete(start, cursor)
        cursor = start
      } else {
        key = keys[@rng.below(keys.size)]
        @index.insert(cursor, key)
        typed_sizes.push(key.size)
        cursor += key.size
      }

      @note_position(cursor)
    }

    left -= burst
  }
}

fn Sitting.cut_and_paste(edit self, count: Int) {
  for _ in 0..count / 2 {
    start = @click(@any_offset())
    end = max(@click(min(start + @rng.below(piece_size), @index.size())), start)
    clipboard = @index.slice(start, end) else panic("the selection is in the text")
    @index.delete(start, end)
    cursor = @click(@any_offset())
    @index.insert(cursor, clipboard)
  }
}

fn Sitting.draw_screen(edit self) {
  corner = @note_position(@any_offset())
  left = corner.column - corner.column % screen_columns
  for line in corner.line..min(corner.line + screen_lines, @index.line_count()) {
    @note(@index.line_start(line))
    @note(@index.line_end(line))
    start = @index.offset_of(Position { line, column: left }) else panic("the line exists")
    end = @index.offset_of(Position { line, column: left + screen_columns })
      else panic("the line exists")
    shown = @index.slice(start, end) else panic("the columns are in order")
    @note(shown.size + Int(shown.last() else 0))
  }
}

fn run(kind: Kind, tab_width: TabWidth, size: Int) {
  Console.print("{kind.name}, tab width {tab_width}")
  million = 1_000_000
  var rng = random.new(1)
  text = texts.make(kind, size, edit rng)
  keys = List.filled_by(4096, _ => texts.key(kind, edit rng))
  lines = List.filled_by(4096, i => "{i}\t" + "done ".repeat(rng.between(1, 6)) + "\n")

  start = Clock.monotonic()
  line_count = timed("whole", 1, forever, () => TextIndex(text, tab_width)).line_count()
  var sitting = Sitting {
    index: timed("pieces", 1, forever, () => texts.appended(text, piece_size, tab_width)),
    rng,
  }

  sitting.note(line_count)
  timed("keys", million, forever, () => sitting.type_in_bursts(keys, million))
  timed("pastes", 10_000, forever, () => sitting.cut_and_paste(10_000))
  positions = timed("offsets", million, forever, () => {
    List.filled_by(million, _ => sitting.note_position(sitting.any_offset()))
  })

  timed("positions", million, forever, () => {
    for position in positions { sitting.note(sitting.index.offset_of(position)) }
  })

  timed("screens", 20_000, forever, () => {
    for _ in 0..20_000 { sitting.draw_screen() }
  })

  timed("lines", million, forever, () => {
    for i in 0..million {
      sitting.index.insert(sitting.index.size(), lines[i % lines.size])
    }
  })

  sitting.note_position(sitting.index.size())
  Console.print("  total {(Clock.monotonic() - start).ms()} ms")
  Console.print("  digest {sitting.digest}")
}

fn main() -> u8 {
  match Env.args() {
    [] => for kind in [Kind.log, :fields, :prose] {
      for tab_width in [4, 8] { run(kind, tab_width, 300_000_000) }
    }
    [name, width, bytes]
      if Kind.from_name(name.text()) is some(kind)
        and TabWidth.of(width.to_int() else 0) is some(tab_width)
        and bytes.to_int() is some(size)
        and size >= 0 => run(kind, tab_width, size)
    else => {
      Log.line("usage: sitting [log|fields|prose TAB_WIDTH BYTES]")
      return 2
    }
  }

  0
}
