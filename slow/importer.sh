#!/bin/sh
# Adds the package to an empty program, which has to prove and run. The package's own proofs don't
# show that, since an importer's prover sees less of it. Run it from the top of the project. With
# nothing cached it takes over a minute.
set -e
package=$PWD
work=$(mktemp -d)
trap 'rm -rf "$work"' EXIT
cd "$work"

stet new . tool empty
stet add "$package" local/textpos
cat >src/main.stet <<'END'
import local/textpos { TextIndex }

fn main() {
  var index = TextIndex("id\tname\n7\t日本語\n", tab_width: 4)
  index.insert(8, "1234")
  position = index.position_of(17) else panic("17 is in the text")
  Console.print("{position.line} {position.column} {index.offset_of(position) else -1}")

  // A call's proofs are only tried again if the program makes it.
  index.delete(0, 1)
  index.replace(0, 1, "ID")
  (start, end) = (index.line_start(1) else -1, index.line_end(1) else -1)
  line = index.slice(start, end) else panic("a line is a range of the text")
  Console.print("{index.size()} {index.line_count()} {start} {line.size}")
  Console.print("{index.step_left(17) else -1} {index.step_right(17) else -1}")

  mark = index.place_anchor(2)
  cursor = index.place_anchor(2, :right)
  index.insert(2, "s")
  found = index.anchors_between(0, 3) else panic("it's a range of the text")
  (next, previous) = (index.next_anchor_offset(2) else -1, index.previous_anchor_offset(3) else -1)
  Console.print("{found[0].anchor == mark} {index.count_anchors(0, 3) else -1} {next} {previous}")
  column = index.anchor_position(cursor)?.column else -1
  kept = copy index
  was_there = index.remove_anchor(mark)
  Console.print("{column} {was_there} {index.anchor_offset(mark) else -1}")
  index.restore(kept)
  Console.print("{index.anchor_offset(mark) else -1}")
}
END

stet prove
test "$(stet run src/main.stet)" = "1 10 17
24 3 8 15
14 20
true 2 3 2
3 true -1
2"
