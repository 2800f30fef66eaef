// A B-tree whose leaves are chunks of text, and whose nodes each keep a summary of their text.
//
// Between calls, every summary is current, every chunk is at the same depth, and every node but the
// root is at least a quarter full. No character is split between two chunks, so each chunk can be
// read by itself.
import ./scan
import ./summary { Cursor, Summary, TabWidth }

// The sizes are fields so that tests can make a deep tree from a short text. At their lower limits,
// a node that's just been split is still a quarter full.
pub data Layout { tab_width: TabWidth, chunk_size: Int = 1024, fanout: Int = 16 }
  where chunk_size >= 16 and fanout >= 4

type Content = chunk(List<u8>) | children(List<Node>)
type Node { summary: Summary, content: Content }

pub type Tree { layout: Layout, root: Node }

pub fn Tree.new(text: [u8], layout: Layout) -> Tree {
  Tree { layout, root: root_of(leaves_of(text, layout), layout) }
}

pub fn Tree.summary(self) -> Summary { @root.summary }

// Returns the first chunk whose end doesn't meet `is_before_goal`, or else the last chunk, and the
// place where that chunk starts.
inline fn Tree.seek(self, is_before_goal: fn(Cursor) -> Bool) -> ([u8], Cursor) {
  from self

  var node: read Node = @root, start = Cursor {}
  loop {
    match node.content {
      :chunk(bytes) => return (bytes, start)
      :children(children) => {
        var index = 0
        while index < children.size - 1 {
          end = start.after(children[index].summary, @layout.tab_width)
          if not is_before_goal(end) { break }
          start = end
          index += 1
        }

        node = children[index]
      }
    }
  }
}

fn Tree.byte_at(self, offset: Int) -> u8? {
  (chunk, start) = @seek(end => end.offset <= offset)
  chunk.get(offset - start.offset)
}

// Returns the place of the character that holds the byte at `offset`, or of the text's end.
pub fn Tree.cursor_at(self, offset: Int) -> Cursor {
  require 0 <= offset <= @root.summary.size

  (chunk, start) = @seek(end => end.offset <= offset)
  passed = chunk[..scan.char_start(chunk, offset - start.offset)]
  start.after(scan.summarize(passed, @layout.tab_width), @layout.tab_width)
}

pub fn Tree.line_start(self, line: Int) -> Int {
  require 0 <= line <= @root.summary.newlines

  (chunk, start) = @seek(end => end.line < line)
  start.offset + skip_lines(chunk, line - start.line)
}

// Returns the offset of the character that covers a column of a line, or else of that line's end.
pub fn Tree.offset_at(self, line: Int, column: Int) -> Int {
  require 0 <= line <= @root.summary.newlines, column >= 0

  (chunk, start) = @seek(end => end.line < line or (end.line == line and end.column <= column))
  from = skip_lines(chunk, line - start.line)
  to = from + (scan.find(chunk[from..], '\n') else chunk.size - from)
  first_column = if line == start.line { start.column } else { 0 }
  stop = from + scan.walk(chunk[from..to], first_column, column, @layout.tab_width).0

  // A line ends before its CR LF, and the CR may be in the chunk before.
  offset = start.offset + stop
  if chunk.get(stop) == '\n' and @byte_at(offset - 1) == '\r' { offset - 1 } else { offset }
}

// Returns the offset just after the first `count` newlines of a chunk.
fn skip_lines(chunk: [u8], count: Int) -> Int {
  if count == 0 { return 0 }
  newline = scan.find(chunk, '\n', count - 1) else panic("a summary counts its chunk's newlines")
  newline + 1
}

// Copies the bytes from `start` up to `end`.
pub fn Tree.bytes(self, start: Int, end: Int) -> List<u8> {
  require 0 <= start <= end <= @root.summary.size

  var out = List<u8>()
  out.reserve(end - start)
  @root.copy_bytes(start, end, edit out)
  out
}

fn Node.copy_bytes(self, start: Int, end: Int, edit out: List<u8>) {
  match @content {
    :chunk(bytes) => out.extend(bytes[start..end])
    :children(children) => {
      var at = 0
      for child in children {
        if at >= end { break }
        size = child.summary.size
        if at + size > start {
          child.copy_bytes(max(start - at, 0), min(end - at, size), edit out)
        }

        at += size
      }
    }
  }
}

// Replaces the bytes from `start` up to `end`.
pub fn Tree.replace(edit self, start: Int, end: Int, bytes: [u8]) {
  require 0 <= start <= end <= @root.summary.size

  if continues_char(bytes.first()) or continues_char(@byte_at(end)) {
    @rewrite_with_neighbors(start, end, bytes)
  } else {
    @root.splice(start, end, bytes, @layout)
  }

  if @root.is_overfull(@layout) { @root = root_of(@root.drain_into_parts(@layout), @layout) }
  while edit @root.content is :children(children) and children.size == 1 {
    only_child = children.remove(0)
    @root = only_child
  }
}

fn continues_char(byte: u8?) -> Bool { byte is some(value) and scan.is_continuation(value) }

// An edit beside a continuation byte may put a character together from parts in different chunks.
// A splice puts all its new bytes in one chunk, so this widens it to take in the whole of any such
// character.
fn Tree.rewrite_with_neighbors(edit self, start: Int, end: Int, bytes: [u8]) {
  wide_start = max(start - scan.max_continuation, 0)
  var wide_end = end
  while wide_end < end + scan.max_continuation and continues_char(@byte_at(wide_end)) {
    wide_end += 1
  }

  widened = concat([@bytes(wide_start, start), bytes, @bytes(end, wide_end)])
  @root.splice(wide_start, wide_end, widened, @layout)
}

// Replaces a range of this node's text, and refreshes the summaries on the way back up. It may
// leave the node itself too full or too empty, for its parent to mend.
fn Node.splice(edit self, start: Int, end: Int, bytes: [u8], layout: Layout) {
  match edit @content {
    :chunk(chunk) => chunk.replace_range(start, end, copy bytes)
    :children(children) => {
      (first, first_start) = child_at(children, start)
      first_size = children[first].summary.size
      if end > first_start + first_size {
        // The children in between are dropped without being read.
        (last, last_start) = child_at(children, end - 1)
        children[last].splice(0, end - last_start, [], layout)
        children.remove_range(first + 1, last)
      }

      children[first].splice(start - first_start, min(end - first_start, first_size), bytes, layout)
      rebalance(edit children, layout)
    }
  }

  @summary = @content.summarize(layout.tab_width)
}

// Returns the index of the child that holds the byte at `offset`, or else of the last child, and
// the offset where that child starts.
fn child_at(children: [Node], offset: Int) -> (Int, Int) {
  var index = 0, start = 0
  while index < children.size - 1 and start + children[index].summary.size <= offset {
    start += children[index].summary.size
    index += 1
  }

  (index, start)
}

// Splits each sibling that's too full, and merges each that's too empty with a neighbor. An only
// child stays too empty until its parent, which is then too empty as well, is merged.
fn rebalance(edit siblings: List<Node>, layout: Layout) {
  var index = 0
  while index < siblings.size {
    if siblings[index].is_overfull(layout) {
      parts = siblings[index].drain_into_parts(layout)
      siblings.replace_range(index, index + 1, parts)
    } else if siblings[index].is_underfull(layout) and siblings.size > 1 {
      index = min(index, siblings.size - 2)
      next = siblings.remove(index + 1)
      siblings[index].absorb(next, layout)
    } else {
      index += 1
    }
  }
}

fn Node.is_overfull(self, layout: Layout) -> Bool {
  match @content {
    :chunk(bytes) => bytes.size > layout.chunk_size
    :children(children) => children.size > layout.fanout
  }
}

fn Node.is_underfull(self, layout: Layout) -> Bool {
  match @content {
    :chunk(bytes) => bytes.size < layout.chunk_size / 4
    :children(children) => children.size < max(layout.fanout / 4, 2)
  }
}

// Moves this node's content into new nodes of the same height, which the caller puts in its place.
fn Node.drain_into_parts(edit self, layout: Layout) -> List<Node> {
  match edit @content {
    :chunk(bytes) => leaves_of(bytes.take(), layout)
    :children(children) => parents_of(children.take(), layout)
  }
}

// allow(may-not-terminate): it only recurses to the level below, so the tree's height bounds it.
fn Node.absorb(edit self, take next: Node, layout: Layout) {
  match take next.content {
    :chunk(more) => {
      :chunk(bytes) = edit @content else panic("siblings have the same height")
      bytes.append(more)
    }
    :children(more) => {
      :children(children) = edit @content else panic("siblings have the same height")
      children.append(more)
      rebalance(edit children, layout)
    }
  }

  @summary = @summary.then(next.summary, layout.tab_width)
}

fn Node.new(take content: Content, layout: Layout) -> Node {
  Node { summary: content.summarize(layout.tab_width), content }
}

fn Content.summarize(self, tab_width: TabWidth) -> Summary {
  match self {
    :chunk(bytes) => scan.summarize(bytes, tab_width)
    :children(children) => {
      var whole = Summary {}
      for child in children { whole = whole.then(child.summary, tab_width) }
      whole
    }
  }
}

// Returns where part `index` starts, if `total` items are shared evenly among `parts`.
fn even_cut(total: Int, parts: Int, index: Int) -> Int {
  total / parts * index + min(index, total % parts)
}

// Cuts text between characters into chunks of about equal size. Empty text makes one empty chunk.
fn leaves_of(text: [u8], layout: Layout) -> List<Node> {
  // Moving a cut back to the start of its character makes the next chunk longer.
  count = max(text.size.ceil_div(layout.chunk_size - scan.max_continuation), 1)
  List.filled_by(count, index => {
    start = scan.char_start(text, even_cut(text.size, count, index))
    end = scan.char_start(text, even_cut(text.size, count, index + 1))
    Node(:chunk(copy text[start..end]), layout)
  })
}

// Shares nodes evenly among as few new parents as can hold them.
fn parents_of(take nodes: List<Node>, layout: Layout) -> List<Node> {
  total = nodes.size
  count = total.ceil_div(layout.fanout)
  var parents = List<Node>()
  for index in reverse 0..count {
    parents.push(Node(:children(nodes.split_off(even_cut(total, count, index))), layout))
  }

  parents.reverse()
  parents
}

// Adds levels above a row of nodes until there's just one.
fn root_of(take nodes: List<Node>, layout: Layout) -> Node {
  while nodes.size > 1 { nodes = parents_of(nodes, layout) }
  nodes.remove(0)
}
