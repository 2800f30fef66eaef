// A B-tree whose leaves are pages of text, and whose nodes each keep a ruler of their children.
//
// Between calls, every ruler is current, every page is at the same depth, and no two siblings that
// are next to each other would fit in one. Only an empty text has an empty page. No character is
// split between two pages, so each page can be read by itself.
import parallel
import ./page { Layout, Page }
import ./ruler { Ruler }
import ./summary { Cursor, Summary }
import ./widths { is_continuation, max_continuation }

type NodeRuler = Ruler<Int, Int, 64>
type Children = pages(List<Box<Page>>) | nodes(List<Box<Node>>)
type Node { ruler: NodeRuler, children: Children }

pub type Tree { layout: Layout, root: Box<Node> }

pub fn Tree.new(text: [u8], layout: Layout) -> Tree {
  Tree { layout, root: root_of(pages_of(Pieces { middle: text }, layout), layout) }
}

pub inline fn Tree.size(self) -> Int { @root.ruler.size() }
pub inline fn Tree.newlines(self) -> Int { @root.ruler.newlines() }

// Walks down to a page, by the child that `choose` picks from each ruler.
inline fn Tree.descend(self, choose: fn(NodeRuler) -> Int) -> read Page {
  from self

  var node: read Node = @root.value
  loop {
    index = choose(node.ruler)
    match node.children {
      :pages(pages) => return pages[index].value
      :nodes(nodes) => node = nodes[index].value
    }
  }
}

// Returns the text from `offset` to the end of its page.
inline fn Tree.text_from(self, offset: Int) -> [u8] {
  var inner = offset
  found = @descend(marks => {
    index = marks.part_at_offset(inner)
    inner -= marks.offset(index)
    index
  })

  found.text()[inner..]
}

fn Tree.byte_at(self, offset: Int) -> u8? { @text_from(offset).first() }

// Returns the place of the character that holds the byte at `offset`, or of the text's end.
pub simd fn Tree.cursor_at(self, offset: Int) -> Cursor {
  require 0 <= offset <= @size()

  var start = Cursor {}
  found = @descend(marks => {
    index = marks.part_at_offset(offset - start.offset)
    start = marks.place_of(index, start, @layout.tab_width)
    index
  })

  found.cursor_at(offset, start, @layout.tab_width)
}

// Returns the page that holds the newline before a line, where that page starts, and where the
// newline is in it.
inline fn Tree.newline_before(self, line: Int) -> (read Page, Int, Int) {
  var page_start = 0, inner_line = line
  found = @descend(marks => {
    index = marks.part_before_line(inner_line)
    page_start += marks.offset(index)
    inner_line -= marks.line(index)
    index
  })

  (found, page_start, found.newline_before(inner_line))
}

pub simd fn Tree.line_start(self, line: Int) -> Int {
  require 0 <= line <= @newlines()

  if line == 0 { return 0 }
  (_, page_start, newline) = @newline_before(line)
  page_start + newline + 1
}

pub simd fn Tree.line_end(self, line: Int) -> Int {
  require 0 <= line <= @newlines()

  if line == @newlines() { return @size() }
  (found, page_start, newline) = @newline_before(line + 1)
  @before_carriage_return(found, page_start, newline)
}

// Returns the offset of the character that covers a column of a line, or else of that line's end.
pub simd fn Tree.offset_at(self, line: Int, column: Int) -> Int {
  require 0 <= line <= @newlines(), column >= 0

  var start = Cursor {}
  found = @descend(marks => {
    index = marks.part_at_position(line, column, start, @layout.tab_width)
    start = marks.place_of(index, start, @layout.tab_width)
    index
  })

  stop = found.offset_at(line, column, start, @layout.tab_width)
  if found.text().get(stop) == '\n' {
    @before_carriage_return(found, start.offset, stop)
  } else {
    start.offset + stop
  }
}

// A line ends before its CR LF, and the CR may be in the page before.
inline fn Tree.before_carriage_return(self, found: Page, page_start: Int, newline: Int) -> Int {
  offset = page_start + newline
  follows_return = if newline > 0 {
    found.text()[newline - 1] == '\r'
  } else {
    offset > 0 and @byte_at(offset - 1) == '\r'
  }

  offset - Int(follows_return)
}

// Copies the bytes from `start` up to `end`.
pub fn Tree.bytes(self, start: Int, end: Int) -> List<u8> {
  require 0 <= start <= end <= @size()

  var out = List<u8>()
  out.reserve_exact(end - start)
  while start + out.size < end {
    out.extend(@text_from(start + out.size).first_items(end - start - out.size))
  }

  out
}

// Replaces the bytes from `start` up to `end`.
pub fn Tree.replace(edit self, start: Int, end: Int, bytes: [u8]) {
  require 0 <= start <= end <= @size()

  reach = (max(start - max_continuation, 0), min(end + max_continuation, @size()))
  if @root.replace_in_page(0, reach, start, end, bytes, @layout) is not :declined { return }

  if continues_char(bytes.first()) or continues_char(@byte_at(end)) {
    @splice_with_neighbors(start, end, bytes)
  } else {
    @splice(start, end, bytes)
  }
}

// What an edit did to a node's summary, if it could be made in place.
type Outcome = declined | resized | changed

// Makes an edit in place, if it fits in one page and leaves the tree's shape alone. That page has
// to hold all of `reach`, which is every byte that could share a character with the edit's.
simd fn Node.replace_in_page(
  edit self,
  node_start: Int,
  reach: (Int, Int),
  start: Int,
  end: Int,
  bytes: [u8],
  layout: Layout,
) -> Outcome {
  index = @ruler.part_at_offset(reach.0 - node_start)
  child_start = node_start + @ruler.offset(index)
  growth = bytes.size - (end - start)
  var part = Summary {}
  match edit @children {
    :pages(pages) => {
      if reach.1 > node_start + @ruler.offset(index + 1)
          or not may_grow(@ruler, index, growth, layout) {
        return :declined
      }

      edit found = pages[index]
      if not found.replace(start - child_start, end - child_start, bytes, layout) {
        @ruler.grow(index, growth)
        return :resized
      }

      part = found.ruler.summary(layout.tab_width)
    }
    :nodes(nodes) => {
      edit child = nodes[index]
      match child.replace_in_page(child_start, reach, start, end, bytes, layout) {
        :declined => return :declined
        :resized => {
          @ruler.grow(index, growth)
          return :resized
        }
        :changed => part = child.ruler.summary(layout.tab_width)
      }
    }
  }

  if @ruler.set(index, part, layout.tab_width) { :changed } else { :resized }
}

// Returns whether a page can change its size without having to be split or merged.
inline fn may_grow(pages: NodeRuler, index: Int, growth: Int, layout: Layout) -> Bool {
  size = pages.size_of(index) + growth
  if growth >= 0 { return size <= layout.page_size() + layout.slack() }
  (index == 0 or pages.size_of(index - 1) + size > layout.page_size())
    and (index == pages.count - 1 or size + pages.size_of(index + 1) > layout.page_size())
}

fn continues_char(byte: u8?) -> Bool { byte is some(value) and is_continuation(value) }

// An edit beside a continuation byte may put a character together from parts in different pages. A
// splice cuts its new bytes only between characters, so this widens it to take in the whole of any
// such character.
fn Tree.splice_with_neighbors(edit self, start: Int, end: Int, bytes: [u8]) {
  wide_start = max(start - max_continuation, 0)
  var wide_end = end
  while wide_end < end + max_continuation and continues_char(@byte_at(wide_end)) { wide_end += 1 }

  widened = concat([@bytes(wide_start, start), bytes, @bytes(end, wide_end)])
  @splice(wide_start, wide_end, widened)
}

// Replaces a range by making new pages in place of those that it touches.
fn Tree.splice(edit self, start: Int, end: Int, bytes: [u8]) {
  parts = @root.take_spliced(0, start, end, bytes, @layout)
  @root = root_of(parts, @layout)
}

// A child that's been taken out of its parent. Its summary comes with it, so that moving it doesn't
// mean reading it.
type Child = page(Box<Page>) | node(Box<Node>)
type Part { summary: Summary, child: Child }

// Replaces a range of a child's text, and returns the children that take its place.
fn spliced(take child: Child, start: Int, end: Int, bytes: [u8], layout: Layout) -> List<Part> {
  match take child {
    :page(old_page) => {
      text = old_page.text()
      pages_of(Pieces { head: text[..start], middle: bytes, tail: text[end..] }, layout)
    }
    :node(found) => {
      var node = found

      // The children before the edit stay where they are, apart from one that it may merge with.
      kept = max(node.ruler.part_at_offset(start) - 1, 0)
      parts = node.take_spliced(kept, start, end, bytes, layout)
      refilled(node, parts, layout)
    }
  }
}

// Takes out the children after the first `kept`, and returns them with a range replaced.
fn Node.take_spliced(
  edit self,
  kept: Int,
  start: Int,
  end: Int,
  bytes: [u8],
  layout: Layout,
) -> List<Part> {
  first = @ruler.part_at_offset(start)
  last = @ruler.part_at_offset(max(end - 1, start))
  (first_start, first_end) = (@ruler.offset(first), @ruler.offset(first + 1))
  last_start = @ruler.offset(last)

  after = @take_parts(last + 1, layout)
  var touched = @take_parts(first, layout)
  var row = @take_parts(kept, layout)
  head = touched.remove(0).child
  join(
    edit row,
    spliced(head, start - first_start, min(end, first_end) - first_start, bytes, layout),
    layout,
  )

  // The children in between are dropped without being read.
  if touched.pop() is some(tail) {
    join(edit row, spliced(tail.child, 0, end - last_start, [], layout), layout)
  }

  join(edit row, after, layout)
  row
}

// Takes out the children after the first `kept`.
fn Node.take_parts(edit self, kept: Int, layout: Layout) -> List<Part> {
  var parts = List<Part>()
  parts.reserve(@ruler.count - kept)
  match edit @children {
    :pages(pages) => for taken in take pages.split_off(kept) {
      parts.push(Part {
        summary: @ruler.part(kept + parts.size, layout.tab_width),
        child: :page(taken),
      })
    }
    :nodes(nodes) => for taken in take nodes.split_off(kept) {
      parts.push(Part {
        summary: @ruler.part(kept + parts.size, layout.tab_width),
        child: :node(taken),
      })
    }
  }

  @ruler.truncate(kept)
  parts
}

// Puts one row of siblings after another, and merges the two that meet if they fit in one.
// allow(may-not-terminate): it only recurses to the level below, so the tree's height bounds it.
fn join(edit row: List<Part>, take more: List<Part>, layout: Layout) {
  if row.last() is some(left) and more.first() is some(right) and fit_in_one(left, right, layout) {
    row.append(merged(row.remove(row.size - 1).child, more.remove(0).child, layout))
  }

  row.append(more)
}

fn fit_in_one(left: Part, right: Part, layout: Layout) -> Bool {
  if left.child is :node(first) and right.child is :node(second) {
    first.ruler.count + second.ruler.count <= layout.fanout
  } else {
    left.summary.size + right.summary.size <= layout.page_size()
  }
}

fn merged(take left: Child, take right: Child, layout: Layout) -> List<Part> {
  match take (left, right) {
    (:page(first), :page(second)) => {
      pages_of(Pieces { head: first.text(), tail: second.text() }, layout)
    }
    (:node(one), :node(other)) => {
      var first = one, second = other
      var row = first.take_parts(first.ruler.count - 1, layout)
      join(edit row, second.take_parts(0, layout), layout)
      refilled(first, row, layout)
    }
    else => panic("siblings have the same height")
  }
}

// Adds children to a node. Returns it, unless it's empty, and new nodes for those that don't fit.
fn refilled(take node: Box<Node>, take parts: List<Part>, layout: Layout) -> List<Part> {
  // A node may grow a little past its first size, so that most pastes don't split it.
  has_room = node.ruler.count + parts.size <= layout.fanout + layout.fanout / 8
  var row = List<Part>()
  for part in take parts {
    if not has_room and node.ruler.count >= layout.fanout {
      full = replace(edit node, empty_parent_of(part.child))
      row.push(Part { summary: full.ruler.summary(layout.tab_width), child: :node(full) })
    }

    node.ruler.push(part.summary, layout.tab_width)
    match take part.child {
      :page(added) => {
        :pages(pages) = edit node.children else panic("siblings have the same height")
        pages.push(added)
      }
      :node(added) => {
        :nodes(nodes) = edit node.children else panic("siblings have the same height")
        nodes.push(added)
      }
    }
  }

  if node.ruler.count > 0 {
    row.push(Part { summary: node.ruler.summary(layout.tab_width), child: :node(node) })
  }

  row
}

fn empty_parent_of(child: Child) -> Box<Node> {
  children: Children = if child is :page(_) { :pages([]) } else { :nodes([]) }
  Box.of(Node { ruler: Ruler(), children })
}

// Returns the lowest node that can be above a whole row.
fn root_of(take row: List<Part>, layout: Layout) -> Box<Node> {
  if row.is_empty() { row.push(page_of(Pieces {}, 0, 0, layout)) }
  while row.size > 1 or row[0].child is :page(_) {
    parent = empty_parent_of(row[0].child)
    row = refilled(parent, row, layout)
  }

  :node(top) = take row.remove(0).child else panic("the loop ends at a node")
  var root = top
  while edit root.children is :nodes(nodes) and nodes.size == 1 {
    only_child = nodes.remove(0)
    root = only_child
  }

  root
}

// A text that's in three pieces.
data Pieces { head: [u8] = [], middle: [u8] = [], tail: [u8] = [] }

fn Pieces.size(self) -> Int { @head.size + @middle.size + @tail.size }

fn Pieces.copy_to(self, start: Int, edit out: [u8]) {
  var at = -start
  for piece in [@head, @middle, @tail] {
    (from, to) = (max(at, 0), min(at + piece.size, out.size))
    if from < to { out[from..to].copy_from(piece[from - at..to - at]) }
    at += piece.size
  }
}

fn Pieces.byte_at(self, offset: Int) -> u8 {
  if offset < @head.size { return @head[offset] }
  inner = offset - @head.size
  if inner < @middle.size { @middle[inner] } else { @tail[inner - @middle.size] }
}

// Returns an offset at or just before `offset` that isn't inside a character.
fn Pieces.cut_near(self, offset: Int) -> Int {
  if offset == 0 or offset >= @size() { return min(offset, @size()) }
  for cut in reverse offset - max_continuation..=offset {
    if not is_continuation(@byte_at(cut)) { return cut }
  }

  offset  // No character is long enough to reach it.
}

// Cuts text between characters into pages, which are full but for the last. Even the few pages of a
// paste are made sooner on several cores.
fn pages_of(text: Pieces, layout: Layout) -> List<Part> {
  size = layout.page_size()
  parallel.filled_by(text.size().ceil_div(size), index => {
    page_of(text, text.cut_near(index * size), text.cut_near((index + 1) * size), layout)
  })
}

fn page_of(text: Pieces, start: Int, end: Int, layout: Layout) -> Part {
  made = page.new(end - start, layout, (edit bytes) => text.copy_to(start, edit bytes))
  Part { summary: made.ruler.summary(layout.tab_width), child: :page(made) }
}
