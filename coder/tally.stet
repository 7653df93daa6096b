// The cards that the decoder has found so far, in a counting tree.
//
// Unlike the encoder, the decoder doesn't know which cards are coming, so this tree has to grow.
// It branches on the highest bit in which its cards differ (a PATRICIA trie). That needs no
// balancing, and no order of arrival can make it more than 32 levels deep.

// Where a card's copies are in sorted order.
pub data Run { start: Int, copies: Int }

// The `count` cards under a node differ from `card` only in their lowest `width` bits. If the width
// is 0 it's a leaf, and otherwise its two children are side by side at `children`.
type Node { card: u32, count: u32, width: Width = 0, children: Size = 0 }
type Width = Int where 0 <= it <= 32

// The root is the first node.
pub type Tally { nodes: List<Node> }

pub fn Tally.new() -> Tally { Tally { nodes: [] } }

// Adds a card, and returns the run that it's now part of.
pub inline fn Tally.add(edit self, card: u32) -> Run {
  if @nodes.is_empty() { @nodes.push(Node { card, count: 0 }) }

  var at: Size = 0, start = 0
  loop {
    width = u64(card ^ @nodes[at].card).bit_width()
    if width > @nodes[at].width { @split(at, card, width) }

    @nodes[at].count += 1
    node = @nodes[at]
    if node.width == 0 { return Run { start, copies: node.count } }
    side = side_of(card, node.width)
    start += side * @nodes[node.children].count
    at = node.children + side
  }
}

// Moves a node down a level, and gives it an empty leaf for `card` as its sibling.
fn Tally.split(edit self, at: Size, card: u32, width: Width) {
  moved = @nodes[at]
  leaf = Node { card, count: 0 }
  @nodes[at] = Node { ..moved, width, children: @nodes.size }
  @nodes.extend(if side_of(card, width) == 0 { [leaf, moved] } else { [moved, leaf] })
}

fn side_of(card: u32, width: Width) -> Int {
  require width > 0

  Int((card >> (width - 1)) & 1)
}
