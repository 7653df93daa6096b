// The cards that the decoder has found so far, in a counting tree.
//
// Unlike the encoder, the decoder doesn't know which cards are coming, so this tree has to grow.
// It branches on the highest bit in which its cards differ (a PATRICIA trie). That needs no
// balancing, and no order of arrival can make it more than 32 levels deep.
import ../format/limits { max_collection_size }
import ../reference/ranks { below, copies_of }

part proofs/tally

// Where a card's copies are in sorted order.
pub data Run { start: Int, copies: Int }

// The run that `card` is part of, once it's added to the `earlier` cards.
pub spec fn Run.is_for(self, card: u32, earlier: [u32]) -> Bool {
  @start == below(earlier, card) and @copies == copies_of(earlier, card) + 1
}

// The `count` cards under a node differ from `card` only in their lowest `width` bits. If the width
// is 0 it's a leaf, and otherwise its two children are side by side at `children`.
type Node {
  card: u32,
  count: u32,
  width: Width = 0,
  children: Size = 0,
  cards: ProofOnly<List<u32>> = proof_only([]),
}

type Width = Int where 0 <= it <= 32

// The root is the first node.
pub type Tally { nodes: List<Node> }
  claim @nodes.is_empty() or is_trie(@nodes, none, 0)

// The cards, in the order they were added.
pub spec fn Tally.cards(self) -> [u32] {
  if @nodes.is_empty() { [] } else { @nodes[0].cards }
}

pub fn Tally.new() -> Tally {
  claim result.cards() == []

  Tally { nodes: [] }
}

// Adds a card, and returns the run that it's now part of.
pub inline fn Tally.add(edit self, card: u32) -> Run {
  proved require @cards().size < max_collection_size

  claim result.is_for(card, (old self).cards()) and @cards() == (old self).cards() + [card]
  claim never panics
  claim terminates

  spec earlier = @cards()
  if @nodes.is_empty() { @nodes.push(Node { card, count: 0 }) }

  var at: Size = 0, start = 0

  // The card and the node at `at` differ only in this many bits.
  spec var room = 32
  loop {
    invariant is_trie(@nodes, at, card) and at < @nodes.size and @nodes[at].width <= room <= 32
    invariant agree(card, @nodes[at].card, room) and @nodes[at].cards.size <= earlier.size
    invariant @nodes[0].cards == if at == 0 { earlier } else { earlier + [card] }
    invariant start + below(@nodes[at].cards, card) == below(earlier, card) and start >= 0
    invariant copies_of(@nodes[at].cards, card) == copies_of(earlier, card)
    decreases room

    width = u64(card ^ @nodes[at].card).bit_width()
    proof least_width(card, @nodes[at].card, room)
    proof least_width(card, @nodes[at].card, @nodes[at].width)
    if width > @nodes[at].width { split(edit @nodes, at, card, width) }

    spec before = @nodes
    proof ranks_under(before, at, card)
    @nodes[at].count += 1
    @nodes[at].cards = proof_only(@nodes[at].cards + [card])
    proof a_card_passes(before, @nodes, at, card)
    node = @nodes[at]
    if node.width == 0 { return Run { start, copies: node.count } }
    side = side_of(card, node.width)
    start += side * @nodes[node.children].count
    at = node.children + side
    spec room = node.width - 1
  }
}

// Moves a node down a level, and gives it an empty leaf for `card` as its sibling.
fn split(edit nodes: List<Node>, at: Size, card: u32, width: Width) {
  proved require is_trie(nodes, at, card), at < nodes.size
  proved require width == u64(card ^ nodes[at].card).bit_width(), width > nodes[at].width

  claim is_trie(nodes, at, card) and is_split_of(nodes, old nodes, at, card, width)
  claim never panics

  spec before = nodes
  moved = nodes[at]
  leaf = Node { card, count: 0 }
  nodes[at] = Node { ..moved, width, children: nodes.size }
  nodes.extend(if side_of(card, width) == 0 { [leaf, moved] } else { [moved, leaf] })
  proof a_split_keeps_the_trie(before, nodes, at, card, width)
}

fn side_of(card: u32, width: Width) -> Int {
  require width > 0

  claim 0 <= result <= 1

  Int((card >> (width - 1)) & 1)
}
