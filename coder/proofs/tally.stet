part of tally

// Two cards differ only in their lowest `width` bits.
spec fn agree(a: u32, b: u32, width: Int) -> Bool {
  opaque

  0 <= width <= 32 and u64(a) >> width == u64(b) >> width
}

spec fn is_whole(node: Node) -> Bool {
  node.count == node.cards.size and every card in node.cards { agree(card, node.card, node.width) }
}

spec fn is_child(child: Node, parent: Node, side: Int) -> Bool {
  child.width < parent.width
    and agree(child.card, parent.card, parent.width)
    and side_of(child.card, parent.width) == side
}

// `all` is the cards of the two sides, and the `extra` ones.
spec fn is_shared_out(all: [u32], left: [u32], right: [u32], extra: [u32]) -> Bool {
  opaque

  all.size == left.size + right.size + extra.size and every limit in 0..=1 << 32 {
    below(all, limit) == below(left, limit) + below(right, limit) + below(extra, limit)
  }
}

// If `card` is on its way to a child at `arriving`, then the node has it already.
spec fn has_children(nodes: [Node], node: Node, arriving: Int?, card: u32) -> Bool {
  (left, right) = (node.children, node.children + 1)
  is_passing = arriving == left or arriving == right
  node.width > 0
    and left % 2 == 1
    and right < nodes.size
    and is_child(nodes[left], node, 0)
    and is_child(nodes[right], node, 1)
    and is_shared_out(
      node.cards,
      nodes[left].cards,
      nodes[right].cards,
      if is_passing { [card] } else { [] },
    )
    and (arriving != left or agree(card, nodes[left].card, node.width - 1))
    and (arriving != right or agree(card, nodes[right].card, node.width - 1))
}

spec fn is_sound(nodes: [Node], at: Int, arriving: Int?, card: u32) -> Bool {
  opaque

  require 0 <= at < nodes.size

  is_whole(nodes[at]) and (nodes[at].width == 0 or has_children(nodes, nodes[at], arriving, card))
}

spec fn no_child_is_shared(nodes: [Node]) -> Bool {
  every j in 0..nodes.size {
    every i in 0..j {
      nodes[i].width == 0 or nodes[j].width == 0 or nodes[i].children != nodes[j].children
    }
  }
}

// The nodes are right, except that `card` has yet to be counted at `arriving` and below it.
spec fn is_trie(nodes: [Node], arriving: Int?, card: u32) -> Bool {
  opaque

  nodes.size % 2 == 1
    and no_child_is_shared(nodes)
    and every at in 0..nodes.size { is_sound(nodes, at, arriving, card) }
}

spec fn is_split_of(after: [Node], before: [Node], at: Int, card: u32, width: Width) -> Bool {
  require 0 <= at < before.size, width > 0

  (size, side) = (before.size, side_of(card, width))
  after.size == size + 2
    and (every i in 0..size { i == at or identical(after[i], before[i]) })
    and (after[at].card, after[at].count, after[at].cards)
      == (before[at].card, before[at].count, before[at].cards)
    and after[at].width == width
    and after[at].children == size
    and identical(after[size + 1 - side], before[at])
    and identical(after[size + side], Node { card, count: 0 })
}

proof fn least_width(a: u32, b: u32, limit: Int) {
  require 0 <= limit <= 32

  spec width = u64(a ^ b).bit_width()

  claim width <= 32 and agree(a, b, width) and agree(a, b, 32)
  claim agree(a, b, limit) == (width <= limit)
  claim width == 0 or side_of(a, width) != side_of(b, width)

  prove (u64(a) >> limit == u64(b) >> limit) == (width <= limit) by bits
}

proof fn agreement_widens(a: u32, b: u32, c: u32, narrow: Int, wide: Int) {
  require agree(a, b, narrow), agree(b, c, wide), narrow <= wide

  claim agree(a, c, wide)
}

// Two cards under a node are under the same child, or else its side decides their order.
proof fn sides(a: u32, b: u32, width: Width) {
  require width > 0

  claim agree(a, b, width - 1) == (agree(a, b, width) and side_of(a, width) == side_of(b, width))
  claim if agree(a, b, width) and side_of(a, width) < side_of(b, width) { a < b }

  (same, bit_a, bit_b) =
    (u64(a) >> width == u64(b) >> width, (a >> (width - 1)) & 1, (b >> (width - 1)) & 1)
  prove (u64(a) >> (width - 1) == u64(b) >> (width - 1)) == (same and bit_a == bit_b) by bits
}

// How `card` compares with the cards under one child of a node that it belongs under.
proof fn card_meets_child(node: Node, child: Node, side: Int, card: u32) {
  require is_whole(child), is_child(child, node, side), agree(card, node.card, node.width)

  spec own_side = side_of(card, node.width)

  claim if own_side == side { agree(card, child.card, node.width - 1) }
  claim if own_side < side {
    below(child.cards, card) == 0 and below(child.cards, card + 1) == 0
  }

  claim if own_side > side {
    below(child.cards, card) == child.count and below(child.cards, card + 1) == child.count
  }

  prove every other in child.cards {
    agree(other, card, node.width)
      and agree(card, other, node.width)
      and side_of(other, node.width) == side
  } by {
    agreement_widens(other, child.card, child.card, child.width, node.width - 1)
  }

  prove every other in child.cards {
    (own_side >= side or card < other) and (own_side <= side or other < card)
  } by {
    sides(card, other, node.width)
    sides(other, card, node.width)
  }
}

// What the node that a card has reached says about its rank.
proof fn ranks_under(nodes: [Node], at: Int, card: u32) {
  require is_trie(nodes, at, card), 0 <= at < nodes.size
  require agree(card, nodes[at].card, nodes[at].width)

  spec node = nodes[at]

  claim node.count == node.cards.size
  claim if node.width == 0 {
    below(node.cards, card) == 0 and copies_of(node.cards, card) == node.count
  }

  claim if node.width > 0 {
    side = side_of(card, node.width)
    next = node.children + side
    0 < node.children
      and node.children + 1 < nodes.size
      and at != node.children
      and at != node.children + 1
      and nodes[next].width < node.width
      and agree(card, nodes[next].card, node.width - 1)
      and nodes[next].cards.size <= node.cards.size
      and below(node.cards, card)
        == side * nodes[node.children].count + below(nodes[next].cards, card)
      and copies_of(node.cards, card) == copies_of(nodes[next].cards, card)
  }

  unfold is_sound(nodes, at, at, card)
  if node.width > 0 {
    (left, right) = (nodes[node.children], nodes[node.children + 1])
    unfold is_sound(nodes, node.children, at, card)
    card_meets_child(node, left, 0, card)
    card_meets_child(node, right, 1, card)
  }
}

proof fn shared_out_after_passing(all: [u32], left: [u32], right: [u32], card: u32) {
  claim if is_shared_out(all, left, right, []) { is_shared_out(all + [card], left, right, [card]) }
  claim if is_shared_out(all, left, right, [card]) {
    is_shared_out(all, left + [card], right, []) and is_shared_out(all, left, right + [card], [])
  }
}

proof fn a_card_passes(before: [Node], after: [Node], at: Int, card: u32) {
  require is_trie(before, at, card), 0 <= at < before.size, after.size == before.size
  require agree(card, before[at].card, before[at].width)
  require every i in 0..before.size { i == at or identical(after[i], before[i]) }
  require after[at].count == before[at].count + 1, after[at].cards == before[at].cards + [card]
  require after[at].card == before[at].card, after[at].width == before[at].width
  require after[at].children == before[at].children

  spec node = before[at]

  claim if node.width == 0 { is_trie(after, none, 0) }
  claim if node.width > 0 {
    is_trie(after, node.children + side_of(card, node.width), card)
  }

  next: Int? = if node.width == 0 { none } else { node.children + side_of(card, node.width) }
  carried = if node.width == 0 { u32(0) } else { card }
  ranks_under(before, at, card)
  prove no_child_is_shared(after)
  prove every i in 0..after.size { is_sound(after, i, next, carried) } by {
    unfold is_sound(before, at, at, card)
    unfold is_sound(before, i, at, card)
    if before[i].width > 0 {
      left = before[i].children
      shared_out_after_passing(before[i].cards, before[left].cards, before[left + 1].cards, card)
      prove has_children(after, after[i], next, carried) by {
        cases i == at, left == at, left + 1 == at
      }
    }
  }
}

proof fn a_split_keeps_the_trie(before: [Node], after: [Node], at: Int, card: u32, width: Width) {
  require is_trie(before, at, card), 0 <= at < before.size
  require width == u64(card ^ before[at].card).bit_width(), width > before[at].width
  require is_split_of(after, before, at, card, width)

  claim is_trie(after, at, card)

  (moved, size) = (before[at], before.size)
  unfold is_sound(before, at, at, card)
  least_width(card, moved.card, width)
  prove every i in 0..size { before[i].width == 0 or before[i].children + 1 < size }

  prove is_sound(after, at, at, card) by {
    prove every other in moved.cards { agree(other, moved.card, width) } by {
      agreement_widens(other, moved.card, moved.card, moved.width, width)
    }
  }

  prove every i in 0..size { i == at or is_sound(after, i, at, card) } by {
    unfold is_sound(before, i, at, card)
    if before[i].width > 0 { least_width(card, moved.card, before[i].width - 1) }
  }
}
