part of pile

// Doubling `level` some number of times gives `leaves`.
spec fn doubles_to(level: Int, leaves: Int) -> Bool {
  decreases max(leaves - level, 0)
  claim if result { 0 < level <= leaves }

  0 < level <= leaves and (level == leaves or doubles_to(2 * level, leaves))
}

// A node counts what its children do, less any cards that are being drawn from them.
spec fn adds_up(counts: [u32], node: Int, drawn: Int) -> Bool {
  0 <= node
    and 2 * node + 1 < counts.size
    and counts[node] + drawn == counts[2 * node] + counts[2 * node + 1]
}

spec fn is_tree(counts: [u32]) -> Bool {
  opaque

  claim if result { counts.size >= 2 and counts.size % 2 == 0 }

  counts.size % 2 == 0
    and doubles_to(1, counts.size / 2)
    and every node in 1..counts.size / 2 { adds_up(counts, node, 0) }
}

// The kinds are in ascending order with no repeats, and every card is one of them.
spec fn lists_each_once(kinds: [u32], cards: [u32]) -> Bool {
  (every card in cards { kinds.has(card) }) and every j in 0..kinds.size {
    every i in 0..j { kinds[i] < kinds[j] }
  }
}

spec fn are_kinds_of(kinds: [u32], cards: [u32]) -> Bool {
  opaque

  lists_each_once(kinds, cards) and every kind in kinds { cards.has(kind) }
}

spec fn leaf_count(kinds: [u32], cards: [u32], kind: Int) -> Int {
  if 0 <= kind < kinds.size { copies_of(cards, kinds[kind]) } else { 0 }
}

spec fn has_leaves(counts: [u32], kinds: [u32], cards: [u32]) -> Bool {
  opaque

  leaves = counts.size / 2
  kinds.size <= leaves
    and lists_each_once(kinds, cards)
    and every kind in 0..leaves { counts[leaves + kind] == leaf_count(kinds, cards, kind) }
}

// The sum of the counts from `first` up to `end`.
spec fn total(counts: [u32], first: Int, end: Int) -> Int {
  decreases max(end, 0)

  if 0 <= first < end <= counts.size { total(counts, first, end - 1) + counts[end - 1] } else { 0 }
}

proof fn doubling_reaches_a_power(depth: Int, height: Int) {
  require 0 <= depth <= height
  decreases height - depth

  claim doubles_to(1 << depth, 1 << height)

  if depth < height { doubling_reaches_a_power(depth + 1, height) }
}

// The cards to the left of a node are those to the left of its children.
proof fn children_have_the_same_total(counts: [u32], level: Int, end: Int) {
  require is_tree(counts), 1 <= level <= end <= counts.size / 2
  decreases end

  claim total(counts, level, end) == total(counts, 2 * level, 2 * end)

  if level < end { children_have_the_same_total(counts, level, end - 1) }
}

proof fn one_level_down(counts: [u32], level: Int, node: Int) {
  require is_tree(counts), doubles_to(level, counts.size / 2)
  require level <= node < 2 * level, node < counts.size / 2

  claim doubles_to(2 * level, counts.size / 2) and adds_up(counts, node, 0)
  claim total(counts, 2 * level, 2 * node) == total(counts, level, node)
  claim total(counts, 2 * level, 2 * node + 1) == total(counts, level, node) + counts[2 * node]
}

proof fn level_counts_all(counts: [u32], level: Int) {
  require is_tree(counts), doubles_to(level, counts.size / 2)
  decreases counts.size - level

  claim total(counts, level, 2 * level) == total(counts, counts.size / 2, counts.size)

  if level < counts.size / 2 {
    level_counts_all(counts, 2 * level)
    children_have_the_same_total(counts, level, 2 * level)
  }
}

// The lowest card that a kind or a later one could be.
spec fn card_from(kinds: [u32], kind: Int) -> Int {
  if 0 <= kind < kinds.size { kinds[kind] } else { 1 << 32 }
}

proof fn leaves_before(counts: [u32], kinds: [u32], cards: [u32], kind: Int) {
  require is_tree(counts), has_leaves(counts, kinds, cards), 0 <= kind <= counts.size / 2
  decreases kind

  claim total(counts, counts.size / 2, counts.size / 2 + kind)
    == below(cards, card_from(kinds, kind))

  if kind > 0 {
    leaves_before(counts, kinds, cards, kind - 1)
    if kind <= kinds.size { no_cards_between(kinds, cards, kind) }
  }
}

proof fn no_cards_between(kinds: [u32], cards: [u32], kind: Int) {
  require lists_each_once(kinds, cards), 0 < kind <= kinds.size

  claim below(cards, kinds[kind - 1] + 1) == below(cards, card_from(kinds, kind))
}

proof fn root_counts_all(counts: [u32], kinds: [u32], cards: [u32]) {
  require is_tree(counts), has_leaves(counts, kinds, cards)

  claim counts[1] == cards.size

  level_counts_all(counts, 1)
  leaves_before(counts, kinds, cards, counts.size / 2)
}

proof fn leaf_has_the_card(counts: [u32], kinds: [u32], cards: [u32], kind: Int, position: Int) {
  spec leaves = counts.size / 2

  require is_tree(counts), has_leaves(counts, kinds, cards), is_ascending(cards), 0 <= kind < leaves
  require 0 <= position - total(counts, leaves, leaves + kind) < counts[leaves + kind]

  claim kind < kinds.size and 0 <= position < cards.size and cards[position] == kinds[kind]
  claim total(counts, leaves, leaves + kind) == below(cards, kinds[kind])
  claim counts[leaves + kind] == copies_of(cards, kinds[kind])

  leaves_before(counts, kinds, cards, kind)
  ranks.item_in_run(cards, position, kinds[kind])
}

proof fn one_copy_less(
  before: [u32],
  after: [u32],
  kinds: [u32],
  cards: [u32],
  kind: Int,
  position: Int,
) {
  spec leaves = before.size / 2

  require is_tree(before), has_leaves(before, kinds, cards), is_ascending(cards)
  require 0 <= kind < kinds.size, 0 <= position < cards.size, cards[position] == kinds[kind]
  require after.size == before.size
  require every k in 0..leaves { after[leaves + k] == before[leaves + k] - Int(k == kind) }

  claim has_leaves(after, kinds, cards.without(position)) and is_ascending(cards.without(position))
}

proof fn one_more_copy(kinds: [u32], cards: [u32], at: Int, kind: Int) {
  require are_kinds_of(kinds, cards), 0 <= at < cards.size
  require 0 <= kind < kinds.size, kinds[kind] == cards[at]

  claim every k in 0..kinds.size {
    copies_of(cards[..at + 1], kinds[k]) == copies_of(cards[..at], kinds[k]) + Int(k == kind)
  }
}
