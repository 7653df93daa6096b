fn expect_like_a_list(keys: [Key]) {
  var tree = KeyTree.new(Int(keys.max() else 0) + 1)
  for i, key in keys {
    start = keys[..=i].count(other => other < key)
    copies = keys[..=i].count(other => other == key)
    expect tree.add(key) == Run { start, copies }
  }

  expect tree.size() == keys.size
}

test "a tree counts like a list" (keys: List<Key>) { expect_like_a_list(keys + keys) }

test "so does one with keys at the edges of its nodes" {
  edges: List<Key> = [0, 1, 31, 32, 33, 1023, 1024, 1025, 32_767, 32_768, 65_534]
  expect_like_a_list(edges + edges.reversed() + edges)
}

test "a tree can be filled with copies of one key" {
  var tree = KeyTree.new(2000)
  for i in 1..=Int(max_tree_size) { expect tree.add(1500) == Run { start: 0, copies: i } }
}

test "a tree is drawn from like a sorted list" (some_keys: List<Key>, picks: List<u16>) {
  var tree = KeyTree.new(65_535), left = List<Key>()
  for key in some_keys + some_keys + [0, 31, 32, 1023, 1024, 32_767, 32_768, 65_534] {
    _ = tree.add(key)
    left.push(key)
  }

  left.sort()
  for i in 0..left.size {
    position = Int(picks.get(i) else 0) % left.size
    key = left[position]
    which = u16(position - left.count(other => other < key))
    copies = u16(left.count(other => other == key))
    expect tree.draw(u16(position)) == Drawn { key, which, copies }
    _ = left.remove(position)
  }

  empty = KeyTree.new(65_535)
  expect tree.root == empty.root and tree.middle == empty.middle and tree.bottom == empty.bottom
}
