part of key_tree

spec fn is_root(root: [u16; root_width], keys: [u32]) -> Bool {
  every k in 0..root_width { root[k] == below(keys, width * width * (k + 1)) }
}

// The node has running totals of the keys from `first` on, in steps of `step`.
spec fn has_totals(node: [u16; width], keys: [u32], first: Int, step: Int) -> Bool {
  every k in 0..width {
    node[k] == below(keys, first + step * (k + 1)) - below(keys, first)
  }
}

spec fn is_middle(nodes: [[u16; width]], keys: [u32]) -> Bool {
  every at in 0..nodes.size { has_totals(nodes[at], keys, width * width * at, width) }
}

spec fn is_bottom(nodes: [[u16; width]], keys: [u32]) -> Bool {
  every at in 0..nodes.size { has_totals(nodes[at], keys, width * at, 1) }
}

spec fn total_before(node: [u16], child: Int) -> Int {
  if 0 < child <= node.size { node[child - 1] } else { 0 }
}

// The nodes on the way to `key` have `change` more under it, and the others are as they were.
spec fn is_changed_by(
  was: KeyTree,
  root: [u16; root_width],
  middle: [[u16; width]],
  bottom: [[u16; width]],
  key: Int,
  change: Int,
) -> Bool {
  middle.size == was.middle.size
    and bottom.size == was.bottom.size
    and (every k in 0..root_width {
      root[k] == was.root[k] + if k >= key / (width * width) { change } else { 0 }
    })
    and (every at in 0..middle.size {
      every k in 0..width {
        middle[at][k]
          == was.middle[at][k]
            + if at == key / (width * width) and k >= key / width % width { change } else { 0 }
      }
    })
    and every at in 0..bottom.size {
      every k in 0..width {
        bottom[at][k]
          == was.bottom[at][k] + if at == key / width and k >= key % width { change } else { 0 }
      }
    }
}

proof fn nodes_above(tree: KeyTree, key: Key) {
  require key < tree.room()

  spec high = key / (width * width)
  spec mid = key / width

  claim high < tree.middle.size and mid < tree.bottom.size
  claim total_before(tree.root, high) == below(tree.keys, width * width * high)
  claim total_before(tree.root, high) + total_before(tree.middle[high], mid % width)
    == below(tree.keys, width * mid)
  claim below(tree.keys, width * mid) + total_before(tree.bottom[mid], key % width)
    == below(tree.keys, key)
  claim below(tree.keys, width * mid) + tree.bottom[mid][key % width] == below(tree.keys, key + 1)
  claim copies_of(tree.keys, key) >= 0
  claim every k in 0..root_width { tree.root[k] <= tree.keys.size }
  claim every k in 0..width {
    tree.middle[high][k] <= tree.keys.size and tree.bottom[mid][k] <= tree.keys.size
  }
}

proof fn after_adding(
  was: KeyTree,
  root: [u16; root_width],
  middle: [[u16; width]],
  bottom: [[u16; width]],
  key: Key,
) {
  require key < was.room(), is_changed_by(was, root, middle, bottom, key, 1)

  spec keys = inserted(was.keys, key)

  claim is_ascending(keys)
    and every other in keys { other < was.room() and other <= Key.max_value() }
  claim is_root(root, keys) and is_middle(middle, keys) and is_bottom(bottom, keys)

  ranks.inserting_keeps_order(was.keys, key)
  prove every limit in 0..=1 << 70 {
    below(keys, limit) == below(was.keys, limit) + Int(key < limit)
  }
}

proof fn after_drawing(
  was: KeyTree,
  root: [u16; root_width],
  middle: [[u16; width]],
  bottom: [[u16; width]],
  position: Int,
) {
  require 0 <= position < was.keys.size
  require is_changed_by(was, root, middle, bottom, was.keys[position], -1)

  spec keys = was.keys.without(position)

  claim is_ascending(keys)
  claim is_root(root, keys) and is_middle(middle, keys) and is_bottom(bottom, keys)

  key = was.keys[position]
  prove every limit in 0..=1 << 70 {
    below(keys, limit) == below(was.keys, limit) - Int(key < limit)
  }
}

// A node's totals never fall, and they pass `position` at this child.
spec fn leads_to(node: [u16], position: Int, child: Int) -> Bool {
  is_ascending(node)
    and 0 <= position
    and every k in 0..node.size { (node[k] <= position) == (k < child) }
}

proof fn path_to(tree: KeyTree, position: Int) {
  require 0 <= position < tree.keys.size

  spec key = tree.keys[position]
  spec high = key / (width * width)
  spec mid = key / width
  spec in_middle = position - total_before(tree.root, high)

  claim key <= Key.max_value() and high < tree.middle.size and mid < tree.bottom.size
  claim leads_to(tree.root, position, high)
  claim leads_to(tree.middle[high], in_middle, mid % width)
  claim leads_to(
    tree.bottom[mid],
    in_middle - total_before(tree.middle[high], mid % width),
    key % width,
  )
  claim total_before(tree.root, high)
      + total_before(tree.middle[high], mid % width)
      + total_before(tree.bottom[mid], key % width)
    == below(tree.keys, key)
  claim tree.bottom[mid][key % width] - total_before(tree.bottom[mid], key % width)
    == copies_of(tree.keys, key)

  nodes_above(tree, Key(key))
  prove every limit in 0..=1 << 17 { (below(tree.keys, limit) <= position) == (limit <= key) } by {
    ranks.lower_items_are_first(tree.keys, limit)
  }

  prove every k in 1..root_width { tree.root[k - 1] <= tree.root[k] }

  prove has_totals(tree.middle[high], tree.keys, width * width * high, width)
  prove every k in 1..width { tree.middle[high][k - 1] <= tree.middle[high][k] }

  prove has_totals(tree.bottom[mid], tree.keys, width * mid, 1)

  ranks.neighbors_suffice(tree.root)
}
