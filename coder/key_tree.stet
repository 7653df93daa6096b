// The keys of a large collection, in a counting tree.
//
// The tree has a leaf for every key in the catalog, so its shape never changes, and its nodes are
// so wide that three levels are enough. A node holds running totals: item k is how many keys are
// under its children 0 to k. One vector instruction updates a whole row of them.
import masks
import ./catalog { Key }
import ./tally { Run }

pub const max_tree_size = u16.max_value()

const width = 32
const root_width = 64

pub type KeyTree { root: [u16; root_width], middle: List<[u16; width]>, bottom: List<[u16; width]> }

// Makes an empty tree for the keys below `key_count`.
pub fn KeyTree.new(key_count: Size) -> KeyTree {
  KeyTree {
    root: [0; root_width],
    middle: List.filled(key_count.ceil_div(width * width), [u16(0); width]),
    bottom: List.filled(key_count.ceil_div(width), [u16(0); width]),
  }
}

pub inline fn KeyTree.size(self) -> Size { @root[root_width - 1] }

// Adds a key, and returns the run that it's now part of.
pub inline fn KeyTree.add(edit self, key: Key) -> Run {
  require @size() < max_tree_size

  edit middle = @middle[key / (width * width)]
  edit bottom = @bottom[key / width]
  (high, mid, low) = (key / (width * width), key / width % width, key % width)
  start = before(@root, high) + before(middle, mid) + before(bottom, low)
  copies = bottom[low] - before(bottom, low) + 1
  count_in(edit @root, high)
  count_in(edit middle, mid)
  count_in(edit bottom, low)
  Run { start, copies }
}

// The key that was drawn was copy number `which`, from 0, of the `copies` that the tree had.
pub data Drawn { key: Key, which: u16, copies: u16 }

// Removes the key that would be at `position` if they were sorted.
pub inline fn KeyTree.draw(edit self, position: u16) -> Drawn {
  require position < @size()

  var rest = position
  high = count_out(edit @root, edit rest)
  mid = high * width + count_out(edit @middle[high], edit rest)
  edit bottom = @bottom[mid]
  low = child_at(bottom, rest)
  copies = u16(bottom[low] - before(bottom, low))
  _ = count_out(edit bottom, edit rest)
  Drawn { key: mid * width + low, which: rest, copies }
}

// Takes away the key at `position`, and returns the child that it's under. `position` becomes its
// position under that child.
inline fn count_out<n>(edit node: [u16; n], edit position: u16) -> u16 {
  child = child_at(node, position)
  skipped = u16(before(node, child))
  for k in 0..n {
    node[k] = if node[k] > position { node[k] - 1 } else { node[k] }
  }

  position -= skipped
  child
}

inline fn child_at<n>(node: [u16; n], position: u16) -> u16 {
  var child = 0
  for at in 0..n by width {
    child += masks.bitmask_x32(k => node[at + k] <= position).count_ones()
  }

  u16(child)
}

// Returns how many keys are under the children before `child`.
inline fn before<n>(node: [u16; n], child: u16) -> Int {
  require child < n

  total = node[max(child, 1) - 1]
  if child == 0 { 0 } else { total }
}

inline fn count_in<n>(edit node: [u16; n], child: u16) {
  for k in 0..n {
    node[k] += if u16(k) >= child { 1 } else { 0 }
  }
}
