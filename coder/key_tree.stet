// The keys of a large collection, in a counting tree.
//
// The tree has a leaf for every key in the catalog, so its shape never changes, and its nodes are
// so wide that three levels are enough. A node holds running totals: item k is how many keys are
// under its children 0 to k. One vector instruction updates a whole row of them.
import ./catalog { Key }
import ./row_count
import ./tally { Run }
import ../reference/ranks { below, copies_of, inserted, is_ascending }

part proofs/key_tree

pub const max_tree_size = u16.max_value()

const width = 32
const root_width = 64

pub type KeyTree {
  root: [u16; root_width],
  middle: List<[u16; width]>,
  bottom: List<[u16; width]>,
  pub readonly keys: ProofOnly<List<u32>>,
}
  claim is_ascending(@keys) and @middle.size == @bottom.size.ceil_div(width)
  claim @keys.size <= max_tree_size
    and every key in @keys { key < width * @bottom.size and key <= Key.max_value() }
  claim is_root(@root, @keys) and is_middle(@middle, @keys) and is_bottom(@bottom, @keys)

// It has leaves for the keys below this.
pub inline fn KeyTree.room(self) -> Int { width * @bottom.size }

// Makes an empty tree for the keys below `key_count`.
pub fn KeyTree.new(key_count: Size) -> KeyTree {
  claim result.keys == [] and result.room() >= key_count

  KeyTree {
    root: [0; root_width],
    middle: List.filled(key_count.ceil_div(width * width), [u16(0); width]),
    bottom: List.filled(key_count.ceil_div(width), [u16(0); width]),
    keys: proof_only([]),
  }
}

pub inline fn KeyTree.size(self) -> Size {
  claim result == @keys.size

  proof { unfold is_root(@root, @keys) }

  @root[root_width - 1]
}

// Adds a key, and returns the run that it's now part of.
pub inline fn KeyTree.add(edit self, key: Key) -> Run {
  require @size() < max_tree_size, key < @room()

  claim result.is_for(key, old @keys) and @keys == inserted(old @keys, key)
  claim @room() == (old self).room()
  claim never panics

  spec was = self
  proof nodes_above(was, key)
  edit middle = @middle[key / (width * width)]
  edit bottom = @bottom[key / width]
  (high, mid, low) = (key / (width * width), key / width % width, key % width)
  start = before(@root, high) + before(middle, mid) + before(bottom, low)
  copies = bottom[low] - before(bottom, low) + 1
  count_in(edit @root, high)
  count_in(edit middle, mid)
  count_in(edit bottom, low)
  @keys = proof_only(inserted(@keys, key))
  proof after_adding(was, @root, @middle, @bottom, key)
  Run { start, copies }
}

// The key that was drawn was copy number `which`, from 0, of the `copies` that the tree had.
pub data Drawn { key: Key, which: u16, copies: u16 }

// Removes the key that would be at `position` if they were sorted.
pub inline fn KeyTree.draw(edit self, position: u16) -> Drawn {
  require position < @size()

  spec key = old @keys[position]

  claim result.key == key and result.which == position - below(old @keys, key)
  claim result.copies == copies_of(old @keys, key)
  claim @keys == (old @keys).without(position) and @room() == (old self).room()
  claim never panics

  spec was = self
  proof path_to(was, position)
  var rest = position
  high = count_out(edit @root, edit rest)
  mid = high * width + count_out(edit @middle[high], edit rest)
  edit bottom = @bottom[mid]
  low = child_at(bottom, rest)
  copies = u16(bottom[low] - before(bottom, low))
  _ = count_out(edit bottom, edit rest)
  @keys = proof_only(@keys.without(position))
  proof after_drawing(was, @root, @middle, @bottom, position)
  Drawn { key: mid * width + low, which: rest, copies }
}

// Takes away the key at `position`, and returns the child that it's under. `position` becomes its
// position under that child.
inline fn count_out<n>(edit node: [u16; n], edit position: u16) -> u16 {
  proved require n == width or n == root_width, is_ascending(node), position < node[n - 1]

  claim result < n and every k in 0..n { ((old node)[k] <= old position) == (k < result) }
  claim position == old position - total_before(old node, result)
  claim every k in 0..n { node[k] == (old node)[k] - Int(k >= result) }

  child = child_at(node, position)
  skipped = u16(before(node, child))
  for k in 0..n {
    node[k] = if node[k] > position { node[k] - 1 } else { node[k] }
  }

  position -= skipped
  child
}

inline fn child_at<n>(node: [u16; n], position: u16) -> u16 {
  proved require n == width or n == root_width, is_ascending(node)

  claim result <= n and every k in 0..n { (node[k] <= position) == (k < result) }

  var child = 0
  for part in 0..n / width {
    invariant child == below(node[..part * width], position + 1)

    var row = [u16(0); width]
    for k in 0..width { row[k] = node[part * width + k] }
    prove node[..(part + 1) * width] == node[..part * width] + row
    child += row_count.count_up_to(row, position)
  }

  proof ranks.lower_items_are_first(node, position + 1)
  u16(child)
}

// Returns how many keys are under the children before `child`.
inline fn before<n>(node: [u16; n], child: u16) -> Int {
  require child < n

  claim result == total_before(node, child)

  total = node[max(child, 1) - 1]
  if child == 0 { 0 } else { total }
}

inline fn count_in<n>(edit node: [u16; n], child: u16) {
  claim every k in 0..n { node[k] == (old node)[k] + Int(k >= child) }

  for k in 0..n {
    node[k] += if u16(k) >= child { 1 } else { 0 }
  }
}
