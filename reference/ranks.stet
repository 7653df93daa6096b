// Lists of cards or keys in ascending order, and where a number ranks among them.
import sorted/numbers

pub spec fn is_ascending(items: [u32]) -> Bool {
  opaque

  every j in 0..items.size {
    every i in 0..j { items[i] <= items[j] }
  }
}

// How many items are below `limit`.
pub spec fn below(items: [u32], limit: Int) -> Int {
  opaque

  claim 0 <= result <= items.size

  items.count(item => item < limit)
}

pub spec fn copies_of(items: [u32], item: Int) -> Int {
  below(items, item + 1) - below(items, item)
}

// Puts an item in its place in an ascending list.
pub spec fn inserted(items: [u32], item: u32) -> [u32] {
  opaque

  claim result.size == items.size + 1

  items[..below(items, item)] + [item] + items[below(items, item)..]
}

// The two lists have the same items, and the first has them in order.
pub spec fn is_sorting_of(ordered: [u32], items: [u32]) -> Bool {
  opaque

  is_ascending(ordered)
    and ordered.size == items.size
    and every limit in 0..=1 << 32 { below(ordered, limit) == below(items, limit) }
}

pub proof fn neighbors_suffice(items: [u32]) {
  require every i in 1..items.size { items[i - 1] <= items[i] }

  claim is_ascending(items)
}

pub proof fn below_grows(items: [u32], low: Int, high: Int) {
  require low <= high

  claim below(items, low) <= below(items, high)
}

pub proof fn below_joined(a: [u32], b: [u32], limit: Int) {
  claim below(a + b, limit) == below(a, limit) + below(b, limit)
}

pub proof fn below_pushed(items: [u32], item: u32, limit: Int) {
  claim below(items + [item], limit) == below(items, limit) + Int(item < limit)
}

pub proof fn below_without(items: [u32], at: Int, limit: Int) {
  require 0 <= at < items.size

  claim below(items.without(at), limit) == below(items, limit) - Int(items[at] < limit)
}

// If the items below a limit are the first `count`, then that's how many there are.
pub proof fn below_is(items: [u32], limit: Int, count: Int) {
  require 0 <= count <= items.size
  require every i in 0..items.size { (items[i] < limit) == (i < count) }

  claim below(items, limit) == count

  below_joined(items[..count], items[count..], limit)
}

// In an ascending list, the items below a limit come first.
pub proof fn lower_items_are_first(items: [u32], limit: Int) {
  require is_ascending(items)

  claim every i in 0..items.size { (items[i] < limit) == (i < below(items, limit)) }
}

// The item at a position is one of a run of copies that has that position in it.
pub proof fn run_at(items: [u32], at: Int) {
  require is_ascending(items), 0 <= at < items.size

  claim below(items, items[at]) <= at < below(items, items[at] + 1)

  lower_items_are_first(items, items[at])
  lower_items_are_first(items, items[at] + 1)
}

pub proof fn item_in_run(items: [u32], at: Int, item: Int) {
  require is_ascending(items), below(items, item) <= at < below(items, item + 1)

  claim items[at] == item

  lower_items_are_first(items, item)
  lower_items_are_first(items, item + 1)
}

pub proof fn inserting_keeps_order(items: [u32], item: u32) {
  require is_ascending(items)

  claim is_ascending(inserted(items, item))
}

// There's only one ascending order.
pub proof fn same_ranks_same_list(a: [u32], b: [u32]) {
  require is_ascending(a), is_ascending(b), a.size == b.size
  require every limit in 0..=1 << 32 { below(a, limit) == below(b, limit) }

  claim a == b

  prove every i in 0..a.size { a[i] == b[i] } by { run_at(a, i) }
}

pub proof fn inserting_undoes_removing(items: [u32], at: Int) {
  require is_ascending(items), 0 <= at < items.size

  claim inserted(items.without(at), items[at]) == items

  inserting_keeps_order(items.without(at), items[at])
}

pub proof fn sorting_grows(ordered: [u32], items: [u32], item: u32) {
  require is_sorting_of(ordered, items)

  claim is_sorting_of(inserted(ordered, item), items + [item])

  inserting_keeps_order(ordered, item)
}

pub proof fn same_run(ordered: [u32], items: [u32], item: u32) {
  require is_sorting_of(ordered, items)

  claim below(ordered, item) == below(items, item)
  claim copies_of(ordered, item) == copies_of(items, item) >= 0
}

pub proof fn sorted_copy_is_the_sorting(items: [u32]) {
  claim is_sorting_of(numbers.sorted_copy(items), items)
  claim is_ascending(numbers.sorted_copy(items))

  ordered = numbers.sorted_copy(items)
  prove is_permutation(ordered, items)
}

pub proof fn only_one_sorting(ordered: [u32], items: [u32]) {
  require is_sorting_of(ordered, items)

  claim ordered == numbers.sorted_copy(items)

  sorted_copy_is_the_sorting(items)
  same_ranks_same_list(ordered, numbers.sorted_copy(items))
}

pub proof fn ascending_is_sorted(items: [u32]) {
  require is_ascending(items)

  claim is_sorting_of(items, items) and numbers.sorted_copy(items) == items

  only_one_sorting(items, items)
}

pub proof fn sorted_copy_by_inserting(items: [u32]) {
  require items.size > 0

  spec last = items.size - 1

  claim numbers.sorted_copy(items) == inserted(numbers.sorted_copy(items[..last]), items[last])

  sorted_copy_is_the_sorting(items[..last])
  sorting_grows(numbers.sorted_copy(items[..last]), items[..last], items[last])
  only_one_sorting(inserted(numbers.sorted_copy(items[..last]), items[last]), items)
}
