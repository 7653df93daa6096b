// Pops one stack's collections as soon as a core can.
//
// Each card depends on the one before, so the time goes to waiting: for the tables, and for
// mispredicted branches. This takes the same steps as multiset.pop, with shorter waits. At anything
// unusual, such as an unknown card or the bottom of the stack, multiset.pop finishes the
// collection.
import cpu/simd512
import sorted/numbers
import ./ans { Stack }
import ./catalog { Catalog, Key }
import ./distribution { Distribution }
import ./hand { Hand, max_hand_size }
import ./key_tree { KeyTree, max_tree_size }
import ./multiset
import ./tally { Run }

// Does what multiset.pop does. `catalog` is `popularity`'s, and `hand` is an empty one to work in.
pub simd fn pop(
  edit stack: Stack,
  popularity: Distribution,
  catalog: Catalog,
  edit hand: Hand,
  size: u32,
) -> List<u32> {
  claim result.size == size

  simd512.enable()
  cards = if size <= max_hand_size {
    found = pop_keys(edit stack, catalog, size, (key, count) => hand.add(key, count))
    hand.take_cards(found, catalog.cards)
  } else if size <= max_tree_size {
    pop_into_tree(edit stack, catalog, size)
  } else {
    []
  }

  if cards.size == size { cards } else { multiset.pop(edit stack, popularity, size, cards) }
}

// Returns up to `size` cards, in ascending order.
simd fn pop_into_tree(edit stack: Stack, catalog: Catalog, size: u32) -> List<u32> {
  simd512.enable()
  var tree = KeyTree.new(catalog.cards.size), cards = List<u32>()
  cards.reserve_exact(size)
  _ = pop_keys(edit stack, catalog, size, (key, _) => {
    cards.push(catalog.cards[key])
    tree.add(key)
  })

  numbers.sort_u32s(edit cards)
  cards
}

// Passes up to `size` keys to `add`, each with the number before it, and returns how many it did.
inline fn pop_keys(
  edit stack: Stack,
  catalog: Catalog,
  size: u32,
  add: fn(Key, Size) -> Run,
) -> Size {
  if stack.words.is_empty() { return 0 }
  var (head, words) = stack.take_parts()
  var top = words.pop() else panic("there was a word"), count = 0

  // A step takes at most two words from under the top one.
  while count < size and words.size >= 2 {
    var key = catalog.guess_key_at(top)
    var slots = catalog.slots[key]
    if not slots.has(top) {
      key = catalog.key_after(key, top) else break
      slots = catalog.slots[key]
    }

    // This is a toss-up, so it's done without a branch.
    var (high, low) = wide_multiply_add(head, u32(slots.count()), top - u32(slots.start()))
    under = words[words.size - 1]
    top = if high > 0 { u32.wrap(low) } else { under }
    head = if high > 0 { (high << 32) | (low >> 32) } else { low }
    words.truncate(words.size - Int(high == 0))

    run = add(Key(key), count)
    count += 1
    (high, low) = (0, head)
    if head >> 32 < u64(run.copies) {
      (high, low) = (head >> 32, (head <<% 32) | top)
      top = words.pop() else panic("there were two words")
    }

    (quotient, which) = high.div_wide(low, u64(run.copies))
    (high, head) = wide_multiply_add(quotient, u32(count), u32(run.start) + u32(which))
    if high > 0 {
      words.push(top)
      top = u32.wrap(head)
      head = (high << 32) | (head >> 32)
    }
  }

  words.push(top)
  stack = Stack.of_parts(head, words)
  count
}

// Returns the high and low 64 bits of `a * b + c`.
inline fn wide_multiply_add(a: u64, b: u32, c: u32) -> (u64, u64) {
  wide = i128(a) * b + c
  (u64(wide >> 64), u64.wrap(wide))
}
