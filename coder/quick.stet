// Pops one stack's collections as soon as a core can.
//
// Each card depends on the one before, so the time goes to waiting: for the tables, and for
// mispredicted branches. This takes the same steps as multiset.pop, with shorter waits. At anything
// unusual, such as an unknown card or the bottom of the stack, multiset.pop finishes the
// collection.
import cpu/simd512
import sorted/numbers
import ./ans { Stack }
import ./catalog { Catalog, Key }
import ./distribution { Distribution }
import ./hand { Hand, max_hand_size }
import ./key_tree { KeyTree, max_tree_size }
import ./multiset
import ./tally { Run }
import ../format/limits { max_collection_size }
import ../reference/collection { Work, with_position }
import ../reference/keys { are_keys, cards_of, work_on }
import ../reference/ranks { is_sorting_of }
import ../reference/stack { State, pop_is, pop_of_word, word_count }
import ../reference/symbols { without_slot }

// Does what multiset.pop does. `catalog` is `popularity`'s, and `hand` is an empty one to work in.
pub simd fn pop(
  edit stack: Stack,
  popularity: Distribution,
  catalog: Catalog,
  edit hand: Hand,
  size: u32,
) -> List<u32> {
  proved require catalog.spans() == popularity.spans, hand.holds([])

  claim Work { cards: result, state: stack.state() }
    == Work { cards: [], state: (old stack).state() }.popped_to(popularity.spans, size)
  claim result.size == size and hand.holds([])
  claim never panics
  claim terminates

  simd512.enable()
  cards = if size <= max_hand_size {
    pop_into_hand(edit stack, catalog, edit hand, size)
  } else if size <= max_tree_size {
    pop_into_tree(edit stack, catalog, size)
  } else {
    []
  }

  proof unfold Work { cards, state: stack.state() }.popped_to(popularity.spans, size)
  if cards.size == size { cards } else { multiset.pop(edit stack, popularity, size, cards) }
}

// These are the first of the `size` cards that `before` had, and `after` has the rest.
spec fn is_start(cards: [u32], after: State, before: State, catalog: Catalog, size: Int) -> Bool {
  cards.size <= size
    and numbers.sorted_copy(cards) == cards
    and Work { cards, state: after }.popped_to(catalog.spans(), size)
      == Work { cards: [], state: before }.popped_to(catalog.spans(), size)
}

// Returns up to `size` cards, in ascending order.
inline fn pop_into_hand(
  edit stack: Stack,
  catalog: Catalog,
  edit hand: Hand,
  size: u32,
) -> List<u32> {
  require size <= max_hand_size
  proved require hand.holds([])

  claim is_start(result, stack.state(), (old stack).state(), catalog, size) and hand.holds([])
  claim never panics
  claim terminates

  spec spans = catalog.spans()
  spec goal = Work { cards: [], state: stack.state() }.popped_to(spans, size)
  if stack.words.is_empty() { return [] }
  var reader = Reader.of(edit stack), count = 0
  spec var held: List<u32> = []
  while count < size {
    invariant held.size == count <= size and hand.holds(held) and are_keys(spans, held)
    invariant work_on(spans, held, reader.state()).popped_to(spans, size) == goal

    spec before = reader.state()
    key = reader.pop_key(catalog) else break
    proof keys.pop_by_key(spans, held, before, key, size)
    run = hand.add(key, count)
    count += 1
    reader.push_position(run, count)
    spec held = ranks.inserted(held, key)
  }

  stack = reader.into_stack()
  proof { keys.cards_ascend(spans, held) }

  cards = hand.take_cards(count, catalog.cards)
  prove cards == cards_of(spans, held)
  cards
}

// Does the same for a larger collection.
simd fn pop_into_tree(edit stack: Stack, catalog: Catalog, size: u32) -> List<u32> {
  require size <= max_tree_size

  claim is_start(result, stack.state(), (old stack).state(), catalog, size)
  claim never panics
  claim terminates

  spec spans = catalog.spans()
  spec goal = Work { cards: [], state: stack.state() }.popped_to(spans, size)
  simd512.enable()
  if stack.words.is_empty() { return [] }
  var reader = Reader.of(edit stack), tree = KeyTree.new(catalog.cards.size), cards = List<u32>()
  cards.reserve_exact(size)
  while cards.size < size {
    invariant tree.keys.size == cards.size <= size and tree.room() >= spans.size
    invariant are_keys(spans, tree.keys) and is_sorting_of(cards_of(spans, tree.keys), cards)
    invariant work_on(spans, tree.keys, reader.state()).popped_to(spans, size) == goal

    spec before = reader.state()
    key = reader.pop_key(catalog) else break
    proof keys.pop_by_key(spans, tree.keys, before, key, size)
    proof keys.one_more_key(spans, tree.keys, key)
    proof ranks.sorting_grows(cards_of(spans, tree.keys), cards, catalog.cards[key])
    cards.push(catalog.cards[key])
    reader.push_position(tree.add(key), cards.size)
  }

  stack = reader.into_stack()
  proof {
    ranks.only_one_sorting(cards_of(spans, tree.keys), cards)
    keys.cards_ascend(spans, tree.keys)
  }

  numbers.sort_u32s(edit cards)
  cards
}

// A stack whose top word is kept out of its list, so that it can stay in a register.
type Reader { head: u64, top: u32, words: List<u32> }
  claim @head >= word_count

spec fn Reader.state(self) -> State { State.of(@head, @words + [@top]) }

// Takes the contents of a stack.
inline fn Reader.of(edit stack: Stack) -> Reader {
  require not stack.words.is_empty()

  claim result.state() == (old stack).state()
  claim never panics

  var (head, words) = stack.take_parts()
  top = words.pop() else panic("there was a word")
  Reader { head, top, words }
}

inline fn Reader.into_stack(take self) -> Stack {
  claim result.state() == @state()
  claim never panics

  var words = take @words
  words.push(@top)
  Stack.of_parts(@head, words)
}

// Returns none if the card is unknown, or if the stack is too shallow for a whole step, which takes
// at most two words from under the top one.
inline fn Reader.pop_key(edit self, catalog: Catalog) -> Key? {
  spec before = (old self).state()

  claim if result is some(key) {
    catalog.spans().get(key) is some(span)
      and span.has(before.choice(word_count))
      and @state() == without_slot(before, span.start, span.size)
      and @words.size > 0
  } else {
    @state() == before
  }

  claim never panics
  claim terminates

  if @words.size < 2 { return none }
  var key = catalog.guess_key_at(@top)
  var slots = catalog.slots[key]
  if not slots.has(@top) {
    key = try catalog.key_after(key, @top)
    slots = catalog.slots[key]
  }

  proof pop_of_word(before)
  proof unfold before.popped(word_count).pushed(@top - slots.start(), slots.count())

  // This is a toss-up, so it's done without a branch.
  (high, low) = wide_multiply_add(@head, u32(slots.count()), @top - u32(slots.start()))
  under = @words[@words.size - 1]
  @top = if high > 0 { u32.wrap(low) } else { under }
  @head = if high > 0 { without_low_word(high, low) } else { low }
  @words.truncate(@words.size - Int(high == 0))
  Key(key)
}

// Pops which copy of its card the latest is, and pushes its position among `count` cards.
inline fn Reader.push_position(edit self, run: Run, count: Size) {
  proved require @words.size > 0, run.start >= 0, run.copies > 0
  proved require run.start + run.copies <= count <= max_collection_size

  claim @state() == with_position((old self).state(), run.start, run.copies, count)
  claim never panics

  spec before = @state()
  var (head, top) = (@head, @top)
  var (high, low) = (u64(0), head)
  if head >> 32 < u64(run.copies) {
    (high, low) = (head >> 32, (head <<% 32) + top)
    top = @words.pop() else panic("there was a word")
  }

  (quotient, which) = high.div_wide(low, u64(run.copies))
  proof pop_is(before, run.copies, quotient, which)
  prove before.popped(run.copies).words == @words + [top]
  proof unfold before.popped(run.copies).pushed(run.start + which, count)
  (high, head) = wide_multiply_add(quotient, u32(count), u32(run.start) + u32(which))
  if high > 0 {
    @words.push(top)
    top = u32.wrap(head)
    head = without_low_word(high, head)
  }

  (@head, @top) = (head, top)
}

// Returns the high and low 64 bits of `a * b + c`.
inline fn wide_multiply_add(a: u64, b: u32, c: u32) -> (u64, u64) {
  claim result.0 * (1 << 64) + result.1 == a * b + c and result.0 < word_count

  wide = i128(a) * b + c
  (u64(wide >> 64), u64.wrap(wide))
}

// Shifts a 96-bit number down by a word.
inline fn without_low_word(high: u64, low: u64) -> u64 {
  claim if high < word_count { result == high * word_count + low / word_count } by bits

  (high <<% 32) | (low >> 32)
}
