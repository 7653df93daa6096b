// The fast coders name each known card by a key, which is the position of its span. These lemmas
// show that working on keys gives what working on cards would.
import sorted/numbers
import ./collection { Work, with_position }
import ./ranks { below, copies_of, inserted, is_ascending }
import ./stack { State, word_count }
import ./symbols { Span, is_valid, with_slot, without_slot }

// These are keys of known cards, in ascending order.
pub spec fn are_keys(spans: [Span], keys: [u32]) -> Bool {
  opaque

  claim if result { is_ascending(keys) }

  is_ascending(keys) and every key in keys { key < spans.size }
}

pub spec fn cards_of(spans: [Span], keys: [u32]) -> [u32] {
  opaque

  claim result.size == keys.size

  keys.map(key => if key < spans.size { spans[key].symbol } else { 0 })
}

pub spec fn work_on(spans: [Span], keys: [u32], state: State) -> Work {
  Work { cards: cards_of(spans, keys), state }
}

pub proof fn card_of_each_key(spans: [Span], keys: [u32]) {
  require are_keys(spans, keys)

  claim every i in 0..keys.size {
    keys[i] < spans.size and cards_of(spans, keys)[i] == spans[keys[i]].symbol
  }
}

pub proof fn cards_ascend(spans: [Span], keys: [u32]) {
  require is_valid(spans), are_keys(spans, keys)

  claim is_ascending(cards_of(spans, keys))
  claim numbers.sorted_copy(cards_of(spans, keys)) == cards_of(spans, keys)

  ranks.ascending_is_sorted(cards_of(spans, keys))
}

proof fn keys_rank_as_cards(spans: [Span], keys: [u32], key: u32) {
  require is_valid(spans), are_keys(spans, keys), key < spans.size

  claim below(cards_of(spans, keys), spans[key].symbol) == below(keys, key)
  claim below(cards_of(spans, keys), spans[key].symbol + 1) == below(keys, key + 1)

  symbols.spans_are_in_order(spans)
  card_of_each_key(spans, keys)
  ranks.lower_items_are_first(keys, key)
  ranks.below_is(cards_of(spans, keys), spans[key].symbol, below(keys, key))
}

pub proof fn one_more_key(spans: [Span], keys: [u32], key: u32) {
  require is_valid(spans), are_keys(spans, keys), key < spans.size

  claim are_keys(spans, inserted(keys, key))
  claim cards_of(spans, inserted(keys, key)) == inserted(cards_of(spans, keys), spans[key].symbol)

  keys_rank_as_cards(spans, keys, key)
  ranks.inserting_keeps_order(keys, key)
}

// The stack after the decoder's step, if the card on top has this span and this key.
pub spec fn state_after_pop(state: State, span: Span, keys: [u32], key: u32) -> State {
  under = without_slot(state, span.start, span.size)
  with_position(under, below(keys, key), copies_of(keys, key) + 1, keys.size + 1)
}

pub proof fn pop_by_key(spans: [Span], keys: [u32], state: State, key: u32, size: Int) {
  require is_valid(spans), are_keys(spans, keys), keys.size < size
  require key < spans.size, spans[key].has(state.choice(word_count))

  spec next = work_on(spans, inserted(keys, key), state_after_pop(state, spans[key], keys, key))

  claim are_keys(spans, inserted(keys, key))
  claim next.popped_to(spans, size) == work_on(spans, keys, state).popped_to(spans, size)
  claim 0 <= copies_of(keys, key) <= keys.size - below(keys, key)

  symbols.known_top(spans, state, key)
  keys_rank_as_cards(spans, keys, key)
  one_more_key(spans, keys, key)
}

// `state` is the stack from before the position was popped.
pub proof fn push_by_key(spans: [Span], keys: [u32], state: State) {
  require is_valid(spans), are_keys(spans, keys), keys.size > 0

  spec position = state.choice(keys.size)
  spec key = keys[position]
  spec under = state.popped(keys.size).pushed(position - below(keys, key), copies_of(keys, key))
  spec next =
    work_on(spans, keys.without(position), with_slot(under, spans[key].start, spans[key].size))

  claim key < spans.size and are_keys(spans, keys.without(position))
  claim below(keys, key) <= position < below(keys, key + 1)
  claim next.all_pushed(spans) == work_on(spans, keys, state).all_pushed(spans)

  ranks.run_at(keys, position)

  prove cards_of(spans, keys.without(position)) == cards_of(spans, keys).without(position)
  keys_rank_as_cards(spans, keys, key)
  symbols.known_span(spans, key)
  unfold symbols.with_symbol(spans, under, spans[key].symbol)
  unfold work_on(spans, keys, state).after_push(spans)
}

// Sorting the keys of some cards is a way to sort the cards.
pub proof fn sorting_by_keys(spans: [Span], keys: [u32], cards: [u32]) {
  require is_valid(spans), keys.size == cards.size
  require every i in 0..keys.size { keys[i] < spans.size and spans[keys[i]].symbol == cards[i] }
  decreases keys.size

  claim are_keys(spans, numbers.sorted_copy(keys))
  claim cards_of(spans, numbers.sorted_copy(keys)) == numbers.sorted_copy(cards)

  if keys.size > 0 {
    last = keys.size - 1
    sorting_by_keys(spans, keys[..last], cards[..last])
    ranks.sorted_copy_by_inserting(keys)
    one_more_key(spans, numbers.sorted_copy(keys[..last]), keys[last])
  }
}
