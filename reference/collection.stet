// How one collection's cards are coded, without their order.
import ./ranks { below, copies_of, inserted, is_ascending }
import ./stack { State, pop_undoes_push, push_undoes_pop, word_count }
import ./symbols { Span, top_symbol, with_symbol }

// Some cards in ascending order, and the stack beside them. The encoder moves them onto it one at a
// time, and the decoder moves them back.
pub spec data Work { cards: List<u32>, state: State }

// The encoder's step. The stack chooses a position, and gets back the choice among the copies of
// the card that's there, and then the card.
pub spec fn Work.after_push(self, spans: [Span]) -> Work {
  opaque

  require @cards.size > 0
  claim result.cards.size == @cards.size - 1

  position = @state.choice(@cards.size)
  card = @cards[position]
  under = @state.popped(@cards.size).pushed(position - below(@cards, card), copies_of(@cards, card))
  Work { cards: @cards.without(position), state: with_symbol(spans, under, card) }
}

// The decoder's step.
pub spec fn Work.after_pop(self, spans: [Span]) -> Work {
  opaque

  claim result.cards.size == @cards.size + 1

  top = top_symbol(spans, @state)
  (lower, copies) = (below(@cards, top.symbol), copies_of(@cards, top.symbol) + 1)
  Work {
    cards: inserted(@cards, top.symbol),
    state: with_position(top.rest, lower, copies, @cards.size + 1),
  }
}

// Trades a choice among a card's copies for its position among `count` cards.
pub spec fn with_position(state: State, lower: Int, copies: Int, count: Int) -> State {
  state.popped(copies).pushed(lower + state.choice(copies), count)
}

// The stack once all the cards are on it.
pub spec fn Work.all_pushed(self, spans: [Span]) -> State {
  opaque

  decreases @cards.size

  if @cards.size == 0 { @state } else { @after_push(spans).all_pushed(spans) }
}

// Pops cards until there are `size`.
pub spec fn Work.popped_to(self, spans: [Span], size: Int) -> Work {
  opaque

  decreases max(size - @cards.size, 0)
  claim result.cards.size == max(size, @cards.size)

  if @cards.size >= size { self } else { @after_pop(spans).popped_to(spans, size) }
}

proof fn a_card_comes_back(spans: [Span], work: Work) {
  require symbols.is_valid(spans), is_ascending(work.cards), 0 < work.cards.size <= word_count

  claim work.after_push(spans).after_pop(spans) == work
  claim is_ascending(work.after_push(spans).cards)

  (cards, count) = (work.cards, work.cards.size)
  position = work.state.choice(count)
  card = cards[position]
  (which, copies) = (position - below(cards, card), copies_of(cards, card))

  // The cards that are left give the same run of copies, and the card goes back where it was.
  ranks.run_at(cards, position)
  ranks.below_without(cards, position, card + 1)
  ranks.inserting_undoes_removing(cards, position)

  // The decoder undoes the encoder's three moves, from the last to the first.
  symbols.a_symbol_comes_back(spans, work.state.popped(count).pushed(which, copies), card)
  pop_undoes_push(work.state.popped(count), which, copies)
  push_undoes_pop(work.state, count)
}

// The decoder passes through each of the encoder's states, in the opposite order.
pub proof fn the_cards_come_back(spans: [Span], work: Work, size: Int) {
  require symbols.is_valid(spans), is_ascending(work.cards), work.cards.size <= size <= word_count
  decreases work.cards.size

  claim Work { cards: [], state: work.all_pushed(spans) }.popped_to(spans, size)
    == work.popped_to(spans, size)

  if work.cards.size > 0 {
    a_card_comes_back(spans, work)
    the_cards_come_back(spans, work.after_push(spans), size)
  }
}

// Whatever a stack holds, the decoder keeps its cards in order.
pub proof fn popped_cards_ascend(spans: [Span], work: Work, size: Int) {
  require is_ascending(work.cards)
  decreases max(size - work.cards.size, 0)

  claim is_ascending(work.popped_to(spans, size).cards)

  if work.cards.size < size {
    ranks.inserting_keeps_order(work.cards, top_symbol(spans, work.state).symbol)
    popped_cards_ascend(spans, work.after_pop(spans), size)
  }
}
