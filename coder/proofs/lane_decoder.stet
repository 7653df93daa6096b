// What's true of each lane between the decoder's steps.
part of lane_decoder

spec fn Job.spans(self) -> [Span] { @tables.cards.spans }

spec data LargeView { keys: List<u32>, room: Int, cards: List<u32> }

spec fn view_of(large: LargeCollection) -> LargeView {
  LargeView { keys: large.tree.keys, room: large.tree.room(), cards: large.cards }
}

spec fn LargeView.with_key(self, key: Key, spans: [Span]) -> LargeView {
  LargeView { ..self, keys: inserted(@keys, key), cards: @cards + [spans.get(key)?.symbol else 0] }
}

// All that one lane has.
spec data View {
  hand: Hand,
  large: LargeView,
  count: Int,
  size: Int,
  state: State,
  progress: Progress,
  cards_left: Int,
  is_ready: Bool,
  is_large: Bool,
  is_busy: Bool,
}

spec fn Decoder.view(self, lane: Lane) -> View {
  View {
    hand: @hands[lane],
    large: view_of(@trees[lane]),
    count: @found.counts[lane],
    size: @sizes[lane],
    state: @stacks.state(lane),
    progress: @progress[lane],
    cards_left: @cards_left[lane],
    is_ready: @stacks.is_ready(lane),
    is_large: has(@large, lane),
    is_busy: has(@busy, lane),
  }
}

spec fn Decoder.differs_only_in(self, lane: Lane, before: Decoder) -> Bool {
  every other in 0..lane_count { other == lane or @view(other) == before.view(other) }
}

// The keys that it has found.
spec fn View.held(self) -> [u32] {
  if @is_large { @large.keys } else { @hand.first(@count) }
}

spec fn View.is_clear(self) -> Bool { @hand.holds([]) and not @is_large }

spec fn View.has_cards(self, spans: [Span]) -> Bool {
  are_keys(spans, @held())
    and @held().size == @count <= @size
    and @is_large == (@size > max_hand_size)
    and if @is_large {
      @large.room >= spans.size and is_sorting_of(cards_of(spans, @large.keys), @large.cards)
    } else {
      @hand.holds(@held())
    }
}

// `state` has what the goal does from `next` to the end of the lane's batch. And if it has nothing
// else, then that batch is a good one.
spec fn View.has_the_rest(self, state: State, next: Int, job: Job) -> Bool {
  (book, end) = (job.tables.book(), @progress.end)
  0 <= next <= end <= job.goal.size
    and @progress.index < job.batches.size
    and book.unpacked(state, end - next) == job.goal[next..end]
    and (not book.holds(@progress.layout.bottom(), state, end - next, @cards_left)
      or reads_as_lists(book, job.batches[@progress.index], job.max_items))
}

// `whole` is the lane's next collection, and the stack that's left after it.
spec fn View.leads_to_goal(self, whole: Work, job: Job) -> Bool {
  @has_the_rest(whole.state, @progress.next + 1, job) and whole.cards == job.goal[@progress.next]
}

// It's partway through a collection, or a made-up one.
spec fn View.is_finding(self, job: Job) -> Bool {
  @has_cards(job.spans())
    and if @is_busy {
      @leads_to_goal(work_on(job.spans(), @held(), @state).popped_to(job.spans(), @size), job)
    } else {
      not @is_large
    }
}

// It can take part in a round.
spec fn View.can_find(self, job: Job) -> Bool { @is_finding(job) and @is_ready and @count < @size }

spec fn View.can_stop(self, job: Job) -> Bool {
  if @is_busy { @is_finding(job) } else { not @is_large }
}

spec fn View.is_between(self, job: Job) -> Bool {
  if @is_busy { @is_clear() and @has_the_rest(@state, @progress.next, job) } else { not @is_large }
}

spec fn Decoder.has_finished_one(self, lane: Lane, before: Decoder, job: Job) -> Bool {
  @view(lane).is_between(job)
    and @differs_only_in(lane, before)
    and @progress[lane].next == before.progress[lane].next + 1
    and @progress[lane].end == before.progress[lane].end
}

// Every lane but the `stopped` ones can take part in a round.
spec fn Decoder.can_go_on(self, stopped: LaneSet, job: Job) -> Bool {
  every lane in 0..lane_count {
    if has(stopped, lane) { @view(lane).can_stop(job) } else { @view(lane).can_find(job) }
  }
}

// Apart from the `stopped` ones, no lane rests until all the batches have been started.
spec fn Decoder.rests_only_after(self, batch_count: Int, stopped: LaneSet) -> Bool {
  @batches_started == batch_count
    or every lane in 0..lane_count { has(@busy, lane) or has(stopped, lane) }
}

// The lane has a key. If it's busy and its card `is_known`, then that's the key on top of its
// stack.
spec fn Decoder.has_key(self, lane: Lane, spans: [Span], is_known: Bool) -> Bool {
  spans.get(@keys[lane]) is some(span)
    and @found.offsets[lane] < @found.slot_counts[lane]
    and (not (is_known and has(@busy, lane))
      or (@found.offsets[lane] == @stacks.tops[lane] - span.start
        and @found.slot_counts[lane] == span.size))
}

spec fn Decoder.unpacks(self, lane: Lane, index: Int) -> Bool {
  has(@busy, lane) and @progress[lane].index == index
}

spec fn Decoder.owes(self, lane: Lane, position: Int) -> Bool {
  has(@busy, lane) and @progress[lane].next <= position < @progress[lane].end
}

// Each batch that was started is in a lane, or else was good. Each of their collections is in the
// output or the outbox, or else is still to come from a lane.
spec fn Decoder.accounts_for(self, output: [List<u32>], job: Job) -> Bool {
  @batches_started <= job.batches.size
    and @assigned == total_count(job.batches[..@batches_started])
    and @assigned <= output.size == job.goal.size
    and @outbox.agrees_with(job.goal, job.tables.catalog.cards)
    and (every index in 0..@batches_started {
      reads_as_lists(job.tables.book(), job.batches[index], job.max_items)
        or any lane in 0..lane_count { @unpacks(lane, index) }
    })
    and every at in 0..@assigned {
      output[at] == job.goal[at] or @outbox.has(at) or any lane in 0..lane_count { @owes(lane, at) }
    }
}

// This is more than the number of rounds that the lane's batch still needs.
spec fn View.work(self) -> Int {
  if @is_busy {
    max((@progress.end - @progress.next) * (max_tree_size + 1) - @count, 0)
  } else {
    0
  }
}

spec fn Decoder.work_by_lane(self) -> [Int] {
  range_list(0, lane_count).map(lane => @view(lane).work())
}

spec fn Decoder.work_left(self) -> Int {
  opaque

  @work_by_lane().sum()
}

// A new batch has been started. Or else no lane has more work, and each busy one that was `stopped`
// has less, unless it's still `waiting`.
spec fn Decoder.has_advanced_from(
  self,
  before: Decoder,
  stopped: LaneSet,
  waiting: LaneSet,
) -> Bool {
  @batches_started > before.batches_started
    or (@batches_started == before.batches_started and every lane in 0..lane_count {
      has_moved = has(stopped, lane) and has(before.busy, lane) and not has(waiting, lane)
      @view(lane).work() + Int(has_moved) <= before.view(lane).work()
    })
}

proof fn work_falls(before: Decoder, after: Decoder, moved: LaneSet) {
  require moved != 0,
    every lane in 0..lane_count {
      after.view(lane).work() + Int(has(moved, lane)) <= before.view(lane).work()
    }

  claim 0 <= after.work_left() < before.work_left()

  lane_set.lowest_lane(moved)
  lane_set.total_falls(before.work_by_lane(), after.work_by_lane(), moved.trailing_zeros())
}

proof fn a_collection_starts(before: View, after: View, job: Job) {
  spec whole = job.tables.book().top(before.state)

  require before.has_the_rest(before.state, before.progress.next, job),
    before.progress.next < before.progress.end
  require after.progress == before.progress,
    after.cards_left == before.cards_left - whole.cards.size

  claim after.leads_to_goal(whole, job)
}

spec fn is_rank(held: [u32], key: Key, lower: Int, same: Int) -> Bool {
  lower == below(held, key) and same == copies_of(held, key)
}

// The rows from `first` on, of those that will have any keys, are ready for the new one.
spec fn has_gained(hand: Hand, held: [u32], key: Key, lower: u16, same: u16, first: Int) -> Bool {
  from = min(first, held.size / row_size + 1)
  hand.is_adding(held, key, from) and Rank { lower, same }.is_among(held, key, from, max_rows)
}

spec fn View.has_added_to(self, before: View, key: Key, spans: [Span]) -> Bool {
  @has_cards(spans) and @held() == inserted(before.held(), key)
}

proof fn a_key_is_added(before: View, after: View, key: Key, spans: [Span]) {
  require symbols.is_valid(spans),
    before.has_cards(spans),
    before.count < before.size,
    key < spans.size
  require after.is_large == before.is_large,
    after.size == before.size,
    after.count == before.count + 1
  require if after.is_large {
    after.large == before.large.with_key(key, spans)
  } else {
    after.hand.holds(inserted(before.held(), key))
  }

  claim after.has_added_to(before, key, spans)

  keys.one_more_key(spans, before.held(), key)
  if after.is_large {
    ranks.sorting_grows(cards_of(spans, before.held()), before.large.cards, spans[key].symbol)
  }
}

proof fn a_card_is_popped(before: View, after: View, found: Found, lane: Lane, key: Key, job: Job) {
  spec spans = job.spans()

  require before.can_find(job), after.has_added_to(before, key, spans), key < spans.size
  require found.is_possible(lane), found.counts[lane] == before.count + 1
  require is_rank(before.held(), key, found.lower[lane], found.copies[lane] - 1)
  require not before.is_busy
    or (found.offsets[lane] == before.state.choice(stack.word_count) - spans[key].start
      and found.slot_counts[lane] == spans[key].size)
  require after.state == found.applied_to(before.state, lane)
  require after.progress == before.progress,
    after.cards_left == before.cards_left,
    after.size == before.size
  require after.is_busy == before.is_busy

  claim after.is_finding(job)

  if before.is_busy {
    keys.pop_by_key(spans, before.held(), before.state, key, before.size)
  }
}
