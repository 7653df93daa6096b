// What's true of each lane between the encoder's steps.
part of lane_encoder

spec fn Job.spans(self) -> [Span] { @tables.cards.spans }

// The progress is of one of this job's batches.
spec fn Job.is_batch(self, progress: Progress) -> Bool {
  opaque

  claim if result {
    progress.start <= progress.next <= progress.end <= @collections.size
  }

  Progress { index, start, next, end, card_count: cards, layout } = progress
  start <= next <= end <= @collections.size
    and index < @collections.size.ceil_div(@batch_size)
    and @collections[start..end] == chunk(@collections, index, @batch_size)
    and all_fit(@collections[start..end])
    and cards == card_count(@collections[start..end])
    and layout == batch.layout_for(@collections[start..end])
}

// The stack that has all of the collections that were started.
spec fn Progress.packed(self, job: Job) -> State {
  require job.is_batch(self)

  job.tables.book().packed(@layout.bottom(), job.collections[@next..@end])
}

spec fn Job.is_packed(self, output: [List<u8>], index: Int) -> Bool {
  0 <= index < output.size
    and output[index] == batch.bytes_for(@tables.book(), chunk(@collections, index, @batch_size))
}

// All that one lane has.
spec data View {
  hand: Hand,
  tree: List<u32>,
  count: Int,
  state: State,
  progress: Progress,
  is_ready: Bool,
  is_large: Bool,
  is_busy: Bool,
}

spec fn Encoder.view(self, lane: Lane) -> View {
  View {
    hand: @hands[lane],
    tree: @trees[lane].keys,
    count: @counts[lane],
    state: @stacks.state(lane),
    progress: @progress[lane],
    is_ready: @stacks.is_ready(lane),
    is_large: has(@large, lane),
    is_busy: has(@busy, lane),
  }
}

spec fn Encoder.differs_only_in(self, lane: Lane, before: Encoder) -> Bool {
  every other in 0..lane_count { other == lane or @view(other) == before.view(other) }
}

// The keys that it has yet to draw.
spec fn View.held(self) -> [u32] {
  if @is_large { @tree } else { @hand.in_order(@count) }
}

spec fn View.is_clear(self) -> Bool { @hand.holds([]) and not @is_large }

// It has `count` keys, which may still need sorting.
spec fn View.was_dealt(self, spans: [Span]) -> Bool {
  are_keys(spans, @held())
    and @held().size == @count <= max_tree_size
    and if @is_large { @hand.holds([]) } else { @hand.has_unsorted(@held()) }
}

spec fn View.has_cards(self, spans: [Span]) -> Bool {
  @was_dealt(spans) and (@is_large or @hand.holds(@held()))
}

// Pushing these cards, and then the size, will finish the collection that it's on.
spec fn View.has_left(self, cards: [u32], job: Job) -> Bool {
  (book, next, end) = (job.tables.book(), @progress.next, @progress.end)
  job.is_batch(@progress)
    and next < end
    and job.collections[next].size <= max_collection_size
    and book.with_size(
      Work { cards, state: @state }.all_pushed(job.spans()),
      job.collections[next].size,
    ) == @progress.packed(job)
}

spec fn View.is_on_course(self, job: Job) -> Bool {
  if @is_busy { @has_left(cards_of(job.spans(), @held()), job) } else { not @is_large }
}

// It's partway through a collection, or a made-up one.
spec fn View.is_drawing(self, job: Job) -> Bool { @has_cards(job.spans()) and @is_on_course(job) }

// It can take part in a round, though if it's `fresh` then its hand has to be sorted first.
spec fn View.can_draw(self, job: Job, fresh: Bool) -> Bool {
  @was_dealt(job.spans())
    and (fresh or @has_cards(job.spans()))
    and @is_on_course(job)
    and @is_ready
    and @count > 0
}

spec fn View.can_stop(self, job: Job) -> Bool {
  if @is_busy { @is_drawing(job) } else { not @is_large }
}

// Its stack has just the collections that it has started.
spec fn View.is_between(self, job: Job) -> Bool {
  not @is_large
    and (not @is_busy
      or (@hand.holds([]) and job.is_batch(@progress) and @state == @progress.packed(job)))
}

// Every lane but the `stopped` ones can take part in a round.
spec fn Encoder.can_go_on(self, stopped: LaneSet, job: Job) -> Bool {
  every lane in 0..lane_count {
    if has(stopped, lane) { @view(lane).can_stop(job) } else { @view(lane).can_draw(job, false) }
  }
}

// Apart from the `stopped` ones, no lane rests until all the batches have been started.
spec fn Encoder.rests_only_after(self, batch_count: Int, stopped: LaneSet) -> Bool {
  @batches_started == batch_count
    or every lane in 0..lane_count { has(@busy, lane) or has(stopped, lane) }
}

spec fn Encoder.packs(self, lane: Lane, index: Int) -> Bool {
  has(@busy, lane) and @progress[lane].index == index
}

spec fn Encoder.is_packing(self, index: Int) -> Bool {
  any lane in 0..lane_count { @packs(lane, index) }
}

// Each batch that was started is in a lane, or else in the output.
spec fn Encoder.accounts_for(self, output: [List<u8>], job: Job) -> Bool {
  @batches_started <= output.size
    and output.size == job.collections.size.ceil_div(job.batch_size)
    and every index in 0..@batches_started { @is_packing(index) or job.is_packed(output, index) }
}

spec fn Encoder.has_same_batches(self, before: Encoder) -> Bool {
  @busy == before.busy
    and @batches_started == before.batches_started
    and every lane in 0..lane_count {
      @progress[lane].index == before.progress[lane].index
        and @progress[lane].start == before.progress[lane].start
    }
}

// This is more than the number of rounds that the lane's batch still needs.
spec fn Encoder.work_in(self, lane: Lane) -> Int {
  if not has(@busy, lane) { return 0 }
  max(@progress[lane].next - @progress[lane].start, 0) * (max_tree_size + 1) + @counts[lane]
}

spec fn Encoder.work_by_lane(self) -> [Int] {
  range_list(0, lane_count).map(lane => @work_in(lane))
}

spec fn Encoder.work_left(self) -> Int {
  opaque

  @work_by_lane().sum()
}

spec fn Encoder.has_advanced_from(self, before: Encoder) -> Bool {
  @batches_started > before.batches_started
    or (@batches_started == before.batches_started
      and every lane in 0..lane_count { @work_in(lane) <= before.work_in(lane) })
}

proof fn work_falls(before: Encoder, after: Encoder) {
  require before.busy != 0,
    every lane in 0..lane_count {
      after.work_in(lane) + Int(has(before.busy, lane)) <= before.work_in(lane)
    }

  claim 0 <= after.work_left() < before.work_left()

  lane_set.total_falls(before.work_by_lane(), after.work_by_lane(), before.busy.trailing_zeros())
}

// `key` is at `position`, and has `lower` keys before its `copies`.
spec fn is_draw(held: [u32], position: Int, key: Key, lower: Int, copies: Int) -> Bool {
  0 <= position < held.size
    and key == held[position]
    and lower == below(held, key)
    and copies == copies_of(held, key)
}

// The key at `position` has been taken from as many of the first `rows` rows as have any keys.
spec fn has_lost(
  hand: Hand,
  held: [u32],
  position: Int,
  key: Key,
  lower: u16,
  same: u16,
  rows: Int,
) -> Bool {
  done = min(rows, held.size.ceil_div(row_size))
  0 <= position < held.size
    and key == held[position]
    and hand.is_removing(held, key, done)
    and Rank { lower, same }.is_among(held, key, 0, done)
}

spec fn View.has_drawn_from(self, before: View, position: Int, spans: [Span]) -> Bool {
  0 <= position < before.held().size
    and @has_cards(spans)
    and @held() == before.held().without(position)
}

spec fn is_choice_of(
  chosen: Chosen,
  lane: Lane,
  held: [u32],
  position: Int,
  spans: [Span],
) -> Bool {
  held.get(position) is some(key)
    and spans.get(key) is some(span)
    and chosen.which[lane] == position - below(held, key)
    and chosen.copies[lane] == copies_of(held, key)
    and chosen.starts[lane] == span.start
    and chosen.slot_counts[lane] == span.size
}

proof fn a_card_is_drawn(before: View, after: View, position: Int, spans: [Span]) {
  require before.has_cards(spans), 0 <= position < before.count

  spec left = before.held().without(position)

  require after.is_large == before.is_large, after.count == before.count - 1
  require if after.is_large {
    after.hand.holds([]) and after.tree == left
  } else {
    after.hand.holds(left)
  }

  claim after.has_drawn_from(before, position, spans)

  if not after.is_large { hand.sorted_is_unsorted_too(after.hand, left) }
}

proof fn a_drawn_card_fits(before: Encoder, after: Encoder, lane: Lane, job: Job) {
  spec held = before.view(lane).held()
  spec position = before.positions[lane]

  require before.view(lane).has_cards(job.spans()),
    is_choice_of(after.chosen, lane, held, position, job.spans())
  require after.stacks.can_push(lane, position, before.counts[lane])

  claim after.chosen.is_possible(lane)
  claim after.stacks.can_push(lane, after.chosen.which[lane], after.chosen.copies[lane])

  ranks.run_at(held, position)
  lanes.a_smaller_push_fits(
    after.stacks,
    lane,
    position,
    before.counts[lane],
    after.chosen.which[lane],
    after.chosen.copies[lane],
  )
}

proof fn a_card_is_pushed(before: View, after: View, chosen: Chosen, lane: Lane, job: Job) {
  spec position = before.state.choice(before.count)

  require before.is_drawing(job), after.has_drawn_from(before, position, job.spans())
  require is_choice_of(chosen, lane, before.held(), position, job.spans())
  require after.state == chosen.applied_to(before.state.popped(before.count), lane)
  require after.progress == before.progress,
    after.is_busy == before.is_busy,
    after.is_large == before.is_large

  claim after.is_drawing(job)

  keys.push_by_key(job.spans(), before.held(), before.state)
}
