// Packs many batches at once on one core, with a batch in each lane.
//
// In each round, every lane draws one card and pushes it. Between rounds, the few lanes that need
// it get attention of their own, such as to start a collection or a batch. At anything unusual,
// such as an unknown card or the bottom of a stack, multiset.push finishes that lane's collection.
import cpu/simd
import cpu/simd512
import sorted/numbers
import ./cache
import ./catalog { Catalog, Key }
import ./distribution { Span }
import ./hand { Hand, Rank, max_hand_size, max_rows, row_size }
import ./key_tree { KeyTree, max_tree_size }
import ./lanes { Chosen, Lanes, Numbers }
import ./lane_math { Word }
import ./lane_set {
  Lane, LaneSet, all_lanes, except, has, lane_count, lanes_where, members, with_lane, without_lane,
}
import ./multiset
import ./tables { Tables }
import ../format/batch { Layout }
import ../format/limits { max_collection_size }
import ../reference/codebook { all_fit, card_count, chunk }
import ../reference/collection { Work }
import ../reference/keys { are_keys, cards_of, work_on }
import ../reference/ranks { below, copies_of }
import ../reference/stack { State }
import ../reference/symbols

part proofs/lane_encoder

// A round costs the same however many lanes are busy. With fewer than this, it's quicker to finish
// their batches one at a time.
const min_busy_lanes = lane_count / 8

// What's to be packed, and what with.
type Job {
  tables: Tables,
  collections: [List<u32>],
  batch_size: Size,
  // The spans of the smaller sizes, which are quicker to find here than in their distribution.
  size_spans: List<Span>,
}
  claim @batch_size > 0 and every size in 0..@size_spans.size {
    size < max_hand_size and @size_spans[size] == symbols.span_of(@tables.sizes.spans, u32(size))
  }

// Batch number `index` has the collections from `start` to `end`. The last is pushed first, and
// those from `next` on have been started.
type Progress {
  index: Size = 0,
  start: Size = 0,
  next: Size = 0,
  end: Size = 0,
  card_count: Size = 0,
  layout: Layout = :lists,
}

type Encoder {
  hands: [Hand; lane_count],
  stacks: Lanes,
  // How many cards each lane has yet to draw, and the position of the next one among them.
  counts: Numbers,
  positions: Numbers,
  chosen: Chosen,
  progress: [Progress; lane_count],
  // The lanes in `large` use these in place of their hands.
  trees: List<KeyTree>,
  large: LaneSet,
  busy: LaneSet,
  batches_started: Size,
}
  claim @trees.size == lane_count

// Fills `output` with the batches.
pub simd fn pack(
  tables: Tables,
  collections: [List<u32>],
  batch_size: Size,
  edit output: [List<u8>],
) {
  require batch_size > 0
  proved require output.size == collections.size.ceil_div(batch_size)

  claim every index in 0..output.size {
    output[index] == batch.bytes_for(tables.book(), chunk(collections, index, batch_size))
  }

  claim never panics except [batch.too_many_cards]
  claim terminates

  simd512.enable()
  size_spans = List.filled_by(max_hand_size, size => tables.sizes.span_of(u32(size)))
  job = Job { tables, collections, batch_size, size_spans }
  var encoder = Encoder.new()
  proof lane_set.none_and_all()
  encoder.attend_to_all(all_lanes, job, edit output)
  while encoder.busy.count_ones() >= min_busy_lanes {
    invariant encoder.can_go_on(0, job) and encoder.accounts_for(output, job)
    invariant encoder.rests_only_after(output.size, 0)
    decreases (output.size - encoder.batches_started, encoder.work_left())

    spec before = encoder
    stopped = encoder.take_round(job)
    encoder.attend_to_all(stopped, job, edit output)
    proof if encoder.batches_started == before.batches_started { work_falls(before, encoder) }
  }

  proof lane_set.a_small_set_lacks_a_lane(encoder.busy)
  for lane in members(encoder.busy) {
    invariant every k in 0..lane_count { has(encoder.busy, k) == has(_rest.left, k) }
    invariant encoder.accounts_for(output, job)
    invariant encoder.batches_started == output.size
    invariant every k in 0..lane_count {
      not has(encoder.busy, k) or encoder.view(k).is_drawing(job)
    }

    encoder.finish_batch(lane, job)
    encoder.end_batch(lane, job, edit output)
  }
}

fn Encoder.new() -> Encoder {
  claim result.busy == 0 and result.large == 0 and result.batches_started == 0
  claim never panics

  zeros = [Word(0); lane_count]
  Encoder {
    hands: [Hand.new(); lane_count],
    stacks: Lanes.new(:growing),
    counts: zeros,
    positions: zeros,
    chosen: Chosen { which: zeros, copies: zeros, starts: zeros, slot_counts: zeros },
    progress: [Progress {}; lane_count],
    trees: List.filled(lane_count, KeyTree.new(0)),
    large: 0,
    busy: 0,
    batches_started: 0,
  }
}

// Pushes a card in every lane. Returns the lanes that have come to the end of a collection, or can
// go no further with it.
inline fn Encoder.take_round(edit self, job: Job) -> LaneSet {
  proved require @can_go_on(0, job)

  claim @can_go_on(result, job) and @has_same_batches(old self)
  claim every lane in 0..lane_count { @counts[lane] < (old self).counts[lane] }
  claim never panics
  claim terminates

  spec before = self
  prove every lane in 0..lane_count {
    @view(lane).has_cards(job.spans()) and @stacks.is_ready(lane) and @counts[lane] > 0
  }

  @stacks.pop_positions(@counts, edit @positions)
  spec halfway = self
  prove every lane in 0..lane_count {
    @view(lane).has_cards(job.spans()) and @positions[lane] < @counts[lane]
  }

  @draw_cards(job.tables.catalog)
  prove every lane in 0..lane_count {
    @chosen.is_possible(lane) and @stacks.can_push(lane, @chosen.which[lane], @chosen.copies[lane])
  } by {
    a_drawn_card_fits(halfway, self, lane, job)
  }

  spec drawn = self
  @stacks.push_cards(@chosen)
  prove every lane in 0..lane_count { @view(lane).is_drawing(job) } by {
    a_card_is_pushed(before.view(lane), @view(lane), @chosen, lane, job)
  }

  @stopped_lanes(job)
}

inline fn Encoder.stopped_lanes(edit self, job: Job) -> LaneSet {
  proved require every lane in 0..lane_count { @view(lane).is_drawing(job) }

  claim @can_go_on(result, job)
  claim never panics
  claim terminates

  spec before = self
  var stopped = lanes_where(lane => @counts[lane] == 0)
  for lane in members(lanes_where(lane => not @stacks.is_ready(lane))) {
    invariant every k in 0..lane_count {
      @stacks.state(k) == before.stacks.state(k)
        and (has(stopped, k) or (@counts[k] > 0 and (has(_rest.left, k) or @stacks.is_ready(k))))
    }

    if not has(@busy, lane) or not @stacks.make_ready(lane) { stopped = with_lane(stopped, lane) }
  }

  prove every lane in 0..lane_count { @view(lane).is_drawing(job) } by {
    prove before.view(lane).is_drawing(job)
  }

  stopped
}

// Gives each of the `stopped` lanes a new collection.
simd fn Encoder.attend_to_all(edit self, stopped: LaneSet, job: Job, edit output: [List<u8>]) {
  proved require @can_go_on(stopped, job), @accounts_for(output, job)
  proved require @rests_only_after(output.size, stopped)

  claim @rests_only_after(output.size, 0)
  claim @can_go_on(0, job) and @accounts_for(output, job) and @has_advanced_from(old self)
  claim never panics except [batch.too_many_cards]
  claim terminates

  simd512.enable()
  for lane in members(stopped) {
    invariant every k in 0..lane_count {
      if has(_rest.left, k) {
        has(stopped, k) and @view(k).can_stop(job)
      } else {
        @view(k).can_draw(job, has(stopped, k))
          and (has(@busy, k) or @batches_started == output.size)
      }
    }

    @attend_to(lane, job, edit output)
  }

  // A sort is a long chain of steps, so it helps to have several in a row, which can overlap.
  for lane in members(except(stopped, @large)) {
    invariant every k in 0..lane_count {
      @view(k).can_draw(job, has(_rest.left, k) or (has(stopped, k) and has(@large, k)))
        and not (has(_rest.left, k) and has(@large, k))
    }

    @sort_hand(lane, job)
  }
}

inline fn Encoder.sort_hand(edit self, lane: Lane, job: Job) {
  proved require @view(lane).can_draw(job, true), not has(@large, lane)

  claim @view(lane).can_draw(job, false) and @differs_only_in(lane, old self)
  claim never panics
  claim terminates

  @hands[lane].sort(Int(@counts[lane]))
}

inline fn Encoder.attend_to(edit self, lane: Lane, job: Job, edit output: [List<u8>]) {
  proved require @view(lane).can_stop(job), @accounts_for(output, job)

  claim @view(lane).can_draw(job, true) and @differs_only_in(lane, old self)
  claim @accounts_for(output, job) and (has(@busy, lane) or @batches_started == output.size)
  claim @has_advanced_from(old self)
  claim never panics except [batch.too_many_cards]
  claim terminates

  spec before = self
  if has(@busy, lane) { @finish_collection(lane, job) }
  loop {
    invariant @view(lane).is_between(job)
      and @differs_only_in(lane, before)
      and @accounts_for(output, job)
    invariant @batches_started > before.batches_started or @has_same_batches(before)
    invariant @batches_started > before.batches_started or @progress[lane] == before.progress[lane]
    decreases output.size - @batches_started

    if has(@busy, lane) {
      if @start_collection(lane, job) { return }
      @end_batch(lane, job, edit output)
    }

    if @batches_started == output.size {
      @rest(lane, job)
      return
    }

    @start_batch(lane, job, output)
  }
}

fn Encoder.start_batch(edit self, lane: Lane, job: Job, output: [List<u8>]) {
  proved require not has(@busy, lane), not has(@large, lane)
  proved require @accounts_for(output, job), @batches_started < output.size

  claim @view(lane).is_between(job) and @differs_only_in(lane, old self)
  claim @accounts_for(output, job) and @batches_started == old @batches_started + 1
  claim never panics except [batch.too_many_cards]
  claim terminates

  index = @batches_started
  start = index * job.batch_size
  end = start + min(job.batch_size, job.collections.size - start)
  cards = batch.count_cards(job.collections[start..end])
  layout = batch.choose_layout(job.collections[start..end])
  @progress[lane] = Progress { index, start, next: end, end, card_count: cards, layout }
  @hands[lane] = Hand.new()
  @stacks.put(lane, layout.starting_stack())
  @busy = with_lane(@busy, lane)
  @batches_started += 1
}

fn Encoder.end_batch(edit self, lane: Lane, job: Job, edit output: [List<u8>]) {
  proved require has(@busy, lane), @view(lane).is_between(job), @accounts_for(output, job)
  proved require @progress[lane].next == @progress[lane].start

  claim @busy == without_lane(old @busy, lane) and @differs_only_in(lane, old self)
  claim @accounts_for(output, job)
  claim never panics
  claim terminates

  Progress { index, start, end, card_count: cards, layout, .. } = @progress[lane]
  @busy = without_lane(@busy, lane)
  output[index] =
    batch.seal(layout, job.tables.fingerprint, end - start, cards, @stacks.remove(lane))
}

// Gives a lane that has no work a made-up collection, which is thrown away.
fn Encoder.rest(edit self, lane: Lane, job: Job) {
  proved require not has(@busy, lane), not has(@large, lane)

  claim @view(lane).can_draw(job, true) and @differs_only_in(lane, old self)
  claim never panics

  @stacks.put_dummy(lane)
  @hands[lane] = Hand.of_copies(0, row_size)
  @counts[lane] = row_size
  spec held = @hands[lane].first(row_size)
  proof { hand.sorted_is_unsorted_too(@hands[lane], held) }
}

// Moves on to the next collection that the lane can take part in rounds with. Returns false if its
// batch has no more.
inline fn Encoder.start_collection(edit self, lane: Lane, job: Job) -> Bool {
  proved require has(@busy, lane), @view(lane).is_between(job)

  claim if result {
    @view(lane).can_draw(job, true) and @progress[lane].next < old @progress[lane].next
  } else {
    @view(lane).is_between(job) and @progress[lane].next == @progress[lane].start
  }

  claim @differs_only_in(lane, old self) and @has_same_batches(old self)
  claim never panics
  claim terminates

  spec before = self
  while @progress[lane].next > @progress[lane].start {
    invariant @view(lane).is_between(job) and @progress[lane].next <= before.progress[lane].next
    invariant @differs_only_in(lane, before) and @has_same_batches(before)
    decreases @progress[lane].next

    cards = job.collections[@take_next(lane, job)]
    if not cards.is_empty() {
      if @stacks.make_ready(lane) and @deal(lane, cards, job.tables.catalog) { return true }
      @push_slowly(lane, job, cards)
    } else {
      proof unfold Work { cards: [], state: @stacks.state(lane) }.all_pushed(job.spans())
    }

    @push_size(lane, job, u32(cards.size))
  }

  false
}

// Returns the index of the lane's next collection.
inline fn Encoder.take_next(edit self, lane: Lane, job: Job) -> Size {
  proved require has(@busy, lane),
    @view(lane).is_between(job),
    @progress[lane].next > @progress[lane].start

  claim result == old @progress[lane].next - 1
  claim @progress[lane] == Progress { ..old @progress[lane], next: result }
  claim @view(lane).has_left(numbers.sorted_copy(job.collections[result]), job)
  claim @differs_only_in(lane, old self) and @has_same_batches(old self)
  claim never panics

  index = @progress[lane].next - 1
  @progress[lane].next = index

  // The processor can't follow this many streams by itself.
  job.collections.prefetch(index - 4)
  if job.collections.get(index - 1) is some(later) { cache.prefetch_cards(later) }

  index
}

// Returns false if there are too many cards for a lane, or one is unknown.
inline fn Encoder.deal(edit self, lane: Lane, cards: [u32], catalog: Catalog) -> Bool {
  proved require @view(lane).is_clear()

  claim if result {
    @view(lane).was_dealt(catalog.spans())
      and cards_of(catalog.spans(), @view(lane).held()) == numbers.sorted_copy(cards)
  } else {
    @view(lane).is_clear()
  }

  claim @differs_only_in(lane, old self)
  claim never panics
  claim terminates

  if cards.size > max_tree_size { return false }
  @counts[lane] = u32(cards.size)
  if cards.size <= max_hand_size { return @hands[lane].deal(cards, catalog) }
  @trees[lane] = tree_of(cards, catalog) else return false
  @large = with_lane(@large, lane)
  true
}

// Returns none if a card is unknown.
simd fn tree_of(cards: [u32], catalog: Catalog) -> KeyTree? {
  require cards.size <= max_tree_size

  spec spans = catalog.spans()

  claim if result is some(tree) {
    are_keys(spans, tree.keys) and cards_of(spans, tree.keys) == numbers.sorted_copy(cards)
  }

  claim never panics
  claim terminates

  simd512.enable()
  var tree = KeyTree.new(catalog.cards.size)
  for i, card in cards {
    invariant cards_of(spans, tree.keys) == numbers.sorted_copy(cards[..i])

    key = try catalog.key_of(card)
    proof {
      keys.one_more_key(spans, tree.keys, key)
      ranks.sorted_copy_by_inserting(cards[..i + 1])
    }

    _ = tree.add(key)
  }

  tree
}

inline fn Encoder.finish_collection(edit self, lane: Lane, job: Job) {
  proved require has(@busy, lane), @view(lane).is_drawing(job)

  claim @view(lane).is_between(job) and @differs_only_in(lane, old self)
  claim never panics
  claim terminates

  if @counts[lane] > 0 or has(@large, lane) {
    proof keys.cards_ascend(job.spans(), @view(lane).held())
    @push_slowly(lane, job, @take_undrawn(lane, job.tables.catalog))
  } else {
    proof unfold work_on(job.spans(), @view(lane).held(), @stacks.state(lane))
      .all_pushed(job.spans())
  }

  @push_size(lane, job, u32(job.collections[@progress[lane].next].size))
}

// Empties the lane's hand or tree, and returns its cards.
fn Encoder.take_undrawn(edit self, lane: Lane, catalog: Catalog) -> List<u32> {
  proved require @view(lane).has_cards(catalog.spans())

  spec held = (old self).view(lane).held()

  claim result == cards_of(catalog.spans(), held)
  claim @view(lane).is_clear() and @differs_only_in(lane, old self)
  claim never panics
  claim terminates

  count = Int(@counts[lane])
  if not has(@large, lane) { return @hands[lane].take_cards(count, catalog.cards) }

  @large = without_lane(@large, lane)
  var tree = replace(edit @trees[lane], KeyTree.new(0)), cards = List<u32>()
  for i in 0..count {
    invariant tree.keys == held[i..] and cards == cards_of(catalog.spans(), held)[..i]

    cards.push(catalog.cards[tree.draw(0).key])
  }

  cards
}

fn Encoder.push_slowly(edit self, lane: Lane, job: Job, cards: [u32]) {
  proved require cards.size <= max_collection_size

  spec work = Work { cards: numbers.sorted_copy(cards), state: (old self).stacks.state(lane) }

  claim @stacks.state(lane) == work.all_pushed(job.spans()) and @differs_only_in(lane, old self)
  claim never panics
  claim terminates

  var sorted_cards = copy cards
  numbers.sort_u32s(edit sorted_cards)
  @stacks.with_stack(
    lane,
    (edit stack) => multiset.push(edit stack, job.tables.cards, sorted_cards),
  )
}

inline fn Encoder.push_size(edit self, lane: Lane, job: Job, size: u32) {
  spec spans = job.tables.sizes.spans
  spec before = (old self).stacks.state(lane)

  claim @stacks.state(lane) == symbols.with_symbol(spans, before, size)
  claim @differs_only_in(lane, old self)
  claim never panics
  claim terminates

  span = job.size_spans.get(size) else job.tables.sizes.span_of(size)
  if span.size > 0 and @stacks.is_ready(lane) {
    @stacks.push_span(lane, span)
  } else {
    @stacks.with_stack(lane, (edit stack) => job.tables.sizes.push_span(edit stack, span))
  }
}

// Does the rest of a lane's batch by itself.
fn Encoder.finish_batch(edit self, lane: Lane, job: Job) {
  proved require has(@busy, lane), @view(lane).is_drawing(job)

  claim @view(lane).is_between(job) and @progress[lane].next == @progress[lane].start
  claim @differs_only_in(lane, old self) and @has_same_batches(old self)
  claim never panics
  claim terminates

  spec before = self
  @finish_collection(lane, job)
  while @progress[lane].next > @progress[lane].start {
    invariant @view(lane).is_between(job)
      and @differs_only_in(lane, before)
      and @has_same_batches(before)
    decreases @progress[lane].next

    cards = job.collections[@take_next(lane, job)]
    @push_slowly(lane, job, cards)
    @push_size(lane, job, u32(cards.size))
  }
}

// Removes the card at each lane's position from its collection, and looks it up.
simd fn Encoder.draw_cards(edit self, catalog: Catalog) {
  spec spans = catalog.spans()

  proved require every lane in 0..lane_count {
    @view(lane).has_cards(spans) and @positions[lane] < @counts[lane]
  }

  claim every lane in 0..lane_count {
    @view(lane).has_drawn_from((old self).view(lane), @positions[lane], spans)
      and is_choice_of(@chosen, lane, (old self).view(lane).held(), @positions[lane], spans)
  }

  claim never panics
  claim terminates

  simd512.enable()
  simd.enable_gathers()
  spec before = self
  var positions = [u16(0); lane_count], counts = [u16(0); lane_count]
  for lane in 0..lane_count { positions[lane] = u16(@positions[lane]) }
  for lane in 0..lane_count { counts[lane] = u16(@counts[lane]) }
  var (drawn, lower, copies) = draw_from_hands(edit @hands, counts, positions, @large)
  for lane in members(@large) {
    invariant every k in 0..lane_count {
      if has(_rest.left, k) {
        has(@large, k) and @trees[k].keys == before.trees[k].keys
      } else {
        is_draw(before.view(k).held(), positions[k], drawn[k], lower[k], copies[k])
          and (not has(@large, k) or @trees[k].keys == before.trees[k].keys.without(positions[k]))
      }
    }

    found = @trees[lane].draw(positions[lane])
    (drawn[lane], lower[lane], copies[lane]) =
      (found.key, positions[lane] - found.which, found.copies)
  }

  prove every lane in 0..lane_count {
    is_draw(before.view(lane).held(), positions[lane], drawn[lane], lower[lane], copies[lane])
      and drawn[lane] < spans.size
      and lower[lane] <= positions[lane]
  } by {
    keys.card_of_each_key(spans, before.view(lane).held())
    ranks.run_at(before.view(lane).held(), positions[lane])
  }

  var wide_keys = [u32(0); lane_count], which = [u16(0); lane_count]
  for lane in 0..lane_count { wide_keys[lane] = drawn[lane] }
  (starts, slot_counts) = catalog.slots_of(wide_keys)
  for lane in 0..lane_count { which[lane] = positions[lane] - lower[lane] }
  for lane in 0..lane_count { @chosen.which[lane] = which[lane] }
  for lane in 0..lane_count { @chosen.copies[lane] = copies[lane] }
  for lane in 0..lane_count { @chosen.starts[lane] = starts[lane] }
  for lane in 0..lane_count { @chosen.slot_counts[lane] = slot_counts[lane] }
  for lane in 0..lane_count { @counts[lane] -= 1 }
  prove every lane in 0..lane_count {
    @view(lane).has_drawn_from(before.view(lane), @positions[lane], spans)
  } by {
    a_card_is_drawn(before.view(lane), @view(lane), @positions[lane], spans)
  }
}

type Shorts = [u16; lane_count]

// Returns the key at each hand's position, how many keys were lower, and how many were the same.
// The answers for the `large` lanes, whose hands are empty, mean nothing.
inline fn draw_from_hands(
  edit hands: [Hand; lane_count],
  counts: Shorts,
  positions: Shorts,
  large: LaneSet,
) -> (Shorts, Shorts, Shorts) {
  proved require every lane in 0..lane_count {
    if has(large, lane) {
      hands[lane].holds([])
    } else {
      positions[lane] < counts[lane] <= max_hand_size
        and hands[lane].holds(hands[lane].first(counts[lane]))
    }
  }

  claim every lane in 0..lane_count {
    held = (old hands)[lane].first(counts[lane])
    if has(large, lane) {
      hands[lane].holds([])
    } else {
      is_draw(held, positions[lane], result.0[lane], result.1[lane], result.2[lane])
        and hands[lane].holds(held.without(positions[lane]))
    }
  }

  claim never panics
  claim terminates

  // It takes less time to do this for every lane than to leave out the large ones.
  spec before = hands
  var in_hand = [u16(0); lane_count]
  for lane in 0..lane_count { in_hand[lane] = min(positions[lane], max_hand_size - 1) }
  var drawn = [Key(0); lane_count], lower = [u16(0); lane_count], copies = [u16(0); lane_count]
  for lane in 0..lane_count {
    invariant every k in 0..lane {
      if has(large, k) {
        hands[k].holds([])
      } else {
        has_lost(
          hands[k],
          before[k].first(counts[k]),
          positions[k],
          drawn[k],
          lower[k],
          copies[k],
          1,
        )
      }
    }

    key = hands[lane].key_at(in_hand[lane])
    rank = hands[lane].remove_from_row(0, key)
    (drawn[lane], lower[lane], copies[lane]) = (key, rank.lower, rank.same)
  }

  // Most hands have only one row, so the rest are left to a loop of their own.
  proof lane_set.none_and_all()
  for row in 1..max_rows {
    invariant every k in 0..lane_count {
      if has(large, k) {
        hands[k].holds([])
      } else {
        has_lost(
          hands[k],
          before[k].first(counts[k]),
          positions[k],
          drawn[k],
          lower[k],
          copies[k],
          row,
        )
      }
    }

    for lane in members(except(lanes_where(lane => counts[lane] > u16(row * row_size)), large)) {
      invariant every k in 0..lane_count {
        not has(_rest.left, k) or (not has(large, k) and counts[k] > row * row_size)
      }

      invariant every k in 0..lane_count {
        rows = if has(_rest.left, k) { row } else { row + 1 }
        if has(large, k) {
          hands[k].holds([])
        } else {
          has_lost(
            hands[k],
            before[k].first(counts[k]),
            positions[k],
            drawn[k],
            lower[k],
            copies[k],
            rows,
          )
        }
      }

      rank = hands[lane].remove_from_row(row, drawn[lane])
      lower[lane] += rank.lower
      copies[lane] += rank.same
    }
  }

  prove every lane in 0..lane_count {
    has(large, lane) or hands[lane].holds(before[lane].first(counts[lane]).without(positions[lane]))
  } by {
    held = before[lane].first(counts[lane])
    hand.removing_ends(
      hands[lane],
      held,
      drawn[lane],
      held.size.ceil_div(row_size),
      positions[lane],
    )
  }

  (drawn, lower, copies)
}
