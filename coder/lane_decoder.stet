// Unpacks many batches at once on one core, with a batch in each lane.
//
// In each round, every lane pops one card. Between rounds, the few lanes that need it get attention
// of their own, such as to start a collection or a batch. At anything unusual, such as an unknown
// card or the bottom of a stack, multiset.pop finishes that lane's collection.
import cpu/simd
import cpu/simd512
import sorted/numbers
import ./catalog { Catalog, Key }
import ./distribution { Span }
import ./hand { Hand, Rank, max_hand_size, max_rows, row_size }
import ./key_tree { KeyTree, max_tree_size }
import ./lanes { Found, Lanes }
import ./lane_math { Word }
import ./lane_set {
  Lane, LaneSet, all_lanes, except, has, lane_count, lanes_where, members, with_lane, without_lane,
}
import ./multiset
import ./outbox { Outbox }
import ./quick
import ./tables { Tables }
import ../format/batch { Layout, all_read_as_lists, all_lists_in, reads_as_lists, total_count }
import ../reference/collection { Work }
import ../reference/keys { are_keys, cards_of, work_on }
import ../reference/ranks { below, copies_of, inserted, is_sorting_of }
import ../reference/stack { State }
import ../reference/symbols { Top }

part proofs/lane_decoder

// Some batch is of entries, or isn't one that `unpack_batch` would accept.
pub data Mismatch {}

// A round costs the same however many lanes are busy. With fewer than this, it's quicker to finish
// their batches one at a time.
const min_busy_lanes = lane_count / 2

// What's to be unpacked, and what with. `goal` is what the output should be.
type Job { tables: Tables, batches: [List<u8>], max_items: Size, goal: ProofOnly<List<List<u32>>> }
  claim @goal == all_lists_in(@tables.book(), @batches)

// Batch number `index` has yet to fill the output from `next` to `end`.
type Progress { index: Size = 0, next: Size = 0, end: Size = 0, layout: Layout = :lists }
type LargeCollection { tree: KeyTree, cards: List<u32> }

type Decoder {
  hands: [Hand; lane_count],
  stacks: Lanes,
  found: Found,
  keys: [Key; lane_count],
  // The size of the collection that each lane is on, and how many cards its batch has after that.
  sizes: [u16; lane_count],
  cards_left: [Size; lane_count],
  progress: [Progress; lane_count],
  // The lanes in `large` use these in place of their hands.
  trees: List<LargeCollection>,
  large: LaneSet,
  busy: LaneSet,
  batches_started: Size,
  // Where the next batch's collections go.
  assigned: Size,
  outbox: Outbox,
}
  claim @trees.size == lane_count

// Fills `output` with the batches' collections.
pub simd fn unpack(tables: Tables, batches: [List<u8>], max_items: Size, edit output: [List<u32>])
    fails Mismatch {
  proved require output.size == total_count(batches)

  claim if succeeds {
    all_read_as_lists(tables.book(), batches, max_items)
      and output == all_lists_in(tables.book(), batches)
  }

  claim never panics
  claim terminates

  simd512.enable()
  job = Job { tables, batches, max_items, goal: proof_only(all_lists_in(tables.book(), batches)) }

  var decoder = Decoder.new()

  decoder.attend_to_all(all_lanes, job, edit output)
  while decoder.busy.count_ones() >= min_busy_lanes {
    invariant decoder.can_go_on(0, job) and decoder.accounts_for(output, job)
    decreases (batches.size - decoder.batches_started, decoder.work_left())

    spec before = decoder
    var stopped = decoder.find_keys(job)
    spec moved = if stopped == 0 { decoder.busy } else { stopped }
    if stopped == 0 { stopped = decoder.take_round(job) }
    decoder.attend_to_all(stopped, job, edit output)
    proof if decoder.batches_started == before.batches_started {
      work_falls(before, decoder, moved)
    }
  }

  for lane in members(decoder.busy) {
    invariant every k in 0..lane_count { has(decoder.busy, k) == has(_rest.left, k) }
    invariant decoder.accounts_for(output, job) and decoder.batches_started == batches.size
    invariant every k in 0..lane_count {
      not has(decoder.busy, k) or decoder.view(k).is_finding(job)
    }

    decoder.finish_batch(lane, job, edit output)
  }

  decoder.outbox.deliver(tables.catalog.cards, edit output, job.goal)
}

fn Decoder.new() -> Decoder {
  claim result.busy == 0 and result.large == 0 and result.outbox.is_empty()
  claim result.batches_started == 0 and result.assigned == 0
  claim never panics

  zeros = [Word(0); lane_count]
  Decoder {
    hands: [Hand.new(); lane_count],
    stacks: Lanes.new(:shrinking),
    found: Found { offsets: zeros, slot_counts: zeros, lower: zeros, copies: zeros, counts: zeros },
    keys: [0; lane_count],
    sizes: [0; lane_count],
    cards_left: [0; lane_count],
    progress: [Progress {}; lane_count],
    trees: List.filled(lane_count, LargeCollection { tree: KeyTree.new(0), cards: [] }),
    large: 0,
    busy: 0,
    batches_started: 0,
    assigned: 0,
    outbox: Outbox.new(),
  }
}

// Pops the card that was found in every lane. Returns the lanes that have come to the end of a
// collection, or can go no further with it.
inline fn Decoder.take_round(edit self, job: Job) -> LaneSet {
  proved require @can_go_on(0, job),
    every lane in 0..lane_count { @has_key(lane, job.spans(), true) }

  claim @can_go_on(result, job)
  claim every lane in 0..lane_count { @found.counts[lane] > (old self).found.counts[lane] }
  claim never panics
  claim terminates

  spec before = self

  @add_keys(job.tables.catalog)
  prove every lane in 0..lane_count { @found.is_possible(lane) } by {
    ranks.below_grows(before.view(lane).held(), @keys[lane], @keys[lane] + 1)
  }

  spec added = self
  @stacks.pop_cards(@found)
  prove every lane in 0..lane_count { @view(lane).is_finding(job) } by {
    lanes.the_top_is_the_slot(before.stacks, lane)
    prove added.view(lane).has_added_to(before.view(lane), @keys[lane], job.spans())
    prove before.has_key(lane, job.spans(), true)
    a_card_is_popped(before.view(lane), @view(lane), @found, lane, @keys[lane], job)
  }

  @stopped_lanes(job)
}

inline fn Decoder.stopped_lanes(edit self, job: Job) -> LaneSet {
  proved require every lane in 0..lane_count { @view(lane).is_finding(job) }

  claim @can_go_on(result, job)
  claim never panics
  claim terminates

  spec before = self
  var stopped = lanes_where(lane => @found.counts[lane] == @sizes[lane])
  for lane in members(lanes_where(lane => not @stacks.is_ready(lane))) {
    invariant every k in 0..lane_count {
      @stacks.state(k) == before.stacks.state(k)
        and (has(stopped, k)
          or (@found.counts[k] != @sizes[k] and (has(_rest.left, k) or @stacks.is_ready(k))))
    }

    if not has(@busy, lane) or not @stacks.make_ready(lane) { stopped = with_lane(stopped, lane) }
  }

  prove every lane in 0..lane_count { @view(lane).is_finding(job) } by {
    prove before.view(lane).is_finding(job)
  }

  stopped
}

// Gives each of the `stopped` lanes a new collection.
simd fn Decoder.attend_to_all(edit self, stopped: LaneSet, job: Job, edit output: [List<u32>])
    fails Mismatch {
  proved require @can_go_on(stopped, job), @accounts_for(output, job)
  proved require @rests_only_after(job.batches.size, stopped)

  claim if succeeds {
    @can_go_on(0, job)
      and @accounts_for(output, job)
      and @rests_only_after(job.batches.size, 0)
      and @has_advanced_from(old self, stopped, 0)
  }

  claim never panics
  claim terminates

  simd512.enable()
  spec before = self
  for lane in members(stopped) {
    invariant @can_go_on(_rest.left, job) and @accounts_for(output, job)
    invariant @rests_only_after(job.batches.size, _rest.left)
    invariant @has_advanced_from(before, stopped, _rest.left)

    @attend_to(lane, job, edit output)
  }
}

inline fn Decoder.attend_to(edit self, lane: Lane, job: Job, edit output: [List<u32>])
    fails Mismatch {
  proved require @view(lane).can_stop(job), @accounts_for(output, job)

  claim if succeeds {
    @view(lane).can_find(job)
      and @differs_only_in(lane, old self)
      and @accounts_for(output, job)
      and (has(@busy, lane) or @batches_started == job.batches.size)
      and @batches_started >= old @batches_started
      and (@batches_started > old @batches_started
        or @view(lane).work() + Int(has(old @busy, lane)) <= (old self).view(lane).work())
  }

  claim never panics
  claim terminates

  spec before = self
  if has(@busy, lane) { @finish_collection(lane, job, edit output) }
  spec finished = self
  loop {
    invariant @view(lane).is_between(job) and @differs_only_in(lane, before)
    invariant @accounts_for(output, job) and @batches_started >= before.batches_started
    invariant @batches_started > before.batches_started
      or (@busy == before.busy and @progress[lane] == finished.progress[lane])
    decreases job.batches.size - @batches_started

    if has(@busy, lane) {
      if @start_collection(lane, job, edit output) { return }
      @end_batch(lane, job, output)
    }

    if @batches_started == job.batches.size {
      @rest(lane, job)
      return
    }

    @start_batch(lane, job, output)
  }
}

fn Decoder.start_batch(edit self, lane: Lane, job: Job, output: [List<u32>]) fails Mismatch {
  proved require not has(@busy, lane), not has(@large, lane)
  proved require @accounts_for(output, job), @batches_started < job.batches.size

  claim if succeeds {
    @view(lane).is_between(job)
      and @differs_only_in(lane, old self)
      and @accounts_for(output, job)
      and @batches_started == old @batches_started + 1
  }

  claim never panics
  claim terminates

  index = @batches_started
  (header, opened) = batch.open(job.batches[index], job.tables.fingerprint, job.max_items) catch _ {
    fail Mismatch {}
  }

  if header.layout is :entries { fail Mismatch {} }
  proof batch.one_of_all(job.tables.book(), job.batches, index)
  end = @assigned + header.collection_count
  @progress[lane] = Progress { index, next: @assigned, end, layout: header.layout }
  @cards_left[lane] = header.card_or_entry_count
  @hands[lane] = Hand.new()
  @stacks.put(lane, opened)
  @busy = with_lane(@busy, lane)
  @batches_started += 1
  @assigned = end
}

fn Decoder.end_batch(edit self, lane: Lane, job: Job, output: [List<u32>]) fails Mismatch {
  proved require has(@busy, lane), @view(lane).is_between(job), @accounts_for(output, job)
  proved require @progress[lane].next == @progress[lane].end

  claim if succeeds {
    @busy == without_lane(old @busy, lane)
      and @differs_only_in(lane, old self)
      and @accounts_for(output, job)
  }

  claim never panics
  claim terminates

  layout = @progress[lane].layout
  proof unfold job.tables.book().holds(layout.bottom(), @stacks.state(lane), 0, @cards_left[lane])
  if @cards_left[lane] > 0 or not layout.is_starting_stack(@stacks.remove(lane)) {
    fail Mismatch {}
  }

  @busy = without_lane(@busy, lane)
}

// Gives a lane that has no work a made-up collection, which is thrown away.
fn Decoder.rest(edit self, lane: Lane, job: Job) {
  proved require not has(@busy, lane), not has(@large, lane)

  claim @view(lane).can_find(job) and @differs_only_in(lane, old self)
  claim never panics

  @stacks.put_dummy(lane)
  @hands[lane] = Hand.new()
  (@found.counts[lane], @sizes[lane]) = (0, row_size)
}

// Moves on to the next collection that the lane can take part in rounds with. Returns false if its
// batch has no more.
inline fn Decoder.start_collection(
  edit self,
  lane: Lane,
  job: Job,
  edit output: [List<u32>],
) -> Bool fails Mismatch {
  proved require has(@busy, lane), @view(lane).is_between(job), @accounts_for(output, job)

  claim if succeeds {
    if result {
      @view(lane).can_find(job)
    } else {
      @view(lane).is_between(job) and @progress[lane].next == @progress[lane].end
    }
  }

  claim if succeeds {
    @differs_only_in(lane, old self)
      and @accounts_for(output, job)
      and @progress[lane].end - @progress[lane].next
        <= old @progress[lane].end - old @progress[lane].next
  }

  claim never panics
  claim terminates

  spec before = self
  while @progress[lane].next < @progress[lane].end {
    invariant @view(lane).is_between(job)
      and @differs_only_in(lane, before)
      and @accounts_for(output, job)
    invariant @progress[lane].end == before.progress[lane].end
      and @progress[lane].next >= before.progress[lane].next
    decreases @progress[lane].end - @progress[lane].next

    size = @pop_size(lane, job)
    if size > 0 and size <= max_tree_size and @stacks.make_ready(lane) {
      @start_finding(lane, job, u16(size))
      return true
    }

    proof if size == 0 {
      unfold Work { cards: [], state: @stacks.state(lane) }.popped_to(job.spans(), 0)
    }

    cards: List<u32> = if size > 0 { @pop_slowly(lane, job, size, []) } else { [] }
    @hand_over(lane, cards, job, edit output)
  }

  false
}

inline fn Decoder.pop_size(edit self, lane: Lane, job: Job) -> u32 fails Mismatch {
  proved require has(@busy, lane),
    @view(lane).is_between(job),
    @progress[lane].next < @progress[lane].end

  claim if succeeds {
    @view(lane).leads_to_goal(
      Work { cards: [], state: @stacks.state(lane) }.popped_to(job.spans(), result),
      job,
    ) and @differs_only_in(lane, old self)
  }

  claim never panics
  claim terminates

  spec before = @view(lane)
  sizes = job.tables.sizes
  size = if @stacks.is_ready(lane) and sizes.known_span_at(u32(@stacks.tops[lane])) is some(span) {
    proof { symbols.top_in_span(sizes.spans, before.state, span) }

    @stacks.pop_span(lane, span)
    span.symbol
  } else {
    @stacks.with_stack(lane, (edit stack) => sizes.pop(edit stack))
  }

  prove symbols.top_symbol(sizes.spans, before.state)
    == Top { symbol: size, rest: @stacks.state(lane) }
  if size > @cards_left[lane] { fail Mismatch {} }
  @cards_left[lane] -= size
  proof a_collection_starts(before, @view(lane), job)
  size
}

inline fn Decoder.start_finding(edit self, lane: Lane, job: Job, size: u16) {
  proved require @view(lane).is_clear()

  claim @view(lane).has_cards(job.spans()) and @view(lane).held() == [] and @sizes[lane] == size
  claim @differs_only_in(lane, old self)
  claim never panics
  claim terminates

  (@found.counts[lane], @sizes[lane]) = (0, size)
  if size > max_hand_size {
    @trees[lane] = LargeCollection.new(job.tables.catalog.cards.size, size)
    @large = with_lane(@large, lane)
  }
}

fn LargeCollection.new(key_count: Size, size: Size) -> LargeCollection {
  require key_count <= catalog.no_key, size <= max_tree_size

  claim result.tree.keys == [] and result.tree.room() >= key_count and result.cards == []
  claim never panics

  var cards = List<u32>()
  cards.reserve_exact(size)
  LargeCollection { tree: KeyTree.new(key_count), cards }
}

// Puts a lane's finished collection in its place.
inline fn Decoder.hand_over(
  edit self,
  lane: Lane,
  take cards: List<u32>,
  job: Job,
  edit output: [List<u32>],
) {
  proved require has(@busy, lane), @view(lane).is_clear(), @accounts_for(output, job)
  proved require @view(lane).leads_to_goal(Work { cards, state: @stacks.state(lane) }, job)

  claim @has_finished_one(lane, old self, job) and @accounts_for(output, job)
  claim never panics

  output[@progress[lane].next] = cards
  @progress[lane].next += 1
}

inline fn Decoder.finish_collection(edit self, lane: Lane, job: Job, edit output: [List<u32>]) {
  proved require has(@busy, lane), @view(lane).is_finding(job), @accounts_for(output, job)

  claim @has_finished_one(lane, old self, job) and @accounts_for(output, job)
  claim never panics
  claim terminates

  spec work = work_on(job.spans(), @view(lane).held(), @stacks.state(lane))
  proof {
    unfold work.popped_to(job.spans(), @sizes[lane])
    keys.cards_ascend(job.spans(), @view(lane).held())
  }

  is_whole = @found.counts[lane] == @sizes[lane]
  if is_whole and not has(@large, lane) {
    @post(lane, job, edit output)
    return
  }

  var cards = @take_found(lane, job.tables.catalog)
  if not is_whole { cards = @pop_slowly(lane, job, @sizes[lane], cards) }
  @hand_over(lane, cards, job, edit output)
}

// Does what `hand_over` would with the cards in the lane's hand, by way of the outbox.
inline fn Decoder.post(edit self, lane: Lane, job: Job, edit output: [List<u32>]) {
  proved require has(@busy, lane), not has(@large, lane), @view(lane).has_cards(job.spans())
  proved require @view(lane)
    .leads_to_goal(work_on(job.spans(), @view(lane).held(), @stacks.state(lane)), job)
  proved require @accounts_for(output, job)

  claim @has_finished_one(lane, old self, job) and @accounts_for(output, job)
  claim never panics
  claim terminates

  cards_by_key = job.tables.catalog.cards
  if @outbox.is_full() { @outbox.deliver(cards_by_key, edit output, job.goal) }

  proof keys.card_of_each_key(job.spans(), @view(lane).held())
  @outbox.add(
    edit @hands[lane],
    Int(@found.counts[lane]),
    @progress[lane].next,
    job.goal,
    cards_by_key,
  )
  @progress[lane].next += 1
}

// Empties the lane's hand or tree, and returns its cards.
fn Decoder.take_found(edit self, lane: Lane, catalog: Catalog) -> List<u32> {
  proved require @view(lane).has_cards(catalog.spans())

  spec held = (old self).view(lane).held()

  claim result == cards_of(catalog.spans(), held)
  claim @view(lane).is_clear() and @differs_only_in(lane, old self)
  claim never panics
  claim terminates

  if not has(@large, lane) {
    return @hands[lane].take_cards(Int(@found.counts[lane]), catalog.cards)
  }

  @large = without_lane(@large, lane)
  @hands[lane] = Hand.new()
  @trees[lane].tree = KeyTree.new(0)
  var cards = @trees[lane].cards.take()
  proof ranks.only_one_sorting(cards_of(catalog.spans(), held), cards)
  numbers.sort_u32s(edit cards)
  cards
}

fn Decoder.pop_slowly(edit self, lane: Lane, job: Job, size: u32, found: [u32]) -> List<u32> {
  require found.size <= size

  spec start = Work { cards: numbers.sorted_copy(found), state: (old self).stacks.state(lane) }

  claim Work { cards: result, state: @stacks.state(lane) } == start.popped_to(job.spans(), size)
  claim @differs_only_in(lane, old self)
  claim never panics
  claim terminates

  @stacks.with_stack(lane, (edit stack) => multiset.pop(edit stack, job.tables.cards, size, found))
}

// Does the rest of a lane's batch by itself.
fn Decoder.finish_batch(edit self, lane: Lane, job: Job, edit output: [List<u32>]) fails Mismatch {
  proved require has(@busy, lane), @view(lane).is_finding(job), @accounts_for(output, job)

  claim if succeeds {
    @busy == without_lane(old @busy, lane)
      and @differs_only_in(lane, old self)
      and @accounts_for(output, job)
  }

  claim never panics
  claim terminates

  spec before = self
  @finish_collection(lane, job, edit output)
  while @progress[lane].next < @progress[lane].end {
    invariant @view(lane).is_between(job)
      and @differs_only_in(lane, before)
      and @accounts_for(output, job)
    decreases @progress[lane].end - @progress[lane].next

    size = @pop_size(lane, job)
    @hand_over(lane, @pop_quickly(lane, job, size), job, edit output)
  }

  @end_batch(lane, job, output)
}

fn Decoder.pop_quickly(edit self, lane: Lane, job: Job, size: u32) -> List<u32> {
  proved require @view(lane).is_clear()

  spec start = Work { cards: [], state: (old self).stacks.state(lane) }

  claim Work { cards: result, state: @stacks.state(lane) } == start.popped_to(job.spans(), size)
  claim @view(lane).is_clear() and @differs_only_in(lane, old self)
  claim never panics
  claim terminates

  var stack = @stacks.remove(lane)
  cards = quick.pop(edit stack, job.tables.cards, job.tables.catalog, edit @hands[lane], size)
  @stacks.put(lane, stack)
  cards
}

// Finds the card on top of each stack. Returns the busy lanes that have an unknown one.
simd fn Decoder.find_keys(edit self, job: Job) -> LaneSet {
  claim every lane in 0..lane_count {
    @has_key(lane, job.spans(), not has(result, lane))
      and (has(@busy, lane) or not has(result, lane))
  }

  claim @found.counts == old @found.counts
  claim never panics
  claim terminates

  simd512.enable()
  simd.enable_gathers()
  catalog = job.tables.catalog
  var slots = [u32(0); lane_count], offsets = [Word(0); lane_count]
  for lane in 0..lane_count { slots[lane] = u32(@stacks.tops[lane]) }
  guesses = catalog.guess_keys_at(slots)
  (starts, slot_counts) = catalog.slots_of(guesses)
  for lane in 0..lane_count { offsets[lane] = @stacks.tops[lane] - starts[lane] }
  for lane in 0..lane_count { @keys[lane] = Key(guesses[lane]) }
  for lane in 0..lane_count { @found.offsets[lane] = offsets[lane] }
  for lane in 0..lane_count { @found.slot_counts[lane] = slot_counts[lane] }

  var unknown = LaneSet(0)
  for lane in members(lanes_where(lane => offsets[lane] >= slot_counts[lane])) {
    invariant every k in 0..lane_count {
      (has(@busy, k) or not has(unknown, k))
        and if has(_rest.left, k) {
          @keys[k] < job.spans().size and @found.slot_counts[k] > 0
        } else {
          @has_key(k, job.spans(), not has(unknown, k))
        }
    }

    if catalog.key_after(guesses[lane], slots[lane]) is some(key) {
      @keys[lane] = key
      @found.offsets[lane] = @stacks.tops[lane] - catalog.slots[key].start()
      @found.slot_counts[lane] = catalog.slots[key].count()
    } else {
      // Any card will do for a made-up collection.
      @found.offsets[lane] = 0
      if has(@busy, lane) { unknown = with_lane(unknown, lane) }
    }
  }

  unknown
}

// Adds each lane's card to its collection, and notes where it goes.
simd fn Decoder.add_keys(edit self, catalog: Catalog) {
  spec spans = catalog.spans()

  proved require every lane in 0..lane_count {
    @view(lane).has_cards(spans) and @found.counts[lane] < @sizes[lane] and @keys[lane] < spans.size
  }

  claim every lane in 0..lane_count {
    held = (old self).view(lane).held()
    @view(lane).has_added_to((old self).view(lane), @keys[lane], spans)
      and @found.lower[lane] == below(held, @keys[lane])
      and @found.copies[lane] == copies_of(held, @keys[lane]) + 1
  }

  claim @found.offsets == old @found.offsets and @found.slot_counts == old @found.slot_counts
  claim never panics
  claim terminates

  simd512.enable()
  spec before = self
  var counts = [u16(0); lane_count]
  for lane in 0..lane_count { counts[lane] = u16(@found.counts[lane]) }
  var (lower, same) = add_to_hands(edit @hands, counts, @keys, @large)
  for lane in members(@large) {
    invariant every k in 0..lane_count {
      if has(_rest.left, k) {
        has(@large, k) and view_of(@trees[k]) == view_of(before.trees[k])
      } else {
        is_rank(before.view(k).held(), @keys[k], lower[k], same[k])
          and (not has(@large, k)
            or view_of(@trees[k]) == view_of(before.trees[k]).with_key(@keys[k], spans))
      }
    }

    invariant @trees.size == lane_count

    proof ranks.below_grows(@trees[lane].tree.keys, @keys[lane], @keys[lane] + 1)
    run = @trees[lane].tree.add(@keys[lane])
    @trees[lane].cards.push(catalog.cards[@keys[lane]])
    (lower[lane], same[lane]) = (u16(run.start), u16(run.copies - 1))
  }

  for lane in 0..lane_count { @found.lower[lane] = lower[lane] }
  for lane in 0..lane_count { @found.copies[lane] = u64(same[lane]) + 1 }
  for lane in 0..lane_count { @found.counts[lane] += 1 }
  prove every lane in 0..lane_count {
    @view(lane).has_added_to(before.view(lane), @keys[lane], spans)
  } by {
    a_key_is_added(before.view(lane), @view(lane), @keys[lane], spans)
  }
}

type Shorts = [u16; lane_count]

// Adds a key to each hand, and returns how many of its keys were lower, and how many were the same.
// The `large` lanes get answers that mean nothing, and hands that have to be replaced.
inline fn add_to_hands(
  edit hands: [Hand; lane_count],
  counts: Shorts,
  added: Shorts,
  large: LaneSet,
) -> (Shorts, Shorts) {
  proved require every lane in 0..lane_count {
    has(large, lane)
      or (counts[lane] < max_hand_size
        and added[lane] < catalog.no_key
        and hands[lane].holds(hands[lane].first(counts[lane])))
  }

  claim every lane in 0..lane_count {
    held = (old hands)[lane].first(counts[lane])
    has(large, lane)
      or (is_rank(held, added[lane], result.0[lane], result.1[lane])
        and hands[lane].holds(inserted(held, added[lane])))
  }

  claim never panics
  claim terminates

  spec before = hands
  var lower = [u16(0); lane_count], same = [u16(0); lane_count]

  // Most hands have only one row, so the rest are left to a loop of their own.
  for row in reverse 1..max_rows {
    invariant every k in 0..lane_count {
      has(large, k)
        or has_gained(hands[k], before[k].first(counts[k]), added[k], lower[k], same[k], row)
    }

    invariant every k in 0..lane_count { not has(large, k) or (lower[k] == 0 and same[k] == 0) }

    for lane in members(except(lanes_where(lane => counts[lane] >= u16(row * row_size)), large)) {
      invariant every k in 0..lane_count {
        not has(_rest.left, k) or (not has(large, k) and counts[k] >= row * row_size)
      }

      invariant every k in 0..lane_count {
        first = if has(_rest.left, k) { row + 1 } else { row }
        has(large, k)
          or has_gained(hands[k], before[k].first(counts[k]), added[k], lower[k], same[k], first)
      }

      rank = hands[lane].add_to_row(row, added[lane])
      lower[lane] += rank.lower
      same[lane] += rank.same
    }
  }

  var first_lower = [u16(0); lane_count], first_same = [u16(0); lane_count]
  for lane in 0..lane_count {
    invariant every k in 0..lane {
      held = before[k].first(counts[k])
      first_lower[k] + first_same[k] <= row_size
        and (has(large, k)
          or (hands[k].is_adding(held, added[k], 0)
            and Rank { lower: first_lower[k], same: first_same[k] }.is_among(held, added[k], 0, 1)))
    }

    rank = hands[lane].add_to_row(0, added[lane])
    (first_lower[lane], first_same[lane]) = (rank.lower, rank.same)
  }

  for lane in 0..lane_count { lower[lane] += first_lower[lane] }
  for lane in 0..lane_count { same[lane] += first_same[lane] }
  prove every lane in 0..lane_count {
    has(large, lane) or hands[lane].holds(inserted(before[lane].first(counts[lane]), added[lane]))
  } by {
    hand.adding_ends(hands[lane], before[lane].first(counts[lane]), added[lane])
  }

  (lower, same)
}
