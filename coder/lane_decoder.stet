// Unpacks many batches at once on one core, with a batch in each lane.
//
// In each round, every lane pops one card. Between rounds, the few lanes that need it get attention
// of their own, such as to start a collection or a batch. At anything unusual, such as an unknown
// card or the bottom of a stack, multiset.pop finishes that lane's collection.
import cpu/simd
import cpu/simd512
import sorted/numbers
import ./ans { Stack }
import ./catalog { Catalog, Key }
import ./distribution { Distribution }
import ./hand { Hand, max_hand_size, max_rows, row_size }
import ./key_tree { KeyTree, max_tree_size }
import ./lanes { Found, Lanes }
import ./lane_set {
  Lane, LaneSet, all_lanes, except, has, lane_count, lanes_where, members, with_lane, without_lane,
}
import ./lane_math { Word }
import ./multiset
import ./outbox { Outbox }
import ./quick
import ./tables { Tables }

// A batch's stack, how many cards it's said to hold, and where in the output its collections go.
pub data Job { stack: Stack, card_count: Size, start: Size, end: Size }

// A stack didn't hold what it was said to.
pub data Mismatch {}

// A round costs the same however many lanes are busy. With fewer than this, it's quicker to finish
// their batches one at a time.
const min_busy_lanes = lane_count / 2

type Progress { next: Size = 0, end: Size = 0, cards_left: Size = 0 }
type LargeCollection { tree: KeyTree, cards: List<u32> }

type Decoder {
  hands: [Hand; lane_count],
  stacks: Lanes,
  found: Found,
  keys: [Key; lane_count],
  // The size of the collection that each lane is on.
  sizes: [u16; lane_count],
  progress: [Progress; lane_count],
  // The lanes in `large` use these in place of their hands.
  trees: List<LargeCollection>,
  large: LaneSet,
  busy: LaneSet,
  jobs_started: Size,
  outbox: Outbox,
}

// Fills `output`, which starts as empty collections, from the jobs numbered 0 to `job_count - 1`.
pub simd fn unpack(
  tables: Tables,
  job_count: Size,
  job_at: fn(Size) -> Job?,
  edit output: [List<u32>],
) fails Mismatch {
  simd512.enable()
  zeros = [Word(0); lane_count]
  var decoder = Decoder {
    hands: [Hand.new(); lane_count],
    stacks: Lanes.new(:shrinking),
    found: Found { offsets: zeros, slot_counts: zeros, lower: zeros, copies: zeros, counts: zeros },
    keys: [0; lane_count],
    sizes: [0; lane_count],
    progress: [Progress {}; lane_count],
    trees: List.filled(lane_count, LargeCollection { tree: KeyTree.new(0), cards: [] }),
    large: 0,
    busy: 0,
    jobs_started: 0,
    outbox: Outbox.new(),
  }

  // These lanes have come to the end of a collection, or can go no further with it.
  var stopped = all_lanes
  loop {
    for lane in members(stopped) {
      if has(decoder.busy, lane) { decoder.finish_collection(lane, tables, edit output) }

      while not decoder.start_collection(lane, tables, edit output) {
        if decoder.jobs_started == job_count {
          decoder.rest(lane)
          break
        }

        decoder.start_job(lane, job_at(decoder.jobs_started) else fail Mismatch {})
      }
    }

    if decoder.busy.count_ones() < min_busy_lanes { break }
    stopped = decoder.find_keys(tables.catalog)
    if stopped != 0 { continue }

    decoder.add_keys(tables.catalog)
    decoder.stacks.pop_cards(decoder.found)
    stopped = lanes_where(lane => decoder.found.counts[lane] == decoder.sizes[lane])
    for lane in members(lanes_where(lane => not decoder.stacks.is_ready(lane))) {
      if not has(decoder.busy, lane) or not decoder.stacks.make_ready(lane) {
        stopped = with_lane(stopped, lane)
      }
    }
  }

  for lane in members(decoder.busy) { decoder.finish_job(lane, tables, edit output) }
  decoder.outbox.deliver(tables.catalog.cards, edit output)
}

fn Decoder.start_job(edit self, lane: Lane, take job: Job) {
  @progress[lane] = Progress { next: job.start, end: job.end, cards_left: job.card_count }
  @stacks.put(lane, job.stack)
  @busy = with_lane(@busy, lane)
  @jobs_started += 1
}

// Gives a lane that has no work a made-up collection, which is thrown away.
fn Decoder.rest(edit self, lane: Lane) {
  @stacks.put_dummy(lane)
  @hands[lane] = Hand.new()
  (@found.counts[lane], @sizes[lane]) = (0, row_size)
}

// Moves on to the next collection that the lane can take part in rounds with. Returns false if its
// job has no more.
inline fn Decoder.start_collection(
  edit self,
  lane: Lane,
  tables: Tables,
  edit output: [List<u32>],
) -> Bool fails Mismatch {
  while @progress[lane].next < @progress[lane].end {
    size = @pop_size(lane, tables.sizes)
    if size > 0 and size <= max_tree_size and @stacks.make_ready(lane) {
      (@found.counts[lane], @sizes[lane]) = (0, u16(size))
      if size > max_hand_size { @start_large(lane, tables.catalog, size) }
      return true
    }

    if size > 0 {
      output[@progress[lane].next] = @pop_slowly(lane, tables.cards, size, [])
    }

    @progress[lane].next += 1
  }

  if has(@busy, lane) { @end_job(lane) }
  false
}

fn Decoder.end_job(edit self, lane: Lane) fails Mismatch {
  if @progress[lane].cards_left > 0 or not @stacks.remove(lane).is_empty() { fail Mismatch {} }
  @busy = without_lane(@busy, lane)
}

inline fn Decoder.pop_size(edit self, lane: Lane, sizes: Distribution) -> u32 fails Mismatch {
  size = if @stacks.is_ready(lane) and sizes.known_span_at(u32(@stacks.tops[lane])) is some(span) {
    @stacks.pop_span(lane, span)
    span.symbol
  } else {
    @stacks.with_stack(lane, (edit stack) => sizes.pop(edit stack))
  }

  if size > @progress[lane].cards_left { fail Mismatch {} }
  @progress[lane].cards_left -= size
  size
}

fn Decoder.start_large(edit self, lane: Lane, catalog: Catalog, size: u32) {
  @trees[lane].tree = KeyTree.new(catalog.cards.size)
  @trees[lane].cards.reserve_exact(size)
  @large = with_lane(@large, lane)
}

inline fn Decoder.finish_collection(
  edit self,
  lane: Lane,
  tables: Tables,
  edit output: [List<u32>],
) {
  (at, count) = (@progress[lane].next, Int(@found.counts[lane]))
  @progress[lane].next += 1
  if not has(@large, lane) and count == Int(@sizes[lane]) {
    if @outbox.is_full() { @outbox.deliver(tables.catalog.cards, edit output) }
    @outbox.add(edit @hands[lane], count, at)
    return
  }

  var cards = if not has(@large, lane) {
    @hands[lane].take_cards(count, tables.catalog.cards)
  } else {
    @finish_large(lane)
  }

  if count < Int(@sizes[lane]) { cards = @pop_slowly(lane, tables.cards, @sizes[lane], cards) }

  output[at] = cards
}

fn Decoder.finish_large(edit self, lane: Lane) -> List<u32> {
  @large = without_lane(@large, lane)
  @hands[lane] = Hand.new()
  @trees[lane].tree = KeyTree.new(0)
  var cards = @trees[lane].cards.take()
  numbers.sort_u32s(edit cards)
  cards
}

fn Decoder.pop_slowly(
  edit self,
  lane: Lane,
  cards: Distribution,
  size: u32,
  found: [u32],
) -> List<u32> {
  @stacks.with_stack(lane, (edit stack) => multiset.pop(edit stack, cards, size, found))
}

// Does the rest of a lane's job by itself.
fn Decoder.finish_job(edit self, lane: Lane, tables: Tables, edit output: [List<u32>])
    fails Mismatch {
  @finish_collection(lane, tables, edit output)
  for edit cards in output[@progress[lane].next..@progress[lane].end] {
    size = @pop_size(lane, tables.sizes)
    var stack = @stacks.remove(lane)
    cards = quick.pop(edit stack, tables.cards, tables.catalog, edit @hands[lane], size)
    @stacks.put(lane, stack)
  }

  @end_job(lane)
}

// Finds the card on top of each stack. Returns the lanes that have an unknown one.
simd fn Decoder.find_keys(edit self, catalog: Catalog) -> LaneSet {
  simd512.enable()
  simd.enable_gathers()
  var slots = [u32(0); lane_count], offsets = [Word(0); lane_count]
  for lane in 0..lane_count { slots[lane] = u32(@stacks.tops[lane]) }
  keys = catalog.guess_keys_at(slots)
  (starts, slot_counts) = catalog.slots_of(keys)
  for lane in 0..lane_count { offsets[lane] = @stacks.tops[lane] - starts[lane] }
  for lane in 0..lane_count { @keys[lane] = Key(keys[lane]) }
  for lane in 0..lane_count { @found.offsets[lane] = offsets[lane] }
  for lane in 0..lane_count { @found.slot_counts[lane] = slot_counts[lane] }

  var unknown = LaneSet(0)
  for lane in members(lanes_where(lane => offsets[lane] >= slot_counts[lane])) {
    if catalog.key_after(keys[lane], slots[lane]) is some(key) {
      @keys[lane] = key
      @found.offsets[lane] = @stacks.tops[lane] - catalog.slots[key].start()
      @found.slot_counts[lane] = catalog.slots[key].count()
    } else {
      unknown = with_lane(unknown, lane)
    }
  }

  unknown
}

// Adds each lane's card to its collection, and notes where it goes.
simd fn Decoder.add_keys(edit self, catalog: Catalog) {
  simd512.enable()
  var lower = [u16(0); lane_count], same = [u16(0); lane_count]
  for lane in members(@large) {
    edit large = @trees[lane]
    run = large.tree.add(@keys[lane])
    large.cards.push(catalog.cards[@keys[lane]])
    (lower[lane], same[lane]) = (u16(run.start), u16(run.copies - 1))
  }

  // Most hands have only one row, so the rest are left to a loop of their own.
  var counts = [u16(0); lane_count]
  for lane in 0..lane_count { counts[lane] = u16(@found.counts[lane]) }
  for row in reverse 1..max_rows {
    for lane in members(lanes_where(lane => counts[lane] >= u16(row * row_size)) & ~@large) {
      rank = @hands[lane].add_to_row(row, @keys[lane])
      lower[lane] += rank.lower
      same[lane] += rank.same
    }
  }

  // It takes less time to do this for every lane than to leave out the large ones.
  var first_lower = [u16(0); lane_count], first_same = [u16(0); lane_count]
  for lane in 0..lane_count {
    rank = @hands[lane].add_to_row(0, @keys[lane])
    (first_lower[lane], first_same[lane]) = (rank.lower, rank.same)
  }

  for lane in 0..lane_count {
    lower[lane] += if @sizes[lane] > max_hand_size { 0 } else { first_lower[lane] }
  }

  for lane in 0..lane_count {
    same[lane] += if @sizes[lane] > max_hand_size { 1 } else { first_same[lane] + 1 }
  }

  for lane in 0..lane_count { @found.lower[lane] = lower[lane] }
  for lane in 0..lane_count { @found.copies[lane] = same[lane] }
  for lane in 0..lane_count { @found.counts[lane] += 1 }
}
