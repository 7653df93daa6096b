// Times gifts against unpacking a batch and packing it again, and makes some very large ones.
import cardpack { Card, Entry, Model }
import random
import ./support/trial { check, made_up_card, timed }

const batch_size = cardpack.default_batch_size
const round_count = 300

// This is loose enough for a busy machine, since the best rounds are compared.
const max_slowdown = 1.5

fn made_up_entries(edit rng: random.Rng, count: Size) -> List<Entry> {
  List.filled_by(count, _ => Entry { card: made_up_card(edit rng), quantity: 1 })
}

fn time_of<E>(work: fn() -> List<u8> fails E) -> Duration fails E {
  start = Clock.monotonic()
  _ = work()
  Clock.monotonic() - start
}

fn compare_with_repacking<E>(
  label: Str,
  give: fn() -> List<u8> fails E,
  repack: fn() -> List<u8> fails E,
) {
  var giving = 1h, repacking = 1h
  for _ in 0..round_count {
    giving = min(giving, time_of(give))
    repacking = min(repacking, time_of(repack))
  }

  Console.print("{label.pad_end(24)}{giving.micros()} us, and {repacking.micros()} us to repack")
  check(giving.float_seconds() < max_slowdown * repacking.float_seconds(), "{label} is too slow")
}

fn ordinary_gifts(edit rng: random.Rng) {
  Console.print("\nfive cards for one of {batch_size.with_commas()} players")
  owned = List.filled_by(batch_size, _ => made_up_entries(edit rng, 24))
  lists = owned.map(entries => entries.map(entry => entry.card))
  gift = made_up_entries(edit rng, 5)

  list_model = Model.learn(lists)
  of_lists = list_model.pack_batch(lists)
  compare_with_repacking(
    "give to lists",
    () => list_model.give(of_lists, 500, gift),
    () => list_model.pack_batch(list_model.unpack_batch(of_lists)),
  )

  entry_model = Model.learn_entries(owned)
  of_entries = entry_model.pack_entries_batch(owned)
  compare_with_repacking(
    "give to entries",
    () => entry_model.give(of_entries, 500, gift),
    () => entry_model.pack_entries_batch(entry_model.unpack_entries_batch(of_entries)),
  )
}

fn huge_gifts(edit rng: random.Rng, size: Size) {
  Console.print("\n{size.with_commas()} entries for a player who has as many")
  (owned, model) = (List.filled_by(size, i => Card(2 * i)), Model.learn([]))
  var gift = List.filled_by(size, i => Entry { card: Card(3 * i), quantity: 2 })
  rng.shuffle(edit gift)

  of_lists = model.pack_batch([owned])
  given_to_lists = timed("give to lists", () => model.give(of_lists, 0, gift))
  all_cards = owned + gift.map(entry => entry.card).repeat(2)
  check(given_to_lists == model.pack_batch([all_cards]), "the lists' bytes are wrong")

  hoards = owned.map(card => Entry { card, quantity: 4_000_000_000 })
  of_entries = model.pack_entries_batch([hoards])
  given_to_entries = timed("give to entries", () => model.give(of_entries, 0, gift))
  check(
    given_to_entries == model.pack_entries_batch([hoards + gift]),
    "the entries' bytes are wrong",
  )
}

fn main() {
  var rng = random.new(2027)
  ordinary_gifts(edit rng)
  huge_gifts(edit rng, 1_000_000)
}
