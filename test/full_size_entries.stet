// Runs the calls for entries on millions of them, and prints the times and the sizes.
import cardpack { Card, Entry, Model }
import parallel
import random
import ./support/trial { check, made_up_card, player_count, print_megabytes, timed }

// Mostly playsets, with a hoard of up to 2^27 copies now and then, so that any 24 have a total that
// fits.
fn made_up_entry(edit rng: random.Rng) -> Entry {
  most = if rng.chance(0.01) { 1 << rng.below(28) } else { 4 }
  Entry { card: made_up_card(edit rng), quantity: u32(1 + rng.below(most)) }
}

fn added_up(entries: [Entry]) -> List<Entry> {
  var cards = entries.map(entry => entry.card).sorted()
  cards.dedup()
  cards.map(card => {
    total = entries.sum(entry => if entry.card == card { entry.quantity } else { 0 })
    Entry { card, quantity: u32(total) }
  })
}

fn many_collections(edit rng: random.Rng) {
  collections = List.filled_by(player_count, _ => List.filled_by(24, _ => made_up_entry(edit rng)))
  copies = collections.sum(entries => entries.sum(entry => Int(entry.quantity)))
  Console.print(
    "\n{player_count.with_commas()} collections of 24 entries, {copies.with_commas()} copies"
  )

  model = timed("learn", () => Model.learn_entries(collections))
  batches = timed("pack", () => model.pack_entries(collections))
  unpacked = timed("unpack", () => model.unpack_entries(batches))
  check(unpacked == parallel.map(collections, added_up), "the entries changed")
  check(model.pack_entries(unpacked) == batches, "adding the entries up changed the bytes")
  print_megabytes("packed", 8.0 * F64(batches.sum(batch => batch.size)))
  print_megabytes("model", 8.0 * F64(model.to_bytes().size))
}

fn one_huge_collection(edit rng: random.Rng, size: Size) {
  Console.print("\none collection of {size.with_commas()} entries, with billions of copies each")
  owned = List.filled_by(size, i => Entry { card: Card(3 * i), quantity: u32.max_value() - u32(i) })
  var collections = [owned]
  rng.shuffle(edit collections[0])

  model = timed("learn", () => Model.learn_entries(collections))
  batch = timed("pack", () => model.pack_entries_batch(collections))
  unpacked = timed("unpack", () => model.unpack_entries_batch(batch))
  check(unpacked == [owned], "the entries changed")
}

fn main() {
  var rng = random.new(2027)
  many_collections(edit rng)
  one_huge_collection(edit rng, 1_000_000)
}
