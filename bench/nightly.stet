// Times a game's nightly save and reload, and some lookups of single players.
//
//   stet build bench/nightly.stet && tmp/nightly [PLAYERS]
import cardpack { Card, Model }
import crc
import io
import parallel
import random

const default_player_count = 10_000_000
const catalog_size = 20_000
const lookup_count = 1000

// The card numbers, which have gaps, from the most popular card to the least.
fn made_up_catalog() -> List<Card> {
  var rng = random.new(1), number = Card(1000), catalog = List<Card>()
  for _ in 0..catalog_size {
    number += u32(1 + rng.below(50))
    catalog.push(number)
  }

  rng.shuffle(edit catalog)
  catalog
}

// The card of rank r turns up in proportion to about 1 / (r + 2)^1.1.
fn made_up_card(edit rng: random.Rng, catalog: [Card]) -> Card {
  first = 2.0.pow(-0.1)
  last = (F64(catalog_size) + 2.0).pow(-0.1)
  rank = 1.0 / (first + (last - first) * rng.float()).powi(10) - 2.0
  catalog[rank.to_int_clamped(0, catalog_size - 1)]
}

fn made_up_collection(player: Int, catalog: [Card]) -> List<Card> {
  var rng = random.new(player)
  size = if rng.below(2000) == 0 {
    300 + rng.below(4701)
  } else if rng.chance(0.01) {
    0
  } else {
    (2.79 + 0.85 * rng.normal()).exp().to_int() else panic("finite")
  }

  if rng.chance(0.005) { return List.filled(size, made_up_card(edit rng, catalog)) }
  List.filled_by(size, _ => made_up_card(edit rng, catalog))
}

fn timed<T, E>(label: Str, edit total: Duration, work: fn() -> T fails E) -> T fails E {
  start = Clock.monotonic()
  answer = work()
  elapsed = Clock.monotonic() - start
  total += elapsed
  io.print_error("{label.pad_end(10)}{elapsed.float_seconds().to_fixed(3)} s")
  answer
}

fn main() {
  player_count = match Env.args() {
    [count] => Size(count.to_int() else panic("PLAYERS must be a number"))
    else => default_player_count
  }

  catalog = made_up_catalog()
  collections = parallel.filled_by(player_count, player => made_up_collection(player, catalog))

  var total = 0s, rng = random.new(2)
  model = timed("learn", edit total, () => Model.learn(collections))
  batches = timed("pack", edit total, () => model.pack(collections))
  unpacked = timed("unpack", edit total, () => model.unpack(batches))
  players = List.filled_by(lookup_count, _ => rng.below(player_count))
  found = timed("lookups", edit total, () => players.map(player => {
    neighbors = model.unpack_batch(batches[player / cardpack.default_batch_size])
    neighbors[player % cardpack.default_batch_size]
  }))

  io.print_error("total     {total.float_seconds().to_fixed(3)} s")

  parallel.each_index(player_count, player => {
    if unpacked[player] != collections[player].sorted() { panic("the cards changed") }
  })

  if found != players.map(player => unpacked[player]) { panic("a lookup found other cards") }

  // Standard output has no times, so that two builds can be compared by it.
  var checksum = u32(0)
  for batch in batches { checksum = crc.crc32c(checksum, batch[..batch.size - 4]) }
  Console.print("{collections.sum(collection => collection.size).with_commas()} cards")
  Console.print("{batches.sum(batch => batch.size).with_commas()} bytes, checksum {checksum}")
}
