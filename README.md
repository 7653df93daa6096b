# cardpack
This Stet package stores players' trading-card collections without paying for the order of the cards. On two million made-up collections, that makes them a third smaller than the best coder that keeps the order could.

It takes a collection in either of two forms. A card is any `u32`.
- **Use plain lists,** which have a card for each copy, if players own few copies of each card. They're the faster form for that, but every copy costs time and memory.
- **Use entries,** each a card and a `u32` quantity, if players own several copies of their cards or may ever hoard one. Time, memory and bytes then go by the number of entries. Eight cards out of 1,024, with one to four copies each, take about 10.1 bytes as entries and 19.8 as a plain list.

## Packing and unpacking
Add the package to your program with `stet add PATH/TO/THIS/FOLDER game/cardpack`. Then learn a model from some typical collections, and pack with it.

```stet
import game/cardpack { Card, Model }

fn main() {
  collections: List<List<Card>> = [[25, 4, 25, 150], [], [7, 7, 7]]

  model = Model.learn(collections)
  batches = model.pack(collections)  // Store these…
  saved_model = model.to_bytes()  // …and this.

  loaded = Model.from_bytes(saved_model)
  unpacked = loaded.unpack(batches, max_items: 1_000_000)
  Console.print("{unpacked}")  // [[4, 25, 25, 150], [], [7, 7, 7]]
}
```

| For plain lists | For entries | What it does |
|-|-|-|
| `Model.learn` | `Model.learn_entries` | It learns how common each card and each size of collection is, and for entries each quantity. |
| `pack` | `pack_entries` | It packs into batches that each stand alone. Collection `i` is in batch `i / batch_size`, and that size is 1,024 by default. |
| `unpack` | `unpack_entries` | It joins the batches' collections, or fails with a `BadBatch`, which says which one was refused and why. |
| `pack_batch` | `pack_entries_batch` | It packs one batch. |
| `unpack_batch` | `unpack_entries_batch` | It unpacks one batch, or fails with a `Refusal`. demo/main.stet reads one player's cards this way. |

The first three rows use all cores. Collections come back in their places, with their cards in ascending order. Any model packs either form, though it does best on the one that it was learned from. Every call that unpacks reads either kind of batch, and one call may mix them.

Entries may come in any order. Those for the same card add up, and a card whose total is 0 isn't owned. If a total passes 4,294,967,295, learning and packing fail with `TooManyCopies`, which has the collection's `position` and the `card`.

A plain list can have up to `max_collection_size` cards, which is also 4,294,967,295. A collection with more copies than that can only be read as entries. Learning and packing panic at a longer list, at a player with entries for every card there is, and at totals that no machine could hold, such as a batch of over 2^56 cards. A `batch_size` of 0 panics too.

**Keep track of which players each batch holds.** If a whole batch is missing, repeated or out of order, nothing refuses it, and players get each other's cards.

## Giving cards to a player
`give` adds entries to what one player owns, and returns the batch to store in place of the old one. The position is within that batch, and counts from 0.

```stet
import game/cardpack { Entry, Model }

fn main() {
  collections: List<List<Entry>> = [[Entry { card: 25, quantity: 3 }], []]
  model = Model.learn_entries(collections)
  var batch = model.pack_entries_batch(collections)

  gift = [Entry { card: 9, quantity: 2 }, Entry { card: 4, quantity: 1 }]
  batch = model.give(batch, 1, gift, max_items: 1_000_000)
  Console.print("{model.unpack_batch(batch, max_items: 1_000_000)}")  // [[25, 25, 25], [4, 9, 9]]
}
```

The new batch is of the same kind as the old one. Otherwise the call fails with a `GiftFailure`, which is the first of these that's true:

| Failure | When |
|-|-|
| `refused(reason)` | The old batch can't be read, even if the gift is empty. |
| `no_such_position(missing)` | The batch doesn't have that position. The failure has the `position` and the `collection_count`. |
| `too_many_copies(excess)` | A card's total would pass 4,294,967,295. The failure has the `position` and the lowest such `card`. |
| `too_large(limit)` | The new batch would be over `max_items`, or else the player's collection would be over `max_collection_size`. |

**Make the gifts to one batch in turn,** each to the batch that the last one returned. If two start from the same bytes, whichever is stored last lacks the other's cards, even if they're for different players.

## Limiting memory with `max_items`
A few bytes can stand for billions of cards. `max_items` limits what one batch may hold, and there's no limit unless you pass it. It counts collections and entries when a batch of entries is read as entries or given to, and otherwise collections and copies. A batch that's over it is refused in little memory. Pass it in these cases:

- **A batch of entries may be read as lists,** even if it's your own. That takes 4 bytes for every copy, and time to match. 1,024 players with 10,000,000 copies of one card each pack into a tiny batch, and need 41 GB as lists.
- **You give to a batch of plain lists.** A mistyped quantity in the billions takes tens of gigabytes and slows each later call on that batch, and no call takes it back. The limit applies to both the old batch and the new one.
- **A batch comes from someone else.** The checksum catches accidents, and not forgery, so a forged batch can ask for all your memory or for hours of work. Also limit how many batches you pass at once, since all the others may be unpacked before a bad one is reported.

A gift to a batch of entries can put it over the same limit as lists. With a limit of 100,000, a gift of 1,000,000 copies of a card is accepted, and reading the batch as lists then fails for all its players. So have all your servers read entries before any player gets such quantities.

## Keeping models
A batch can only be unpacked by the model that packed it, whose `fingerprint` it records. So keep each model until none of its batches is left, and only load models that you trust.

**When a new set comes out, learn a new model and repack with it,** by unpacking with the old one and packing with the new. A card that a model has never seen still packs, but it's spelled out for every copy or entry, which can take over 6 bytes. Gifts pay that too, since they keep their batch's model. For example, 1,024 players with 24 cards each from a new set of 300 take about 155,000 bytes with a model of two million earlier players. They take 98,304 unpacked, and about 15,000 with a model of their own.

## Upgrading
Every stored batch and model still opens. A version that doesn't know a tag refuses it as `wrong_format`, so upgrade every reader before a server writes one of these:

| What's written | Its tag | Which versions refuse it |
|-|-|-|
| A batch of entries, or a model that knows quantities | `CPE1` or `CPM2` | Those from before entries were added |
| A batch of plain lists in which a collection has more than 1,000 cards, not all the same | `CPB2` | Those from before the seed was added (see "How it works") |

Everything else has the tag `CPB1` or `CPM1`, and the bytes that it always did. A gift can turn a `CPB1` batch into `CPB2`. If a version from before the seed packed such a large collection, even a gift of nothing does that, and wins back any saving that was lost.

## Size and speed
A batch's ideal is what its model would charge for all that it holds, in order, less the information in that order. A batch usually takes 40 to 60 bytes more than that, and at most 200 more.

Two million made-up lists, with 48 million cards from a catalog of 20,000, pack into 48.95 MB, and their model takes 0.12 MB. An ideal coder that keeps the order needs 71.89 MB, so the package saves 22.95 MB of the 23.01 MB that the order is worth. Two million collections of 24 entries, with over two trillion copies, pack into 64 MB.

These times are medians of five runs of the scripts in test/ and of bench/nightly.stet, all made in one sitting on four cores of a shared 2.1 GHz Xeon.

| Input | Learn | Pack | Unpack |
|-|-:|-:|-:|
| The two million lists | 0.06 s | 0.35 s | 0.35 s |
| The two million collections of entries | 0.5 s | 1.3 s | 1.4 s |
| Ten million lists, with 240 million cards | 0.3 s | 1.8 s | 1.9 s |
| The same, without AVX-512 | 0.3 s | 3.4 s | 3.2 s |
| The same, on one core | 0.8 s | 6.6 s | 5.8 s |
| One collection of a million entries | 0.8 s | 1.0 s | 1.2 s |
| One list of five million different cards | | 7.2 s | 6.6 s |

The ten million lists peak at 2.8 GB, nearly all of which is the collections, the batches and the unpacked copy. Unpacking one batch of 1,024 players takes about 1 ms. A gift takes about as long as unpacking its batch and packing it again, which is 2 ms for such a batch, and 3 to 4 s for a million entries given to a player who has as many.

## How it works
The coder is a stack of bits, known as ANS. To pack a collection, it pops bits to choose one of the remaining cards from a counting tree, and then pushes that card by its popularity. Unpacking runs the steps backward, and returns the borrowed bits. A batch's collections share one stack, so each borrows from those that were packed before it. A `CPB2` batch starts its stack with a seed of 24 fixed bytes, so that a large collection always has something to borrow.

One general coder handles any input, and faster ones write and read the same bytes. With 256 or more batches of plain lists, each core works on 64 at once, one in each vector lane. The general coder takes over for a collection that has an unknown card or more than 65,535 cards, and for a model with more than 65,535 different cards. The lanes also aren't used if the model expects more than one card in fifty to be unknown. AGENTS.md has a map of the code.

## What's proved
These hold for every model and every input, whichever coder runs. The claims are in laws/ and on the public calls.

- **Every collection comes back,** in its place and with the same cards in the same quantities, even if the model was saved and loaded in between. That holds whichever form it's packed and read in, and for batches from before the seed, unless a batch is over `max_items` or a list would be too long.
- **Shuffling never changes the bytes** that a model packs. The bytes packed from entries depend only on what each player owns.
- **A batch gets the seed just when it's of plain lists** and one of them has more than 1,000 cards, not all the same.
- **The calls for many batches do what those for one would,** and name the first batch that's refused.
- **Learning from entries and packing them fail just when a card's total is too large,** and name the first such collection and its lowest such card.
- **A gift adds just the gift,** and leaves every other player as they were. The new batch has the bytes of packing the new holdings afresh, and can be read as entries with the same `max_items`. A gift fails just as its table says.
- **Damage is refused.** Every call that unpacks refuses a batch that was cut short, had bytes added or had any one byte changed. It also refuses one that was packed by a model with another fingerprint, which is a hash of all that the model learned.
- **A refusal doesn't mislead.** Only a batch whose tag, length or checksum is wrong is called `truncated`, `wrong_format` or `damaged`. A whole one that needs another model is refused as `wrong_model`, with that model's fingerprint. Otherwise one that's over a limit is `too_large`, with `max_items` or else `max_collection_size`.
- **No batch gives more than `max_items`.** Quantities aren't turned into lists of copies by an `unpack_batch` or a `give` that fails, or by a gift to a batch of entries.
- **A saved model loads,** and then packs and unpacks as it did. Only bytes with the right length and checksum are loaded.
- **No bytes, however they were forged, make unpacking or loading panic,** as long as memory lasts. No call loops forever, indexes out of range or overflows.

### Where the proofs stop
- They don't limit time or memory. For example, a batch of plain lists is decoded copy by copy, even for a gift that then fails.
- `pack_batch`, `pack_entries_batch` and `give` are proved to panic only at the limits on size. `give` is meant to fail there instead, which is tested for plain lists, and not for a player who owns every card there is. `pack`, `pack_entries` and the calls that learn have no panics but those listed above, though no claim would catch a new one.
- Damage to more than one byte is left to a CRC-32C, which misses about one case in four billion. Two models can be forged to share their 64-bit fingerprint, and then one unpacks the other's batches as other cards.
- The lanes estimate each quotient by floats, which no proof follows. Each is checked on every call, and worked out again by integers if it's wrong. So the answer is proved exact, and it's only tested that the floats never need that help.
- The proofs trust the compiler, and the claims of Stet's libraries, such as for sorting, varints and checksums.

`stet add` still counts six guards and five loops as unproved, since it doesn't use all of a package's claims. `stet prove deps` proves them.

## What's only tested
- Tests compare the bytes with stored ones and with a plain encoder's. The proofs show that the coders follow the definition in reference/, but not that it's the format of older versions.
- The bound of 200 bytes over the ideal is tested on drawn batches of both kinds. It rests on the stack's bits being as good as random, so a model and a collection that were built to defeat the seed might take more.
- Speed and memory are tested, including that entries don't cost by their copies, and that the fast coders take ordinary input themselves.
- Tests check that learning counts correctly, and depends only on what each player owns. A wrong count could change the bytes, but never the cards that come back.
- Tests check which of `truncated`, `wrong_format` and `damaged` a broken batch gets, and why a saved model is refused.
