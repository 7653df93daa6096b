# cardpack
A Stet package that stores players' trading-card collections without paying for the order of the cards. On two million made-up collections, that makes them a third smaller than the best coder that keeps the order could.

Add it to your program with `stet add PATH/TO/THIS/FOLDER game/cardpack`, and then:

```stet
import game/cardpack { Card, Model }

fn main() {
  collections: List<List<Card>> = [[25, 4, 25, 150], [], [7, 7, 7]]

  model = Model.learn(collections)
  batches = model.pack(collections)  // Store these…
  saved_model = model.to_bytes()  // …and this.

  loaded = Model.from_bytes(saved_model)
  Console.print("{loaded.unpack(batches)}")  // [[4, 25, 25, 150], [], [7, 7, 7]]
}
```

A card is any `u32`, and a collection is a list of up to 2^32 - 1 of them. Collections come back in their places, each with its cards in ascending order. demo/main.stet shows how to read just one player's.

| Call | What it does |
|-|-|
| `Model.learn(sample)` | Learns, on all cores, how popular each card is, and how common each size of collection. Cards and sizes that aren't in the sample still pack, but a new card can cost more than its 4 unpacked bytes (see "When a new set comes out"). |
| `model.to_bytes()`, `Model.from_bytes(bytes)` | Saves and loads a model. A batch needs the model that packed it, whose `fingerprint` it records. |
| `model.pack(collections, batch_size: 1024)` | Packs on all cores, into batches that each stand alone. Collection `i` is in batch `i / batch_size`. |
| `model.unpack(batches)` | Unpacks on all cores, or fails with a `BadBatch`, which says which one and why. |
| `model.pack_batch(collections)`, `model.unpack_batch(batch)` | Do the same for one batch. The failure is a `Refusal`. |

The checksum catches accidents, and not forgery, and a few bytes can stand for billions of cards. `max_items` limits how many collections and cards a batch may hold, and has no default. Pass it:
- whenever batches of entries may be read as lists, even your own
- with every gift to a batch of plain lists
- whenever a batch comes from someone else.

That limit is for each batch, so also limit how many batches you give `unpack`. Only load models that you trust.

## When a new set comes out
**Learn a new model, and repack with it.** A card that the model has never seen is spelled out for every copy in a plain list, and for every entry. With a model learned from two million players, and arbitrary 32-bit numbers, that's over 6 bytes each. For 1,024 players with 24 cards each, from a new set of 300:

| | Bytes |
|-|-:|
| Packed with the old model | about 155,000 |
| Not packed, at 4 bytes a card | 98,304 |
| Packed with a model learned from them | about 15,000 |

A gift keeps its batch's model, so new cards cost that much in gifts too. To repack, unpack with the old model and pack with the new one. Keep the old model until none of its batches is left.

## Cards with quantities
A collection can also be a list of entries, each a card and a `u32` quantity. Time, memory and bytes then go by the number of entries, and not of copies. Eight cards out of 1,024, with one to four copies each, take about 10.1 bytes, and 19.8 as a plain list.

```stet
import game/cardpack { Entry, Model }

fn main() {
  collections: List<List<Entry>> = [
    [Entry { card: 25, quantity: 3 }, Entry { card: 4, quantity: 1 }],
    [Entry { card: 9, quantity: 0 }],
  ]

  model = Model.learn_entries(collections)
  batches = model.pack_entries(collections)
  Console.print("{model.unpack_entries(batches)}")  // One of card 4 and three of 25, and then none.
  Console.print("{model.unpack(batches, max_items: 1_000_000)}")  // [[4, 25, 25, 25], []]
}
```

Entries may come in any order. Those for the same card add up, and a card whose total is 0 isn't owned. Each owned card comes back once, with its total, in ascending order of card.

| Call | What it does |
|-|-|
| `Model.learn_entries(sample)` | Learns how many players own each card, how many different cards they own, and which quantities are common. The model is saved and loaded like any other. |
| `model.pack_entries(collections, batch_size: 1024)` | Packs entries, as `pack` does lists. |
| `model.unpack_entries(batches)` | Unpacks to entries, or fails with a `BadBatch`. |
| `model.pack_entries_batch(collections)`, `model.unpack_entries_batch(batch)` | Do the same for one batch. |

- **A card's total can be up to 4,294,967,295.** Past that, learning and packing fail with `TooManyCopies`, which has the first such collection's `position` and its lowest such `card`.
- **Any model packs either form,** though it does best on the one that it was learned from.
- **Every call that unpacks reads either kind of batch,** and one call may mix them. Versions of this package from before entries refuse the new batches and models as `wrong_format`, so upgrade every reader before a server writes them.
- **`max_items`** counts collections and entries when a batch of entries is read as entries, and otherwise collections and copies.
- **Reading entries as lists takes 4 bytes of memory for every copy,** and time to match, however small the batch is. 1,024 players with 10,000,000 copies of one card each pack into a tiny batch, and need 41 GB as lists. So always pass `max_items` when `unpack` or `unpack_batch` may be given a batch of entries. One that's over it is refused in little memory.
- **A collection with more than `max_collection_size` copies** can only be read as entries. As lists, its batch is `too_large`.

## Giving cards to a player
`model.give(batch, position, gift)` adds a list of entries to what one player owns, and returns the batch to store in place of the old one. The position is within that batch, and counts from 0.

```stet
import game/cardpack { Card, Entry, Model }

fn main() {
  collections: List<List<Card>> = [[25, 4, 25], [], [7, 7, 7]]
  model = Model.learn(collections)
  var batch = model.pack_batch(collections)

  gift = [Entry { card: 9, quantity: 2 }, Entry { card: 4, quantity: 1 }]
  batch = model.give(batch, 1, gift, max_items: 1_000_000)
  Console.print("{model.unpack_batch(batch)}")  // [[4, 25, 25], [4, 9, 9], [7, 7, 7]]
}
```

The new batch is of the same kind as the old one, and has the bytes that packing the new holdings afresh would give. Otherwise the call fails with a `GiftFailure`, which is the first of these that's true:

| Failure | When |
|-|-|
| `refused(reason)` | The old batch can't be read, even if the gift is empty. The reason is a `Refusal`. |
| `no_such_position(missing)` | The batch doesn't have that position. It has the `position` and the `collection_count`. |
| `too_many_copies(excess)` | With what the player owns, a card's total would pass 4,294,967,295. It has the `position` and the lowest such `card`. |
| `too_large(limit)` | The new batch would be over `max_items`, or else the player's collection would be over `max_collection_size`. |

- **Pass `max_items` with every gift to a batch of plain lists,** even one that you trust. Such a batch takes time and memory for every copy, and tens of gigabytes for a quantity in the billions. So a mistyped quantity slows each later call on that batch, and no call takes it back. The limit applies to both the old batch and the new one, and counts as `unpack_entries_batch` does.
- **After a gift to a batch of entries, the same limit is only sure to do for reading entries,** since it counted entries and not copies. With a limit of 100,000, a gift of 1,000,000 copies of a card is accepted. Read as lists with that limit, the whole batch is then refused as `too_large`. So have all your servers read entries before any player gets such quantities.
- **Make the gifts to one batch in turn,** each to the batch that the last one returned. If two start from the same bytes, whichever is stored last lacks the other's cards, even if they're for different players.

## Upgrading
Every stored batch and model still opens. **Only a batch of plain lists in which a collection has more than 1,000 cards, not all the same, needs an upgraded reader.** It now has the tag `CPB2`, which earlier versions refuse as `wrong_format`. So upgrade every reader before a server packs such a batch, or makes a gift that returns one. All other batches, and all saved models, have the bytes that they always did.

Packing such a batch again gets back any saving that an earlier version lost. So does any gift to it, which means that even a gift of nothing changes its bytes.

## How it works
The coder is a stack of bits (ANS, with a 64-bit head and 32-bit words). To pack a collection, it pops bits to choose one of the remaining cards from a counting tree, and then pushes that card by its popularity. Unpacking runs the steps backward, and returns the borrowed bits. It has a counting tree too. A batch's collections share one stack, so each borrows from those that were packed before it. If a plain list has more than 1,000 cards, not all the same, the stack starts with a seed of 24 fixed bytes, so that there's always something to borrow.

A batch's ideal is what its model would charge for all that it holds, in order, less the information in that order. A batch usually takes about 40 bytes more than that, or 60 with a seed, and at most 200 more, whatever the cards' numbers and wherever each collection stands. A million cards, half of them card 1 and half card 2, take 56 bytes with a model of their own.

coder/multiset.stet has those steps. Entries are first added up (coder/totals.stet). Their different cards are then packed in that way, and each card's quantity by how common it is. The byte layouts are described in format/.

That general coder handles any input, and `pack_batch` always uses it, as do the calls that pack entries. The other calls have faster ones, which write and read the same bytes:

| Call | Its coder | How it's faster |
|-|-|-|
| `unpack_batch`, and the calls that unpack to entries | coder/quick.stet | It has fewer branches and shorter waits. |
| `pack` and `unpack`, with 256 batches or more, all of plain lists | coder/lane_encoder.stet and lane_decoder.stet | Each core works on 64 batches at once, one in each vector lane. |

They name cards by 16-bit keys (coder/catalog.stet). A collection of up to 288 cards is kept sorted in a few vectors (hand.stet), and a larger one in a wide counting tree (key_tree.stet). They pass a collection to the general coder if it has an unknown card or more than 65,535 cards, or reaches the bottom of the stack. They aren't used if the model has more than 65,535 different cards, and the lanes aren't if it expects more than one card in fifty to be unknown.

## Size and speed
test/full_size.stet makes up 2,000,000 collections, with 48 million cards from a catalog of 20,000.

| | |
|-|-:|
| An ideal coder that keeps the order | 71.89 MB |
| Packed, with headers and checksums | 48.95 MB |
| Saved | 22.95 MB |
| The information in the order | 23.01 MB |
| The model, stored once | 0.12 MB |

On four cores of a shared 2.1 GHz Xeon, packing them takes about 0.25 s, and so does unpacking.

test/full_size_entries.stet makes up 2,000,000 collections of 24 entries, with over two trillion copies, which pack into 64 MB. On four cores where the lists above took 0.5 s each way, two runs took about 0.6 s to learn, 1.1 and 1.8 s to pack, and 1.3 and 3.3 s to unpack. One collection of a million entries took about 2 s for each.

test/full_size_gifts.stet gives five cards to one of 1,024 players, which takes about 2 ms. That's as long as unpacking the batch and packing it again for entries, and a tenth longer for plain lists. A gift of a million entries, to a player who has as many, takes 2 to 2.5 s.

bench/nightly.stet times a nightly save and reload of 10,000,000 collections, with 240 million cards. On the same machine:

| | Four cores | Four cores, without AVX-512 |
|-|-:|-:|
| `Model.learn` | 0.2 s | 0.2 s |
| `pack` | 1.6 s | 3.1 s |
| `unpack` | 1.6 s | 2.7 s |
| 1,000 calls of `unpack_batch` | 0.8 s | 0.9 s |

Those are medians of nine runs, on a machine whose speed drifts. On one core, `pack` and `unpack` take three to four times as long. Its peak is 2.8 GB, nearly all of which is the collections, the batches and the unpacked copy.

## What's proved
These hold for every model and every input, whichever coder runs. The claims are in proved.stet and its parts, and on the calls in cardpack.stet and its parts.

- **Every collection comes back.** What `pack` returns, `unpack` accepts, unless a batch is over `max_items`. It gives each collection in its place, with the same cards in the same quantities, even if the model was saved and loaded in between. `unpack_batch` undoes `pack_batch` in the same way.
- **Every quantity comes back.** What `pack_entries` returns, `unpack_entries` accepts, unless a batch is over `max_items`. It gives each collection in its place, with each owned card once, in ascending order, and with its exact total.
- **Either kind of batch reads in either form.** Each player owns the same cards whether a batch is read as lists or as entries, even if one call mixes both kinds. Reading entries as lists fails if they have too many copies.
- **A batch without a seed still comes back,** in either form, however large its collections are. A batch gets the seed and the new tag just when it's of plain lists and one has more than 1,000 cards, not all the same. That the bytes without a seed are those of earlier versions is only tested.
- **Shuffling never changes the bytes.** With the same model, `pack` and `pack_batch` give the same bytes however each collection is ordered. The bytes from `pack_entries` and `pack_entries_batch` depend only on what each player owns.
- **Learning from entries and packing them fail just when a card's total passes 4,294,967,295,** and name the first such collection and its lowest such card.
- **A gift adds just the gift.** Whatever batch `give` returns can be read as entries with the same `max_items`. The player then owns what they did plus the gift, and every other player owns just what they did, in the same place.
- **The new batch has the bytes of packing the new holdings afresh,** in the old batch's form. So a gift of nothing, to a batch that this version packed, gives back the same bytes.
- **A gift fails just as its table above says,** with the details listed there.
- **The calls for many batches do what those for one would.** Each of `pack`'s batches has `pack_batch`'s bytes. `unpack` succeeds just when `unpack_batch` would accept every batch, and returns the same collections. Otherwise it names the first batch that's refused, with the same reason. The same holds of the calls for entries.
- **Damage is refused.** All four calls that unpack refuse a batch of either kind that was cut short anywhere, or had bytes added at its end, or had any one byte changed, or was packed by a model with another fingerprint. The fingerprint is a hash of all that a model learned, including its quantities.
- **A refusal doesn't mislead.** For a batch that this package packed, the reason is the first of these that's true:
  - `truncated`, `wrong_format` or `damaged`, if its tag, length or checksum is wrong. No intact batch gets one of these.
  - `wrong_model`, with the fingerprint that it needs, if the model has another.
  - `too_large` with `max_items`, if it's over that limit.
  - `too_large` with `max_collection_size`, if it's read as lists and one would be too long.
- **No batch gives more than `max_items`** collections and cards, or collections and entries.
- **Quantities aren't turned into lists of copies** by an `unpack_batch` or a `give` that fails, or by a gift to a batch of entries. The memory that this saves is only tested, and a batch of plain lists is still decoded copy by copy, even for a gift that then fails.
- **A saved model loads,** and then packs and unpacks as it did. `Model.from_bytes` accepts only bytes with the right length and checksum.
- **No bytes, however they were forged, make a call that unpacks, or `Model.from_bytes`, panic or loop forever,** as long as memory lasts.
- **The other calls never loop forever, index out of range or overflow.** `pack_batch`, `pack_entries_batch` and `give` can panic only at the limits on size under "What's checked at run time".

reference/ defines the coding in plain, exact arithmetic, and proves that its decoder undoes its encoder. Each real coder is proved to do what that definition says, down to its counting trees, its sorting network and its vector steps.

### Where the proofs stop
- A collection keeps its place only if you pass the batches back as you got them. If a whole batch is missing, repeated or out of order, nothing refuses it, and players get each other's cards.
- The proofs don't limit time or memory. With no `max_items`, a forged batch can still ask for more memory than you have, or for hours of work. `unpack` and `unpack_entries` may unpack every other batch before they report a bad one.
- It isn't proved that `pack`, `pack_entries`, `Model.learn` and `Model.learn_entries` never panic. Today their only panics are the run-time checks below, but no claim would catch a new one.
- `give` is meant to fail as `too_large` at the limits on size, and never to panic. That it can't panic there isn't proved. It's tested for plain lists, and not for a player who owns every card there is.
- Damage to more than one byte is left to the CRC-32C, which misses about one case in four billion. Two models are told apart only by a 64-bit hash. Two can be forged to share it, and then one unpacks the other's batches as other cards.
- The proofs trust the compiler, and the claims of Stet's libraries, such as for sorting, varints and checksums.

`stet add` still counts six guards and five loops as unproved, since it doesn't use all of a package's claims. `stet prove deps` proves them.

## What's checked at run time
- The lanes estimate each quotient by floats, which no proof follows. Every one is multiplied back by integers, and if any is wrong, they divide again by integers. So it's proved that the answer is exact, and only tested that the floats never need that help.
- `pack` and `pack_entries` panic if `batch_size` is 0. `pack`, `pack_batch` and `Model.learn` panic if a collection is larger than `max_collection_size`, and their counterparts for entries if it has more different cards than that, which means every card there is. They also test for totals that no machine could hold, such as a batch of over 2^56 cards.

## What's only tested
- That the format is the one that earlier versions wrote. A change to reference/ and the coders together would keep every proof, so tests compare the bytes with stored ones and with a plain encoder's.
- That a batch is within 200 bytes of its ideal, on drawn batches of both kinds. It rests on the stack's bits being as good as random, so a model and a collection that were built to defeat the seed might take more.
- The speed and the memory. That includes that the cost of entries doesn't go by their copies, and that the fast coders take ordinary input themselves, since passing it all to the general one would keep every proof too.
- That `Model.learn` and `Model.learn_entries` count correctly, and that the model depends only on what each player in the sample owns. A wrong count could change the model, and so the bytes, but never the cards that come back.
- Which of `truncated`, `wrong_format` and `damaged` a broken batch gets, and the reason that a saved model is refused.
