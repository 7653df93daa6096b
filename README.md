# cardpack
A Stet package that stores players' trading-card collections without paying for the order of the cards. On two million made-up collections, that makes them a third smaller than the best coder that keeps the order could.

Add it to your program with `stet add PATH/TO/THIS/FOLDER game/cardpack`, and then:

```stet
import game/cardpack { Card, Model }

fn main() {
  collections: List<List<Card>> = [[25, 4, 25, 150], [], [7, 7, 7]]

  model = Model.learn(collections)
  batches = model.pack(collections)  // Store these…
  saved_model = model.to_bytes()  // …and this.

  loaded = Model.from_bytes(saved_model)
  Console.print("{loaded.unpack(batches)}")  // [[4, 25, 25, 150], [], [7, 7, 7]]
}
```

A card is any `u32`, and a collection is a list of up to 2^32 - 1 of them. Collections come back in their places, each with its cards in ascending order. demo/main.stet shows how to read just one player's.

| Call | What it does |
|-|-|
| `Model.learn(sample)` | Learns, on all cores, how popular each card is, and how common each size of collection. Cards and sizes that aren't in the sample still pack, at a higher cost. |
| `model.to_bytes()`, `Model.from_bytes(bytes)` | Saves and loads a model. A batch needs the model that packed it, whose `fingerprint` it records. |
| `model.pack(collections, batch_size: 1024)` | Packs on all cores, into batches that each stand alone. Collection `i` is in batch `i / batch_size`. |
| `model.unpack(batches)` | Unpacks on all cores, or fails with a `BadBatch`, which says which one and why. |
| `model.pack_batch(collections)`, `model.unpack_batch(batch)` | Do the same for one batch. The failure is a `Refusal`. |

The checksum catches accidents, and not forgery, and a few bytes can stand for billions of cards. If a batch comes from someone else, pass `max_items` to `unpack` or `unpack_batch`, to limit how many collections and cards it may hold.

## How it works
The coder is a stack of bits (ANS, with a 64-bit head and 32-bit words). To pack a collection, it pops bits to choose one of the remaining cards from a counting tree, and then pushes that card by its popularity. Unpacking runs the steps backward, and returns the borrowed bits. It has a counting tree too. A batch's collections share one stack, so only the first has nothing to borrow, and a batch costs about 40 bytes besides its collections.

coder/multiset.stet has those steps. The byte layouts are described in cardpack.stet and format/envelope.stet.

That general coder handles any input, and `pack_batch` always uses it. The other calls have faster ones, which write and read the same bytes:

| Call | Its coder | How it's faster |
|-|-|-|
| `unpack_batch` | coder/quick.stet | It has fewer branches and shorter waits. |
| `pack` and `unpack`, with 256 batches or more | coder/lane_encoder.stet and lane_decoder.stet | Each core works on 64 batches at once, one in each vector lane. |

They name cards by 16-bit keys (coder/catalog.stet). A collection of up to 288 cards is kept sorted in a few vectors (hand.stet), and a larger one in a wide counting tree (key_tree.stet). They pass a collection to the general coder if it has an unknown card or more than 65,535 cards, or reaches the bottom of the stack. They aren't used if the model has more than 65,535 different cards, and the lanes aren't if it expects more than one card in fifty to be unknown.

## Size and speed
test/full_size.stet makes up 2,000,000 collections, with 48 million cards from a catalog of 20,000.

| | |
|-|-:|
| An ideal coder that keeps the order | 71.89 MB |
| Packed, with headers and checksums | 48.95 MB |
| Saved | 22.95 MB |
| The information in the order | 23.01 MB |
| The model, stored once | 0.12 MB |

On four cores of a shared 2.1 GHz Xeon, packing them takes about 0.25 s, and so does unpacking.

bench/nightly.stet times a nightly save and reload of 10,000,000 collections, with 240 million cards. On the same machine:

| | Four cores | Four cores, without AVX-512 | One core |
|-|-:|-:|-:|
| `Model.learn` | 0.2 s | 0.2 s | 0.7 s |
| `pack` | 1.3 s | 2.6 s | 4.4 s |
| `unpack` | 1.4 s | 2.4 s | 3.8 s |
| 1,000 calls of `unpack_batch` | 0.7 s | 0.8 s | 0.7 s |

Its peak is 2.8 GB, nearly all of which is the collections, the batches and the unpacked copy.

## What's proved
- Shuffling the cards within collections never changes the bytes that `pack_batch` returns.
- `unpack_batch` refuses a batch that was cut short anywhere, or had any one byte changed, or was packed by a model with another fingerprint.
- It never returns more collections and cards than `max_items`.
- `Model.from_bytes` accepts only bytes with the right length and checksum.
- The stack's push and pop undo each other, in either order, so borrowed bits can always be returned.

## What's only tested
- That a batch is accepted and its collections come back, and that a saved model loads. The tests use generated collections, empty and all-duplicate ones, and the two million above, and compare the bytes with a plain encoder's and with stored ones.
- The savings and the speed.
- That `pack` and `unpack` do what `pack_batch` and `unpack_batch` would do for each batch. With many batches they have coders of their own, so the proofs about shuffling and `max_items` don't reach them. The tests compare their bytes, their cards and their refusals.
- That the fast coders agree with the general one.
- That `Model.learn` counts correctly, and that shuffling the sample doesn't change the model.
- That a forged batch can't cause a panic. Indexes and sums that aren't proved safe are checked at run time, as are the size of a collection and that `batch_size` isn't 0.

Damage to more than one byte is left to the CRC-32C, which misses about one case in four billion.
