# Notes

## Open questions about the spec
- Does the order of the *collections* matter? The spec only calls the order of cards meaningless.
  A collection's position is what ties it to its player, so that order is kept.
- How are cards named? The spec doesn't say, so a card is any 32-bit number, and the numbers may
  have gaps.
- Can a batch or a model come from an attacker? The spec only speaks of damage. If one can:
  - Should `max_items` have a default? It has none, like Stet's own decoders, so a batch of 37 bytes
    can use up all memory. A default would refuse large honest batches until the caller raised it.
  - Should `max_items` limit a whole call of `unpack`? It limits each batch, so 1,000 batches of 36
    bytes take over 3 GB with a limit of 100,000.
  - Should the checksum and the fingerprint resist forgery? They don't, and two models can be made
    to share a fingerprint. A stronger hash needs a new version of the format.

## Rules that must always hold
1. Every collection comes back with the same cards in the same quantities, and in its own place,
   even when it's empty, all duplicates, or has cards that the model has never seen.
2. Shuffling a collection before packing never changes the bytes.
3. A truncated or damaged batch is refused, and never comes back as other cards, as far as a 32-bit
   checksum can tell.
4. A batch is never unpacked with a model other than the one that packed it, as far as their
   fingerprints can tell.
5. I don't pay for the order of the cards: the saving is close to the information that it carried.
6. Two million collections of a couple of dozen cards pack in seconds, and one huge collection
   doesn't take quadratic time.
7. What I stored yesterday still unpacks today.
8. `pack` and `unpack` give what `pack_batch` and `unpack_batch` would for each batch, however many
   batches there are.
9. A forged batch or model never causes a panic or an endless loop, as long as memory lasts, and no
   batch gives more than `max_items`.

## Other rules
- Batches don't know about each other. `unpack` can't tell that a whole batch is missing, repeated
  or out of place, so the caller keeps track of which players each one holds.
- `pack` makes no batches from no collections, while `pack_batch` makes one that's empty.
- No memory is set aside for a batch until its checksum, its model and `max_items` have been checked.
- Bytes after the end of a batch or a saved model count as damage.
