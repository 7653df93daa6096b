# Notes

## Open questions about the spec
- Does the order of the *collections* matter? The spec only calls the order of cards meaningless.
  A collection's position is what ties it to its player, so that order is kept.
- How are cards named? The spec doesn't say, so a card is any 32-bit number, and the numbers may
  have gaps.

## Rules that must always hold
1. Every collection comes back with the same cards in the same quantities, and in its own place,
   even when it's empty, all duplicates, or has cards that the model has never seen.
2. Shuffling a collection before packing never changes the bytes.
3. A truncated or damaged batch is refused, and never comes back as other cards.
4. A batch is never unpacked with a model other than the one that packed it.
5. I don't pay for the order of the cards: the saving is close to the information that it carried.
6. Two million collections of a couple of dozen cards pack in seconds, and one huge collection
   doesn't take quadratic time.
7. What I stored yesterday still unpacks today.
8. `pack` and `unpack` give what `pack_batch` and `unpack_batch` would for each batch, however many
   batches there are.
9. A forged batch or model never causes a panic or an endless loop, and no batch gives more than
   `max_items`.

## Other rules
- Batches don't know about each other. `unpack` can't tell that a whole batch is missing, repeated
  or out of place, so the caller keeps track of which players each one holds.
- `pack` makes no batches from no collections, while `pack_batch` makes one that's empty.
- No memory is set aside for a batch until its checksum, its model and `max_items` have been checked.
- Bytes after the end of a batch or a saved model count as damage.
