# Notes

## Open questions about the spec
None.

## Rules that must always hold
1. Every collection comes back with the same cards in the same quantities, and in its own place,
   even when it's empty, all duplicates, or has cards or quantities that the model has never seen.
   That holds in whichever form it was packed and is read.
2. No quantity is wrapped or cut down. If a card's total passes 4,294,967,295, learning, packing and
   giving fail without a panic, and name the first such collection and its lowest such card.
3. Shuffling a collection before packing never changes the bytes. The bytes packed from entries, and
   the model learned from them, depend only on what each player owns.
4. A batch never comes back as other cards. It's refused if it's truncated or damaged, as far as a
   32-bit checksum can tell. It's also refused by any model but the one that packed it, even one
   that differs only in its quantities, as far as their fingerprints can tell.
5. I don't pay for the order of the cards or of the entries, however large a collection is, wherever
   it stands in its batch and whatever the cards' numbers. A batch takes at most 200 bytes more than
   its ideal, which is what its model would charge for all that it holds, in order, less the
   information in that order.
6. Two million collections of a couple of dozen cards or entries pack and unpack in seconds, and one
   huge collection doesn't take quadratic time. A gift takes about as long as unpacking its batch
   and packing it again.
7. Learning from entries, packing them, reading them back as entries and giving to a batch of them
   take time, memory and bytes by the number of entries, and not of copies.
8. Every batch and model that I ever stored still opens, with the same cards, in either form.
   Servers upgrade one at a time, so every version writes the same bytes for the same input. The one
   exception is a batch of plain lists with a collection of more than 1,000 cards, which an older
   version must refuse or read rightly.
9. The calls for many batches give what those for one would for each batch, however many batches
   there are, and of whichever kinds.
10. A forged batch or model never causes a panic or an endless loop, as long as memory lasts.
11. No batch gives more than `max_items`. That counts collections and entries when a batch of
    entries is read as entries, and otherwise collections and copies. No quantity is expanded in a
    batch that's over that limit, or has a collection with more copies than a list may have. That
    includes the batch that a gift would make.
12. After a gift, the player owns just what they owned before plus the gift, and every other player
    owns just what they did, in the same place. The new batch is of the same kind as the old one,
    and has the bytes that packing the new holdings afresh with the same model would give. So a gift
    of nothing changes no byte, apart from the exception in rule 8.
13. A gift that fails says why, and returns no batch. One to a position that the batch doesn't have
    fails whatever the gift, and names that position and the number of collections.

## Other rules
- `pack` and `pack_entries` make no batches from no collections, while the calls for one batch make
  one that's empty.
- No memory is set aside for a batch until its checksum, its model and `max_items` have been checked.
  When a batch of entries is read as lists, that check counts its entries. Its copies are counted
  once the entries have been decoded.
- A gift always reads the whole batch and packs it again, even if it gives nothing. So a forged
  batch that can be read comes back as this package would pack it.
- Bytes after the end of a saved model count as damage.
- Batches and models come only from the owner's servers, which is why nothing has to resist forgery.
