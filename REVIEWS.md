# Reviews

## 2027-01-07, of 7170b32
I looked where the review below didn't, and found no new bug. Its one bug is still there, and reaches further than it says. Nothing that I tried came back as the wrong cards.

### The bug below also hits a large collection that's first in a full batch
```stet
hoard = List.filled(500_000, Card(1)) + List.filled(500_000, Card(2))
for other in [List<Card>(), [1], [2]] {
  players = [hoard] + List.filled(1023, other)
  Console.print("{Model.learn(players).pack(players)[0].size}")  // 62537, 62629 and 165
}
```
- **The right answer** is about 40 bytes with the empty collections, and about 165 with either of the others. The hoard's order is 124,999 bytes, and rule 5 of NOTES.md says that the saving is close to that.
- **The program** saves half of it when the players after the hoard own nothing, as new accounts would, or only the model's lowest card. A 100,000-card collector like the one below, followed by 1,023 empty collections, takes 5,709 bytes where about 180 would do. One ordinary player after the collector was enough to end the loss.

### For the owner to decide
README.md or NOTES.md names each of these gaps, so they aren't bugs. The three in the review below are still open too.
1. **One gift can lock a whole batch away from the servers that read lists, even with `max_items`.** I packed 1,024 ordinary players as entries, and `unpack_batch` read them with a limit of 100,000. With that same limit, `give` accepted 1,000,000 copies of a card for one player, and `unpack_batch` then refused the batch. After a gift of 4,294,967,295 copies, `unpack` failed with no limit set, and so returned none of the other batches either. Both follow from `give` counting entries and not copies, and no call takes cards away. NOTES.md's "can be read with the same limit" holds only for reading entries. Will any server read batches of entries as lists?
2. **Your own batch of entries can kill a server that reads it as lists.** I gave 1,024 players 10,000,000 copies of one card each, as an in-game currency might be, which packs to 420 bytes. `unpack` with no `max_items` needs 41 GB for that, and on a machine with 24 GB the process was killed, with no refusal. README.md advises `max_items` only for batches that are forged or someone else's. Should every call that reads lists pass it?
3. **Cards that are newer than the model can take more room than not packing at all.** With a model learned from two million players, a batch of 1,024 players with 24 cards each takes 25,961 bytes. If the cards are from a new set of 300, with arbitrary 32-bit numbers, it takes 155,317. That's 98,304 as raw `u32`s, and 13,461 with a model of its own. Gifts keep the old model, and README.md says only "at a higher cost". Do you learn again and repack when a set comes out?

### What else I tried
All of it ran in a separate program that added the package with `stet add`.
- **Other builds.** 140 generated sets of 256 to 355 batches, in both forms and with gifts, gave the same models and bytes, and came back right, with AVX-512, without it, with `--dev`, with `--min` and on one core. So did the first 70 as Wasm and the first 14 as JavaScript. Node's own WASI host crashed on the Wasm build, so I ran it with a small host of my own. This machine can't build for ARM.
- **Savings, for entries too.** 78 shapes against their exact ideal, with 1 to 20,000 different cards, the same deck for every player, complete sets, and sizes that grow or shrink through a batch. Entries lost nothing like what the bug above does.
- **Learning,** which is only tested. For 24 samples, both kinds of model had the bytes that a separate count in Python gave. They included 19,999 to 20,001 players, quantities of 0, and cards whose hashes collide.
- **Interruptions.** I stopped `pack` and `unpack` partway 12 times, by limits on CPU time and memory, and the same model then gave the right answers. Every torn write of a gift's batch over the old one was refused, at each of 26,000 places and in either order. So were a batch written twice, one padded with zeros and one that was zeroed.
- **Times.** 24 million cards or more, in collections of 100 to 65,536, with and without an unknown card in each, took at most 2.1 s to pack or unpack. One collection of two million cards took at most 2.8 s in each of six awkward orders. A small gift took at most 1.6 times as long as unpacking and packing again, in six shapes of batch with up to a million players.

## 2027-01-07, of a76eaf3
I found one bug, which costs space. Nothing that I tried came back as the wrong cards, or panicked.

### Bug: a large collection at the end of a batch can lose up to half of the saving
```stet
hoard = List.filled(500_000, Card(1)) + List.filled(500_000, Card(2))
model = Model.learn([hoard])
Console.print("{model.pack_batch([hoard]).size}")             // 62536, as from `pack`
Console.print("{model.pack_batch([[1, 2, 2], hoard]).size}")  // 62536
Console.print("{model.pack_batch([hoard, [1, 2, 2]]).size}")  // 36
```
- **The right answer** is about 40 bytes each time. Listed in order, the hoard takes 125,000 bytes, and 124,999 of those are its order. SPEC.md and rule 5 of NOTES.md say that the saving is close to that, and README.md says that a batch costs about 40 bytes besides its collections.
- **The program** saves 50% of it when the hoard is alone or last, and the loss grows with the collection: 95 bytes for 1,000 such cards, and 6,284 for 100,000. With five different cards in place of two, a million take 32,232 bytes. The cards do come back.
- **It shows in a full batch too.** Take 1,023 players with 24 cards each and a collector with 100,000. Card 0 is 40% of all cards, as a basic land might be, and the rest come from 200 others. The batch takes 8,981 bytes with the collector first, and 14,493 with the collector last, where 8,944 is ideal. If the common card is number 4,000,000,000, the latter is 9,341.
- Batches of two dozen cards a player aren't affected. Those that I tried were within 40 bytes of the ideal.

### For the owner to decide
README.md or NOTES.md names each of these, so they aren't bugs. I tried each, and each could hurt a user.
1. **Two gifts to one batch at once lose one of them, with no warning.** From the same stored bytes, I gave card 1 to player 0 and card 2 to player 1. Both calls succeeded, and neither result had the other's card. So a server has to lock all 1,024 players for a gift to any one. Do your servers do that?
2. **A missing, repeated or swapped batch gives players each other's cards, with no warning.** Pack `[1]`, `[2]` and `[3]` with a batch size of 1, and leave out the second batch. `unpack` returns `[[1], [3]]`, so player 1 has player 2's cards. Does your storage guard against that?
3. **One mistyped quantity can cripple a batch of plain lists.** With no `max_items`, a gift of 500,000,000 copies of a card was accepted, and turned a batch of three players into 88 MB. It took 17 s, and the next gift, of one card to another player, took 33 s. The peak was 6 GB. No call takes cards away again. At that rate, the largest quantity needs about 50 GB, which I didn't run. Should `give` have a limit by default?

### What else I tried
All of it ran in a separate program that added the package with `stet add`, on a processor with AVX-512.
- **Known answers.** 600 generated sets of 255 to 1,025 batches, with sizes around 32, 256, 288 and 65,535, catalogs from 1 to 65,536 cards, ties and unknown cards. Both forms came back through both readers, alone and mixed, with a reloaded model. Sorting never changed the bytes, `pack` agreed with `pack_batch`, and ten gifts in turn gave the bytes of packing afresh.
- **Edges.** Positions past either end, totals at and over 4,294,967,295, `max_items` at and under a batch's count, another model, a saved model passed as a batch, and 64 gifts in parallel. Every cut of a small batch of each kind was refused, and so were 765 changes to each pair of its bytes.
- **Times.** Two million collections, changing the batch size (1 to 2^56), the catalog (up to 48 million different cards), the cards' numbers and the model. Packing and unpacking each took at most 3.3 s. One collection of four million cards took at most 7 s, in each of five shapes. Learning took 20 to 27 s when tens of millions of cards or quantities were all different.
- **Stored bytes.** For 300,000 plain lists under three models, the versions at e2e10e6, 704f88a and 9d78abc write the same batches and models as today's.
- README.md's three examples print what they say.
