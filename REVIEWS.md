# Reviews

## 2027-01-07, at 4a97cf9
**No bug found.**

### What was tried
All of it ran on the simulator, from callers that aren't committed.
- 600 random eyes, with echoes and ties, in slots of 1 to 300 delays, against a window worked out from the eye alone. Then each kind of blip at each operation of those mounts, 1.4 million in all. The delay was always a steady one, and no more blips changed the window than fall on its two edges.
- 100,000 random histories against a plain array. They had overlapping, adjacent and empty requests at both ends of each generation's largest card and across a page boundary, with bursts of noise, warmth, slow clocks, slow cards, reruns and swaps for a twin. No block was wrong or stored twice, and no replacement was written to.
- Cards of no blocks, one block, the most and one too many, cards that offer nothing or never get ready, and block numbers and counts at the limits of an Int.
- 100,000 and 400,000 requests that are adjacent, apart, backward, all for one block, or empty. The time grows in proportion, to 0.4 s.
- README.md's example in a separate project, and a provider there that wraps another, which runs, proves and releases. Only a program inside this package's own folder is refused such a provider.

### For the owner to decide
README.md or NOTES.md names each of these, so none is counted as a bug, but each could hurt a user. The card is a typical second-generation one in the default slot, unless a case says otherwise.
1. **With stuck random bytes, a write can reach a card in another slot, and at the wrong block.** Make `Random` return zeros. Mount a second-generation card in one slot and a first-generation card in another, both with serial 7. Use the first `Card` to write block 512 in the second slot. It succeeds, and overwrites that card's block 1. NOTES.md only warns of twins, but an equal serial number is enough. It also takes the caller's mistake of using the wrong slot.
2. **Running a failed write again can leave a mix of old and new data.** Write 8 blocks of 1s, and lose 17 operations from its fifth block on, so that it fails. Write 2s over all 8, and run the first request again. Both succeed, and the card holds 2, 2, 2, 2, 1, 1, 1, 1. An earlier ticket chose this.
3. **Noise on two operations in a row still lets the echo win.** With an echo of width 60, lose the replies to a mount's operations 360 and 361, counting from 0. The window is the echo, 15 wide with its middle at 0, where the eye is 23 wide with its middle at 32. That's so for 128 of the 678 places where such a burst can start. A try ends at its first failure, so a burst this short spoils two delays.
4. **A gap that fails twice splits the window,** though the ticket on blips says that no gap should. An eye of width 204 with an echo of 44 gives a window that starts at 7 and is 51 wide. By the ticket's words it would be all 64 delays. This is the open question in NOTES.md, and today's answer looks the safer one.
5. **A burst of noise is reported as a swap.** The burst in case 2 gives `:card_changed`, though the card never left. A caller who then mounts again, as README.md says to, can't resume the write.
6. **Ten seconds isn't the longest wait for a busy card.** Put a first-generation card that stays busy on NOTES.md's "worst bus", and also lose every 16th tuning pattern. The write gives up after 11.7 s, at the full clock on four lanes. NOTES.md says that noise in sweeps can add more, but only in its line on slower clocks.
7. **Reading a whole card can stop the program.** On a third-generation card that says it has 2^40 blocks, `read(0, 1 << 40)` runs out of memory, and gives no `Problem`. So a caller mustn't size a read by the card's word. An earlier ticket chose this.

## 2027-01-07, at 3818b00
**No bug found.** This review looked where the one above didn't: outside the simulator, at real threads and worn blocks, and at the gaps that it hadn't listed.

### What was tried
All of it ran in a separate project that imports the package, and isn't committed.
- A provider that calls foreign code, which builds and releases. Its slot and cards were written afresh in C, with a lock on each operation, and are more awkward than the simulator's. They buffer 1 to 16 blocks, lose acknowledged ones even after a clean transfer, forget their page, answer with junk where the protocol gives no answer, and scramble the delay at each change of clock. There were 70,000 tries at a mount and 870,000 runs, under noise, drift and 2,300 swaps, from one thread and then from four real ones. Of 14 million blocks stored, none was on the wrong card, in the wrong place or stored twice, and no read was wrong.
- 30,000 random lists of requests on cards with up to two worn blocks, with noise, and with copies of the requests run after a failure. Each run that met a worn block named it, and just the blocks before it were done and stored once.
- One read of 1 GiB and one write of 512 MiB, across a page boundary, with and without every 20th reply lost. None took over 0.6 s, and the memory used shows no copy of the blocks.
- Giving a request to another mount, changing its progress or its data, changing a card's size, and importing a module of the driver. None of them compiles.
- The demo, and the benchmark, which gives README.md's table exactly.

### For the owner to decide
None is counted as a bug, since each follows from a rule or a gap that the project states, but each could hurt a user. The first three aren't spelled out in README.md or NOTES.md. The card is a typical second-generation one in the default slot, unless a case says otherwise.
1. **Running a failed read again can hand over old blocks.** Blocks 0 to 7 hold 1s, and the eye is shut above 60 °C. Read them, and warm to 70 °C after the fourth, so that the run fails with `:no_window`. Cool down, and run a list with a write of 2s over all 8, and then that read. It succeeds, and the read holds 1, 1, 1, 1, 2, 2, 2, 2. README.md says that a run never takes back progress, but also that a read sees the writes before it, and only warns of this for writes.
2. **`:stuck_at` can name a good block.** Wrap the slot so that block 7's checksum is always spoiled, as for a card that loses its buffer when it rejects a bad block. Run a write of blocks 0 to 6 and a write of block 7. Each run fails with "block 4 can't be transferred", though the first request succeeds by itself. A caller that keeps a list of bad blocks would list the wrong one. protocol.stet allows such a card, but the simulator's stores its buffer before it rejects a worn block.
3. **A brown-out loses the progress of every joined request.** Run 100 adjacent writes of 10 blocks, with a brown-out just before the last block. The card has stored 996 blocks, and every `blocks_done` is 0. That's never too high, but a logger can't tell from it what was saved or overwritten.
4. **Light, steady noise often lets the echo win.** With an echo of width 60, damage replies at random. Of 1,000 mounts, the echo won 9 if one reply in 1,000 was damaged, and 183 if one in 100 was. At that rate, another 241 were more than 2 steps off center.
5. **A burst of noise fails the mount of a good card.** Lose 48 replies in a row, and it fails with `:no_answer` for 19 of the 453 places where the burst can start. Lose 150, and that's 412. Lose 760 from operation 35 on, and it says that the card "can't be read at any sampling delay", though the next mount finds the usual window.
6. **A card can be driven beyond what it offers.** Swap a third-generation card for a first-generation one during a write, and the slot goes on at 200 MHz, eight times the new card's clock, and is left there. A card that only offers 1.2 V is woken at 3.3 V, even in a slot that only has 1.8 V, and is left at 3.3 V once the mount has failed. `Slot` has no way to turn a card off.
7. **A replacement that arrives awake gets the write.** Wrap the slot so that the bus passes to a card with serial 8 that's already configured. At 16 of an 8-block write's 18 operations, all 8 blocks land on that card and the write succeeds. protocol.stet rules this out, so it matters only for hardware that switches one bus between powered cards.
8. **A card's word is taken.** Wrap the slot so that addresses repeat every 1,024 blocks, as a counterfeit's do. A write to block 1,024 succeeds, and overwrites block 0. Likewise, a damaged block whose checksum matches is handed over.
9. **An earlier mount can cut off a later one that has finished.** Lose the reply to one mount's `:configure`, and let a second mount finish just then. The first starts over and succeeds, and the second's `Card` fails with `:card_changed`. A save on it would be stopped with no swap.
