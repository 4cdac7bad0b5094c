# Reviews

## 2027-01-07, at 4a97cf9
**No bug found.**

### What was tried
All of it ran on the simulator, from callers that aren't committed.
- 600 random eyes, with echoes and ties, in slots of 1 to 300 delays, against a window worked out from the eye alone. Then each kind of blip at each operation of those mounts, 1.4 million in all. The delay was always a steady one, and no more blips changed the window than fall on its two edges.
- 100,000 random histories against a plain array. They had overlapping, adjacent and empty requests at both ends of each generation's largest card and across a page boundary, with bursts of noise, warmth, slow clocks, slow cards, reruns and swaps for a twin. No block was wrong or stored twice, and no replacement was written to.
- Cards of no blocks, one block, the most and one too many, cards that offer nothing or never get ready, and block numbers and counts at the limits of an Int.
- 100,000 and 400,000 requests that are adjacent, apart, backward, all for one block, or empty. The time grows in proportion, to 0.4 s.
- README.md's example in a separate project, and a provider there that wraps another, which runs, proves and releases. Only a program inside this package's own folder is refused such a provider.

### For the owner to decide
README.md or NOTES.md names each of these, so none is counted as a bug, but each could hurt a user. The card is a typical second-generation one in the default slot, unless a case says otherwise.
1. **With stuck random bytes, a write can reach a card in another slot, and at the wrong block.** Make `Random` return zeros. Mount a second-generation card in one slot and a first-generation card in another, both with serial 7. Use the first `Card` to write block 512 in the second slot. It succeeds, and overwrites that card's block 1. NOTES.md only warns of twins, but an equal serial number is enough. It also takes the caller's mistake of using the wrong slot.
2. **Running a failed write again can leave a mix of old and new data.** Write 8 blocks of 1s, and lose 17 operations from its fifth block on, so that it fails. Write 2s over all 8, and run the first request again. Both succeed, and the card holds 2, 2, 2, 2, 1, 1, 1, 1. An earlier ticket chose this.
3. **Noise on two operations in a row still lets the echo win.** With an echo of width 60, lose the replies to a mount's operations 360 and 361, counting from 0. The window is the echo, 15 wide with its middle at 0, where the eye is 23 wide with its middle at 32. That's so for 128 of the 678 places where such a burst can start. A try ends at its first failure, so a burst this short spoils two delays.
4. **A gap that fails twice splits the window,** though the ticket on blips says that no gap should. An eye of width 204 with an echo of 44 gives a window that starts at 7 and is 51 wide. By the ticket's words it would be all 64 delays. This is the open question in NOTES.md, and today's answer looks the safer one.
5. **A burst of noise is reported as a swap.** The burst in case 2 gives `:card_changed`, though the card never left. A caller who then mounts again, as README.md says to, can't resume the write.
6. **Ten seconds isn't the longest wait for a busy card.** Put a first-generation card that stays busy on NOTES.md's "worst bus", and also lose every 16th tuning pattern. The write gives up after 11.7 s, at the full clock on four lanes. NOTES.md says that noise in sweeps can add more, but only in its line on slower clocks.
7. **Reading a whole card can stop the program.** On a third-generation card that says it has 2^40 blocks, `read(0, 1 << 40)` runs out of memory, and gives no `Problem`. So a caller mustn't size a read by the card's word. An earlier ticket chose this.
