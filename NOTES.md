# Notes

## Open questions about the spec
- **Is a card that was taken out and put back "the same card"?** The spec doesn't say. Here it isn't: it may have been changed elsewhere, and a counterfeit can share its serial number. The same goes for a card that lost power. The caller mounts it again, and decides what to write again.
- **May requests be reordered to make them adjacent?** Here they aren't, since a file system relies on its data reaching the card before its directory does. Only neighbors in the list are joined.

## Rules that must always hold
1. A write meant for one card never reaches its replacement.
2. The sampling delay is the middle of the widest passing run, including runs that wrap around.
3. A block number reaches the same logical block under every generation's addressing.
4. A block that I'm told was written is on the card. An interrupted write goes on from the card's own count, and skips nothing.
5. I'm never handed a block that failed its checksum.
6. Data only moves at a voltage and a bus width that both the card and the slot offer.
7. A broken or missing card gets me an error, and never a hang or a crash.

## Other rules
- Of two passing runs that are equally wide, the one that starts at the lower delay wins. A run of even width has two middles, and the earlier one is used. If every delay passes, the run starts at 0.
