# Notes

## Open questions about the spec
- **May one thread mount while another is in a run on the same slot?** Here it may not, and nothing stops it. If it does, even with a lock on each of the slot's operations, a write can reach the replacement, or be reported as done when it isn't. Rules 1 and 4 rest on the caller holding the slot for a whole call. A package can't take that lock itself. The alternative is to pass the session to every operation of `Slot`, and have each provider refuse a stale one.
- **Should a failed write that's run again overwrite what was written in between?** Here it goes on from the card's count, as the spec says. So the blocks that the card had counted keep the newer data, the rest get the older, and the request is done. If the count came late, `blocks_done` didn't show where that split would fall. The alternative is to forget a late count once another write overlaps it, and store those blocks twice.
- **Is a card that was taken out and put back "the same card"?** The spec doesn't say. Here it isn't: it may have been changed elsewhere, and a counterfeit can share its serial number. The same goes for a card that lost power. The caller mounts it again, and decides what to write again.
- **May requests be reordered to make them adjacent?** Here they aren't, since a file system relies on its data reaching the card before its directory does. Only neighbors in the list are joined.
- **May the driver need random numbers?** Nothing else tells apart twins in two slots that have had as many mounts, so `mount` uses `Random`. On a device whose random bytes repeat, mounts in one slot are still told apart, but those twins aren't, and run each other's requests. The alternative is for each provider to give its slot an id of its own.
- **Should a read be limited in size?** Here it isn't, so one that doesn't fit in memory, such as all of a 4 TiB card, stops the program. The alternative is a limit that the caller sets, and a new `Problem`.
- **May a `Card` forget old counts?** Here it keeps each one that came late, since any copy of its request may be run again. A million failed writes cost 30 to 40 MB, until the `Card` is dropped. The alternative is to keep only the latest few, and send the older requests' blocks again.

## Rules that must always hold
1. A write meant for one card never reaches its replacement.
2. The sampling delay is the middle of the widest passing run, including runs that wrap around.
3. A block number reaches the same logical block under every generation's addressing.
4. A block that I'm told was written has been stored on the card, and is there unless I've written over it. An interrupted write goes on from the card's own count, in that run or a later one, and skips nothing.
5. I'm never handed a block that failed its checksum.
6. Data only moves at a voltage and a bus width that both the card and the slot offer.
7. A broken or missing card gets me an error, and never a hang or a crash.

## Other rules
- Of two passing runs that are equally wide, the one that starts at the lower delay wins. A run of even width has two middles, and the earlier one is used. If every delay passes, the run starts at 0.
- A delay passes if it reads the tuning pattern 8 times in a row. A tuning makes up to 3 sweeps before it fails with `:no_window`.
- Any checksum error brings a new tuning, even one that noise caused.
- A card ignores a command if it's silent 16 times in a row. If it was mounted, it then counts as swapped, or as missing if the slot is empty. So does one behind a longer burst of noise, though its `Card` works again once that has passed.
- After 16 transfers in a row that move nothing, a run fails with `:stuck_at`, and the requests after that block aren't started. After 16 garbled replies to one command, it fails with `:no_answer`.
- A card has 1 second to start up and 2 seconds to store a write, and then it's `:too_slow`. The driver has no clock and only counts its pauses, so retries and tunings come on top: on the worst bus, a slot with 64 delays gives up on a card that stays busy within 10 seconds.
- A mount starts over, up to 3 tries in all, after noise or a swap. It returns whichever card is in the slot by then. Noise that spoils all 3 sweeps of its tuning looks like a card with no window, and fails it at once.
- A card that says it has no blocks, or more than its addressing reaches, isn't mounted. One that counts more blocks than it was sent fails the run. Both are `:bad_answer`.
- A request for no blocks is allowed, and is done from the start. One that reaches outside the card, or isn't whole blocks, is refused when it's made.
- If any request in a run is meant for another mount, none of them is started.
- If a run fails before it has a write's count, the next run asks for the count before it moves any block, whichever requests it has. The `Card` keeps that count, a few dozen bytes, for as long as it lasts. Only after a count that can't be right are the uncounted blocks all sent again.
