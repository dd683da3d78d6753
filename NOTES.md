# Notes

## Rules that must always hold
They hold with any error limit, turn size and screen.

1. Every sample comes back at its original time. Every click comes back as a click at its exact position, and so the rest that it's in is exact too. The first and last samples come back exact, unless they were recorded off the screen.
2. No sample comes back farther from where it was than the error limit, as a straight-line distance.
3. Each sample comes back in the same regions, so the pointer enters and leaves them in exactly the original order. A region is entered only at a sample, and not by crossing it between two.
4. Where the pointer rested, it still rests. The trial says exactly which samples were rests, so its pauses are the recording's, though the restored positions needn't show them. Whatever samples are stored count as the recording, even if they were restored or moved by hand.
5. A fitted movement is kept only if it saves more bits than it costs, given the others, and so do all of a piece's together. Other groups of movements needn't pay.
6. Damaged bytes never crash the program that reads them, and are refused unless they end with a right checksum. Those that do, such as a trial with its own CRC-32 added, can't be told from a forgery, and may be read as another trial.
7. A trial that was stored earlier reads exactly as it did. A change to the format needs a new version.
8. A trace whose times are in order is always stored. Samples may share a time, and keep their order.
9. A trial that's stored with a turn size comes back with exactly the original's turns, each at its exact position. That holds at that size and any larger, even above 65,535, which `turns` can't be asked for.
10. A trial that's stored with a screen comes back on that screen, except where another rule would break. A sample that stays off it is no farther past any edge than it was, and is one which:
    - is a click, or is in a rest that has one (rules 1 and 4)
    - has no point on the screen that's within the limit and in the same regions (rules 2 and 3)
    - is a turn, or would change the turns if it landed too (rule 9). That means putting it, with its rest, at the nearest point that the limit and the regions allow, with the others that landed where they landed, and all else as recorded
    - is in a chain of landings that takes more than 64 sweeps, as README.md says (rule 12).
11. A newly stored trial lists a movement only if the pointer was seen to go that way: from some recorded sample in its time to a later one, the pointer advances in its direction by at least a tenth of its length. Its time runs from the last sample at or before its start to the first at or after its end, or else to the trace's own ends. Among samples that share a time, their order settles which is first, last or later.
12. Storing takes time in proportion to a trace's length.

## Other rules
- A click is a mark on a sample, with no button. To keep a press and its release, mark both.
- Regions may overlap, and aren't stored with the trial. Starting inside one counts as entering it, and regions that are entered at the same sample are listed in the caller's order.
- A rectangle, whether it's a region or a screen, has its left and top edges and not the other two. A circle has its rim. A screen with no width or no height counts as none.
- Of two equally near landings on the screen, the higher is taken, and then the one to the left.
- With a turn size, the samples that are off the screen all land together if that keeps the turns. If it doesn't, they land one at a time, and each tries every point that's equally near.
- A piece of a trace has at most 64 movements.
- A movement may start before the first sample or end after the last, if the recording caught only part of it.
- A movement of no duration, which only a caller can build, is complete at its start.
- Listing the pauses of a trial that a caller has built or edited needs one `is_rest` for each sample. Otherwise it panics, or in Python raises `InvalidArgument`.
