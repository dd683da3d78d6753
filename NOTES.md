# Notes

## Open questions
- **Do sizes above 65,535 count when a sample is held off the screen for the turns?** They do, since rule 9 says any larger size, though `turns` can't be asked for one. So the first or last stretch of a trace may stay off for a swing that large, as it can be in hundredths of a pixel.

## Rules that must always hold
1. Every sample comes back at its original time, and every click comes back as a click, at its exact position.
2. No sample comes back farther from where it was than the error limit, as a straight-line distance.
3. The pointer enters the answer regions in exactly the original order. A region is entered only at a sample, and not by crossing it between two.
4. Where the pointer rested, it still rests, and the trial says exactly which samples were rests. The restored positions needn't show hesitations by themselves.
5. A fitted movement is kept only if it saves more bits than it costs, given the others, and so do all of a piece's together. Other groups of movements needn't pay.
6. Damaged bytes never crash the program that reads them, and are refused unless they end with a right checksum. Those that do, such as a trial with its own CRC-32 added, can't be told from a forgery, and may be read as another trial.
7. A trial that was stored earlier reads exactly as it did. A change to the format needs a new version.
8. A trace whose times are in order is always stored.
9. A trial that's stored with a turn size comes back with exactly the original's turns, at that size and any larger, each at its exact position. Rules 1 to 8 hold with a turn size too.
10. A trial's pauses are those of the recording, whatever the error limit. Whatever samples are stored count as the recording, even if they were restored or moved by hand.
11. A trial that's stored with a screen comes back on that screen, and rules 1 to 10 hold with a screen too. Where they clash, those rules win. A sample that was recorded off the screen stays off it only if landing it would break one, and is then no farther past any edge than it was. That's one which:
    - is a click, or is in a rest that has one (rules 1 and 4)
    - has no point on the screen that's within the limit and in the same regions (rules 2 and 3)
    - is a turn, or would change the turns if it landed too (rule 9). That means putting it, with its rest, at the nearest point that the limit and the regions allow, with the others that landed where they landed, and all else as recorded
    - is in a chain of landings that takes more than 64 sweeps, as README.md says (rule 13).
12. A newly stored trial lists a movement only if the pointer was seen to go that way: from some recorded sample in its time to a later one, the pointer advances in its direction by at least a tenth of its length. Its time runs from the last sample at or before its start to the first at or after its end, or else to the trace's own ends.
13. Storing takes time in proportion to a trace's length.

## Other rules
- Samples may share a time, and keep their order, which also settles which is first, last or later in rule 12. A time that goes backward is refused, with the sample's position.
- A click is a mark on a sample, with no button. To keep a press and its release, mark both.
- The first and last samples come back exact, unless they were recorded off the screen. So does every sample of a rest that has a click in it, wherever it was.
- Each restored sample is in the same regions as its original, so exits and dwell times are kept too. One that was just off the screen isn't moved into an answer at the edge.
- Regions may overlap. Starting inside one counts as entering it, and regions that are entered at the same sample are listed in the caller's order.
- A rectangle has its left and top edges, and not the other two. A circle has its rim.
- The regions and the screen aren't stored with the trial, and the screen isn't a region. The fitted movements may run past its edges.
- A screen has its left and top edges, and not the other two. One with no width or no height counts as none.
- A sample that was recorded off the screen comes back at the nearest point on it that the rules allow. Two samples that land on the same point don't become a rest.
- With a turn size, the samples that are off the screen all move onto it if that keeps the turns. If it doesn't, they land one at a time, and each tries every point that's equally near.
- A screen doesn't change the bytes of a trace whose samples are all on it, and farther than the limit from its outermost rows and columns.
- A trace of more than 6 seconds is fitted in pieces, which are cut where the pointer is slowest. A piece has at most 64 movements.
- A movement of no duration, which only a caller can build, is complete at its start.
- A movement may start before the first sample or end after the last, if the recording caught only part of it.
- With no turn size, or 0, a trace is stored in version 1 of the format. With one it's stored in version 2, which earlier releases refuse by name.
- With a limit of 2 and a turn size of 10, the made-up trials of README.md's table take at most 15% more bytes on average than with no size, for each recorder.
- Reading a trial has no default limit on its samples.
- Listing the pauses of a trial that a caller has built or edited needs one `is_rest` for each sample. Otherwise it panics, or in Python raises `InvalidArgument`.
