# Notes

## Open questions
None.

## Rules that must always hold
1. Every sample comes back at its original time, and every click comes back as a click, at its exact position.
2. No sample comes back farther from where it was than the error limit, as a straight-line distance.
3. The pointer enters the answer regions in exactly the original order. A region is entered only at a sample, and not by crossing it between two.
4. Where the pointer rested, it still rests, and the trial says exactly which samples were rests. The restored positions needn't show hesitations by themselves.
5. A fitted movement is kept only if it saves more bits than it costs, given the others, and so do all of a piece's together. Other groups of movements needn't pay.
6. Damaged bytes never crash the program that reads them, and are refused.
7. A trial that was stored earlier reads exactly as it did. A change to the format needs a new version.
8. A trace whose times are in order is always stored.
9. A trial that's stored with a turn size comes back with exactly the original's turns, at that size and any larger, each at its exact position. Rules 1 to 8 hold with a turn size too.
10. A trial's pauses are those of the recording, whatever the error limit.

## Other rules
- Samples may share a time, and keep their order. A time that goes backward is refused, with the sample's position.
- A click is a mark on a sample, with no button. To keep a press and its release, mark both.
- The first and last samples come back exact, as does every sample of a rest that has a click in it.
- Each restored sample is in the same regions as its original, so exits and dwell times are kept too.
- Regions may overlap. Starting inside one counts as entering it, and regions that are entered at the same sample are listed in the caller's order.
- A rectangle has its left and top edges, and not the other two. A circle has its rim.
- The regions aren't stored with the trial.
- A trace of more than 6 seconds is fitted in pieces, which are cut where the pointer is slowest. A piece has at most 64 movements.
- A movement of no duration, which only a caller can build, is complete at its start.
- A movement may start before the first sample or end after the last, if the recording caught only part of it.
- With no turn size, or 0, a trace is stored in version 1 of the format, in the very bytes that it always was. With one it's stored in version 2, which earlier releases refuse by name.
- With a limit of 2 and a turn size of 10, the made-up trials of README.md's table take at most 15% more bytes on average than with no size, for each recorder.
- Reading a trial has no default limit on its samples.
- Listing the pauses of a trial that a caller has built or edited needs one `is_rest` for each sample. Otherwise it panics, or in Python raises `InvalidArgument`.
