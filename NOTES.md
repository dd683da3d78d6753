# Notes

## Open questions
- **Does the pointer enter a region that it crosses between two samples?** We say no: it's in a region when a sample is, as with a browser's own hover events. A straight line between two restored samples can clip a corner that the original line missed. At 60 Hz with a limit of 2, that changed the lines' order of entries in none of 600 made-up trials with two answers, and in 12 with a grid of 18. Keeping that order too would cost more exact samples near the regions.
- **Is the error limit a distance, or a limit on each axis?** We take it as the straight-line distance, which is the stricter reading.
- **Must the restored positions show the hesitations by themselves?** We say no: `is_rest` gives them exactly (rule 4). In the positions, a drift of up to twice the error limit can look like a rest, which misleads a tool that only reads positions. Making each move come back as one took about 3% more bytes at 60 Hz and 44% more at 1000 Hz, with a limit of 2, and at 60 Hz fewer than half of the movements still paid.
- **Must every group of movements save bits, as well as each one?** We say no: each has to, given the others, and so do all of a piece's together. In about 1% of made-up trials, two movements each pay while the other is there, and the trial would be smaller without both, by at most 8 bytes. Trying every pair would slow the encoder, and still leave larger groups.

## Rules that must always hold
1. Every sample comes back at its original time, and every click comes back as a click, at its exact position.
2. No sample comes back farther from where it was than the error limit.
3. The pointer enters the answer regions in exactly the original order.
4. Where the pointer rested, it still rests, and the trial says exactly which samples were rests.
5. A fitted movement is kept only if it saves more bits than it costs.
6. Damaged bytes never crash the program that reads them, and are refused.
7. A trial that was stored earlier reads exactly as it did. A change to the format needs a new version.
8. A trace whose times are in order is always stored.

## Other rules
- Samples may share a time, and keep their order. A time that goes backward is refused, with the sample's position.
- A click is a mark on a sample, with no button. To keep a press and its release, mark both.
- The first and last samples come back exact, as does every sample of a rest that has a click in it.
- Each restored sample is in the same regions as its original, so exits and dwell times are kept too.
- Regions may overlap. Starting inside one counts as entering it, and regions that are entered at the same sample are listed in the caller's order.
- A rectangle has its left and top edges, and not the other two. A circle has its rim.
- The regions aren't stored with the trial.
- A trace of more than 6 seconds is fitted in pieces, which are cut where the pointer is slowest. A piece has at most 64 movements.
- A movement of no duration, which only a caller can build, is complete at its start.
- A movement may start before the first sample or end after the last, if the recording caught only part of it.
