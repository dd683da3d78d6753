# Reviews

## 2027-01-09, of ae468e1
One bug was found, in a screen with a turn size. Unless an example says otherwise, its samples are 10 ms apart and numbered from 0, the screen is at (0, 0) and 800 by 600, the limit is 2, and there are no clicks, regions or turn size. All traces were made up.

### Bug: with a turn size, a sample stays off the screen though no rule holds it there
**Input.** The positions are (-1, 20), (100, -1), (200, 300), (300, -1), with a turn size of 10.

**Right answer.** Sample 0 comes back at (0, 20). The ticket says that the samples come back on the screen, with a turn size too, and rule 11 of NOTES.md gives way only where another rule clashes. None does here. Sample 0 is no click and no turn, it's 1 px off, and x only ever grows. With it at (0, 20), `turns` gives the same list at every size from 10 to 65,535.

**What the program did.** Sample 0 came back at (-1, 20). If only the last sample is changed, to (300, 0), sample 0 does come back at (0, 20).

**It happens in the middle of a trace too.** Take (0, 300), (10, -2), (20, -2), (30, -2), (40, -2), (50, -2), (60, 300), (70, -1), with a turn size of 3. Samples 2 to 5 should come back at a y of 0, which keeps the turns at every size. Samples 2 to 4 came back at a y of -2. If the last sample is (70, 0), all four land.

README.md and NOTES.md warn that more samples may stay off than have to, but say that each still moves as far as is safe. These don't move at all, and a heat map meets them with no warning.

### For the owner to decide
The first three are gaps that README.md names. In each, `encode` succeeds, and nothing tells the caller that a sample is still off the screen.
1. **An answer at the screen's edge defeats the screen.** With a rectangle at (0, 0) of 200 by 100, sample 2 of (100, 200), (100, 50), (100, -1), (100, 50) stays at a y of -1. In 300 trials at 60 Hz that were thrown at an answer in a top corner, and reported 1 or 2 px past the edge, 3,491 of the 3,518 such samples stayed off, and every trial had some. With no regions, none stayed. With a limit of 50, a sample at (160, -1) is instead moved 40 px sideways, to (200, 0).
2. **With a turn size, a bounce off the edge leaves its farthest sample off the screen,** since that's a turn. The ticket's case 3 with a turn size of 10 gives (-2, 50). With that size and no regions, every one of 300 trials like those above kept one sample off. So for these two kinds of trial, the ticket's heat map still fails. Should the screen win, or should `encode` say that it didn't?
3. **A click off the screen stays there, and so does a sample that's beyond the limit.** That includes (-2, -2), which is only two pixels past each edge. Between two samples at (20, 50), it came back at (-1, -1).
4. **Many regions and a very large limit make off-screen samples slow.** For 1,000 samples at a y of -1 on a screen of 1920 by 1080, with a limit of 65,535, it took 3.5 s if the screen was a 10 by 10 grid of regions, and 32 s if it was 101 columns. With no screen, each took 2 ms. For 5,000 samples, 200 columns and a limit of 1,000, on the usual screen, it took 342 s. With a limit of 50 or less, the first two took 0.1 s at most, so this isn't counted as a bug.
5. **A fitted movement's distance and direction aren't measurements either.** README.md warns only about their number. At 60 Hz with a limit of 5, three clean reaches of (-245, 123), (-230, -205) and (278, 19) were listed as (-1113, 623), (518, -644) and (406, -42). They started at 200, 426 and 914 ms, and lasted 520, 728 and 435 ms. The second listed one goes right while the pointer goes left, and could be read as a change of mind. The samples were right.
6. **`turns` can't tell that a trial was stored with no turn size,** as README.md warns. The turn of size 10 in (0, 0), (10, 0), (0, 0) is gone once it's restored.

### Tried, with nothing wrong
These went through the Python wheel, unless they say otherwise.
- About 500,000 short traces on small screens, with rectangles, circles, rests, clicks, tied times, turn sizes, and positions near the ends of the range, against a brute-force model. Limits, regions and turns were kept, and with no turn size each landing was the nearest.
- 4,000 traces against builds from before screens and from before turn sizes. The bytes were the same with no screen, a screen of no width, and one just farther than the limit from the samples.
- 600 trials with a screen through the Go package, which gave Python's bytes and positions. The C, Rust, JavaScript and wasm libraries were built, and not run.
- 8,000 single reaches of known size, at 30 to 1000 Hz, after long waits and on large or negative clocks. Whenever movements were listed, they added up to about the reach.
- Every cut and one-bit change of 18 trials, and added bytes, which were all refused. 300,000 forgeries with a right checksum caused no panic.
- Scribbles at up to 8000 Hz, 400,000 samples in one trace, 3 million at rest, times in the wrong unit, wrong types from Python, and eight threads at once.

## 2027-01-09, of 31ae2df
No new bug was found. The code hasn't changed since the review above, so its bug is still there. This one looked where that one didn't. All traces were made up, and went through the Python wheel unless they say otherwise.

### For the owner to decide
1. **Storing a restored trial again invents pauses, with no warning.** That's the obvious way to put an old archive on a screen. Six samples 50 ms apart, at an x of 100 to 105 and a y of 300, have no pause of 100 ms. With a limit of 2 they come back at 100, 100, 100, 103, 104, 105, and `pauses` rightly lists none. Store those again with a screen, even with a limit of 0, and it lists one of 150 ms. In 300 trials at 60 Hz that were stored twice with a limit of 2, the pauses changed in 125, and 203 had a sample beyond the limit from the recording. README.md says that restored positions show false pauses, but not that `encode` would record them as real. Should it say to store only recordings?
2. **Moving samples onto the screen by hand, as README.md suggests, invents pauses too.** Samples 50 ms apart, at an x of 100 and a y of 20, 0, -1, -2, -1, 0, 20, have no pause of 100 ms when they're stored with a screen. Moved to a y of 0 first, they have one of 250 ms. README.md says that this changes "those measurements", and pauses aren't among the ones that it lists.
3. **Fractions of a pixel with a limit of 0 are slow, and the time may buy nothing.** Take an hour at 1000 Hz, where sample i is at 100 × (640 + 400 sin(i / 300) + 0.3 sin(i / 17)) and 100 × (360 + 300 sin(i / 470) + 0.3 cos(i / 17)), rounded. With a limit of 200 it took 10 s. With a limit of 0 it took 108 s, and kept no movement. A copy with the fitter turned off gave the same size and checksum in 2.4 s. An hour of curved strokes took 190 s, also for no movement. This isn't counted as a bug, since time still grows in proportion to length, and minutes were only seen with very long traces that had no noise, as smoothed or simulated ones may. The hour of test/large.stet, recorded in hundredths of a pixel, took 26 s.
4. **A trial with its own CRC-32 added to it is, rarely, read as another trial.** That could happen if a store adds such a checksum and the caller leaves it on. Store (302, 285), (293, 305), (288, 323), (289, 320), (304, 320), 10 ms apart with a limit of 0, and add the bytes 1c df 44 21. `decode` accepts it, and gives (305, 238678) as the last sample. README.md says that an extended trial is refused, though not a forged one, and this has a right checksum as a forgery does. It happened in 3 of 200,000 traces of up to 12 samples, and in none of 400,000 of the usual length. The rest were refused, so a caller would soon notice the mistake.
5. **From Rust, `decode(&bytes, usize::MAX)` is refused,** with "max_samples: -1 isn't a Size". Rust has no default arguments, so that's the natural way to ask for no limit. The error does give the largest value allowed, which is 1 << 56.

### Tried, with nothing wrong
- The C and Rust libraries, with all six calls on 1,000 trials. Both gave Python's bytes, and the same sums of positions, entries, turns, pauses and progress. C did so with the caller's rounding mode changed too, and under valgrind, which found no leak or bad access. The JavaScript and wasm libraries still haven't been run.
- About 570,000 short traces with a screen, a turn size, clicks and up to two rectangles, in which moving all the samples onto the screen keeps the turns. Each sample that could move came back where a brute-force model put it. Traces with two equally near landings were left out.
- About 1,500 clean strokes in sessions of 12, with gaps of 50 ms to 20 s. The listed movements covered each to within 30 px, and no cut fell in the middle of one.
- The listed movements during recorded pauses, in 5,400 trials of clean strokes. They moved by 8 px at most. Where an edge stopped the pointer they ran on by up to 254 px, which the ticket allows.
- The bytes and movements in README.md's two tables, apart from the column with no movements, which bench/main.stet gave exactly. A screen cost under 8% more bytes along an edge, at limits of 2 to 50.
- Circles and shaking at 60 to 1000 Hz, scales of up to 100,000, grids of up to 10,000 regions with no screen, a trial joined to itself, and Python's buffers, iterators and pickling.
