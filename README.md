# Pointer Reach Coder
This package is for experiments that record how a participant moves a pointer between possible answers. It stores each trial as a few overlapping smooth reaches and small corrections to them, which typically takes about 60 bytes. The trial comes back at its original timestamps, with its hesitations and changes of mind.

- Clicks keep their exact positions and times, and every other sample is within the error limit that you choose.
- The pointer enters the answer regions at the same samples as it did.
- The pauses are exactly the recording's, and so are the turns if you ask for them.

## Storing and restoring a trial
Add the package with `stet add DIR lab/reach_coder`, where DIR is this folder. For Python, `stet build --lib python -o dist/python` writes a wheel of `stet_reach_coder`, which has the same calls.

```stet
import lab/reach_coder { Rectangle, Region, Sample }

fn main() {
  answers: List<Region> = [:rectangle(Rectangle { left: 60, top: 40, width: 240, height: 120 })]
  screen = Rectangle { left: 0, top: 0, width: 1280, height: 720 }

  // The pointer goes right, waits, and turns left to click an answer. Times are in microseconds.
  samples = [
    Sample { time: 0, x: 640, y: 680 },
    Sample { time: 50_000, x: 700, y: 520 },
    Sample { time: 100_000, x: 700, y: 520 },
    Sample { time: 200_000, x: 410, y: 300 },
    Sample { time: 250_000, x: 180, y: 100, is_click: true },
  ]

  bytes =
    reach_coder.encode(samples, error_limit: 2, regions: answers, turn_size: 10, screen: screen)
  trial = reach_coder.decode(bytes, max_samples: 100_000)

  for sample in trial.samples { Console.print("{sample.time}: {sample.x}, {sample.y}") }
  for entry in reach_coder.entries(trial.samples, answers) {
    Console.print("enters answer {entry.region} at sample {entry.sample}")
  }

  for pause in reach_coder.pauses(trial, shortest: 100_000) {
    Console.print("pauses from sample {pause.start} to sample {pause.end}")
  }

  for turn in reach_coder.turns(trial.samples, size: 25) {
    Console.print("turns {turn.heading.name} at sample {turn.sample}")
  }
}
```

It prints this. Sample 3 has moved by a pixel, which is within the limit.

```text
0: 640, 680
50000: 700, 520
100000: 700, 520
200000: 409, 300
250000: 180, 100
enters answer 0 at sample 4
pauses from sample 1 to sample 3
turns left at sample 1
```

`encode` returns the trial's bytes, and fails only if a time is earlier than the one before it.
- `error_limit` is how far a sample may move, in a straight line. A limit of 0 loses nothing.
- `regions` lists the answers, as rectangles or circles.
- `turn_size` is optional, and keeps the turns of that size or more. It may be up to 65,535.
- `screen` is optional, and keeps the samples on it. Without it, a pointer that slides along an edge can come back just past it. A screen isn't a region and isn't stored, and its left and top may be negative.

Positions are whole numbers. For fractions of a pixel, scale the samples and all four of these alike.

`decode` returns the trial, with its error limit and its turn size, which is 0 if it had none. It fails if the bytes are damaged, are of a later version, or hold more than `max_samples`. There's no limit by default, so pass one for bytes that you don't trust, since a byte can stand for about 700 samples. The largest `max_samples` is `1 << 56`, so Rust's `usize::MAX` is refused.

**Store only recordings.** `encode` takes any two samples in a row at one position for a rest. So storing a restored trial again invents pauses, even with a limit of 0, and adds to the error. Moving samples onto the screen by hand invents pauses too, and can change the clicks, entries and turns.

## Reading the results
Measure the path from `trial.samples`. `entries(trial.samples, regions)` lists each time that the pointer enters a region. For a fuller example, run `stet run demo/main.stet`.

### Hesitations
Use `pauses(trial, shortest)`, and don't compare restored positions, since a slow pointer is often restored as still. It reads `trial.is_rest`, which says whether each sample was recorded at the same position as the one before it.

A stay begins at each sample that isn't a rest, and ends at the next such sample, or else at the last one. A pause is a stay that lasts at least `shortest` microseconds, and longer than no time. Its exact length is the time between its `start` and `end` samples. Choose a `shortest` well above the recorder's interval, or every step is a pause.

### Changes of mind
Store with the smallest turn size that you might want, and call `turns(trial.samples, size)` with that or a larger one. You get exactly the recording's turns, each at its exact position. Below `trial.turn_size`, or if that's 0, errors within the limit can add, hide or move a turn, even a large one.

Each axis is followed by itself. Along x, the first heading is `right` or `left`, once a sample is the size or more to that side of an earlier one, and that isn't a turn. The far point is the sample that has since gone farthest in the heading, or the earliest of equals. When a sample is the size or more back from it, the far point is a turn, and that later sample sets the opposite heading. Along y the headings are `down`, for a growing y, and `up`. Turns are listed by sample, with x before y, and a size of 0 lists none.

### Fitted movements
`trial.movements` lists straight minimum-jerk reaches, which add up where they overlap. `progress(movement, time)` says what share of its distance one has covered.

They're chosen to save bits, so **their number, distances and directions aren't measurements**. A curved stroke may take two or three, and a movement may run past the screen's edge. A stroke may also get none, which is usual at 60 Hz with a limit under 2, with strong tremor, or when quick strokes overlap. A movement is kept only if the pointer was seen to go its way, by at least a tenth of its length (rule 11 of NOTES.md).

A trace of more than 6 seconds is fitted in pieces, and a stroke that's under way at a cut may be listed on each side. `progress` counts only the part between a movement's `cut_before` and `cut_after`, so add movements up through that.

### Samples off the screen
A sample that was recorded on the screen always comes back on it. One that was recorded off it lands at the nearest point that's within the limit and in the same regions, or sometimes at a farther one that keeps the turns. But the other promises come first, so it may stay off, though no farther past an edge than it was, if:
- it's a click, or is in a rest that has one
- it's farther from the screen than the limit
- every point that it could reach is in other regions, as when it's just above an answer at the top edge
- it's a turn, or landing it too would change the turns.

**With answers at an edge, and a recorder that reports past it, it's usual for samples to stay off.** That happened in 62% of made-up trials at 60 Hz, and in 99% at 1000 Hz. Drawing the answer past the edge lets such samples land. For example, (200, -1) comes back at (200, 0) if the answer's top is at -10. If a plot needs every sample on the screen, move them in a copy of the restored samples.

## Size and speed
These are means over 1,000 made-up trials of about two seconds, on one core (bench/main.stet). No recordings of real people were at hand, so measure your own. The sizes include 5 bytes of version and checksum.

| Recorder | Limit, px | Samples | Movements | Encode | Decode | Bytes | Bytes with the fitter off |
|-|-:|-:|-:|-:|-:|-:|-:|
| 60 Hz | 0 | 71 | 0.0 | 210 µs | 8 µs | 73.5 | 73.5 |
| 60 Hz | 2 | 71 | 2.0 | 150 µs | 7 µs | 58.5 | 59.7 |
| 60 Hz | 5 | 71 | 2.7 | 110 µs | 6 µs | 48.0 | 51.6 |
| 100 Hz, with rests | 2 | 188 | 3.8 | 210 µs | 11 µs | 64.6 | 69.4 |
| 1000 Hz | 2 | 752 | 4.5 | 970 µs | 47 µs | 178.1 | 272.9 |

A turn size takes more bytes, as the next table shows. For a size of 1, try a limit of 0, which keeps every turn and may be smaller.

| Recorder | Limit, px | No size | Size 10 | Size 5 | Size 3 | Size 1 | Limit 0, no size |
|-|-:|-:|-:|-:|-:|-:|-:|
| 60 Hz | 2 | 58.5 | 61.7 | 62.2 | 62.6 | 68.9 | 73.5 |
| 100 Hz, with rests | 2 | 64.6 | 68.1 | 68.6 | 69.3 | 81.5 | 88.8 |
| 1000 Hz | 2 | 178.1 | 183.0 | 183.9 | 188.8 | 304.0 | 325.8 |

With a limit of 2, a screen cost up to 3% more. Time grows in proportion to length, and an hour at 1000 Hz takes 269 KB and about 3.5 seconds.

## Rare limits
- **Give `decode` exactly the bytes that `encode` returned.** Damage is found by a CRC-32 in the last four, so changed bytes that still end with a right one may be read as another trial. That can happen if your storage adds a CRC-32 of its own, low byte first, and you leave it on. For every trial, that's the bytes 1c df 44 21.
- A trial with a turn size is in version 2 of the format, which earlier releases refuse by name. Any other is in version 1. src/format.stet describes both.
- Trials that early releases stored keep the movements that they had, which may go against the pointer.
- With a turn size, one landing can make room for another, so the trace is swept backward and forward in turn, at most 64 times. If a chain of landings doubles back more often than that, the rest of it stays off the screen. No random trace has come near that.
- An off-screen sample with regions in its way takes a search. That's about 15 µs among 100 regions, and up to a few milliseconds among hundreds that overlap or 10,000 that don't.

## What is proved and what is tested
The promises are stated in src/promises.stet and src/payment.stet, and claimed in reach_coder.stet and proved.stet. The proofs assume that memory doesn't run out, and that Stet's compiler and its std are right.

**These are proved for every input.**
- `encode` always finishes, and never panics. It fails exactly when the times are out of order, and then names a sample that goes back in time.
- `decode` accepts whatever `encode` returned, if `max_samples` allows it, and gives the same error limit and turn size.
- Every time and click comes back exact, and every sample is within the limit and in the same regions. A limit of 0 loses nothing. The first and last samples are exact unless they were recorded off the screen.
- Every rest is still, and one that has a click in it is exact. `is_rest` marks just the recorded rests.
- A sample that was recorded on the screen comes back on it, and none comes back farther past an edge than it was.
- With no turn size, an off-screen sample lands, unless a click was recorded at its position, or no point on the screen is within the limit and in the same regions.
- `entries` and `pauses` list just the recording's entries and pauses, in order.
- `turns` follows the rule above. At a trial's turn size and any larger, it lists the recording's turns, each at its exact position.
- Each listed movement saves at least one bit by the coder's own count, given the others, and so do all of a piece's together. Other groups needn't save any.
- The pointer was seen to go the way of each movement that `encode` stores.
- `progress` is from 0 to 1, if the movement's start and duration are finite.
- `decode` always finishes, and never panics or returns more than `max_samples`. It refuses bytes whose version or CRC-32 is wrong.

**These are only tested.**
- Trials that were stored earlier still read the same. The proofs would hold if the writer and the reader both changed, so tests/ keeps 67 stored trials.
- With a turn size, off-screen samples land wherever the turns allow. **It isn't proved that any of them do.**
- A sample lands at the nearest point allowed, and a click doesn't keep other visits to its position off the screen.
- A screen changes no bytes if it has no width or no height, or if every sample is on it and farther than the limit from its outermost rows and columns.
- The rule for turns finds every reversal and no other.
- The coder's count of bits is what it really writes, before that's rounded up to whole bytes.
- The movements describe the trace, and `progress` follows the right curve. An encoder that found no movements would meet every claim.
- A trial that's cut short, extended or changed in one bit is refused, unless it then ends with a right checksum.
- A long trace is cut where it's slowest, and a piece has at most 6 seconds of movement.
- Trials are about as small as the tables say, and a turn size of 10 costs at most 15% more with a limit of 2. The times were only measured, apart from a test that the search among many regions stays quick.

`encode` also decodes its own output on every call, and panics if the samples break a promise. That's proved never to happen, so it only guards against a fault in the machine or the compiler. It compares the turns at the stored size only, and doesn't ask whether a sample had to stay off the screen. `stet add` reports this `panic`, and one other that only runs in the build.
