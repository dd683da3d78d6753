# Pointer Reach Coder
Stores the pointer trace of an experiment's trial as a few overlapping smooth reaches, and small corrections to them. A typical trial takes about 60 bytes. It comes back at its original timestamps, with the fitted movements for you to inspect.

- Clicks keep their exact positions and times.
- Every other sample is within the error limit that you choose, as a straight-line distance.
- The pointer enters the answer regions in the original order, and at the same samples.
- Where the pointer rested, it still rests, and `is_rest` says exactly which samples those are.
- A fitted movement is kept only if the trial would take more bits without it.

## Using it
Add the package with `stet add DIR lab/reach_coder`, where DIR is this folder.

```stet
import lab/reach_coder { Rectangle, Region, Sample }

fn main() {
  answers: List<Region> = [:rectangle(Rectangle { left: 60, top: 40, width: 240, height: 120 })]
  samples = [
    Sample { time: 0, x: 640, y: 680 },  // Times are in microseconds.
    Sample { time: 250_000, x: 410, y: 390 },
    Sample { time: 500_000, x: 180, y: 100, is_click: true },
  ]

  bytes = reach_coder.encode(samples, error_limit: 2, regions: answers)
  trial = reach_coder.decode(bytes, max_samples: 100_000)
  for sample in trial.samples { Console.print("{sample.time}: {sample.x}, {sample.y}") }
  for movement in trial.movements { Console.print("{movement}") }
}
```

| Call | What it does |
|-|-|
| `encode(samples, error_limit, regions)` | Returns the bytes of one trial. It fails only if a time is earlier than the one before it. A limit of 0 loses nothing. |
| `decode(bytes, max_samples)` | Returns the samples, which of them are rests, the movements and the error limit. It fails if the bytes are damaged, are of a later version, or hold more samples than the optional `max_samples`. Pass that for bytes that you don't trust, since one byte can stand for 700 samples. |
| `entries(samples, regions)` | Lists each time that the pointer enters a region, which is a rectangle or a circle. |
| `progress(movement, time)` | Says what share of its distance a movement has covered, for plotting it. |

Positions are whole numbers. For fractions of a pixel, scale the samples, the regions and the limit alike.

demo/main.stet stores a change of mind and prints its movements: `stet build demo/main.stet -o tmp/demo && tmp/demo`. For Python, `stet build --lib python -o dist/python` writes a wheel of `stet_reach_coder`, which has the same four calls.

## Reading the results
A movement is a straight minimum-jerk reach, and those that overlap add up. They're chosen to save bits, so **don't take their number as a measurement**. A lopsided or curved stroke may take two or three, and a stroke that the corrections store more cheaply gets none. That's usual at 60 Hz with a limit under 2 pixels, or with strong tremor. The fitter can also miss quick strokes that overlap. Measure the path from the restored samples.

**Measure hesitations from `trial.is_rest`, and not by comparing restored positions.** It says, for each sample, whether it was recorded at the same position as the one before it. A pause lasts from one sample that isn't a rest to the next, so its length and the time of the first move are exact. The restored positions show more and longer pauses than there were, because a slow pointer can move by up to twice the limit before they do.

A trace of more than 6 seconds is fitted in pieces, and a stroke that's under way at a cut may be listed once on each side. A movement's `cut_before` and `cut_after` give the times where its piece meets the others. Its own times and distance may run past them, but `progress` counts only the part between, so add movements up through that.

Errors within the limit can add or hide a small zigzag. If you count reversals of direction, count only those of more than twice the limit.

## Size and speed
These are means over 1,000 made-up trials of about two seconds, on one core (bench/main.stet). The sizes include 5 bytes of version and checksum. The last column is what the same coder takes with its fitter turned off. No recordings of real people were at hand, so measure your own.

| Recorder | Limit, px | Samples | Movements | Encode | Decode | Bytes | With no movements |
|-|-:|-:|-:|-:|-:|-:|-:|
| 60 Hz | 0 | 71 | 0.0 | 210 µs | 8 µs | 73.5 | 73.5 |
| 60 Hz | 2 | 71 | 2.2 | 150 µs | 7 µs | 58.4 | 59.7 |
| 60 Hz | 5 | 71 | 2.8 | 110 µs | 6 µs | 48.0 | 51.6 |
| 100 Hz, with rests | 2 | 188 | 4.3 | 210 µs | 11 µs | 64.1 | 69.4 |
| 1000 Hz | 2 | 752 | 4.9 | 970 µs | 47 µs | 175.4 | 272.9 |

Time grows in proportion to length. An hour at 1000 Hz, with 1.1 million samples, takes 265 KB and about 3.5 seconds. src/format.stet describes the format.

## How sure it is
The promises are stated in src/promises.stet and src/payment.stet, and claimed in reach_coder.stet and proved.stet. The proofs assume that memory doesn't run out, and that Stet's compiler and its std are right.

**Proved, for every input**
- `encode` never panics or hangs. It fails exactly when the times are out of order, and then names a sample that goes back in time.
- `decode` accepts whatever `encode` returned, if `max_samples` allows it, and gives the same error limit. Every time and click is exact, every sample is within the limit and in the same regions, and every rest is still. `is_rest` marks each recorded rest and nothing else. The first and last samples are exact, and so is a rest that has a click in it. A limit of 0 loses nothing.
- `entries` lists each entry into a region once, in order, and nothing else. It gives the same list for the restored samples as for the originals. The claims have their own definitions of a rectangle, a circle and a distance.
- The movements that `decode` lists are those that were stored. The whole trial would take at least one bit more without any one of them, or without all of one piece's (a long trace is cut into pieces of up to 6 seconds). Those are bits as the coder's meter counts them, for the choices that the bytes hold. Nothing is claimed of other groups, so a trial can be smaller without two of its movements.
- `progress` is from 0 to 1, if the movement's start and duration are finite.
- No bytes can make `decode` panic or hang. It never returns more than `max_samples`, and it refuses bytes whose version or CRC-32 is wrong.

**Only tested**
- That trials which were stored earlier still read the same. The proofs show that today's writer and reader agree, and would still hold if both changed. tests/version_1.txt has 58 stored trials that have to read exactly as they did, and src/reach.tests pins the reaches' arithmetic to its last bit.
- That the meter's bits are the real coder's. Tests write whole trials again without each movement, and count the bits. A trial is rounded up to whole bytes, so a saving of a few bits may not show in its size.
- That the fitter finds movements at all, that it recovers those that a trace was made from, and that the listed movements, added up through `progress`, are what the samples were restored with. An encoder that kept none would meet every claim.
- That a trial which is cut short, extended or changed in one bit is refused. A CRC-32 catches accidents, and not forgery.
- The curve that `progress` follows, where a trace is cut into pieces, and the sizes of hour-long traces. The times above were only measured.

**Also checked on every call.** `encode` decodes its own output, and panics rather than return a trial that breaks a promise about its samples. That's proved never to happen, so it only guards against a fault in the machine or the compiler. It's one of the two calls of `panic` that `stet add` reports, and the other only runs in the build.
