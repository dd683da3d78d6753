# Pointer Reach Coder
Stores the pointer trace of an experiment's trial as a few overlapping smooth reaches, and small corrections to them. A typical trial takes about 60 bytes. It comes back at its original timestamps, with the fitted movements for you to inspect.

- Clicks keep their exact positions and times.
- Every other sample is within the error limit that you choose, as a straight-line distance.
- The pointer enters the answer regions in the original order, and at the same samples.
- Where the pointer rested, it still rests, and `is_rest` says exactly which samples those are.
- With a turn size, the reversals of direction are exactly the original's, at that size and every larger one.
- With a screen, the samples come back on it. One that was recorded off it is moved on, if the promises above allow.
- A fitted movement is kept only if the trial would take more bits without it, and the pointer was seen to go that way.

## Using it
Add the package with `stet add DIR lab/reach_coder`, where DIR is this folder.

```stet
import lab/reach_coder { Rectangle, Region, Sample }

fn main() {
  answers: List<Region> = [:rectangle(Rectangle { left: 60, top: 40, width: 240, height: 120 })]
  screen = Rectangle { left: 0, top: 0, width: 1280, height: 720 }
  samples = [
    Sample { time: 0, x: 640, y: 680 },  // Times are in microseconds.
    Sample { time: 250_000, x: 410, y: 390 },
    Sample { time: 500_000, x: 180, y: 100, is_click: true },
  ]

  bytes = reach_coder.encode(samples, error_limit: 2, regions: answers, turn_size: 10, screen: screen)
  trial = reach_coder.decode(bytes, max_samples: 100_000)
  for sample in trial.samples { Console.print("{sample.time}: {sample.x}, {sample.y}") }
  for movement in trial.movements { Console.print("{movement}") }
  for turn in reach_coder.turns(trial.samples, size: 25) { Console.print("{turn}") }
  for pause in reach_coder.pauses(trial, shortest: 100_000) { Console.print("{pause}") }
}
```

| Call | What it does |
|-|-|
| `encode(samples, error_limit, regions, turn_size, screen)` | Returns the bytes of one trial. It fails only if a time is earlier than the one before it. A limit of 0 loses nothing. The optional `turn_size`, up to 65,535, keeps the turns of that size or more. The optional `screen` is a rectangle that keeps the samples on it. |
| `decode(bytes, max_samples)` | Returns the samples, which of them are rests, the movements, the error limit and the turn size, which is 0 if there was none. It fails if the bytes are damaged in a way that their checksum or layout shows (see below), are of a later version, or hold more samples than the optional `max_samples`, which has no limit by default. Pass that for bytes that you don't trust, since one byte can stand for 700 samples. |
| `entries(samples, regions)` | Lists each time that the pointer enters a region, which is a rectangle or a circle. |
| `turns(samples, size)` | Lists each reversal of at least `size` along x or y, as its sample's place in the list and the new heading. A size of 0 lists none. |
| `pauses(trial, shortest)` | Lists the samples at which each pause of at least `shortest` microseconds starts and ends. |
| `progress(movement, time)` | Says what share of its distance a movement has covered, for plotting it. |

**Store only recordings.** `encode` can't tell other samples from a recording, and takes any two in a row at one position for a rest. A slow pointer is often restored as still, so storing a restored trial again invents pauses, even with a limit of 0, and adds to the error. To change a trial's limit, turn size or screen, go back to its recording.

**Give `decode` exactly the bytes that `encode` returned.** Damage is found by a CRC-32 in the last four. Bytes that are changed or extended, and still end with a right checksum, can't be told from a forgery, and may be read as another trial. That can happen by accident if your storage adds a CRC-32 of its own, low byte first, and you leave it on. For every trial, that's the bytes 1c df 44 21. Most trials are then refused, but a few are read with wrong samples.

Positions are whole numbers. For fractions of a pixel, scale the samples, the regions, the screen, the limit and the turn size alike.

demo/main.stet stores a change of mind and prints its movements, turns and pauses: `stet build demo/main.stet -o tmp/demo && tmp/demo`. For Python, `stet build --lib python -o dist/python` writes a wheel of `stet_reach_coder`, which has the same six calls.

## Keeping samples on the screen
Without a screen, a pointer that slides along an edge can come back just past it. Pass `screen` to stop that, in Python as `encode(samples, 2, [], screen=Rectangle(0, 0, 800, 600))`. That screen has x from 0 to 799 and y from 0 to 599. Its left and top may be negative, and one with no width or no height counts as none. It isn't an answer region and isn't stored, so `decode` doesn't need it. The fitted movements may still run past an edge.

A sample that was recorded on the screen always comes back on it. One that was recorded off it comes back at the nearest point on it that's within the limit and in the same regions, even if it's the first or the last. If that would change the turns, it may come back at a farther point that doesn't. Rests and pauses are still the recording's.

**If your recorder reports positions past the edge, a few may stay there,** since the other promises come first. Such a sample is never farther past an edge than it was. It may stay off the screen if:
- it's a click, or is in a rest that has one
- it's farther from the screen than the limit
- every point that it could reach is in other regions, as when it's just above an answer at the top edge
- it's a turn, or landing it too would change the turns. That means putting it, with its rest, at the nearest point that the limit and the regions allow, with the others that landed where they landed, and all else as recorded.

With a turn size there's one exception, which keeps storing in proportion to length. One landing can make room for another, so the trace is swept backward and forward in turn, at most 64 times. If samples wait for each other in a chain that switches between earlier and later ones more often than that, the rest of the chain stays off. A slide along an edge takes a sweep or two, however long it is, and no drawn trace has come near the limit.

**Moving positions onto the screen by hand before you store them changes the pauses,** and can change the clicks, entries and turns too. Samples that end up at one point are stored as a rest. Take samples 50 ms apart, with one x and a y of 20, 0, -1, -2, -1, 0, 20. They have no pause of 100 ms, but moved by hand they have one of 250 ms. So store the recording with `screen`, and take your measurements. If a plot needs every sample on the screen, move them in a copy of the restored samples.

## Reading the results
A movement is a straight minimum-jerk reach, and those that overlap add up. They're chosen to save bits, so **their number, distances and directions aren't measurements**. A lopsided or curved stroke may take two or three, and a stroke that the corrections store more cheaply gets none. That's usual at 60 Hz with a limit under 2 pixels, or with strong tremor. The fitter can also miss quick strokes that overlap. Measure the path from the restored samples.

A movement is kept only if, from some recorded sample in its time to a later one, the pointer advances in its direction by at least a tenth of its length. Its time here runs from the last sample at or before its start to the first at or after its end, or else to the trace's own ends. So a stroke that only goes right lists no movement straight to the left, but the samples can't settle which movements were really made. Trials that were stored before this rule keep the movements that they had, which may go against the pointer.

**Measure hesitations with `pauses`, and not by comparing restored positions.** It reads `trial.is_rest`, which says whether each sample was recorded at the same position as the one before it. A stay begins at each sample that isn't a rest, and ends at the next such sample, or else at the last sample. A pause is a stay that lasts at least `shortest`, and longer than no time. Its length is `samples[pause.end].time - samples[pause.start].time`, which is exact at any limit, and for trials stored earlier too. Choose a `shortest` well above the recorder's interval, or each step from one sample to the next is a pause. The restored positions show more and longer pauses than there were, because a slow pointer can move by up to twice the limit before they do.

**Count changes of mind with `turns`, in trials that were stored with a turn size.** Store with the smallest size that you might want, and then call `turns(trial.samples, size)` with that or any larger one. You get exactly the recording's turns, each at its exact position, whatever the error limit. Below `trial.turn_size`, or if that's 0, errors within the limit can add, hide or move a turn, even a large one.

Each axis is followed by itself. Along x, the first heading is `right` or `left`, once a sample is the size or more to that side of an earlier one, and that isn't a turn. The far point is the sample that has since gone farthest in the heading, or the earliest of equals. When a sample is the size or more back from it, the far point is a turn, and that later sample sets the opposite heading. Along y the headings are `down`, for a growing y, and `up`. Turns are listed by sample, with x before y.

A trace of more than 6 seconds is fitted in pieces, and a stroke that's under way at a cut may be listed once on each side. A movement's `cut_before` and `cut_after` give the times where its piece meets the others. Its own times and distance may run past them, but `progress` counts only the part between, so add movements up through that.

## Size and speed
These are means over 1,000 made-up trials of about two seconds, on one core (bench/main.stet). The sizes include 5 bytes of version and checksum. The last column is what the same coder takes with its fitter turned off. No recordings of real people were at hand, so measure your own.

| Recorder | Limit, px | Samples | Movements | Encode | Decode | Bytes | With no movements |
|-|-:|-:|-:|-:|-:|-:|-:|
| 60 Hz | 0 | 71 | 0.0 | 210 µs | 8 µs | 73.5 | 73.5 |
| 60 Hz | 2 | 71 | 2.0 | 150 µs | 7 µs | 58.5 | 59.7 |
| 60 Hz | 5 | 71 | 2.7 | 110 µs | 6 µs | 48.0 | 51.6 |
| 100 Hz, with rests | 2 | 188 | 3.8 | 210 µs | 11 µs | 64.6 | 69.4 |
| 1000 Hz | 2 | 752 | 4.5 | 970 µs | 47 µs | 178.1 | 272.9 |

The table above has no turn size. These are the bytes with one:

| Recorder | Limit, px | No size | Size 10 | Size 5 | Size 3 | Size 1 | Limit 0, no size |
|-|-:|-:|-:|-:|-:|-:|-:|
| 60 Hz | 2 | 58.5 | 61.7 | 62.2 | 62.6 | 68.9 | 73.5 |
| 100 Hz, with rests | 2 | 64.6 | 68.1 | 68.6 | 69.3 | 81.5 | 88.8 |
| 1000 Hz | 2 | 178.1 | 183.0 | 183.9 | 188.8 | 304.0 | 325.8 |

With a limit of 2, a size of 10 costs 3 to 6% more, and a size of 1 costs 18 to 71% more. A small size makes tremor count as turns, and leaves a slow pointer little room for error, so many samples have to be exact. A larger limit doesn't win that back: at 1000 Hz, a size of 1 with a limit of 5 takes 371 bytes. So for a size of 1, try a limit of 0, which keeps every turn and may be smaller. A trial with no turn size is in version 1 of the format. One with a turn size is in version 2, which earlier releases of this package refuse by name.

With a limit of 2, a screen cost under 1% more bytes at 60 Hz and up to 3% at 1000 Hz, in made-up trials that slide along its top edge. It doesn't change the format. A sample that's off the screen with a region in its way takes a search, whose time depends on the regions and hardly on the limit. If they cover the whole screen, that's about 15 µs for 101 columns or a 10 by 10 grid, and up to a few milliseconds for hundreds that overlap or for 10,000 that don't.

Time grows in proportion to length, with a turn size or a screen too. An hour at 1000 Hz, with 1.1 million samples, takes 269 KB and about 3.5 seconds. src/format.stet describes the format.

## How sure it is
The promises are stated in src/promises.stet and src/payment.stet, and claimed in reach_coder.stet and proved.stet. The proofs assume that memory doesn't run out, and that Stet's compiler and its std are right.

**Proved, for every input, with or without a turn size or a screen**
- `encode` always finishes, and never panics. It fails exactly when the times are out of order, and then names a sample that goes back in time.
- `decode` accepts whatever `encode` returned, if `max_samples` allows it, and gives the same error limit and turn size.
- Every time and click comes back exact, and every sample is within the limit and in the same regions. A limit of 0 loses nothing. The first and last samples are exact unless they were recorded off the screen.
- Every rest is still, and one that has a click in it is exact. `is_rest` marks each recorded rest and nothing else.
- A sample that was recorded on the screen comes back on it, and no sample comes back farther past an edge than it was.
- If there's no turn size, a sample that was recorded off the screen comes back on it. The exceptions are a sample at a position where a click was recorded, and one for which no point on the screen is within the limit and in the same regions. **With a turn size, it isn't proved that any such sample comes back on the screen.** That's only tested.
- `entries` lists each entry into a region once, in order, and nothing else. It gives the same list for the restored samples as for the originals.
- `turns` lists just what the rule under "Reading the results" gives. If a trial was stored with a turn size, it gives the same list for the restored samples as for the originals, at that size and every larger one, and each turn's sample is exact.
- `pauses` lists each of the recording's pauses once, in order, and nothing else, whatever the error limit.
- Each movement that `decode` lists saves at least one bit, by the coder's own count, compared with dropping it and leaving the others as they are. So do all the movements of one piece of a trace, taken together. Other groups needn't save any, so a trial can be smaller without two of its movements.
- For each movement that `decode` lists of what `encode` returned, the recorded pointer went that way, by the rule under "Reading the results".
- `progress` is from 0 to 1, if the movement's start and duration are finite.
- `decode` always finishes, and no bytes can make it panic. It never returns more than `max_samples`, and it refuses bytes whose version or CRC-32 is wrong.

Nothing is proved about how long a call takes, or how small a trial is. The times above were only measured, and test/crowded.stet checks that off-screen samples among many regions stay quick.

**Only tested**
- That trials which were stored earlier still read the same. The proofs show that today's writer and reader agree, and would still hold if both changed. tests/version_1.txt and version_2.txt have 67 stored trials that have to read exactly as they did, and src/reach.tests pins the reaches' arithmetic to its last bit.
- That a screen changes no bytes if it has no width or no height, or if every sample is on it and farther than the limit from its outermost rows and columns.
- That a sample which is moved onto the screen goes to the nearest point allowed, and that a click doesn't keep other visits to its position off the screen.
- That with a turn size, a sample stays off the screen only if landing it too would change the turns, and that the samples all land if moving them together keeps the turns. Short traces are compared with a model that tries every point and every size.
- That the rule for turns finds every reversal and no other. Tests compare `turns` with two separate definitions.
- That the coder's count of bits is what it really writes. Tests write whole trials again without each movement, and count the bits. A trial is rounded up to whole bytes, so a saving of a few bits may not show in its size.
- That the movements describe the trace. An encoder that found none would meet every claim, and so would a decoder that listed them with the wrong times or distances. Tests check that the movements which a trace was made from are recovered, and that the listed ones, added up through `progress`, are what the samples were restored with.
- That a trial which is cut short, extended or changed in one bit is refused, unless it then ends with a right checksum. One that does may be read as another trial, as a forgery may, and that includes one with its own CRC-32 added.
- The curve that `progress` follows, where a trace is cut into pieces, and that a piece has at most 6 seconds of movement.
- The sizes of hour-long traces and those in the tables, and that a turn size of 10 costs at most 15% more bytes with a limit of 2.

**Also checked on every call.** `encode` decodes its own output, and panics rather than return samples that break a promise. That's proved never to happen, so it only guards against a fault in the machine or the compiler. The check compares the turns at the stored size only, and doesn't ask whether a sample that stayed off the screen had to. `stet add` reports two calls of `panic`: this is one, and the other only runs in the build.
