import ../demo/participant { Behavior, Recorder, answers, whole }
import ./segment_helpers { segment_of }
import ./range_coder { Writer }

// Measures with the real coder and not the meter. 16 copies turn a bit into two bytes.
fn size_of(segment: Segment, plan: Plan) -> Int {
  var writer = Writer()
  for _ in 0..16 { segment.put(edit writer, plan) }
  writer.finish().size
}

type Limit = u16 where it <= 8

test "a trial is larger without any one of its reaches, or without them all" (
  seed: u16,
  behavior: Behavior,
  limit: Limit,
) {
  set_time_limit(120s)
  samples = participant.trial(seed, behavior, Recorder { lag: 0.0 })
  trial = segment_of(samples, limit, answers)
  chosen = plan(trial, Witness(trial, samples))
  size = size_of(trial, chosen)
  for i in 0..chosen.reaches.size {
    var others = copy chosen.reaches
    _ = others.remove(i)
    for momentum in Momentum.all {
      expect size_of(trial, Plan { reaches: others, momentum }) > size
      expect size_of(trial, Plan { reaches: [], momentum }) > size
    }
  }
}

test "a reach that pays is kept, and one that's idle or harmful is dropped" {
  samples = List.filled_by(50, i => {
    x = 900.0 * reach.progress(F64(i - 1) * 16_000.0 / 786_432.0) + F64(min(i, 1))
    Sample { time: i * 16_000, x: i32(whole(x)), y: 500 }
  })

  drafts = [(393_216.0, 300.0), (500_000.0, 40.0), (5_000_000.0, 9.0)]
  proposed = drafts.filter_map(draft => Reach.rounded(draft.0, 786_432.0, draft.1, 0.0))
  expect proposed.size == 3
  expect keep_paying(segment_of(samples, 2, answers), proposed).reaches == proposed[..1]
}
