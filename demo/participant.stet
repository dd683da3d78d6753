// Makes up trials of a two-choice task, for the demo, the tests and the benchmark.
//
// The hand here doesn't move as the coder assumes. Its strokes are arcs, and their speed is
// lopsided (log-normal), as measured strokes are. So the coder isn't judged on its own model.

import math { tau }
import random { Rng }
import reach_coder { Rectangle, Region, Sample }

pub const answers: List<Region> = [
  :rectangle(Rectangle { left: 60, top: 40, width: 240, height: 120 }),
  :rectangle(Rectangle { left: 980, top: 40, width: 240, height: 120 }),
]

// Times are in microseconds. A sample's position is up to `lag` older than its time says.
pub data Recorder {
  interval: F64 = 16_667.0,
  clock_unit: Int = 1000,
  lag: F64 = 1000.0,
  tremor: F64 = 0.3,

  // A browser only reports a pointer that has moved, where a timer reports it regardless.
  reports_rests: Bool = false,
}

// The recorders of README.md's tables.
pub const at_60_hz = Recorder {}
pub const at_100_hz_with_rests = Recorder { interval: 10_000.0, reports_rests: true }
pub const at_1000_hz = Recorder { interval: 1000.0, clock_unit: 100, lag: 100.0 }

pub type Behavior = decides | hesitates | changes_mind

data Spot { x: F64, y: F64 }

// `bend` is the angle that it turns through.
data Stroke { start: F64, duration: F64, across: F64, down: F64, bend: F64 }

const home = Spot { x: 640.0, y: 680.0 }

pub fn trial(seed: Int, behavior: Behavior, recorder: Recorder = Recorder {}) -> List<Sample> {
  var rng = random.new(seed)
  strokes = strokes_for(behavior, edit rng)
  end = (strokes.map(stroke => stroke.start + stroke.duration).max() else 0.0) + 150_000.0
  tremor_phase = tau * rng.float()

  var samples = List<Sample>(), time = 0.0
  while time < end + recorder.interval {
    spot = position(strokes, time - recorder.lag * rng.float())

    // Friction holds a mouse still between strokes.
    is_moving = strokes.any(stroke => stroke.start < time < stroke.start + stroke.duration)
    tremor = if is_moving { recorder.tremor } else { 0.0 }
    angle = tremor_phase + tau * time / 110_000.0
    sample = Sample {
      time: whole(time / F64(recorder.clock_unit)) * recorder.clock_unit,
      x: i32(whole(spot.x + tremor * (angle.sin() + 0.3 * rng.normal()))),
      y: i32(whole(spot.y + tremor * (angle.cos() + 0.3 * rng.normal()))),
      is_click: time == 0.0 or time >= end,
    }

    is_rest = samples.last() is some(last) and last.x == sample.x and last.y == sample.y
    if recorder.reports_rests or sample.is_click or not is_rest { samples.push(sample) }
    time += recorder.interval
  }

  samples
}

// One of a series of trials, which takes each behavior in turn.
pub fn nth_trial(n: Int, recorder: Recorder) -> List<Sample> {
  trial(n, Behavior.all[n % 3], recorder)
}

pub fn whole(value: F64) -> Int { value.round().to_int() else panic("it's finite") }

fn between(edit rng: Rng, low: F64, high: F64) -> F64 { low + (high - low) * rng.float() }

fn strokes_for(behavior: Behavior, edit rng: Rng) -> List<Stroke> {
  side = if rng.chance(0.5) { 1.0 } else { -1.0 }
  goal = Spot { x: home.x + side * 460.0 + 25.0 * rng.normal(), y: 100.0 + 12.0 * rng.normal() }
  near_goal = Spot { x: goal.x + 25.0 * rng.normal(), y: goal.y + 25.0 * rng.normal() }

  // Each aim has the share of its stroke's duration that passes before the next begins.
  first_aim = match behavior {
    :decides => (Spot { x: home.x + side * 60.0, y: between(edit rng, 450.0, 600.0) }, 0.4)
    :hesitates =>
      (Spot { x: home.x + 40.0 * rng.normal(), y: between(edit rng, 350.0, 500.0) }, 2.0)
    :changes_mind => (Spot { x: home.x - side * between(edit rng, 380.0, 480.0), y: 120.0 }, 0.75)
  }

  var strokes = List<Stroke>(), from = home, start = between(edit rng, 150_000.0, 400_000.0)
  for (to, share) in [first_aim, (near_goal, 0.7), (goal, 1.0)] {
    (across, down) = (to.x - from.x, to.y - from.y)
    duration = (250_000.0 + 16_000.0 * across.hypot(down).sqrt()) * between(edit rng, 0.8, 1.3)
    strokes.push(Stroke { start, duration, across, down, bend: 0.25 * rng.normal() })
    start += duration * share * between(edit rng, 0.85, 1.15)
    from = to
  }

  strokes
}

fn position(strokes: [Stroke], time: F64) -> Spot {
  var spot = home
  for stroke in strokes {
    phase = (time - stroke.start) / stroke.duration
    if phase <= 0.0 { continue }

    share = 0.5 + 0.5 * (((phase + 0.4) / 0.85).ln() / 0.25).erf()
    sideways = stroke.bend * share * (1.0 - share) / 2.0
    spot.x += stroke.across * share - stroke.down * sideways
    spot.y += stroke.down * share + stroke.across * sideways
  }

  spot
}
