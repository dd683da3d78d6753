// Stores a pointer trace as a few overlapping smooth reaches, and small corrections to them.

pub module

// An importer's release has to prove these guards again. So none of them rests on a long claim,
// which would have it repeat the proof of the round trip.
must only panic explicitly

import system
import ./src/encoder
import ./src/fidelity
import ./src/format
import ./src/payment
import ./src/promises
import ./src/reach
import ./src/settings { Settings }
import ./src/stays
import ./src/trace
import ./src/turning

pub type Sample = trace.Sample
pub type Point = trace.Point
pub type Rectangle = trace.Rectangle
pub type Circle = trace.Circle
pub type Region = trace.Region
pub type Entry = trace.Entry
pub type Heading = trace.Heading
pub type Turn = trace.Turn
pub type Pause = trace.Pause
pub type Movement = format.Movement
pub type Trial = format.Trial
pub type DecodeError = format.DecodeError

// This sample's time is before that of the one before it.
pub data OutOfOrder { sample: Size }

pub OutOfOrder is Shown {
  fn text(self) -> Text { "sample {@sample} is earlier than the one before it" }
}

// Stores one trial. No sample will come back farther than `error_limit` from where it was, or in
// other regions than it was in. With a limit of 0, nothing is lost.
//
// The samples should be a recording. Ones that were restored, or moved by hand, can have rests that
// the pointer never made, and those are stored as pauses.
//
// With a `turn_size`, the samples come back with exactly their turns at that size and every larger
// one, each at its exact position.
//
// With a `screen`, the samples come back on it. One that was recorded off it may stay off, if it's
// a click or rests at one, or if moving it would break the limit or change its regions or the
// turns.
export fn encode(
  samples: [Sample],
  error_limit: u16,
  regions: [Region],
  turn_size: u16 = 0,
  screen: Rectangle? = none,
) -> List<u8> fails OutOfOrder {
  claim never panics
  claim terminates
  claim fails == any i in 1..samples.size { samples[i].time < samples[i - 1].time }
  claim if fails OutOfOrder { sample: at } {
    0 < at < samples.size and samples[at].time < samples[at - 1].time
  }

  claim if succeeds {
    every max_samples: Size {
      if max_samples >= samples.size {
        promises.keeps_promises(
          samples,
          decode(result, max_samples).samples,
          error_limit,
          regions,
          screen,
        )
          and promises.keeps_turns(samples, decode(result, max_samples).samples, turn_size)
          and (turn_size > 0
            or promises.lands_on_screen(
              samples,
              decode(result, max_samples).samples,
              error_limit,
              regions,
              screen,
            ))
          and promises.marks_rests(decode(result, max_samples).is_rest, samples)
          and decode(result, max_samples).error_limit == error_limit
          and decode(result, max_samples).turn_size == turn_size
      }
    }
  }

  claim if succeeds {
    payment.all_pay(decode(result, samples.size).movements, result, samples, Settings {
      error_limit,
      regions,
      turn_size,
      screen,
    })
  }

  claim if succeeds {
    every movement in decode(result, samples.size).movements { promises.is_seen(movement, samples) }
  }

  for sample in 1..samples.size {
    if samples[sample].time < samples[sample - 1].time { fail OutOfOrder { sample } }
  }

  settings = Settings { error_limit, regions, turn_size, screen }
  bytes = encoder.store(samples, settings)

  // The caller may well delete the original, so what's stored is read back and checked first. That
  // is proved to pass, so only a fault in the machine or the compiler could fail it.
  if not restores(bytes, samples, settings) { panic("the trial wasn't stored faithfully") }

  bytes
}

fn restores(bytes: [u8], samples: [Sample], settings: Settings) -> Bool {
  Settings { error_limit, regions, turn_size, screen } = settings
  trial = decode(bytes, samples.size) catch _ { return false }
  fidelity.is_faithful(samples, trial.samples, error_limit, regions, screen)
    and fidelity.has_same_turns(samples, trial.samples, turn_size)
}

// Restores a trial. A byte can stand for about 700 samples, so pass `max_samples` for bytes that
// you don't trust. It may be up to 1 << 56.
export fn decode(bytes: [u8], max_samples: Size = system.default_decode_limit) -> Trial
    fails DecodeError {
  claim never panics
  claim terminates
  claim if succeeds {
    result.samples.size <= max_samples and format.is_sealed(bytes)
  }

  format.read(bytes, max_samples)
}

// Lists each time that the pointer enters a region. Starting inside one counts as entering it.
export fn entries(samples: [Sample], regions: [Region]) -> List<Entry> {
  claim never panics
  claim terminates
  claim promises.lists_entries(result, samples, regions)

  trace.entries(samples, regions)
}

// Lists each sample at which the pointer turned back by at least `size`, along x or along y.
// They're in order, with x before y at the same sample. A size of 0 lists none.
export fn turns(samples: [Sample], size: u16) -> List<Turn> {
  claim never panics
  claim terminates
  claim result == promises.turns_of(samples, size)

  turning.turns(samples, size)
}

// Lists each time that the recorded pointer stayed still for at least `shortest` microseconds, and
// for more than no time.
export fn pauses(trial: Trial, shortest: Int) -> List<Pause> {
  require trial.is_rest.size == trial.samples.size
  claim never panics
  claim terminates
  claim promises.lists_pauses(result, trial.samples, trial.is_rest, shortest)

  stays.pauses(trial.samples, trial.is_rest, shortest)
}

// The share of its distance that a movement has covered at a time, from 0 to 1. What lies beyond a
// cut isn't counted, since the piece there has its own movements.
export fn progress(movement: Movement, time: Int) -> F64 {
  claim if movement.start.is_finite() and movement.duration.is_finite() { 0.0 <= result <= 1.0 }

  covered = share_at(movement, min(time, movement.cut_after else time))
  cut = movement.cut_before else return covered
  if time <= cut { 0.0 } else { max(covered - share_at(movement, cut), 0.0) }
}

fn share_at(movement: Movement, time: Int) -> F64 {
  elapsed = F64(time) - movement.start
  if elapsed >= movement.duration { return 1.0 }
  if elapsed <= 0.0 { return 0.0 }

  // Rounding can take the curve just past 1. It's part of the format, so it's capped here.
  reach.progress(elapsed / movement.duration).clamp(0.0, 1.0)
}
