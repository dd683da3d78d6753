// Stores a trial in which the participant changes their mind, and shows what comes back.

import reach_coder
import ./participant { answers }

const answer_names = ["left", "right"]

fn main() {
  samples = participant.trial(5, :changes_mind)
  bytes = reach_coder.encode(samples, error_limit: 2, regions: answers, turn_size: 10)
  trial = reach_coder.decode(bytes)
  Console.print("{samples.size} samples are stored in {bytes.size} bytes.")

  Console.print("\nThe fitted movements:")
  for movement in trial.movements {
    start = ms(movement.start)
    end = ms(movement.start + movement.duration)
    Console.print("  {start} to {end}: {movement.across} px across, {movement.down} px down")
  }

  Console.print("\nThe answers that were entered:")
  for entry in reach_coder.entries(trial.samples, answers) {
    Console.print("  {ms(F64(trial.samples[entry.sample].time))}: {answer_names[entry.region]}")
  }

  Console.print("\nThe turns of {trial.turn_size} px or more:")
  for turn in reach_coder.turns(trial.samples, trial.turn_size) {
    at = trial.samples[turn.sample]
    Console.print("  {ms(F64(at.time))}: turns {turn.heading.name} at ({at.x}, {at.y})")
  }

  Console.print("\nThe pauses of 100 ms or more:")
  for pause in reach_coder.pauses(trial, shortest: 100_000) {
    (start, end) = (trial.samples[pause.start], trial.samples[pause.end])
    Console.print("  {ms(F64(start.time))} to {ms(F64(end.time))}")
  }

  Console.print("\nThe clicks:")
  for click in trial.samples.filter(sample => sample.is_click) {
    Console.print("  {ms(F64(click.time))}: ({click.x}, {click.y})")
  }
}

fn ms(micros: F64) -> Text { "{(micros / 1000.0).to_fixed(0).pad_start(4)} ms" }
