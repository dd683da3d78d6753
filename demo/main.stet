// Stores a trial in which the participant changes their mind, and shows what comes back.

import reach_coder
import ./participant { answers }

const answer_names = ["left", "right"]

fn main() {
  samples = participant.trial(5, :changes_mind)
  bytes = reach_coder.encode(samples, error_limit: 2, regions: answers)
  trial = reach_coder.decode(bytes)
  Console.print("{samples.size} samples are stored in {bytes.size} bytes.")

  Console.print("\nThe fitted movements:")
  for movement in trial.movements {
    start = ms(movement.start)
    end = ms(movement.start + movement.duration)
    Console.print("  {start} to {end}: {movement.across} px across, {movement.down} px down")
  }

  Console.print("\nThe answers that were entered:")
  for entry in reach_coder.entries(trial.samples, answers) {
    Console.print("  {ms(F64(trial.samples[entry.sample].time))}: {answer_names[entry.region]}")
  }

  Console.print("\nThe clicks:")
  for click in trial.samples.filter(sample => sample.is_click) {
    Console.print("  {ms(F64(click.time))}: ({click.x}, {click.y})")
  }
}

fn ms(micros: F64) -> Text { "{(micros / 1000.0).to_fixed(0).pad_start(4)} ms" }
