// A round trip still passes if the writer and the reader change together, and then trials that were
// stored earlier are refused or misread. So version_1.txt has trials that version 1 really wrote,
// chosen to use every rule of the format. Each line has a name, the numbers of samples and of
// movements, a digest of all that was restored, and the bytes in base64.
// version_2.txt is the same, for trials with a turn size.
//
// Never rewrite a line of either. If this fails, the format has changed, and needs a new version.

import codec
import crc
import reach_coder { Movement, Pause, Trial }
import ./helpers { at }

const version_1: [u8] = embed "version_1.txt"
const version_2: [u8] = embed "version_2.txt"

fn digest(trial: Trial) -> Text {
  var bytes = List<u8>()
  bytes.put_le16(trial.error_limit)
  if trial.turn_size > 0 { bytes.put_le16(trial.turn_size) }
  for sample in trial.samples {
    for number in [sample.time, sample.x, sample.y, Int(sample.is_click)] {
      bytes.put_le64(u64.wrap(number))
    }
  }

  for movement in trial.movements {
    for time in [movement.start, movement.duration] { bytes.put_le64(time.bits()) }
    for distance in [movement.across, movement.down] { bytes.put_le64(u64.wrap(distance)) }
  }

  crc.crc32(0, bytes).hex(8)
}

fn describe(stored: [u8]) -> Text {
  trial = reach_coder.decode(stored) catch e { return "{e}" }
  "{trial.samples.size} | {trial.movements.size} | {digest(trial)}"
}

fn expect_unchanged(file: [u8], count: Int) {
  lines = (file.utf8() else panic("it's text")).lines()
  expect lines.size == count
  for line in lines {
    [name, samples, movements, restored, base64] = line.split_text(" | ") else panic("five columns")
    stored = codec.from_base64(base64) else panic("it's base64")
    expect "{name}: {describe(stored)}" == "{name}: {samples} | {movements} | {restored}"
  }
}

test "trials that were stored by version 1 read exactly as they did" {
  expect_unchanged(version_1, 58)
}

test "trials that were stored by version 2 read exactly as they did" {
  expect_unchanged(version_2, 9)
}

fn from_hex(stored: Str) -> Trial {
  reach_coder.decode(codec.from_hex(stored) else panic("it's hex"))
}

const early_trial = "01adde3cf748cb46015a25b47b7f400e20ecf6e053ff45c099ead6cabb8a3ea105c8"

test "a trial that was stored by version 1 has the samples and movements that it always had" {
  trial = from_hex(early_trial)
  expect trial.movements == [
    Movement { start: 3712.0, duration: 589_824.0, across: -294, down: -492 },
    Movement { start: 233_088.0, duration: 466_944.0, across: 492, down: -9 },
  ]

  expect trial.samples.size == 45 and trial.samples[33] == at(550, 745, 182)
  expect trial.samples[44] == at(813, 840, 180, true)
  expect trial.samples.sum(sample => 7 * Int(sample.x) + sample.y) == 221_116
}

test "a trial that was stored before pauses were listed has them" {
  expect reach_coder.pauses(from_hex(early_trial), 50_000) == [Pause { start: 41, end: 44 }]
}

test "a trial that was stored with a movement that the pointer never made still lists it" {
  trial = from_hex("01c5d000ba811e61cfc7f5d0f08076622659ab186a14b8ddf458e5ee503d75")
  expect trial.movements.map(movement => movement.across) == [-81, 879]
  expect trial.samples.sum(sample => Int(sample.x)) == 37_166
}
