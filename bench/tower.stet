// Times a long run of surveys of a tower, resolved one after another. The argument is how many
// times to repeat the run.

import random
import wavecount { Covariance, Resolution }
import ../tests/sky

const precise = 0.02
const noisy = 0.15

// One part of the run. Only the time inside the package is counted, and not the simulation's.
type Part { name: Text, time: Duration = 0s, steps: Int = 0, accepted: Int = 0, checksum: u64 = 0 }

fn Part.add(edit self, resolve: fn() -> Resolution fails wavecount.Problem) {
  start = Clock.monotonic()
  found = resolve()
  @time += Clock.monotonic() - start
  @steps += found.steps
  @accepted += Int(found.verdict is :accepted)

  // Two builds that give the same answers print the same checksums.
  @mix(found.verdict.name.bytes.map(byte => u64(byte)) + [u64(found.is_runner_up_tied)])
  for candidate in [found.best, found.runner_up] {
    @mix(candidate.counts.map(count => u64.wrap(count)))
    @mix(candidate.distance.numerator.magnitude.limbs)
    @mix(candidate.distance.denominator.magnitude.limbs)
  }
}

fn Part.mix(edit self, words: [u64]) {
  for word in words {
    @checksum = (@checksum.rotate_left(5) ^ word) *% 0x9e37_79b9_7f4a_7c15
  }
}

fn Part.add_survey(edit self, seed: Int, size: Size, noise: F64) {
  survey = sky.survey(seed, size, noise)
  @add(() => wavecount.resolve(survey.estimates, survey.covariance, ratio: 3.0))
}

// Four in five surveys have 20 to 40 counts.
fn ordinary_size(edit rng: random.Rng) -> Size {
  match rng.below(10) {
    0 => rng.between(10, 19)
    1 => rng.between(41, 60)
    else => rng.between(20, 40)
  }
}

fn main() {
  rounds = Env.args().first()?.to_int() else 1
  var ordinary = Part { name: "2,000 of 10 to 60" }, large = Part { name: "5 of 100" }
  var hard = Part { name: "30 noisy" }, prepared = Part { name: "2,000 on one table" }
  for _ in 0..rounds {
    var rng = random.new(1)
    for seed in 0..2000 { ordinary.add_survey(seed, ordinary_size(edit rng), precise) }
    for seed in 0..5 { large.add_survey(seed, 100, precise) }
    for seed in 0..30 { hard.add_survey(seed, 35 + seed % 11, noisy) }

    tower = sky.Sky.new(edit rng, 30, precise)
    table = tower.covariance()
    start = Clock.monotonic()
    covariance = Covariance.new(table)
    prepared.time += Clock.monotonic() - start
    for _ in 0..2000 {
      (_, estimates) = tower.measure(edit rng)
      prepared.add(() => covariance.resolve(estimates, ratio: 3.0))
    }
  }

  var total = 0s
  for part in [ordinary, large, hard, prepared] {
    total += part.time
    Console.print(
      "{part.name}: {part.time / rounds}, {(part.steps / rounds).with_commas()} steps, "
        + "{part.accepted / rounds} accepted, checksum {part.checksum.hex(16)}"
    )
  }

  Console.print("Each run took {total / rounds}.")
}
