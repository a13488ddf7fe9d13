// Times the package on simulated surveys. The arguments are the numbers of counts to try.

import wavecount { Covariance }
import ../tests/sky

const rounds = 5

fn time_surveys(size: Size, noise: F64) {
  var reducing = 0s, searching = 0s, steps = 0, verdicts = Map<Text, Int>()
  for seed in 0..rounds {
    survey = sky.survey(seed, size, noise)
    start = Clock.monotonic()
    covariance = Covariance.new(survey.covariance)
    reduced = Clock.monotonic()
    found = covariance.resolve(survey.estimates)
    searching += Clock.monotonic() - reduced
    reducing += reduced - start
    steps += found.steps
    verdicts.increment(found.verdict.name)
  }

  Console.print(
    "{size} counts, noise {noise}: reduce {reducing / rounds}, search {searching / rounds}, "
      + "{(steps / rounds).with_commas()} steps, {verdicts}"
  )
}

fn main() -> u8 {
  for argument in Env.args() {
    size = argument.to_int() else 0
    if size < 1 {
      Log.line("each argument has to be a number of counts, such as 40")
      return 2
    }

    for noise in [0.02, 0.15] { time_surveys(size, noise) }
  }

  0
}
