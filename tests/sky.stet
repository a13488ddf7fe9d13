// Simulates a satellite survey whose true counts are known.

import random
import ./surveys { Survey }

// In meters. Each satellite is heard on both.
const wavelengths = [0.1903, 0.2442]

// The standard deviations, in meters, of the receiver's position and of a satellite's delay.
pub const usual_position_error = 1.5
pub const usual_delay_error = 0.01

// Row i says how count i responds to each independent source of error. The sources are the three
// coordinates, a reference phase for each wavelength, the satellites' delays and the phases.
pub type Sky { responses: List<List<F64>> }

// Makes a survey of `size` counts, each of whose phases is measured to within `noise` waves.
pub fn survey(seed: Int, size: Size, noise: F64) -> Survey {
  var rng = random.new(seed)
  sky = Sky.new(edit rng, size, noise)
  (true_counts, estimates) = sky.measure(edit rng)
  Survey { true_counts, estimates, covariance: sky.covariance() }
}

// Does the same, and adds the receiver's three coordinates after the counts. They're truly 0.
pub fn survey_with_position(
  seed: Int,
  size: Size,
  noise: F64,
  delay_error: F64,
  position_error: F64 = usual_position_error,
) -> Survey {
  var rng = random.new(seed)
  var sky = Sky.new(edit rng, size, noise, delay_error, position_error)
  for axis in 0..3 {
    sky.responses.push(List.filled_by(5 + 2 * size, i => if i == axis {
      position_error
    } else {
      0.0
    }))
  }

  var (true_counts, estimates) = sky.measure(edit rng)
  for i in size..size + 3 { estimates[i] -= F64(true_counts[i]) }
  Survey { true_counts: true_counts[..size], estimates, covariance: sky.covariance() }
}

pub fn Sky.new(
  edit rng: random.Rng,
  size: Size,
  noise: F64,
  delay_error: F64 = usual_delay_error,
  position_error: F64 = usual_position_error,
) -> Sky {
  directions = List.filled_by(size, _ => [rng.normal(), rng.normal(), rng.normal()])
  var responses = List.filled(size, List.filled(5 + 2 * size, 0.0))
  for i in 0..size {
    (satellite, band) = (i / 2, i % 2)
    [x, y, z] = directions[satellite]
    scale = position_error / wavelengths[band] / x.hypot(y).hypot(z)
    responses[i][..3].copy_from([x * scale, y * scale, z * scale])
    responses[i][3 + band] = noise
    responses[i][5 + satellite] = delay_error * wavelengths[band] / wavelengths[0].powi(2)
    responses[i][5 + size + i] = noise
  }

  Sky { responses }
}

pub fn Sky.covariance(self) -> List<List<F64>> {
  @responses.map(a => @responses.map(b => dot(a, b)))
}

// Returns new true counts, and their estimates.
pub fn Sky.measure(self, edit rng: random.Rng) -> (List<Int>, List<F64>) {
  errors = @responses[0].map(_ => rng.normal())
  true_counts = @responses.map(_ => rng.between(-1_000_000, 1_000_000))
  estimates = List.filled_by(@responses.size, i => F64(true_counts[i]) + dot(@responses[i], errors))
  (true_counts, estimates)
}

fn dot(xs: [F64], ys: [F64]) -> F64 {
  var total = 0.0
  for i, x in xs { total += x * ys[i] }
  total
}
