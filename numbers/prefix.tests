import random
import ../rules/table
import ../tests/fractions { rational }
import ../tests/model
import ../tests/samples
import ./fraction

test "fixing a level moves the estimates of the later ones" {
  factors = Factors.of(table.read([[4.0, 2.0], [2.0, 3.0]]).entries) else panic("it's valid")
  var prefix = Prefix.new([Integer.from_int(3), Integer.from_int(7)], Integer.from_int(2))
  expect prefix.center(factors, 1).to_float() == 3.5

  prefix.fix(factors, Integer.from_int(1))
  expect prefix.center(factors, 1).to_float() == 3.25
  expect prefix.distance(factors, 0).to_float() == 0.0625
}

test "a distance is exactly the model's" (seed: u32, size: u8) {
  var rng = random.new(seed)
  survey = samples.fine(edit rng, size % 5 + 1, 1e-6)
  counts = survey.estimates.map(_ => rng.between(-2000, 2000))

  whole = table.read(survey.covariance)
  factors = Factors.of(whole.entries) else panic("it's valid")
  places = fraction.binary_places(survey.estimates)
  numerators = survey.estimates.map(x => fraction.scaled(x, places))
  var prefix = Prefix.new(numerators, fraction.power_of_two(places))
  for count in counts { prefix.fix(factors, Integer.from_int(count)) }
  found = prefix.distance(factors, whole.places)

  weights = model.inverse(survey.covariance) else panic("it's valid")
  expect rational(found) == model.distance(weights, survey.estimates, counts)
}
