test "the forecast adds up the volumes of balls" {
  // These are a line, a disc and a sphere of radius 2, over boxes of 1, 1 by 1/2 and 1 by 1/2 by 3.
  expect nodes([1.0, 0.25, 9.0], 4.0).is_near(4.0 + 2.0 * tau / 2.0 + 16.0 * tau / 3.0 * 1.5, 1e-9)
}

test "a precise table's runner-up is a neighbor, and a noisy one's is there by chance" {
  expect usual_radius([1.0 / 1024.0, 1.0 / 1024.0] + List.filled(28, 1.0 / 512.0)) == 30.0 + 512.0
  expect usual_radius(List.filled(30, 1.0)).is_near(1.93, 0.01)
}
