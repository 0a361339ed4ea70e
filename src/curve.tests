import ./samples { is_about }

// A factor of 10 for each 50 cm at first, and then for each 100 cm.
fn bent_curve() -> Curve {
  [
    Point { height_cm: 400, probability: 0.01 },
    Point { height_cm: 500, probability: 0.0001 },
    Point { height_cm: 700, probability: 0.000001 },
  ]
}

test "the curve is exact at its points" {
  for point in bent_curve() {
    expect probability_at(bent_curve(), F64(point.height_cm)) == point.probability
  }
}

test "between and beyond its points, the curve is exponential" {
  expect is_about(probability_at(bent_curve(), 450.0), 1e-3)
  expect is_about(probability_at(bent_curve(), 600.0), 1e-5)
  expect is_about(probability_at(bent_curve(), 350.0), 0.1)
  expect is_about(probability_at(bent_curve(), 900.0), 1e-8)
}

test "extreme heights still give a probability" {
  expect probability_at(bent_curve(), each(0.0, -1e300, -F64.infinity())) == 1.0
  expect probability_at(bent_curve(), each(1e300, F64.infinity())) == 0.0
}

test "a flat curve stays flat" {
  flat: Curve = [Point { height_cm: 0, probability: 0.5 }, Point { height_cm: 1, probability: 0.5 }]
  expect probability_at(flat, each(-F64.infinity(), 0.5, 1e9, F64.infinity())) == 0.5
}

test "a higher dike is never likelier to fail" {
  for millimeters in 2000..9000 {
    lower = probability_at(bent_curve(), F64(millimeters) / 10.0)
    expect probability_at(bent_curve(), F64(millimeters + 1) / 10.0) <= lower
  }
}
