import random
import ./samples { curve_of, is_about, random_curve }

// A factor of 10 for each 50 cm at first, and then for each 100 cm.
fn bent_curve() -> Curve { curve_of([(400, 0.01), (500, 0.0001), (700, 0.000001)]) }

test "the curve is exact at its points" {
  for point in bent_curve() {
    expect probability_at(bent_curve(), F64(point.height_cm)) == point.probability
  }
}

test "between and beyond its points, the curve is exponential" {
  expect is_about(probability_at(bent_curve(), 450.0), 1e-3)
  expect is_about(probability_at(bent_curve(), 600.0), 1e-5)
  expect is_about(probability_at(bent_curve(), 350.0), 0.1)
  expect is_about(probability_at(bent_curve(), 900.0), 1e-8)
}

test "extreme heights still give a probability" {
  expect probability_at(bent_curve(), each(0.0, -1e300, -F64.infinity())) == 1.0
  expect probability_at(bent_curve(), each(1e300, F64.infinity())) == 0.0
}

test "a flat curve stays flat" {
  flat = curve_of([(0, 0.5), (1, 0.5)])
  expect probability_at(flat, each(-F64.infinity(), 0.5, 1e9, F64.infinity())) == 0.5
}

test "a higher dike is never likelier to fail" {
  for millimeters in 2000..9000 {
    lower = probability_at(bent_curve(), F64(millimeters) / 10.0)
    expect probability_at(bent_curve(), F64(millimeters + 1) / 10.0) <= lower
  }
}

// Rounding is likeliest to break the order where two stretches meet, so most heights are there.
fn heights_to_try(edit rng: random.Rng, curve: Curve) -> List<F64> {
  var heights: List<F64> = [-F64.infinity(), -1e300, 1e300, F64.infinity()]
  for point in curve {
    height = F64(point.height_cm)
    heights.extend([height.nextafter(-1e300), height, height.nextafter(1e300)])
    for offset in [1.0, 2.0, rng.float(), 100.0 * rng.float(), 1e9 * rng.float()] {
      heights.extend([height - offset, height + offset])
    }
  }

  heights.sorted_by(height => height)
}

test "on any curve, a higher dike is never likelier to fail" (seed: u32) {
  var rng = random.new(seed)
  for _ in 0..50 {
    curve = random_curve(edit rng)
    heights = heights_to_try(edit rng, curve)
    for at in 1..heights.size {
      expect probability_at(curve, heights[at]) <= probability_at(curve, heights[at - 1])
    }
  }
}

test "rounding doesn't make a dike safer just below a point than at it" {
  curve = curve_of([(0, 0.0013), (100, 0.0007)])
  expect probability_at(curve, F64(100.0).nextafter(0.0)) == 0.0007
}
