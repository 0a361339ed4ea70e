// A section's failure curve, which gives the chance that it fails in a year for any crest height.
import json { Json }

// The range only keeps arithmetic on heights from overflowing.
pub type Centimeters = Int where -2_147_483_648 <= it <= 2_147_483_647
pub type Probability = F64 where 0.0 <= it <= 1.0
pub type PositiveProbability = F64 where 0.0 < it <= 1.0, "must be above 0 and at most 1"

pub data Point is Json { height_cm: Centimeters, probability: PositiveProbability }

pub type Curve = List<Point>
  where it.size >= 2, "needs at least two points",
    every i in 1..it.size { it[i - 1].height_cm < it[i].height_cm },
    "must go from the lowest height to the highest, with no height twice",
    every i in 1..it.size { it[i - 1].probability >= it[i].probability },
    "can't give a higher dike a higher probability"

// Between two points, each centimeter cuts the probability by the same factor. The first and last
// stretches continue past the ends of the curve.
pub fn probability_at(curve: Curve, crest_cm: F64, sea_rise_cm: F64 = 0.0) -> Probability {
  // A dike is never safer than a point above it, or likelier to fail than a point below it.
  claim every point in curve {
    if crest_cm - sea_rise_cm <= F64(point.height_cm) { result >= point.probability }
  }

  claim every point in curve {
    if crest_cm - sea_rise_cm >= F64(point.height_cm) { result <= point.probability }
  }

  height_cm = crest_cm - sea_rise_cm
  at = curve.find_last_where(point => F64(point.height_cm) <= height_cm) else 0
  anchor = curve[at]
  if height_cm == F64(anchor.height_cm) { return anchor.probability }

  stretch = min(at, curve.size - 2)
  low = curve[stretch]
  high = curve[stretch + 1]

  // The sea comes off last, since `height_cm` has lost digits of it that matter on a steep curve.
  spans = (crest_cm - F64(anchor.height_cm) - sea_rise_cm) / F64(high.height_cm - low.height_cm)
  scaled = anchor.probability * (high.probability / low.probability).pow(spans)

  // Far enough below the curve, failure is certain.
  if height_cm < F64(anchor.height_cm) { return scaled.clamp(anchor.probability, 1.0) }

  // Rounding can take `scaled` a little past the next point, where a higher dike would look weaker.
  scaled.clamp(curve.get(at + 1)?.probability else 0.0, anchor.probability)
}
