// Compares weights, allowing for the rounding that each point and each checkpoint adds to them.

const tolerance = 1e-9

// Whether the weight reaches the target, or falls short by no more than a billionth of the target.
pub fn reaches(weight: F64, target: F64) -> Bool {
  claim result == is_nearly_at_least(weight, target)

  weight >= target * (1.0 - tolerance)
}

// Claims have their own copy of the billionth, so that they fail if the code allows more or less.
pub spec fn is_nearly_at_least(weight: F64, target: F64) -> Bool {
  // Keeping the float arithmetic out of the callers' proofs stops them needing a long search.
  opaque
  weight >= target * 0.999_999_999
}
