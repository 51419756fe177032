// Numbers from 0 to 1. NaN isn't one.

pub type Probability = F64 where 0.0 <= it <= 1.0

// Returns part / whole.
pub fn share(part: Int, whole: Int) -> Probability {
  proved require 0 <= part <= whole and whole > 0

  claim never panics

  F64(part) / F64(whole)
}
