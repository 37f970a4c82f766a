// Two ways to get from one number to another, which the mouth, the glides and the pictures share.

pub fn mix(from: F64, to: F64, share: F64) -> F64 { from + (to - from) * share }

// Rises from 0 to 1 as `x` does, starting and ending gently. It's level outside that range.
pub fn ease(x: F64) -> F64 {
  t = x.clamp(0.0, 1.0)
  t * t * (3.0 - 2.0 * t)
}

expect mix(10.0, 20.0, 0.25) == 12.5
expect [ease(-1.0), ease(0.25), ease(0.5), ease(2.0)] == [0.0, 0.15625, 0.5, 1.0]
