// Shapes of movement. A drawing is given a time `t` from 0 to 1, and these turn it into a pose.
import math { pi, tau }

// Rises steadily from 0 to 1, between the times `from` and `to`.
pub fn span(t: F64, from: F64, to: F64) -> F64 { ((t - from) / (to - from)).clamp(0.0, 1.0) }

// Like `span`, but starts and stops gently.
pub fn ease(t: F64, from: F64, to: F64) -> F64 {
  u = span(t, from, to)
  u * u * (3.0 - 2.0 * u)
}

// Like `span`, but gathers speed all the way.
pub fn fall(t: F64, from: F64, to: F64) -> F64 { span(t, from, to).powi(2) }

// Goes up to 1 and back to 0.
pub fn bump(t: F64, from: F64, to: F64) -> F64 {
  if from < t < to { (pi * span(t, from, to)).sin() } else { 0.0 }
}

// Swings between -1 and 1, and comes to rest at 0.
pub fn shake(t: F64, from: F64, to: F64, swings: F64) -> F64 {
  (tau * swings * span(t, from, to)).sin() * bump(t, from, to).sqrt()
}

pub fn mix(start: F64, end: F64, share: F64) -> F64 { start + (end - start) * share }
