// Timing for the pictures that move.

pub fn is_reduced() -> Bool { Window.matches_media("(prefers-reduced-motion: reduce)") }

// Goes from 0 to 1 as `time` goes from `start` to `end`, gently at both ends.
pub fn ease(time: F64, start: F64, end: F64) -> F64 {
  part = ((time - start) / (end - start)).clamp(0.0, 1.0)
  part * part * (3.0 - 2.0 * part)
}

// Draws a frame at a time, with a progress that ends at exactly 1.
pub fn play(length: Duration, draw: fn(F64)) {
  if is_reduced() { return draw(1.0) }
  start = await Window.next_frame()
  var progress = 0.0
  while progress < 1.0 {
    draw(progress)
    progress = ease(await Window.next_frame(), start, start + F64(length.ms()))
  }

  draw(1.0)
}
