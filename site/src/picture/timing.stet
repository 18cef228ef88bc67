// Nothing in the picture moves for longer than this after whatever set it off.
pub const settle_ms = 1900

// Frames stop after that, so a movement that ended later would freeze partway.
pub type Ending = Int where 0 <= it <= settle_ms

// This goes from 0 to 1 as `age` goes from `start` to `end`, easing in and out.
pub fn ease(age: Int, start: Int, end: Ending) -> F64 {
  share = (F64(age - start) / F64(end - start)).clamp(0.0, 1.0)
  share * share * (3.0 - 2.0 * share)
}

expect [0, 100, 150, 200, 900].map(age => ease(age, 100, 200)) == [0.0, 0.0, 0.5, 1.0, 1.0]
