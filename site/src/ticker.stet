// Turns the time between frames into the globe's ticks.
import ./rules/globe { ticks_per_second }
import ./winter

// The part of a tick that's left over from the last frame.
var ticks_due = 0.0

pub fn advance(seconds: F64) {
  claim never uses winter.set_village

  @ticks_due += seconds * F64(ticks_per_second)
  while @ticks_due >= 1.0 {
    @ticks_due -= 1.0
    winter.tick()
  }
}
