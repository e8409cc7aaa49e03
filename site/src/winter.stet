// The page's one globe, and the clock that moves it.
import ./rules/alder_lane
import ./rules/drifts { Wind }
import ./rules/globe { Globe, ticks_per_second }

pub var world = Globe(alder_lane.village(), :northwest, new_seed())

// The part of a tick that's left over from the last frame.
var ticks_due = 0.0

fn new_seed() -> Int { Random.below(1 << 40) }

pub fn shake(wind: Wind, energy: F64) { @world.shake(wind, energy, new_seed()) }

pub fn hurry() { @world.hurry() }

pub fn advance(seconds: F64) {
  @ticks_due += seconds * F64(ticks_per_second)
  while @ticks_due >= 1.0 {
    @ticks_due -= 1.0
    @world.tick()
  }
}
