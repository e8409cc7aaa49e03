// The page's one globe, and the clock that moves it.
import extra/undo
import ./rules/alder_lane
import ./rules/drifts { Wind }
import ./rules/globe { Globe, ticks_per_second }
import ./rules/village { Village }

pub var world = Globe(alder_lane.village(), :northwest, new_seed())

// Undo is for building. Nobody can take back a storm.
var history = undo.History<Village>.new(max_steps: 200)
pub live can_undo = @history.can_undo()
pub live can_redo = @history.can_redo()

// The field that the latest step of the history was typed in, if it was.
var typed_in: Text? = none

// The part of a tick that's left over from the last frame.
var ticks_due = 0.0

fn new_seed() -> Int { Random.below(1 << 40) }

pub fn shake(wind: Wind, energy: F64) { @world.shake(wind, energy, new_seed()) }

pub fn rebuild(changed: Village) {
  if changed == @world.village { return }
  @history.record(@world.village)
  set_village(changed)
}

// All that's typed in one field is undone as one step.
pub fn retype(field: Str, changed: Village) {
  if @typed_in != field { @history.record(@world.village) }
  set_village(changed)
  @typed_in = field
}

pub fn undo_step() {
  var street = copy @world.village
  if @history.undo(edit street) { set_village(street) }
}

pub fn redo_step() {
  var street = copy @world.village
  if @history.redo(edit street) { set_village(street) }
}

fn set_village(street: Village) {
  @world.rebuild(street)
  @typed_in = none
}

pub fn hurry() { @world.hurry() }

pub fn advance(seconds: F64) {
  @ticks_due += seconds * F64(ticks_per_second)
  while @ticks_due >= 1.0 {
    @ticks_due -= 1.0
    @world.tick()
  }
}
