// Changes to the street, and their Undo and Redo. Nobody can take back a storm or a snowman.
import extra/undo
import ./rules/village { Village }
import ./winter

var history = undo.History<Village>.new(max_steps: 200)
pub live can_undo = @history.can_undo()
pub live can_redo = @history.can_redo()

// Whether the latest step of the history is typing that may still go on.
var is_typing = false

pub fn rebuild(changed: Village) {
  if changed == winter.world.village { return }
  @history.record(winter.world.village)
  finish_step(changed)
}

// All that's typed in one visit to a field is undone as one step.
pub fn retype(changed: Village) {
  if not @is_typing { @history.record(winter.world.village) }
  @is_typing = winter.set_village(changed)
}

pub fn enter_field() { @is_typing = false }

pub fn undo_step() {
  var street = copy winter.world.village
  if @history.undo(edit street) { finish_step(street) }
}

pub fn redo_step() {
  var street = copy winter.world.village
  if @history.redo(edit street) { finish_step(street) }
}

fn finish_step(street: Village) {
  winter.set_village(street)
  @is_typing = false
}

// This is for when the street in hand is no longer the one that the steps led to.
pub fn forget() {
  @history.clear()
  @is_typing = false
}
