// The page's one globe, the clock that moves it, and what the browser keeps of it.
import storage
import extra/undo
import ./messages
import ./rules/alder_lane
import ./rules/drifts { Wind }
import ./rules/globe { Globe, Keepsake, ticks_per_second }
import ./rules/snow { Snow }
import ./rules/village { Village }

// The street is saved by itself, and only when it's changed, so that no tab's digging can overwrite
// what was built in another.
live saved_street = storage.slot("street", alder_lane.village(), on.outside_change: take_street())

live saved_winter = storage.slot(
  "winter",
  Keepsake { snow: Snow(), wind: :northwest },
  on.outside_change: take_winter(),
)

// Whether Alder Lane is standing in for a saved street that can't be read.
pub live is_street_unread = @saved_street.is_unreadable and @saved_street.found is none

pub var world = as_it_was_left()

// This tab never falls behind the saved diary, so its next save can't take anything out of that.
tested claim @world.diary.has_all_of(@saved_winter.value.diary)

// Undo is for building. Nobody can take back a storm.
var history = undo.History<Village>.new(max_steps: 200)
pub live can_undo = @history.can_undo()
pub live can_redo = @history.can_redo()

// Whether the latest step of the history is typing that may still go on.
var is_typing = false

// Whether it was another tab that last saved the snow.
var is_winter_theirs = false

// The part of a tick that's left over from the last frame.
var ticks_due = 0.0

fn as_it_was_left() -> Globe {
  Globe.resume(@saved_street.value, @saved_winter.value, new_seed())
}

fn new_seed() -> Int { Random.below(1 << 40) }

pub fn shake(wind: Wind, energy: F64) {
  claim identical(@world.village, old @world.village) and @world.phase is :storm(_)

  // Each shake has a seed of its own.
  claim before Globe.shake(_, _, _, seed) { last Random.below returned drawn and drawn == seed }

  @world.shake(wind, energy, new_seed())
}

pub fn rebuild(changed: Village) {
  if changed == @world.village { return }
  @history.record(@world.village)
  set_village(changed)
}

// All that's typed in one visit to a field is undone as one step.
pub fn retype(changed: Village) {
  if not @is_typing { @history.record(@world.village) }
  @is_typing = set_village(changed)
}

pub fn enter_field() { @is_typing = false }

pub fn undo_step() {
  var street = copy @world.village
  if @history.undo(edit street) { set_village(street) }
}

pub fn redo_step() {
  var street = copy @world.village
  if @history.redo(edit street) { set_village(street) }
}

// Returns false if another tab had changed the street unheard, since that one is taken instead.
fn set_village(street: Village) -> ignorable Bool {
  seen = copy @saved_street.value
  if not @saved_street.change(saved => replace_if_seen(edit saved, seen, street)) {
    messages.say("The street was changed in another tab, so do that again.")
    return false
  }

  @world.rebuild(street)
  @is_typing = false
  true
}

// A tab that was frozen, or whose last save failed, may not have heard of another's. So it only
// saves in place of what it has seen.
fn replace_if_seen<T: Equal + Copy + Owned>(edit saved: T, seen: T, newer: T) -> Bool {
  if saved != seen { return false }
  saved = newer
  true
}

fn take_street() {
  @world.rebuild(@saved_street.value)
  @is_typing = false
  @history.clear()
}

fn take_winter() {
  claim identical(@world.village, old @world.village)

  @world = @world.caught_up(@saved_winter.value, new_seed())
  @is_winter_theirs = true
}

fn save_winter() {
  // A slot keeps a value that it failed to save, and any change tries that again. Unlike `set`, it
  // goes on failing if another tab has saved since.
  if @saved_street.has_failed {
    @saved_street.change(_ => {})
  }

  // Another tab's morning mustn't be rewritten to fit a street that only this one has.
  if @saved_street.has_failed and @is_winter_theirs { return }

  (seen, kept) = (copy @saved_winter.value, @world.keepsake())
  if kept == seen and not @saved_winter.has_failed { return }

  // If there's another tab's winter to take, its paths only make sense in its street.
  @saved_street.read_again()
  if @saved_winter.change(saved => replace_if_seen(edit saved, seen, kept)) {
    @is_winter_theirs = false
  }
}

pub fn hurry() {
  claim never uses set_village

  @world.hurry()
  save_winter()
}

pub fn advance(seconds: F64) {
  claim never uses set_village

  @ticks_due += seconds * F64(ticks_per_second)
  while @ticks_due >= 1.0 {
    @ticks_due -= 1.0
    if @world.tick() { save_winter() }
  }
}
