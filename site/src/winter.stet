// The globe in hand, and what the browser keeps of it.
import storage
import ./cupboard
import ./edits
import ./messages
import ./rules/drifts { Wind }
import ./rules/globe { Globe, Keepsake }
import ./rules/grid { Cell }
import ./rules/parcel { Parcel }
import ./rules/shelving { GlobeId }
import ./rules/village { Village }
import ./slot

pub const thrown_away = "That globe was thrown away in another tab."

pub var held = cupboard.pick_up()
var saved_street = slot.street_of(@held)
var saved_winter = slot.winter_of(@held)
live other_tabs = storage.watch("", on.outside_change: hear_other_tabs())

// A tab only saves to the globe that it holds.
tested claim @saved_street.globe == @held and @saved_winter.globe == @held

// Whether Alder Lane is standing in for a saved street that can't be read.
pub live is_street_unread = @saved_street.is_standing_in()

pub live has_unsaved_changes = @saved_street.has_failed or @saved_winter.has_failed

pub var world = as_it_was_left()

// This tab never falls behind the saved diary, so its next save can't take anything out of that.
tested claim @world.diary.has_all_of(@saved_winter.value().diary)

// While there's a storm, this is the winter from before it.
var before_storm = copy @saved_winter.value()

// Whether it was another tab that last saved the snow.
var is_winter_theirs = false

fn as_it_was_left() -> Globe {
  Globe.resume(@saved_street.value(), @saved_winter.value(), new_seed())
}

// Nothing is saved of the one that's put back, so it returns as a reload would find it.
pub fn take_in_hand(id: GlobeId) {
  // Nothing of the last globe is left to be saved into this one, or undone into it.
  claim @held == id and @saved_street.globe == id and @saved_winter.globe == id
  claim identical(@world.village, @saved_street.value())
  claim @world.diary.has_entries_of(@saved_winter.value().diary)
  claim not edits.can_undo and not edits.can_redo

  @held = id
  @saved_street = slot.street_of(id)
  @saved_winter = slot.winter_of(id)
  @world = as_it_was_left()
  @before_storm = @saved_winter.value()
  edits.forget()
  @is_winter_theirs = false
  cupboard.note_taken(id)
}

// Takes the first globe if another tab has thrown this one away. A tab that was frozen may not have
// heard of that, so each save asks first.
fn let_go_if_thrown_away() -> ignorable Bool {
  claim result or identical(@world, old @world)

  globes = cupboard.globes()
  if globes.has(@held) { return false }
  cupboard.sweep_up(@held)
  take_in_hand(globes[0])
  messages.say(thrown_away)
  true
}

task check_on_opening { let_go_if_thrown_away() }

fn new_seed() -> Int { Random.below(1 << 40) }

pub fn shake(wind: Wind, energy: F64) {
  claim identical(@world.village, old @world.village) and @world.phase is :storm(_)

  // Each shake has a seed of its own.
  claim before Globe.shake(_, _, _, seed) { last Random.below returned drawn and drawn == seed }

  if @world.phase is :morning(_) { @before_storm = @world.keepsake() }
  @world.shake(wind, energy, new_seed())
}

// A storm is never kept.
fn keepsake() -> Keepsake {
  if @world.phase is :storm(_) { @before_storm } else { @world.keepsake() }
}

// The globe in hand, with any changes that couldn't be saved.
pub fn packed() -> Parcel { Parcel.of(@world.village, keepsake()) }

// Returns false if another tab had changed the street unheard, since that one is taken instead, or
// had thrown the globe away.
pub fn set_village(street: Village) -> ignorable Bool {
  if let_go_if_thrown_away() { return false }
  if take_street() {
    messages.say("The street was changed in another tab, so do that again.")
    return false
  }

  save_street(street)
  @world.rebuild(street)
  true
}

fn save_street(street: Village) {
  // A street that can't be read is only saved over once its snow and diary have been set aside.
  claim before slot.Slot<Village>.save(saved, _) {
    if saved.is_unreadable { slot.Slot<Keepsake>.keep_a_copy returned true }
  }

  if @saved_street.is_unreadable and not @saved_winter.keep_a_copy() {
    return @saved_street.hold_back(street)
  }

  @saved_street.save(street)
}

// A snowman is part of the snow, so it's saved with that, and is no step of the history.
pub fn build_or_topple(cell: Cell) {
  claim never uses set_village
  claim if fails { identical(@world, old @world) and save_winter never called }
  claim after Globe.build_or_topple(_, _) returned _ { save_winter called }

  if let_go_if_thrown_away() { return }
  if catch_up() {
    return messages.say("The globe was changed in another tab, so do that again.")
  }

  @world.build_or_topple(cell)
  save_winter()
}

fn hear_other_tabs() {
  if not let_go_if_thrown_away() { catch_up() }
}

// Returns whether another tab had saved anything new.
fn catch_up() -> ignorable Bool {
  claim result or identical(@world, old @world)

  is_street_new = take_street()
  is_winter_new = @saved_winter.read_again()
  if is_winter_new { take_winter() }
  is_street_new or is_winter_new
}

// Takes the street that another tab has saved, and returns false if there's none.
fn take_street() -> ignorable Bool {
  was_standing_in = @saved_street.is_standing_in()
  if not @saved_street.read_again() { return false }
  if was_standing_in {
    // Nothing that happened in Alder Lane goes with it.
    @world = as_it_was_left()
    @before_storm = @saved_winter.value()
  } else {
    @world.rebuild(@saved_street.value())
  }

  edits.forget()
  true
}

fn take_winter() {
  claim identical(@world.village, old @world.village)

  @world = @world.caught_up(@saved_winter.value(), new_seed())
  @before_storm = @saved_winter.value()
  @is_winter_theirs = true
}

fn save_winter() {
  // Snow and a diary belong to their street, so none is saved while that can't be read.
  claim before slot.Slot<Keepsake>.save(_, _) { not @saved_street.is_unreadable }

  if let_go_if_thrown_away() { return }
  if @saved_street.has_failed { save_street(@world.village) }

  // Another tab's morning mustn't be rewritten to fit a street that only this one has.
  if @saved_street.has_failed and @is_winter_theirs { return }

  // A tab that was frozen may not have heard of another's saves, and takes them in place of its
  // own. That winter's paths only make sense in that street.
  take_street()
  if @saved_street.is_standing_in() { return }
  kept = keepsake()
  if kept == @saved_winter.value() and not @saved_winter.has_failed { return }
  if @saved_winter.read_again() { return take_winter() }
  if @saved_street.is_unreadable { return @saved_winter.hold_back(kept) }
  @saved_winter.save(kept)
  @is_winter_theirs = false
}

// Tries any failed save again, and returns whether all is now saved.
pub fn save_again() -> ignorable Bool {
  if @has_unsaved_changes { save_winter() }
  not @has_unsaved_changes
}

pub fn hurry() {
  claim never uses set_village

  @world.hurry()
  save_winter()
}

pub fn tick() {
  if @world.tick() { save_winter() }
}
