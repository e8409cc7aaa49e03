// The globe in hand, and all the ways in which it changes.
import ./cupboard
import ./edits
import ./messages
import ./other_tabs
import ./rules/drifts { Wind }
import ./rules/globe { Globe, Keepsake }
import ./rules/grid { Cell }
import ./rules/parcel { Parcel }
import ./rules/shelving { GlobeId }
import ./rules/village { Village }
import ./saving
import ./stored { NewStreet }

pub var held = stored.street.globe

// A tab only saves to the globe that it holds.
tested claim stored.street.globe == @held and stored.winter.globe == @held

pub var world = as_it_was_left()

// This tab never falls behind the saved diary, so its next save can't take anything out of that.
tested claim @world.diary.has_all_of(stored.winter.value().diary)

// While there's a storm, this is the winter from before it.
var before_storm = copy stored.winter.value()

fn as_it_was_left() -> Globe {
  Globe.resume(stored.street.value(), stored.winter.value(), new_seed())
}

fn new_seed() -> Int { Random.below(1 << 40) }

// Carries on with a globe that was made from the saved winter.
fn take_up(take resumed: Globe) {
  @world = resumed
  @before_storm = stored.winter.value()
}

// Nothing is saved of the one that's put back, so it returns as a reload would find it.
pub fn take_in_hand(id: GlobeId) {
  // Nothing of the last globe is left to be saved into this one, or undone into it.
  claim @held == id and stored.street.globe == id and stored.winter.globe == id
  claim identical(@world.village, stored.street.value())
  claim @world.diary.has_entries_of(stored.winter.value().diary)
  claim not edits.can_undo and not edits.can_redo

  @held = id
  stored.open(id)
  take_up(as_it_was_left())
  edits.forget()
  cupboard.note_taken(id)
}

// Takes the street that another tab has saved, once that's been read.
pub fn take_street(news: NewStreet) {
  match news {
    :changed => @world.rebuild(stored.street.value())
    // Nothing that happened in Alder Lane goes with it.
    :mended => take_up(as_it_was_left())
  }

  edits.forget()
}

// Takes the snow and diary that another tab has saved, once they've been read.
pub fn take_winter() {
  claim identical(@world.village, old @world.village)

  take_up(@world.caught_up(stored.winter.value(), new_seed()))
}

// A storm is never kept.
pub fn keepsake() -> Keepsake {
  if @world.phase is :storm(_) { @before_storm } else { @world.keepsake() }
}

// The globe in hand, with any changes that couldn't be saved.
pub fn packed() -> Parcel { Parcel.of(@world.village, keepsake()) }

pub fn shake(wind: Wind, energy: F64) {
  claim identical(@world.village, old @world.village) and @world.phase is :storm(_)

  // Each shake has a seed of its own.
  claim before Globe.shake(_, _, _, seed) { last Random.below returned drawn and drawn == seed }

  if @world.phase is :morning(_) { @before_storm = @world.keepsake() }
  @world.shake(wind, energy, new_seed())
}

// Returns false if another tab had changed the street unheard, since that one is taken instead, or
// had thrown the globe away.
pub fn set_village(street: Village) -> ignorable Bool {
  if other_tabs.let_go_if_thrown_away() { return false }
  if stored.read_street_again() is some(news) {
    take_street(news)
    messages.say("The street was changed in another tab, so do that again.")
    return false
  }

  stored.save_street(street)
  @world.rebuild(street)
  true
}

// A snowman is part of the snow, so it's saved with that, and is no step of the history.
pub fn build_or_topple(cell: Cell) {
  claim never uses set_village
  claim if fails { identical(@world, old @world) and saving.save never called }
  claim after Globe.build_or_topple(_, _) returned _ { saving.save called }

  if other_tabs.let_go_if_thrown_away() { return }
  if other_tabs.catch_up() {
    return messages.say("The globe was changed in another tab, so do that again.")
  }

  @world.build_or_topple(cell)
  saving.save()
}

pub fn tick() {
  if @world.tick() { saving.save() }
}

pub fn hurry() {
  claim never uses set_village

  @world.hurry()
  saving.save()
}
