// Saves the globe in hand, without saving over what another tab has.
import ./other_tabs
import ./rules/globe { Keepsake }
import ./stored
import ./winter

// A winter belongs to a street, and a street to a globe. So the globe is settled first, then the
// street, and the winter last.
pub fn save() {
  if other_tabs.let_go_if_thrown_away() { return }
  settle_street()
  if winter_belongs_to_street() { settle_winter(winter.keepsake()) }
}

// Tries any failed save again, and returns whether all is now saved.
pub fn save_again() -> ignorable Bool {
  if stored.has_unsaved_changes { save() }
  not stored.has_unsaved_changes
}

// A street is saved as it's changed, so all that's left is to try a failed save again, or to take
// another tab's.
fn settle_street() {
  if stored.street.is_unsaved() { stored.save_street(winter.world.village) }
  if stored.read_street_again() is some(news) { winter.take_street(news) }
}

// What happens in Alder Lane doesn't belong to the street that it's standing in for. Nor may
// another tab's morning be rewritten to fit a street that only this one has.
fn winter_belongs_to_street() -> Bool {
  not stored.is_standing_in and not (stored.street.is_unsaved() and stored.is_winter_theirs)
}

// If another tab has saved a winter meanwhile, that's taken in place of this one.
fn settle_winter(kept: Keepsake) {
  is_saved_already = kept == stored.winter.value() and not stored.winter.is_unsaved()
  if is_saved_already { return }
  if stored.read_winter_again() { winter.take_winter() } else { stored.save_winter(kept) }
}
