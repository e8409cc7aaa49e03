// What the browser keeps of the globe in hand. Nothing here changes the globe itself.
import ./cupboard
import ./rules/globe { Keepsake }
import ./rules/shelving { GlobeId }
import ./rules/village { Village }
import ./slot { Slot }

pub var street = slot.street_of(cupboard.pick_up())
pub var winter = slot.winter_of(@street.globe)

// Whether it was another tab that last saved the snow.
pub var is_winter_theirs = false

// Whether Alder Lane is standing in for a saved street that can't be read.
pub live is_standing_in = @street.is_standing_in()

pub live has_unsaved_changes = @street.is_unsaved() or @winter.is_unsaved()

pub fn open(id: GlobeId) {
  @street = slot.street_of(id)
  @winter = slot.winter_of(id)
  @is_winter_theirs = false
}

// Another tab's street is `mended` if Alder Lane was standing in for it.
pub type NewStreet = changed | mended

// Returns none unless another tab has saved a new one.
pub fn read_street_again() -> NewStreet? {
  news: NewStreet = if @street.is_standing_in() { :mended } else { :changed }
  if @street.read_again() { news } else { none }
}

// Returns whether another tab has saved a new one.
pub fn read_winter_again() -> Bool {
  is_new = @winter.read_again()
  if is_new { @is_winter_theirs = true }
  is_new
}

pub fn save_street(changed: Village) {
  // A street that can't be read is only saved over once its snow and diary have been set aside.
  claim before Slot<Village>.save(saved, _) {
    if saved.is_unreadable() { Slot<Keepsake>.set_aside_stored returned true }
  }

  if @street.is_unreadable() and not @winter.set_aside_stored() {
    return @street.leave_unsaved(changed)
  }

  @street.save(changed)
}

pub fn save_winter(kept: Keepsake) {
  // Snow and a diary belong to their street, so none is saved while that can't be read.
  claim before Slot<Keepsake>.save(_, _) { not @street.is_unreadable() }

  if @street.is_unreadable() { return @winter.leave_unsaved(kept) }
  @winter.save(kept)
  @is_winter_theirs = false
}
