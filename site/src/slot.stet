// A globe's street or its winter, as the browser keeps it. Stet's own slots are tied to one key for
// life, and the globe in hand changes.
import json { Json }
import ./rules/alder_lane
import ./rules/globe { Keepsake }
import ./rules/shelving { GlobeId, Part, key_of }
import ./rules/village { Village }

// What storage held when this tab last read it or saved to it.
type Seen =
  | nothing
  | understood(Text)
  // It has a part that this page doesn't know, as one from a later release may.
  | partly_understood(Text)
  | unreadable(Text)

// The value that this tab goes by.
type Latest<T> =
  | default
  // It was read from storage or saved there, though what's there may since have become unreadable.
  | saved(T)
  // Its save failed, so it's warned of and tried again.
  | unsaved(T)

pub type Slot<T> {
  pub readonly globe: GlobeId,
  part: Part,
  // Where text is set aside, if saving over it would lose something.
  aside: Part,
  default: T,
  seen: Seen = :nothing,
  latest: Latest<T> = :default,
}
  // These are all the mixtures that can occur.
  claim match @latest {
    :default => @seen is :nothing | :unreadable(_)
    :saved(_) => @seen is not :nothing
    :unsaved(_) => true
  }
  // No save gives a globe a place on the shelf, so none brings back one that was thrown away.
  claim @part != :place and @aside != :place
  claim every method { @globe == old @globe }

pub fn street_of(id: GlobeId) -> Slot<Village> {
  claim result.globe == id

  var slot = Slot { globe: id, part: :street, aside: :street_aside, default: alder_lane.village() }
  slot.read_again()
  slot
}

pub fn winter_of(id: GlobeId) -> Slot<Keepsake> {
  claim result.globe == id

  var slot = Slot { globe: id, part: :winter, aside: :winter_aside, default: Keepsake() }
  slot.read_again()
  slot
}

pub fn Slot.value(self) -> read T {
  if @latest is :saved(value) | :unsaved(value) { value } else { @default }
}

pub fn Slot.is_unsaved(self) -> Bool { @latest is :unsaved(_) }

pub fn Slot.is_unreadable(self) -> Bool { @seen is :unreadable(_) }

// Whether the default is standing in for something that can't be read.
pub fn Slot.is_standing_in(self) -> Bool { @is_unreadable() and @latest is :default }

// Returns whether it took another tab's value. It takes none while it has one that's unsaved.
pub fn Slot.read_again<T: Json + Equal + Copy + Owned>(edit self) -> ignorable Bool {
  text = Storage.get(:local, key_of(@globe, @part))
  if @is_unsaved() or text == @seen.text() { return false }

  (seen, latest) = decode<T>(text)
  @seen = seen
  if seen is :unreadable(_) or latest == @latest { return false }
  @latest = latest
  true
}

fn decode<T: Json + Owned>(stored: Text?) -> (Seen, Latest<T>) {
  text = stored else return (:nothing, :default)
  whole = json.decode_saved<T>(text) catch _ {
    known = json.try_decode<T>(text) else return (:unreadable(text), :default)
    return (:partly_understood(text), :saved(known))
  }

  (:understood(text), :saved(whole))
}

fn Seen.text(self) -> Str? {
  match self {
    :nothing => none
    :understood(text) | :partly_understood(text) | :unreadable(text) => text
  }
}

// It's left unsaved if storage is full, and also if another tab has saved since this one last read
// it.
pub fn Slot.save<T: Json + Copy>(edit self, take value: T) {
  claim before Storage.set(_, key, _) {
    key == key_of(old @globe, old @part) or key == key_of(old @globe, old @aside)
  }

  // What wasn't understood is never saved over until it has been set aside.
  claim before Storage.set_if_unchanged(_, _, _, _) {
    if old @seen is :partly_understood(earlier) | :unreadable(earlier) {
      any Storage.set(_, key, kept) returned true {
        key == key_of(old @globe, old @aside) and kept is some(all) and all.contains(earlier)
      }
    }
  }

  text = json.encode(value)
  may_save_over = match @seen {
    :nothing | :understood(_) => true
    :partly_understood(earlier) | :unreadable(earlier) => @set_aside(earlier)
  }

  if may_save_over and Storage.set_if_unchanged(:local, key_of(@globe, @part), @seen.text(), text) {
    @seen = :understood(text)
    @latest = :saved(value)
  } else {
    @leave_unsaved(value)
  }
}

pub fn Slot.leave_unsaved<T>(edit self, take value: T) { @latest = :unsaved(value) }

// Sets aside whatever storage holds of this just now. Returns false if there's no room.
pub fn Slot.set_aside_stored(self) -> Bool {
  claim before Storage.set(_, key, _) { key == key_of(@globe, @aside) }
  claim if result {
    any Storage.get(_, key) returned stored {
      key == key_of(@globe, @part)
        and if stored is some(whole) {
          any Storage.set(_, _, kept) returned true { kept is some(all) and all.contains(whole) }
        }
    }
  }

  @set_aside(Storage.get(:local, key_of(@globe, @part)) else return true)
}

fn Slot.set_aside(self, text: Str) -> Bool {
  key = key_of(@globe, @aside)
  Storage.set(:local, key, added_to(Storage.get(:local, key), text))
}

// What was set aside before stays too. A save that's tried again adds nothing more.
fn added_to(earlier: Text?, text: Str) -> Text {
  claim result.contains(text)
  claim if earlier is some(kept) { result.starts_with(kept) }

  kept = earlier else return text
  if kept.contains(text) { kept } else { "{kept}\n{text}" }
}
