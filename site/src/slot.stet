// A globe's street or its winter, as the browser keeps it. Stet's own slots are tied to one key for
// life, and the globe in hand changes.
import json { Json }
import ./rules/alder_lane
import ./rules/globe { Keepsake }
import ./rules/shelving { GlobeId, Part, key_of }
import ./rules/village { Village }

pub type Slot<T> {
  pub readonly globe: GlobeId,
  part: Part,
  set_aside: Part,
  default: T,
  // The latest value that was read or given, even if it couldn't be saved.
  found: T? = none,
  // What storage held when this tab last read it or saved to it.
  text: Text? = none,
  pub readonly is_unreadable: Bool = false,
  // Whether that text has anything in it that wasn't read, as one from a later release may.
  has_unread_part: Bool = false,
  pub readonly has_failed: Bool = false,
}
  // No save gives a globe a place on the shelf, so none brings back one that was thrown away.
  claim @part != :place and @set_aside != :place
  claim every method { @globe == old @globe }

pub fn street_of(id: GlobeId) -> Slot<Village> {
  claim result.globe == id

  var slot = Slot {
    globe: id,
    part: :street,
    set_aside: :unread_street,
    default: alder_lane.village(),
  }

  slot.read_again()
  slot
}

pub fn winter_of(id: GlobeId) -> Slot<Keepsake> {
  claim result.globe == id

  var slot = Slot { globe: id, part: :winter, set_aside: :unread_winter, default: Keepsake() }
  slot.read_again()
  slot
}

pub fn Slot.value(self) -> read T {
  if @found is some(value) { value } else { @default }
}

// Whether the default is standing in for something that can't be read.
pub fn Slot.is_standing_in(self) -> Bool { @is_unreadable and @found is none }

// Returns whether it took another tab's value. It takes none while it has one that's unsaved.
pub fn Slot.read_again<T: Json + Equal + Copy + Owned>(edit self) -> ignorable Bool {
  text = Storage.get(:local, key_of(@globe, @part))
  if @has_failed or text == @text { return false }

  var found: T? = none
  @has_unread_part = false
  if text is some(saved) {
    found = some(json.decode_saved<T>(saved)) catch _ {
      @has_unread_part = true
      json.try_decode<T>(saved)
    }
  }

  @is_unreadable = text is not none and found is none
  @text = text
  if @is_unreadable or found == @found { return false }
  @found = found
  true
}

// This fails if storage is full, and also if another tab has saved since this one last read it.
pub fn Slot.save<T: Json + Copy>(edit self, take value: T) {
  claim before Storage.set(_, key, _) {
    key == key_of(old @globe, old @part) or key == key_of(old @globe, old @set_aside)
  }

  // What wasn't read is never saved over until it has been set aside.
  claim before Storage.set_if_unchanged(_, _, _, _) {
    if old @has_unread_part and old @text is some(unread) {
      any Storage.set(_, key, kept) returned true {
        key == key_of(old @globe, old @set_aside) and kept is some(all) and all.contains(unread)
      }
    }
  }

  text = json.encode(value)
  @hold_back(value)
  if @has_unread_part and @text is some(unread) and not @put_aside(unread) { return }
  if not Storage.set_if_unchanged(:local, key_of(@globe, @part), @text, text) { return }
  @text = text
  @is_unreadable = false
  @has_unread_part = false
  @has_failed = false
}

// Counts as a save that failed, so it's warned of and tried again.
pub fn Slot.hold_back<T>(edit self, take value: T) {
  @found = value
  @has_failed = true
}

// Sets aside all that storage holds of this just now. Returns false if there's no room.
pub fn Slot.keep_a_copy(self) -> Bool {
  claim before Storage.set(_, key, _) { key == key_of(@globe, @set_aside) }
  claim if result {
    any Storage.get(_, key) returned stored {
      key == key_of(@globe, @part)
        and if stored is some(whole) {
          any Storage.set(_, _, kept) returned true { kept is some(all) and all.contains(whole) }
        }
    }
  }

  @put_aside(Storage.get(:local, key_of(@globe, @part)) else return true)
}

fn Slot.put_aside(self, text: Str) -> Bool {
  key = key_of(@globe, @set_aside)
  Storage.set(:local, key, added_to(Storage.get(:local, key), text))
}

// What was set aside before stays too. A save that's tried again adds nothing more.
fn added_to(earlier: Text?, text: Str) -> Text {
  claim result.contains(text)
  claim if earlier is some(kept) { result.starts_with(kept) }

  kept = earlier else return text
  if kept.contains(text) { kept } else { "{kept}\n{text}" }
}
