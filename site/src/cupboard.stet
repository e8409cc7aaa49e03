// The shelf as the browser keeps it, and which globe each tab holds. These read storage afresh, so
// they're right even in a tab that has missed another's changes.
import json
import page
import ./rules/parcel { Parcel }
import ./rules/shelving { GlobeId, Part, Refusal, key_of }

// A tab's own storage has the globe that it holds, and the browser's has the one last taken.
const in_hand_key = "in-hand"

pub fn globes() -> List<GlobeId> { shelving.globes_in(Storage.keys(:local)) }

// The globe gets its place last, so no tab sees it until all of it is there.
pub fn add(contents: Parcel) -> GlobeId {
  // It writes only to the new globe, apart from giving the first its place.
  claim before write(id, part, text) {
    (any shelving.next_id(_, _) returned fresh { id == fresh })
      or (id == shelving.first_globe and part == :place and text is not none)
  }

  id = store_unseen(contents)
  is_first_placed = globes() != [shelving.first_globe] or write(shelving.first_globe, :place, "")
  if not (is_first_placed and write(id, :place, "")) { give_up(id) }
  id
}

// Fails as `add` would, and leaves nothing behind.
pub fn check_room(contents: Parcel) {
  claim before write(id, _, _) {
    any shelving.next_id(_, _) returned fresh { id == fresh }
  }

  erase(store_unseen(contents))
}

fn store_unseen(contents: Parcel) -> GlobeId {
  id = shelving.next_id(globes(), u32(Random.below(1 << 30)))
  is_stored = write(id, :street, json.encode(contents.street))
    and write(id, :winter, json.encode(contents.winter))
  if not is_stored { give_up(id) }
  id
}

fn give_up(id: GlobeId) {
  erase(id)
  fail Refusal.no_room
}

// This only removes things, so it works when storage is full.
pub fn throw_away(id: GlobeId) {
  claim before write(erased, _, _) {
    erased == id and any globes() returned shelf { shelf != [id] }
  }

  if globes() == [id] { fail Refusal.only_globe }
  erase(id)
}

// A save that was made just as another tab threw the globe away may have left something behind.
pub fn sweep_up(id: GlobeId) {
  claim before write(erased, _, _) {
    erased == id and any globes() returned shelf { not shelf.has(id) }
  }

  if not globes().has(id) { erase(id) }
}

// The place goes first, so no tab sees what's left.
fn erase(id: GlobeId) {
  for part in Part.all { _ = write(id, part, none) }
}

fn write(id: GlobeId, part: Part, text: Str?) -> Bool {
  claim before Storage.set(_, key, _) { key == key_of(id, part) }

  Storage.set(:local, key_of(id, part), text)
}

// The globe that a page begins with. If this tab already held it, it may since have been thrown
// away.
pub fn pick_up() -> GlobeId {
  if noted_in(:session) is some(id) { return id }
  shelf = globes()
  id = if noted_in(:local) is some(latest) and shelf.has(latest) { latest } else { shelf[0] }
  note_in(:session, id)
  id
}

pub fn note_taken(id: GlobeId) {
  note_in(:session, id)
  note_in(:local, id)
}

fn noted_in(area: page.StorageArea) -> GlobeId? {
  GlobeId.of(try (try Storage.get(area, in_hand_key)).to_int())
}

// Notes are all one size, so one fits where the last did. If even that fails, the last mustn't
// stay.
fn note_in(area: page.StorageArea, id: GlobeId) {
  if not Storage.set(area, in_hand_key, id.zero_pad(17)) {
    _ = Storage.set(area, in_hand_key, none)
  }
}
