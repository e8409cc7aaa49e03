// Which globe is which, and the keys that the browser keeps each one under.
import ./village { Village }

pub const max_globes = 12

// A later globe has a larger one.
pub type GlobeId = Size

pub type Refusal = shelf_is_full | no_room | only_globe

// This one has the keys that the page used before there was a shelf, so nothing has to be moved.
pub const first_globe: GlobeId = 0

// A globe is on the shelf while it has a `place`. No tab has to save a list, so none can lose
// another's globe, or bring one back.
//
// The street is saved apart from the winter, so that no tab's digging can overwrite what was built
// in another. Text that can't all be read is set aside before it's saved over.
pub table Part | word: Str {
  place        | "shelf"
  street       | "street"
  winter       | "winter"
  street_aside | "street.unread"
  winter_aside | "winter.unread"
}

pub fn key_of(globe: GlobeId, part: Part) -> Text {
  if globe == first_globe { part.word } else { "{part.word}/{globe}" }
}

// Nothing that's saved for one globe can land on anything of another's.
pub proof fn no_key_is_shared(one: GlobeId, its: Part, other: GlobeId, theirs: Part) {
  claim if key_of(one, its) == key_of(other, theirs) { one == other and its == theirs }
}

expect key_of(first_globe, :street) == "street" and key_of(first_globe, :winter) == "winter"
expect key_of(7, :street) == "street/7"

// The globes on the shelf, oldest first. The first needs no place until there's a second.
pub fn globes_in(keys: [Text]) -> List<GlobeId> {
  claim not result.is_empty()
  claim every i in 1..result.size { result[i - 1] <= result[i] }

  placed = keys.filter_map(key => placed_by(key)).sorted()
  if placed.is_empty() { [first_globe] } else { placed }
}

fn placed_by(key: Str) -> GlobeId? {
  (word, number) = key.cut('/')
  if word != Part.place.word { return none }
  GlobeId.of(try (number else return first_globe).to_int())
}

expect globes_in(["street", "winter"]) == [0] and globes_in(["shelf/7", "street"]) == [7]
expect globes_in(["shelf", "shelf/10", "shelf/9", "shelf/x", "street/8"]) == [0, 9, 10]

// The gap is random, so that a new globe isn't taken for one that was thrown away.
pub fn next_id(shelf: [GlobeId], gap: u32) -> GlobeId {
  claim fails == (shelf.size >= 12)
  claim if succeeds {
    result != first_globe and every id in shelf { id < result }
  }

  if shelf.size >= max_globes { fail Refusal.shelf_is_full }
  GlobeId((shelf.max() else first_globe) + 1 + gap)
}

pub fn title_of(street: Village) -> Text {
  if street.name.is_blank() { "Unnamed street" } else { street.name.trim() }
}
