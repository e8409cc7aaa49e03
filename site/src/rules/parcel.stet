// A whole globe, packed up to be copied or put in a file.
import json { Json }
import ./globe { Keepsake }
import ./village { Village }

pub const max_file_size = 5_000_000

pub data Parcel { street: Village, winter: Keepsake }
pub Parcel is Json { is_saved = true }

// An empty street, under its first snow.
pub fn Parcel.new() -> Parcel { Parcel { street: Village(), winter: Keepsake() } }

// The street may have been built on since this winter, if there's been a storm.
pub fn Parcel.of(street: Village, winter: Keepsake) -> Parcel {
  Parcel { street, winter: winter.fitted_to(street) }
}

// A file is taken whole or not at all. Reading it tests the claims of Village and Snow.
pub fn from_file(text: Str) -> Parcel? {
  if text.size > max_file_size { return none }
  contents = json.decode_saved<Parcel>(text) catch _ { return none }
  if contents.street.has_short_names() and contents.winter.is_possible_in(contents.street) {
    contents
  } else {
    none
  }
}

// Returns none in place of a file that wouldn't open as the same globe.
pub fn Parcel.to_file(self) -> Text? {
  text = json.encode(self)
  if from_file(text) == self { text } else { none }
}
