// A whole globe, packed up to be copied or put in a file.
import json { Json }
import ./file_checks
import ./globe { Keepsake }
import ./grid { Cell }
import ./paths
import ./snowmen
import ./village { Village }

pub const max_file_size = 5_000_000

pub data Parcel { street: Village, winter: Keepsake }
pub Parcel is Json { is_saved = true }

// An empty street, under its first snow.
pub fn Parcel.new() -> Parcel { Parcel { street: Village(), winter: Keepsake() } }

// The street may have been built on since this winter, if there's been a storm.
pub fn Parcel.of(street: Village, winter: Keepsake) -> Parcel {
  claim identical(result.street, street) and identical(result.winter.diary, winter.diary)
  claim every cell: Cell { result.winter.snow.depth(cell) == winter.snow.depth(cell) }

  Parcel { street, winter: winter.fitted_to(street) }
}

// These are beside the claims of Village and Snow, which hold of every value.
spec fn Parcel.keeps_the_rules(self) -> Bool {
  @street.name.utf16_size() <= 32
    and (every _, home in @street.cottages {
      home.household.name.utf16_size() <= 28 and home.household.residents.utf16_size() <= 80
    })
    and snowmen.have_room(@street, @winter.snow)
    and (every cell in @winter.cleared { paths.is_bare(@street, @winter.snow, cell) })
    and @winter.diary.mornings.size <= 30
    and @winter.diary.has_no_repeats()
}

// A file is taken whole or not at all.
pub fn from_file(text: Str) -> Parcel? {
  claim if result is some(contents) { text.size <= 5_000_000 and contents.keeps_the_rules() }

  if text.size > max_file_size { return none }
  contents = json.decode_saved<Parcel>(text) catch _ { return none }
  if file_checks.is_sound(contents.street, contents.winter) { contents } else { none }
}

// Returns none in place of a file that wouldn't open as the same globe.
pub fn Parcel.to_file(self) -> Text? {
  claim if result is some(text) { from_file(text) == self }

  text = json.encode(self)
  if from_file(text) == self { text } else { none }
}
