// Which globe is which, and the keys that the browser keeps each one under.

pub type GlobeId = Size

// This one has the keys that the page used before there was a shelf, so nothing has to be moved.
pub const first_globe: GlobeId = 0

// The street is saved apart from the winter, so that no tab's digging can overwrite what was built
// in another. Text that can't be read is set aside before it's saved over.
pub table Part  | word: Str {
  street        | "street"
  winter        | "winter"
  unread_street | "street.unread"
  unread_winter | "winter.unread"
}

pub fn key_of(globe: GlobeId, part: Part) -> Text {
  if globe == first_globe { part.word } else { "{part.word}/{globe}" }
}

expect key_of(first_globe, :street) == "street" and key_of(first_globe, :winter) == "winter"
expect key_of(7, :street) == "street/7"
