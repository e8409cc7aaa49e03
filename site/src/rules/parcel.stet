// A whole globe, packed up to be copied.
import ./globe { Keepsake }
import ./village { Village }

pub data Parcel { street: Village, winter: Keepsake }

// An empty street, under its first snow.
pub fn Parcel.new() -> Parcel { Parcel { street: Village(), winter: Keepsake() } }
