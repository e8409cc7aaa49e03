// The sentences that the diary is written in.
import ./cottage { Cottage, CottageId }
import ./drifts { Wind }
import ./people { Resident }
import ./snow { Snow }
import ./village { Village }

pub fn weather(wind: Wind, most_airborne: Int, fallen: Snow) -> Text {
  storm = storm_name(most_airborne * 100 / snow.total)
  deepest = fallen.lying.max() else 0
  "{storm} from the {wind.name}. The deepest drift stood {deepest} shovelfuls high, "
    + "and {most_airborne.with_commas()} had been in the air."
}

table storm_name(percent_lifted: Int) -> Str {
  0..=29  => "A flurry"
  30..=74 => "A snowstorm"
  else    => "A blizzard"
}

// It may not be the page's first entry, since someone has to begin again if building has taken away
// all the paths.
pub fn first_out(who: Resident, village: Village, is_first_entry: Bool) -> Text {
  verb = if is_first_entry { "was first out" } else { "came out" }
  "{name_of(who, village)} {verb}, and cleared the step at {village.cottages[who.home].name()}."
}

pub fn reached(who: Resident, village: Village, host: CottageId, shovelfuls: Int) -> Text {
  home = village.cottages[host]
  "{name_of(who, village)} {verb_for(shovelfuls)} {listed(home.residents())} at {home.name()}."
}

table verb_for(shovelfuls: Int) -> Str {
  0        => "walked over to"
  1..=69   => "soon reached"
  70..=109 => "dug through to"
  else     => "battled through to"
}

// The remarks are taken in turn.
pub fn built_snowman(who: Resident, village: Village, turn: Int) -> Text {
  remark = snowman_remarks[turn.floor_mod(snowman_remarks.size)]
  "{name_of(who, village)} made a snowman {remark}."
}

const snowman_remarks: List<Text> = [
  "from the spoil",
  "with a red scarf",
  "to keep watch",
  "in a top hat",
  "on the way",
]

// The ending of a morning whose digging is over. Its entries may tell of cottages that have since
// been removed.
pub fn ending(village: Village, stranded: [Cottage], entry_count: Int) -> Text {
  if village.cottages.size == 0 and entry_count == 0 {
    "Nobody lives here yet, and the snow lay untouched."
  } else if village.cottages.size == 0 {
    "Nobody lives here now."
  } else if not stranded.is_empty() {
    "There was no way through to {names_of(stranded)}, so they waved from the window."
  } else if village.cottages.size == 1 and entry_count <= 1 {
    "With no neighbors to dig to, it was a quiet day."
  } else if village.cottages.size == 1 {
    "There was nobody else to dig to."
  } else {
    "Every door was joined to every other, and the kettles went on."
  }
}

// The ending of a morning that a storm has cut short.
pub fn interruption(waiting: [Cottage]) -> Text {
  if waiting.is_empty() {
    "Then the snow came again."
  } else {
    "Then the snow came again, with {names_of(waiting)} still cut off."
  }
}

pub fn name_of(who: Resident, village: Village) -> Text {
  village.cottages[who.home].residents()[who.number]
}

fn names_of(homes: [Cottage]) -> Text { listed(homes.map(home => home.name())) }

pub fn listed(names: [Text]) -> Text {
  if names.size < 2 { return names.join("") }
  "{names[..names.size - 1].join(", ")} and {names[names.size - 1]}"
}
