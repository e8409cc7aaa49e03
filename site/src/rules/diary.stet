// The diary has a page for each morning. Its sentences are written as things happen, so an old page
// keeps the names that were true then.
import ./cottage { Cottage }
import ./digging { News }
import ./drifts { Wind }
import ./grid { Cell }
import ./paths
import ./people { Resident }
import ./snow { Snow }
import ./village { Village }

pub const pages_kept = 30

pub data Entry { time: Text, text: Text, shovelfuls: Int? = none }

// `ending` is none while the digging goes on.
pub data Morning { key number: Int, weather: Text, entries: List<Entry> = [], ending: Text? = none }

pub data Diary { mornings: List<Morning> = [] }

// Each page opens with its weather, so no two of these read the same.
pub spec fn Diary.has_no_repeats(self) -> Bool {
  every later in 0..@mornings.size {
    every earlier in 0..later { @mornings[earlier].weather != @mornings[later].weather }
  }
}

// There's one more page than `before` had, though its oldest may have made room.
pub spec fn Diary.has_new_page(self, before: Diary) -> Bool {
  @mornings.last() is some(today)
    and today.entries.is_empty()
    and (every page in before.mornings { page.weather != today.weather })
    and @mornings[..@mornings.size - 1]
      == before.mornings[if before.mornings.size < pages_kept { 0 } else { 1 }..]
}

// The pages are those that `before` had, and whatever has been added is stamped with this time.
// Only the last may have another ending.
pub spec fn Diary.carries_on_from(self, before: Diary, minutes: Int) -> Bool {
  @mornings.size == before.mornings.size and every i, page in @mornings {
    earlier = before.mornings[i]
    page.number == earlier.number
      and page.weather == earlier.weather
      and (i == @mornings.size - 1 or page.ending == earlier.ending)
      and page.entries.starts_with(earlier.entries)
      and every j in earlier.entries.size..page.entries.size {
        page.entries[j].time == clock_time(minutes)
      }
  }
}

// It's the same diary, but for the last page's ending.
pub spec fn Diary.has_entries_of(self, other: Diary) -> Bool {
  @carries_on_from(other, 0)
    and every i, page in @mornings { page.entries == other.mornings[i].entries }
}

// All that's written in `other` is here too, apart from old pages that have had to make room.
pub fn Diary.has_all_of(self, other: Diary) -> Bool {
  other.mornings.all(theirs => {
    has_made_room = @mornings.size >= pages_kept and theirs.number < @mornings[0].number
    has_made_room
      or @mornings.any(
        ours => ours.number == theirs.number
          and ours.weather == theirs.weather
          and ours.entries.starts_with(theirs.entries)
      )
  })
}

// No step has as much snow on it as the latest morning's first dig took.
pub spec fn Diary.needs_new_first_dig(self, village: Village, fallen: Snow) -> Bool {
  if @mornings.last() is some(yesterday)
      and yesterday.entries.first() is some(first)
      and first.shovelfuls is some(count) {
    every _, home in village.cottages {
      fallen.lying[home.plot.doorstep] + fallen.snowmen[home.plot.doorstep] != count
    }
  } else {
    true
  }
}

// Whether it keeps the diary's rules, as one from a file may not.
pub fn Diary.is_in_order(self) -> Bool {
  if @mornings.size > pages_kept { return false }
  for i, page in @mornings {
    if not (page.number > 0 and is_count(page.number) and page.is_in_order()) { return false }
    if i > 0 and page.number - 1 != @mornings[i - 1].number { return false }
    if @mornings[..i].any(earlier => earlier.weather == page.weather) { return false }
  }

  true
}

fn Morning.is_in_order(self) -> Bool {
  var clock = 0
  for entry in @entries {
    minutes = minutes_at(entry.time) else return false
    if minutes < clock or not is_count(entry.shovelfuls else 0) { return false }
    clock = minutes
  }

  true
}

// Whether there's a page open, on which nothing was written later than this.
pub fn Diary.can_go_on_at(self, minutes: Int) -> Bool {
  today = @mornings.last() else return false
  today.entries.all(entry => minutes_at(entry.time) is some(written) and written <= minutes)
}

// A count that no globe could ever reach would overflow once it was added to.
pub fn is_count(number: Int) -> Bool { 0 <= number < (1 << 50) }

pub fn Diary.begin_morning(edit self, report: Str) {
  proved require every page in @mornings { page.weather != report }
  claim @has_new_page(old self)

  number = (@mornings.last()?.number else 0) + 1
  @mornings.push(Morning { number, weather: report })
  if @mornings.size > pages_kept { _ = @mornings.remove(0) }
}

pub fn Diary.record(edit self, news: News, minutes: Int, village: Village, cleared: Set<Cell>) {
  claim @carries_on_from(old self, minutes)

  if @mornings.is_empty() { return }
  edit today = @mornings[@mornings.size - 1]
  time = clock_time(minutes)
  match news {
    :first_out(who, shovelfuls) => {
      home = village.cottages[who.home]

      // If building has taken away all the paths, someone has to begin again.
      verb = if today.entries.is_empty() { "was first out" } else { "came out" }
      text = "{name_of(who, village)} {verb}, and cleared the step at {home.name()}."
      today.entries.push(Entry { time, text, shovelfuls })
    }
    :reached(who, host, shovelfuls) => {
      home = village.cottages[host]
      hosts = listed(home.residents())
      text = "{name_of(who, village)} {verb_for(shovelfuls)} {hosts} at {home.name()}."
      today.entries.push(Entry { time, text, shovelfuls })
    }
    :built_snowman(who) => {
      remark = snowman_remarks[(today.number + today.entries.size).floor_mod(snowman_remarks.size)]
      today.entries.push(Entry { time, text: "{name_of(who, village)} made a snowman {remark}." })
    }
    :finished => @finish(village, cleared)
  }
}

pub fn Diary.finish(edit self, village: Village, cleared: Set<Cell>) {
  if @mornings.is_empty() { return }
  edit today = @mornings[@mornings.size - 1]
  today.ending = ending(village, paths.cut_off(village, cleared), today.entries)
}

// There may be more to dig after the village has changed.
pub fn Diary.reopen(edit self) {
  if not @mornings.is_empty() { @mornings[@mornings.size - 1].ending = none }
}

pub fn Diary.interrupt(edit self, waiting: [Cottage]) {
  if @mornings.last() is some(today) and today.ending is none {
    @mornings[@mornings.size - 1].ending = if waiting.is_empty() {
      "Then the snow came again."
    } else {
      "Then the snow came again, with {names_of(waiting)} still cut off."
    }
  }
}

pub fn weather(wind: Wind, most_airborne: Int, fallen: Snow) -> Text {
  storm = storm_name(most_airborne * 100 / snow.total)
  deepest = fallen.lying.max() else 0
  "{storm} from the {wind.name}. The deepest drift stood {deepest} shovelfuls high, "
    + "and {most_airborne.with_commas()} had been in the air."
}

// A cell where more snow would keep the coming morning from repeating another, or none if it's new
// already. Its weather has to differ from every page's, and its first dig from yesterday's.
pub fn Diary.where_it_repeats(self, report: Str, village: Village, fallen: Snow) -> Cell? {
  claim if result is none {
    (every page in @mornings { page.weather != report }) and @needs_new_first_dig(village, fallen)
  }

  claim if result is some(cell) { grid.is_on_floor(cell) }

  if @mornings.any(morning => morning.weather == report) {
    return grid.floor.max_by(cell => fallen.lying[cell]) else panic("the globe has a floor")
  }

  yesterday = try @first_dig()
  for _, home in village.cottages {
    step = home.plot.doorstep
    if fallen.lying[step] + fallen.snowmen[step] == yesterday { return step }
  }

  none
}

// How many shovelfuls the latest morning began with.
fn Diary.first_dig(self) -> Int? { (try (try @mornings.last()).entries.first()).shovelfuls }

table storm_name(percent_lifted: Int) -> Str {
  0..=29  => "A flurry"
  30..=74 => "A snowstorm"
  else    => "A blizzard"
}

table verb_for(shovelfuls: Int) -> Str {
  0        => "walked over to"
  1..=69   => "soon reached"
  70..=109 => "dug through to"
  else     => "battled through to"
}

const snowman_remarks: List<Text> = [
  "from the spoil",
  "with a red scarf",
  "to keep watch",
  "in a top hat",
  "on the way",
]

// The entries may tell of cottages that have since been removed.
pub fn ending(village: Village, stranded: [Cottage], entries: [Entry]) -> Text {
  if village.cottages.size == 0 and entries.is_empty() {
    "Nobody lives here yet, and the snow lay untouched."
  } else if village.cottages.size == 0 {
    "Nobody lives here now."
  } else if not stranded.is_empty() {
    "There was no way through to {names_of(stranded)}, so they waved from the window."
  } else if village.cottages.size == 1 and entries.size <= 1 {
    "With no neighbors to dig to, it was a quiet day."
  } else if village.cottages.size == 1 {
    "There was nobody else to dig to."
  } else {
    "Every door was joined to every other, and the kettles went on."
  }
}

fn clock_time(minutes: Int) -> Text {
  shown = minute_of_day(minutes)
  "{shown / 60}:{(shown % 60).zero_pad(2)}"
}

// Returns none for anything that the clock wouldn't show.
fn minutes_at(time: Str) -> Int? {
  (hour, some(minute)) = time.cut(':') else return none
  minutes = (Int(try u8.of(try hour.to_int())) - 7) * 60 + try u8.of(try minute.to_int())
  if minutes >= 0 and clock_time(minutes) == time { minutes } else { none }
}

// Each morning begins at seven. Building can keep it going, so the clock stops short of midnight.
fn minute_of_day(minutes: Int) -> Int { 7 * 60 + min(minutes, 17 * 60 - 1) }

pub proof fn the_clock_never_comes_round(earlier: Size, later: Size) {
  claim if earlier <= later { minute_of_day(earlier) <= minute_of_day(later) < 24 * 60 }
}

pub fn name_of(who: Resident, village: Village) -> Text {
  village.cottages[who.home].residents()[who.number]
}

fn names_of(homes: [Cottage]) -> Text { listed(homes.map(home => home.name())) }

pub fn listed(names: [Text]) -> Text {
  if names.size < 2 { return names.join("") }
  "{names[..names.size - 1].join(", ")} and {names[names.size - 1]}"
}
