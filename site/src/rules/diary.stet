// The diary has a page for each morning. Its sentences are written as things happen, so an old page
// keeps the names that were true then.
import ./cottage { Cottage }
import ./diary_clock { clock_time }
import ./digging { News }
import ./drifts { Wind }
import ./grid { Cell }
import ./paths
import ./people { Resident }
import ./snow { Snow }
import ./village { Village }
import ./wording

pub const pages_kept = 30

pub data Entry { time: Text, text: Text, shovelfuls: Int? = none }

// `ending` is none while the digging goes on.
pub data Morning { key number: Int, weather: Text, entries: List<Entry> = [], ending: Text? = none }

pub data Diary { mornings: List<Morning> = [] }

// Each page opens with its weather, so no two of these read the same.
pub spec fn Diary.has_no_repeats(self) -> Bool {
  every later in 0..@mornings.size {
    every earlier in 0..later { @mornings[earlier].weather != @mornings[later].weather }
  }
}

// There's one more page than `before` had, though its oldest may have made room.
pub spec fn Diary.has_new_page(self, before: Diary) -> Bool {
  @mornings.last() is some(today)
    and today.entries.is_empty()
    and (every page in before.mornings { page.weather != today.weather })
    and @mornings[..@mornings.size - 1]
      == before.mornings[if before.mornings.size < pages_kept { 0 } else { 1 }..]
}

// The pages are those that `before` had, with all their entries. Only the last may have another
// ending.
spec fn Diary.has_pages_of(self, before: Diary) -> Bool {
  @mornings.size == before.mornings.size and every i, page in @mornings {
    earlier = before.mornings[i]
    page.number == earlier.number
      and page.weather == earlier.weather
      and (i == @mornings.size - 1 or page.ending == earlier.ending)
      and page.entries.starts_with(earlier.entries)
  }
}

// Whatever has been added to those pages is stamped with this time.
pub spec fn Diary.carries_on_from(self, before: Diary, minutes: Int) -> Bool {
  @has_pages_of(before) and every i, page in @mornings {
    every j in before.mornings[i].entries.size..page.entries.size {
      page.entries[j].time == clock_time(minutes)
    }
  }
}

// It's the same diary, but for the last page's ending.
pub spec fn Diary.has_entries_of(self, other: Diary) -> Bool {
  @has_pages_of(other) and every i, page in @mornings { page.entries == other.mornings[i].entries }
}

// All that's written in `other` is here too, apart from old pages that have had to make room.
pub fn Diary.has_all_of(self, other: Diary) -> Bool {
  other.mornings.all(theirs => {
    has_made_room = @mornings.size >= pages_kept and theirs.number < @mornings[0].number
    has_made_room
      or @mornings.any(
        ours => ours.number == theirs.number
          and ours.weather == theirs.weather
          and ours.entries.starts_with(theirs.entries)
      )
  })
}

// No step has as much snow on it as the latest morning's first dig took.
pub spec fn Diary.needs_new_first_dig(self, village: Village, fallen: Snow) -> Bool {
  if @mornings.last() is some(yesterday)
      and yesterday.entries.first() is some(first)
      and first.shovelfuls is some(count) {
    every _, home in village.cottages {
      fallen.lying[home.plot.doorstep] + fallen.snowmen[home.plot.doorstep] != count
    }
  } else {
    true
  }
}

pub fn Diary.begin_morning(edit self, report: Str) {
  proved require every page in @mornings { page.weather != report }
  claim @has_new_page(old self)

  number = (@mornings.last()?.number else 0) + 1
  @mornings.push(Morning { number, weather: report })
  if @mornings.size > pages_kept { _ = @mornings.remove(0) }
}

pub fn Diary.record(edit self, news: News, minutes: Int, village: Village, cleared: Set<Cell>) {
  claim @carries_on_from(old self, minutes)

  edit today = @mornings.last() else return
  time = clock_time(minutes)
  match news {
    :first_out(who, shovelfuls) => {
      text = wording.first_out(who, village, today.entries.is_empty())
      today.entries.push(Entry { time, text, shovelfuls })
    }
    :reached(who, host, shovelfuls) => {
      text = wording.reached(who, village, host, shovelfuls)
      today.entries.push(Entry { time, text, shovelfuls })
    }
    :built_snowman(who) => {
      text = wording.built_snowman(who, village, today.number + today.entries.size)
      today.entries.push(Entry { time, text })
    }
    :finished => @settle_ending(village, cleared, is_over: true)
  }
}

pub fn Diary.has_ending_today(self) -> Bool { @mornings.last()?.ending is not none }

// Until the next storm, only this writes today's ending. The page has one just when the digging is
// over, and it's the one for who is dug out now.
pub fn Diary.settle_ending(edit self, village: Village, cleared: Set<Cell>, is_over: Bool) {
  edit today = @mornings.last() else return
  today.ending = if is_over {
    wording.ending(village, paths.cut_off(village, cleared), today.entries.size)
  } else {
    none
  }
}

// A storm closes today's page for good.
pub fn Diary.interrupt(edit self, waiting: [Cottage]) {
  edit today = @mornings.last() else return
  if today.ending is none { today.ending = wording.interruption(waiting) }
}

// A cell where more snow would keep the coming morning from repeating another, or none if it's new
// already. Its weather has to differ from every page's, and its first dig from yesterday's.
pub fn Diary.where_it_repeats(self, report: Str, village: Village, fallen: Snow) -> Cell? {
  claim if result is none {
    (every page in @mornings { page.weather != report }) and @needs_new_first_dig(village, fallen)
  }

  claim if result is some(cell) { grid.is_on_floor(cell) }

  if @mornings.any(morning => morning.weather == report) {
    return grid.floor.max_by(cell => fallen.lying[cell]) else panic("the globe has a floor")
  }

  yesterday = try @first_dig()
  for _, home in village.cottages {
    step = home.plot.doorstep
    if fallen.lying[step] + fallen.snowmen[step] == yesterday { return step }
  }

  none
}

// How many shovelfuls the latest morning began with.
fn Diary.first_dig(self) -> Int? { (try (try @mornings.last()).entries.first()).shovelfuls }
