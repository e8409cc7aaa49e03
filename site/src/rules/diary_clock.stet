// The diary's clock, which counts the minutes that a morning's digging has taken.

const ticks_per_minute = 4

pub fn minutes_after(ticks_dug: Size) -> Int { ticks_dug / ticks_per_minute }

pub fn clock_time(minutes: Int) -> Text {
  shown = minute_of_day(minutes)
  "{shown / 60}:{(shown % 60).zero_pad(2)}"
}

// Returns none for anything that the clock wouldn't show.
pub fn minutes_at(time: Str) -> Int? {
  (hour, some(minute)) = time.cut(':') else return none
  minutes = (Int(try u8.of(try hour.to_int())) - 7) * 60 + try u8.of(try minute.to_int())
  if minutes >= 0 and clock_time(minutes) == time { minutes } else { none }
}

// Each morning begins at seven. Building can keep it going, so the clock stops short of midnight.
fn minute_of_day(minutes: Int) -> Int { 7 * 60 + min(minutes, 17 * 60 - 1) }

pub proof fn the_clock_never_comes_round(earlier: Size, later: Size) {
  claim if earlier <= later { minute_of_day(earlier) <= minute_of_day(later) < 24 * 60 }
}
