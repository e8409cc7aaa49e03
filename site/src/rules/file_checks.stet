// What a globe from a file has to pass, beyond the claims of Village and Snow, which are tested as
// it's read.
import ./cottage
import ./diary { Diary, Morning }
import ./diary_clock { minutes_after, minutes_at }
import ./globe { Keepsake }
import ./village { Village }

pub fn is_sound(street: Village, winter: Keepsake) -> Bool {
  has_short_names(street)
    and fits(winter, street)
    and has_pages_in_order(winter.diary)
    and can_go_on(winter)
}

// Whether all that's written in it could have been typed.
fn has_short_names(street: Village) -> Bool {
  street.name.utf16_size() <= village.longest_engraving
    and street.cottages.all(
      (_, home) => home.household.name.utf16_size() <= cottage.longest_name
        and home.household.residents.utf16_size() <= cottage.longest_residents
    )
}

// Whether it would resume in this street with no snowman toppled and no path given up.
fn fits(winter: Keepsake, street: Village) -> Bool {
  fitted = winter.fitted_to(street)
  fitted.snow == winter.snow and fitted.cleared == winter.cleared.sorted()
}

fn has_pages_in_order(pages: Diary) -> Bool {
  if pages.mornings.size > diary.pages_kept { return false }
  for i, page in pages.mornings {
    if not (page.number > 0 and is_count(page.number) and has_entries_in_order(page)) {
      return false
    }

    if i > 0 and page.number - 1 != pages.mornings[i - 1].number { return false }
    if pages.mornings[..i].any(earlier => earlier.weather == page.weather) { return false }
  }

  true
}

fn has_entries_in_order(page: Morning) -> Bool {
  var clock = 0
  for entry in page.entries {
    minutes = minutes_at(entry.time) else return false
    if minutes < clock or not is_count(entry.shovelfuls else 0) { return false }
    clock = minutes
  }

  true
}

// A morning needs its snow to have settled, and a page on which nothing is later than the clock.
fn can_go_on(winter: Keepsake) -> Bool {
  if not (is_count(winter.ticks_dug) and is_count(winter.progress.shovelfuls)) { return false }
  if winter.wind is not none { return true }
  today = winter.diary.mornings.last() else return false
  now = minutes_after(winter.ticks_dug)
  winter.snow.airborne == 0
    and today.entries.all(entry => minutes_at(entry.time) is some(written) and written <= now)
}

// A count that no globe could ever reach would overflow once it was added to.
fn is_count(number: Int) -> Bool { 0 <= number < (1 << 50) }
