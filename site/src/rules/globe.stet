// Everything under the glass, as one value. A shake raises a storm, and each storm ends in a
// morning.
import json { Json }
import ./diary { Diary }
import ./diary_clock { minutes_after }
import ./digging { Digging, Progress }
import ./drifts { Wind }
import ./grid { Cell }
import ./paths
import ./snow { Snow }
import ./snowmen
import ./storm { Storm }
import ./village { Village }
import ./wording

pub const ticks_per_second = 30

pub type Phase = storm(Storm) | morning(Digging)

pub type Globe {
  pub readonly village: Village,
  pub readonly snow: Snow,
  pub readonly phase: Phase,
  pub readonly diary: Diary = Diary {},
  // How long this morning's digging has taken so far.
  ticks_dug: Size = 0,
}
  // Shaking never moves a building or changes who lives there, and nor does anything else that
  // happens in the globe.
  claim every method except [rebuild] { identical(@village, old @village) }
  // No page of the diary ever comes to read like another.
  claim every method {
    if old @diary.has_no_repeats() { @diary.has_no_repeats() }
  }
  // Within a morning the diary's clock never runs backward, and entries are only ever added, with
  // the time that it shows. Hurrying takes many ticks at once, and may add entries at each.
  claim every method {
    if old @phase is :morning(_) { @ticks_dug >= old @ticks_dug }
  }
  claim every method except [hurry] {
    if old @phase is :morning(_) or @phase is :storm(_) {
      @diary.carries_on_from(old @diary, minutes_after(@ticks_dug))
    }
  }
  // A path that counts as cleared has no snow on it, and nothing built on it. The digging
  // isn't over while a cut-off cottage can be reached from one.
  claim if @phase is :morning(work) { work.is_true_to(@village, @snow) }
  // When a morning's digging ends, the dug-out cottages can all reach each other, and no group that
  // can is larger.
  claim if @phase is :morning(work) { work.keeps_to_largest(@village) }
  // Today's page has an ending only when there's nothing left to dig, and it's the one for its
  // entries and for who is dug out. A morning that's over has one.
  claim if @phase is :morning(work) and @diary.mornings.last() is some(today) {
    match today.ending {
      some(words) => work.has_nothing_to_dig(@village)
        and words
          == wording.ending(@village, paths.cut_off(@village, work.cleared), today.entries.size)
      none => not work.is_finished
    }
  }
  // No snowman stands where something is built, or on a doorstep.
  claim snowmen.have_room(@village, @snow)

// A new globe's snow is all in the air, and about to settle.
pub fn Globe.new(take village: Village, wind: Wind, seed: Int) -> Globe {
  Globe { phase: :storm(Storm(village, wind, seed)), village, snow: Snow() }
}

// All that's needed, apart from the village, to carry on at a later visit. `wind` is none unless
// there's a storm.
pub data Keepsake {
  snow: Snow,
  wind: Wind?,
  diary: Diary = Diary {},
  cleared: List<Cell> = [],
  ticks_dug: Size = 0,
  progress: Progress = Progress {},
}

pub Keepsake is Json { is_saved = true }

// The first snow is all in the air.
pub fn Keepsake.new() -> Keepsake { Keepsake { snow: Snow(), wind: :northwest } }

pub fn Globe.keepsake(self) -> Keepsake {
  claim identical(result.snow, @snow)
  claim identical(result.diary, @diary) and result.ticks_dug == @ticks_dug

  wind = if @phase is :storm(blowing) { some(blowing.wind) } else { none }
  Keepsake {
    snow: @snow,
    wind,
    diary: @diary,
    cleared: in_order(@cleared()),
    ticks_dug: @ticks_dug,
    progress: if @phase is :morning(work) { work.progress() } else { Progress {} },
  }
}

pub fn Globe.resume(take village: Village, kept: Keepsake, seed: Int) -> Globe {
  claim identical(result.village, village)
  claim every cell: Cell { result.snow.depth(cell) == kept.snow.depth(cell) }
  claim every cell: Cell {
    if village.is_vacant(cell) { result.snow.snowmen[cell] == kept.snow.snowmen[cell] }
  }

  claim result.diary.has_entries_of(kept.diary) and result.ticks_dug == kept.ticks_dug

  // The street may have been saved later than the snow and the diary.
  var fallen = kept.snow, pages = kept.diary
  snowmen.topple_those_built_on(village, edit fallen)
  phase: Phase = match kept.wind {
    some(wind) => :storm(Storm(village, wind, seed))
    none => {
      work = Digging(village, fallen, Set.of(kept.cleared), seed, so_far: kept.progress)
      is_still_over = pages.has_ending_today() and work.has_nothing_to_dig(village)
      pages.settle_ending(village, work.cleared, is_still_over)
      :morning(work)
    }
  }

  Globe { village, snow: fallen, phase, diary: pages, ticks_dug: kept.ticks_dug }
}

// What's left of it in this street, where snowmen and paths may have been built on. A storm has no
// paths and no digging.
pub fn Keepsake.fitted_to(self, street: Village) -> Keepsake {
  var fallen = @snow
  snowmen.topple_those_built_on(street, edit fallen)
  if @wind is not none {
    return Keepsake { ..self, snow: fallen, cleared: [], progress: Progress {} }
  }

  usable = digging.paths_that_stay(street, fallen, Set.of(@cleared))
  Keepsake { ..self, snow: fallen, cleared: in_order(usable) }
}

fn in_order(cleared: Set<Cell>) -> List<Cell> { grid.floor.filter(cell => cleared.has(cell)) }

// Carries on from what another tab has saved. A storm that was raised here is left to blow, and its
// morning comes after theirs.
pub fn Globe.caught_up(self, kept: Keepsake, seed: Int) -> Globe {
  claim identical(result.village, @village) and result.diary.has_all_of(kept.diary)

  theirs = Globe.resume(@village, kept, seed)
  if @phase is :storm(blowing) and blowing.was_shaken {
    var pages = theirs.diary
    pages.interrupt(paths.cut_off(@village, theirs.cleared()))
    return Globe { ..self, diary: pages }
  }

  theirs
}

// The seed is only used if this begins a storm. Shaking during one adds to it.
pub fn Globe.shake(edit self, wind: Wind, energy: F64, seed: Int) {
  claim @phase is :storm(_)

  if @phase is :morning(_) {
    @diary.interrupt(paths.cut_off(@village, @cleared()))
    @phase = :storm(Storm(@village, wind, seed))
  }

  if edit @phase is :storm(blowing) { blowing.stir(@village, wind, energy) }
}

// Returns whether the diary has anything new in it.
pub fn Globe.tick(edit self) -> ignorable Bool {
  claim if old @phase is :morning(_) { @phase is :morning(_) }

  // Diggers next connect whichever cut-off house takes the least shoveling to reach from the
  // cleared paths. They set out at the first tick that finds nobody digging.
  claim if old @phase is :morning(before)
      and before.digger is none
      and not before.cleared.is_empty() {
    @phase is :morning(work)
      and identical(work.cleared, before.cleared)
      and identical(@snow, old @snow)
      and work.has_set_out(@village, @snow)
  }

  // They keep to that way, and dig just the snow that's on it.
  claim if old @phase is :morning(before) and before.digger is not none {
    @phase is :morning(work) and work.has_dug_on(before, old @snow, @snow)
  }

  // A storm can only end in a different morning, which begins at seven with no paths.
  claim if old @phase is :storm(_) and @phase is :morning(work) {
    @diary.has_new_page(old @diary)
      and (old @diary).needs_new_first_dig(@village, @snow)
      and (every cell: Cell { not work.cleared.has(cell) })
      and @ticks_dug == 0
      and result
  }

  match edit @phase {
    :storm(blowing) => {
      blowing.tick(edit @snow)
      if not blowing.is_over(@snow) { return false }
      report = wording.weather(blowing.wind, blowing.most_airborne, @snow)
      if @diary.where_it_repeats(report, @village, @snow) is some(cell) {
        blowing.last_gust(edit @snow, cell)
        return false
      }

      @diary.begin_morning(report)
      @ticks_dug = 0
      @phase = :morning(Digging(@village, @snow, Set(), blowing.seed))
    }
    :morning(work) => {
      if work.digger is not none { @ticks_dug += 1 }
      news = work.tick(@village, edit @snow) else return false
      @diary.record(news, minutes_after(@ticks_dug), @village, work.cleared)
    }
  }

  true
}

// Skips to the end of the morning, which turns out just as it would have.
pub fn Globe.hurry(edit self) {
  while not @is_at_rest() {
    invariant if old @phase is :morning(_) {
      @phase is :morning(_) and @ticks_dug >= old @ticks_dug
    }

    @tick()
  }
}

pub fn Globe.rebuild(edit self, take village: Village) {
  claim identical(@village, village)
  claim (@phase is :storm(_)) == (old @phase is :storm(_))

  @village = village
  snowmen.topple_those_built_on(@village, edit @snow)
  match edit @phase {
    :storm(blowing) => blowing.blow_around(@village)
    :morning(work) => {
      work.look_around(@village, @snow)
      @diary.settle_ending(@village, work.cleared, work.is_finished)
    }
  }
}

// Fails unless a snowman can be knocked down or built here.
fn Globe.check_snowman(self, cell: Cell) {
  if @phase is :storm(_) { fail snowmen.Refusal.in_storm }
  if @snow.snowmen[cell] > 0 { return }
  @village.check_vacant(cell)
  if not snowmen.has_enough_snow(@village, @snow) { fail snowmen.Refusal.too_little_snow }
}

pub fn Globe.allows_snowman(self, cell: Cell) -> Bool {
  @check_snowman(cell) catch _ { return false }
  true
}

// Knocks down the snowman that stands here, or else builds one.
pub fn Globe.build_or_topple(edit self, cell: Cell) {
  spec was = old @snow
  claim succeeds
    == (old @phase is :morning(_)
      and (was.snowmen[cell] > 0
        or (@village.is_vacant(cell) and snowmen.has_enough_snow(@village, was))))

  // A click that's refused changes nothing.
  claim if fails { identical(self, old self) }
  claim if succeeds and was.snowmen[cell] == 0 { snowmen.was_gathered(@village, was, @snow, cell) }
  claim if succeeds and was.snowmen[cell] > 0 {
    every other: Cell {
      @snow.depth(other) == was.depth(other)
        and @snow.snowmen[other] == if other == cell { 0 } else { was.snowmen[other] }
    }
  }

  // It raises no storm, and adds no page or entry to the diary.
  claim (@phase is :storm(_)) == (old @phase is :storm(_))
  claim @diary.mornings.size == old @diary.mornings.size
    and every i, page in @diary.mornings { page.entries == (old @diary).mornings[i].entries }

  @check_snowman(cell)
  if @snow.snowmen[cell] > 0 {
    @snow.topple_snowman(cell)
  } else {
    snowmen.gather(@village, edit @snow, cell)
  }

  if edit @phase is :morning(work) {
    work.notice_snowman(@village, @snow, cell)
    @diary.settle_ending(@village, work.cleared, work.is_finished)
  }
}

pub fn Globe.is_at_rest(self) -> Bool { @phase is :morning(work) and work.is_finished }

pub fn Globe.digging(self) -> read Digging? {
  if @phase is :morning(work) { work } else { none }
}

pub fn Globe.cleared(self) -> Set<Cell> {
  if @phase is :morning(work) { work.cleared } else { Set() }
}
