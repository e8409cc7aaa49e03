import ./alder_lane
import ./cottage { Household }
import ./diary { Morning }
import ./drifts { Wind }
import ./globe { Globe }
import ./grid { at }
import ./samples { first_morning }
import ./tools { Stroke }

fn evening() -> Parcel {
  var world = first_morning(1)
  world.shake(:east, 1.0, 2)
  world.hurry()
  Parcel.of(world.village, world.keepsake())
}

fn opens(contents: Parcel) -> Bool { from_file(json.encode(contents)) == contents }

fn opens_after(change: fn(edit Parcel)) -> Bool {
  var contents = evening()
  change(edit contents)
  opens(contents)
}

expect opens(Parcel()) and opens(evening())

test "a file that's cut short, or isn't quite a globe, doesn't open" {
  text = json.encode(evening())
  for spoiled in [
    "",
    "null",
    "\{}",
    "[".repeat(100_000),
    text[..text.size / 2],
    text[..text.size - 1],
    text + text,
    json.encode(evening().street),
    text.replace(`"entries"`, `"entires"`),
    text.replace(`"lying":[0,`, `"lying":[`),
    text.replace(`"airborne":0`, `"airborne":1`),
    text.replace(`"props":[`, "\"props\":[[{at(-5, -2)},\"fir\"],"),
    text.replace(`"props":[`, "\"props\":[[{at(-2, -2)},\"fir\"],"),
    text.replace(`"props":[`, "\"props\":[[{at(13, 13)},\"fir\"],"),
  ] {
    expect spoiled != text and from_file(spoiled) is none
  }
}

test "a file may be 5 MB, and no more" {
  text = json.encode(evening())
  expect from_file(text + " ".repeat(5_000_000 - text.size)) == evening()
  expect from_file(text + " ".repeat(5_000_001 - text.size)) is none
}

test "names may be as long as their fields allow, and no longer" {
  (letter, width) = each(("a", 1), ("明", 1), ("🎄", 2))
  for extra in [0, 1] {
    (engraving, name, residents) = (32 / width + extra, 28 / width + extra, 80 / width + extra)
    expect opens_after(it => it.street.name = letter.repeat(engraving)) == (extra == 0)
    for household in [
      Household { name: letter.repeat(name), residents: "", paint: :red },
      Household { name: "", residents: letter.repeat(residents), paint: :red },
    ] {
      expect opens_after(it => it.street.set_household(5, household)) == (extra == 0)
    }
  }
}

test "snow and paths that couldn't be in that street don't open" {
  Parcel { street, winter } = evening()
  (path, deepest) = (winter.cleared[3], grid.floor.max_by(cell => winter.snow.lying[cell]) else 0)
  bend = winter.cleared.first_where(cell => street.is_vacant(cell)) else panic("there's a path")
  expect not opens_after(it => it.winter.snow.shift(deepest, path, 1))
  expect not opens_after(it => it.winter.snow.lift(deepest, 1))
  expect not opens_after(it => it.winter.snow.pack_snowman(deepest, at(-5, -4), 1))
  expect not opens_after(it => it.street.add_prop(bend, :fir) catch _ { panic("it's vacant") })
  expect not opens_after(it => it.winter.cleared.push(at(13, 13)))
  expect not opens_after(it => it.winter.wind = :north)
  expect not opens_after(it => {
    it.winter.snow.shift(at(12, 0), deepest, 5000)
    it.winter.cleared.push(at(12, 0))
  })

  expect opens_after(it => it.winter.snow.shift(at(12, 0), deepest, 5000))
}

fn with_pages(numbers: [Int]) -> Bool {
  opens_after(it => it.winter.diary.mornings =
    numbers.map(number => Morning { number, weather: "{number}" }))
}

test "a diary has up to 30 pages in order, and no two read alike" {
  expect with_pages(List.filled_by(30, i => i + 1)) and with_pages(List.filled_by(30, i => i + 70))
  expect not with_pages(List.filled_by(31, i => i + 1))
  for numbers in [List<Int>(), [0], [-1], [2, 1], [1, 3], [Int.max_value()]] {
    expect not with_pages(numbers)
  }

  expect not opens_after(it => it.winter.diary.mornings[1].number = 1)
  weather = evening().winter.diary.mornings[0].weather
  expect not opens_after(it => it.winter.diary.mornings[1].weather = weather)
}

test "a diary's clock runs forward from 7:00 to 23:59, and its counts can be counted on from" {
  last = evening().winter.diary.mornings[0].entries.size - 1
  for time in ["", "noon", "6:59", "07:00", "7:0", "7:60", "23:59"] {
    expect not opens_after(it => it.winter.diary.mornings[0].entries[0].time = time)
  }

  expect opens_after(it => it.winter.diary.mornings[0].entries[0].time = "7:00")
  expect opens_after(it => it.winter.diary.mornings[0].entries[last].time = "23:59")
  expect not opens_after(it => it.winter.diary.mornings[0].entries[last].time = "24:00")
  expect not opens_after(it => it.winter.ticks_dug = 0)
  expect not opens_after(it => it.winter.ticks_dug = 1 << 56)
  expect not opens_after(it => it.winter.diary.mornings[0].entries[0].shovelfuls = -1)
  for count in [-1, Int.max_value()] {
    expect not opens_after(it => it.winter.progress.shovelfuls = count)
  }
}

test "no file is made that wouldn't open" {
  var contents = evening()
  expect contents.to_file() is not none
  contents.street.name = "a".repeat(33)
  expect contents.to_file() is none
}

type Step =
  | shake(Wind, is_hard: Bool)
  | watch(ticks: u8)
  | hurry
  | build(Stroke)
  | snowman(Cell)
  | snowman_on_path(u8)
  | rename(Text)
  | reopen

test "whatever has happened in a globe, its file opens as the same globe" (
  steps: List<Step>,
  seed: u16,
) {
  set_time_limit(2m)
  var world = Globe(alder_lane.village(), :west, seed), before_storm = world.keepsake()
  var street_before_storm = copy world.village
  for step in [Step.hurry] + steps {
    match step {
      :shake(wind, is_hard) => {
        if world.phase is :morning(_) {
          before_storm = world.keepsake()
          street_before_storm = world.village
        }

        world.shake(wind, if is_hard { 1.0 } else { 0.0 }, seed)
      }
      :watch(ticks) => for _ in 0..2 * Int(ticks) { world.tick() }
      :hurry => world.hurry()
      :build(stroke) => match stroke.change_in(world.village) catch _ { continue } {
        :street(changed) => world.rebuild(changed)
        :snowman(cell) => world.build_or_topple(cell) catch _ { continue }
      }
      :snowman(cell) => world.build_or_topple(cell) catch _ { continue }
      :snowman_on_path(place) => {
        cleared = world.keepsake().cleared
        if cleared.is_empty() { continue }
        world.build_or_topple(cleared[Int(place) % cleared.size]) catch _ { continue }
      }
      :rename(text) => {
        var street = copy world.village
        street.name = text.first_bytes(32)
        street.set_household(0, Household {
          name: text.first_bytes(28),
          residents: text.first_bytes(80),
          paint: :red,
        })

        world.rebuild(street)
      }
      :reopen => if world.phase is :morning(_) {
        world = Globe.resume(world.village, world.keepsake(), seed)
      }
    }

    kept = if world.phase is :storm(_) { before_storm } else { world.keepsake() }
    file = Parcel.of(world.village, kept).to_file() else panic("every globe has a file")
    opened = from_file(file) else panic("and it opens")
    there = Globe.resume(opened.street, opened.winter, Int(seed) + 1)
    expect there.village == world.village and opened.winter.diary == kept.diary

    // Building in a storm reopens the morning before it, so that one ends as it would have then.
    if world.phase is :storm(_) and world.village != street_before_storm {
      var expected = Globe.resume(street_before_storm, before_storm, 0)
      expected.rebuild(world.village)
      if before_storm.diary.mornings.last()?.ending is not none { expected.tick() }
      expect there.diary == expected.diary
    } else {
      expect there.diary == kept.diary
    }

    expect there.snow.to_shovel() == kept.snow.to_shovel()
    if world.phase is :morning(_) { expect there.keepsake() == kept }
  }
}
