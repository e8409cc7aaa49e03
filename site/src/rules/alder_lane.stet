// The street that's in the globe when it's first opened.
import ./grid { Direction }
import ./village { Prop, Village }

const cottages: List<(Int, Int, Direction)> = [
  (-5, -4, :south), (1, -7, :south), (7, -3, :south), (-9, 2, :east), (7, 5, :west), (-2, 8, :east),
]

const firs = [
  (-9, -6), (-7, -9), (-4, -10), (-3, -8), (-11, -3), (5, -10), (7, -8), (10, -6), (11, 1), (-7, 9),
  (-9, 7), (5, 11),
]

const lamps = [(-2, -2), (4, 0), (-5, 4), (2, 7)]

// Each fence is a straight run, given by its two ends.
const fences = [(-2, 2, 2, 2), (2, 3, 2, 4), (4, -7, 4, -4), (7, 1, 9, 1), (-10, -1, -7, -1)]

pub fn village() -> Village {
  build() catch _ { panic("the pieces of Alder Lane don't overlap") }
}

fn build() -> Village {
  var lane = Village()
  lane.name = "Alder Lane, 1987"
  for (x, y, direction) in cottages { lane.add_cottage(grid.at(x, y), direction) }
  for (x, y) in firs { lane.add_prop(grid.at(x, y), :fir) }
  for (x, y) in lamps { lane.add_prop(grid.at(x, y), :lamp) }
  for (left, top, right, bottom) in fences {
    for x in left..=right {
      for y in top..=bottom { lane.add_prop(grid.at(x, y), :fence) }
    }
  }

  lane
}

expect village().cottages.size == 6 and village().props.size == 34
