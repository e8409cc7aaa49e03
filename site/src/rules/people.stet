// The residents who are out of doors. They come out once their cottage has been reached, and stroll
// along the cleared paths.
import random { Rng }
import ./cottage { CottageId }
import ./grid { Cell, cell_count }
import ./paths
import ./routes
import ./village { Village }

pub const ticks_per_step = 8

// The rest of a large household stays by the fire.
const most_out_per_cottage = 4

// `number` is the person's place in their cottage's list of residents.
pub data Resident { home: CottageId, number: Size }

pub data Person {
  who: Resident,
  at: Cell,
  // The cells that they've yet to walk, and how many ticks they are into the step to the first.
  ahead: List<Cell> = [],
  stride: Size = 0,
}

pub spec fn Person.keeps_to(self, cleared: Set<Cell>) -> Bool {
  cleared.has(@at) and every cell in @ahead { cleared.has(cell) }
}

pub fn Person.walk(edit self, pace: Size) {
  if @ahead.is_empty() { return }
  @stride += pace
  if @stride >= ticks_per_step {
    @at = @ahead.remove(0)
    @stride = 0
  }
}

// Someone who has nowhere to go stands for a while, and then wanders off along the paths.
pub fn Person.stroll(edit self, cleared: Set<Cell>, edit rng: Rng) {
  claim if (old self).keeps_to(cleared) { @keeps_to(cleared) }

  @walk(1)
  if @ahead.is_empty() and rng.chance(0.008) {
    goal = rng.choice(grid.floor.filter(cell => cleared.has(cell))) else return
    if shortest_walk(cleared, [@at], goal) is some(cells) { @ahead = cells[1..] }
  }
}

// The cells from the nearest of the starts to the goal, including both.
pub fn shortest_walk(cleared: Set<Cell>, starts: [Cell], goal: Cell) -> List<Cell>? {
  claim if result is some(cells) {
    routes.is_way(cleared, Set.of(starts), cells) and routes.end_of(cells) == goal
  }

  routes.cheapest(List.filled(cell_count, 0), cleared, Set.of(starts), [goal])?.cells
}

// Everyone who can be out on these paths. Those who already were stay where they are, if it's still
// on a path, and the others start on their doorsteps.
pub fn turn_out(village: Village, cleared: Set<Cell>, already_out: [Person]) -> List<Person> {
  claim every person in result { person.keeps_to(cleared) }

  var out = List<Person>()
  for home in paths.connected(village, cleared) {
    for number in 0..min(home.residents().size, most_out_per_cottage) {
      who = Resident { home: home.id, number }
      found: read Person? =
        already_out.first_where(person => person.who == who and cleared.has(person.at))
      out.push(match found {
        some(person) if person.ahead.all(cell => cleared.has(cell)) => person
        some(person) => Person { who, at: person.at }
        none => Person { who, at: home.plot.doorstep }
      })
    }
  }

  out
}
