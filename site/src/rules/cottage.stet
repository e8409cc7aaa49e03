// A cottage covers three cells by three, and has one more cell in front of its door as a doorstep.
import ./grid { Cell, Direction, x_of, y_of }

pub const max_cottages = 10

// These count as a browser's fields do, so an emoji is two.
pub const longest_name = 28
pub const longest_residents = 80

pub type CottageId = Int where 0 <= it < max_cottages
pub type Paint = red | ochre | blue | green | cream | timber

// `residents` is kept as it was typed, with commas between the names.
pub data Household { name: Text, residents: Text, paint: Paint }

pub data Plot { middle: Cell, doorstep: Cell } where is_in_front(middle, doorstep)

pub data Cottage { key id: CottageId, plot: Plot, household: Household }

fn is_in_front(middle: Cell, doorstep: Cell) -> Bool {
  grid.distance(middle, doorstep) == 2
    and (x_of(middle) == x_of(doorstep) or y_of(middle) == y_of(doorstep))
}

// Returns none if the doorstep would be off the grid.
pub fn Plot.facing(middle: Cell, direction: Direction) -> Plot? {
  doorstep = try grid.find(x_of(middle) + 2 * direction.dx, y_of(middle) + 2 * direction.dy)
  Plot { middle, doorstep }
}

pub fn Plot.direction(self) -> Direction {
  if x_of(@doorstep) == x_of(@middle) {
    if @doorstep > @middle { :south } else { :north }
  } else {
    if @doorstep > @middle { :east } else { :west }
  }
}

// The cell just inside the door.
pub fn Plot.hallway(self) -> Cell { (@middle + @doorstep) / 2 }

// Whether the building stands on this cell.
pub fn Plot.covers(self, cell: Cell) -> Bool {
  (x_of(cell) - x_of(@middle)).abs() <= 1 and (y_of(cell) - y_of(@middle)).abs() <= 1
}

pub fn Plot.includes(self, cell: Cell) -> Bool { @covers(cell) or cell == @doorstep }

pub fn Plot.is_under_glass(self) -> Bool {
  grid.is_under_glass(x_of(@middle).abs() + 1, y_of(@middle).abs() + 1)
    and grid.is_on_floor(@doorstep)
}

pub fn Plot.is_clear_of(self, other: Plot) -> Bool {
  walls_are_apart =
    (x_of(@middle) - x_of(other.middle)).abs() > 2 or (y_of(@middle) - y_of(other.middle)).abs() > 2
  walls_are_apart and not @includes(other.doorstep) and not other.includes(@doorstep)
}

// A cottage whose fields were left blank still needs words for the diary, and someone to dig.

pub fn Cottage.name(self) -> Text {
  if @household.name.is_blank() { "No. {@id + 1}" } else { @household.name.trim() }
}

pub fn Cottage.residents(self) -> List<Text> {
  claim not result.is_empty()

  var names = List<Text>()
  for name in @household.residents.split(',') {
    if not name.is_blank() { names.push(name.trim()) }
  }

  if names.is_empty() { ["Somebody"] } else { names }
}

const newcomers: List<Household> = [
  Household { name: "Rose Cottage", residents: "Ada, Tom, Pip", paint: :red },
  Household { name: "The Bakery", residents: "Mr. Novak, Milena", paint: :ochre },
  Household { name: "Wren House", residents: "Gran", paint: :blue },
  Household { name: "The Old Forge", residents: "Ivo, Marta", paint: :timber },
  Household { name: "The Schoolhouse", residents: "Miss Okafor", paint: :cream },
  Household { name: "Holly End", residents: "Nils, Greta", paint: :green },
  Household { name: "The Post Office", residents: "Mrs. Bell, Otto", paint: :red },
  Household { name: "Larch Lodge", residents: "Yuki, Ren", paint: :blue },
  Household { name: "The Dairy", residents: "Bram, Lotte", paint: :cream },
  Household { name: "Lantern Yard", residents: "Uncle Sami", paint: :ochre },
]

// A new cottage comes with a household, until its builder remembers the real one.
pub fn Cottage.new(id: CottageId, plot: Plot) -> Cottage {
  Cottage { id, plot, household: newcomers[id] }
}
