// What stands on the snow, and in what order. Drawing and picking both go by this.
import /site/src/rules/cottage { Cottage }
import /site/src/rules/digging { Digging }
import /site/src/rules/grid { Cell }
import /site/src/rules/people { Person }
import /site/src/rules/snow { Snow }
import /site/src/rules/village { Prop, Village }
import ./camera { Camera, Spot }
import ./folk

// Something that hides what's behind it, with all that its look depends on.
pub type Figure =
  | cottage(home: Cottage, roof_snow: Int, is_reached: Bool)
  | prop(cell: Cell, prop: Prop, snow_units: Int)
  | snowman(cell: Cell, units: Int)
  | person(Person)
  | shovel(face: Cell, heap: Cell)

pub type Lineup = List<(Spot, Figure)>

pub fn back_to_front(all: Lineup, view_from: Camera) -> Lineup {
  all.sorted_by(((spot, _)) => view_from.nearness(spot))
}

pub fn built(street: Village, fallen: Snow, cleared: Set<Cell>) -> Lineup {
  var all: Lineup = []
  for _, home in street.cottages {
    plot = home.plot
    all.push(
      (Spot.of(plot.middle), :cottage(home, fallen.lying[plot.middle], cleared.has(plot.doorstep)))
    )
  }

  for cell, prop in street.props {
    all.push((Spot.of(cell), :prop(cell, prop, fallen.lying[cell])))
  }

  all
}

pub fn snowmen(fallen: Snow) -> Lineup {
  var all: Lineup = []
  for cell in grid.floor {
    if fallen.snowmen[cell] > 0 {
      all.push((Spot.of(cell), :snowman(cell, fallen.snowmen[cell])))
    }
  }

  all
}

pub fn residents(work: Digging) -> Lineup {
  var all =
    work.strollers.map(person => (folk.spot_of(person, work.cleared), Figure.person(person)))
  if work.digger is some(digger) {
    spot = folk.spot_of(digger, work.cleared)
    all.push((spot, :person(digger)))
    if work.thrown_to is some(heap) { all.push((spot, :shovel(digger.ahead[0], heap))) }
  }

  all
}
