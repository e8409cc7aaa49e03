import ./cottage { Household }
import ./grid { at }
import ./samples { two_cottages }

fn lane_to(last_x: Int) -> Set<Cell> { Set.of(List.filled_by(last_x + 1, x => at(x, 2))) }

test "only those whose cottage has been reached come out" {
  expect turn_out(two_cottages(), lane_to(3), []).map(person => person.who.home) == [0, 0, 0]
  expect turn_out(two_cottages(), lane_to(4), []).size == 5
}

test "someone whose path has gone stops, or goes home if they were standing on it" {
  ada = Person { who: Resident { home: 0, number: 0 }, at: at(1, 2), ahead: [at(2, 2), at(3, 2)] }
  tom = Person { who: Resident { home: 0, number: 1 }, at: at(3, 2) }
  out = turn_out(two_cottages(), lane_to(2), [ada, tom])
  expect out[0] == Person { ..ada, ahead: [] } and out[1].at == at(0, 2)
}

test "a stroller keeps to the path, and sees all of it" {
  var ada = Person { who: Resident { home: 0, number: 0 }, at: at(0, 2) }
  var rng = random.new(1), seen = Set<Cell>()
  for _ in 0..5000 {
    ada.stroll(lane_to(4), edit rng)
    seen.add(ada.at)
  }

  expect seen == lane_to(4)
}

test "the first four of a large household come out" {
  var street = two_cottages()
  street.set_household(0, Household { name: "Home", residents: "A, B, C, D, E", paint: :red })
  expect turn_out(street, lane_to(0), []).map(person => person.who.number) == [0, 1, 2, 3]
}
