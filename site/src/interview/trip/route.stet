// The route that the traveler took over the booked legs, with its skips and where it was given up.
part of trip

// The leg that this one was said to skip to, unless that's been removed since.
pub fn Trip.last_skipped(self, booked_index: BookedIndex) -> BookedIndex? {
  last = try @find_leg(@legs[booked_index].skipped_to)
  if last > booked_index { last } else { none }
}

fn Trip.end_of_stretch(self, first: BookedIndex) -> BookedIndex {
  require first < @legs.size
  claim first <= result < @legs.size
  claim if result > first {
    @legs[first].is_skipping() and @legs[result].id == @legs[first].skipped_to
  }

  claim every last in first + 1..@legs.size {
    if @legs[first].is_skipping()
        and @legs.find_where(leg => leg.id == @legs[first].skipped_to) == last {
      result == last
    }
  }

  if @legs[first].is_skipping() { @last_skipped(first) else first } else { first }
}

// The traveler set out on the leg at `first`, and skipped any others as far as `last`.
pub data Stretch { first: BookedIndex, last: BookedIndex }

// The stretches that the traveler took or waited for.
pub fn Trip.route(self) -> List<Stretch> {
  claim every stretch in result {
    stretch.first <= stretch.last < @legs.size and stretch.last == @end_of_stretch(stretch.first)
  }

  // They follow one another from the first leg, until the last or until one is given up.
  claim every i, stretch in result {
    stretch.first == if i == 0 { 0 } else { result[i - 1].last + 1 }
  }

  claim every i, stretch in result {
    (i == result.size - 1) == (@legs[stretch.first].is_given_up() or stretch.last == @legs.size - 1)
  }

  claim result.is_empty() == @legs.is_empty()

  var stretches = List<Stretch>(), first: BookedIndex = 0
  while first < @legs.size {
    last = @end_of_stretch(first)
    stretches.push(Stretch { first, last })
    if @legs[first].is_given_up() { break }
    first = last + 1
  }

  stretches
}

// This is none for a leg that was skipped, or comes after giving up.
pub fn route_index_of(route: [Stretch], booked_index: BookedIndex) -> RouteIndex? {
  route.find_where(stretch => stretch.first == booked_index)
}

// The stretch that set out on this leg or skipped it, which is none after giving up.
pub fn stretch_over(route: [Stretch], booked_index: BookedIndex) -> Stretch? {
  route.first_where(stretch => booked_index <= stretch.last)
}

// Nothing that's said of a leg that's skipped, or comes after giving up, changes the route.
pub proof fn only_the_legs_taken_decide_the_route(told: Trip, retold: Trip) {
  require is_retold(told, retold)
  claim retold.route() == told.route()

  routes_agree_as_far_as(told, retold, min(told.route().size, retold.route().size))
}

proof fn routes_agree_as_far_as(told: Trip, retold: Trip, count: Int) {
  require is_retold(told, retold) and count <= min(told.route().size, retold.route().size)
  claim every i in 0..count { retold.route()[i] == told.route()[i] }

  if count > 0 { routes_agree_as_far_as(told, retold, count - 1) }
}

// The trips have the same legs, and differ only in those that the first one's route leaves out.
spec fn is_retold(told: Trip, retold: Trip) -> Bool {
  retold.legs.size == told.legs.size
    and (every i, leg in told.legs { retold.legs[i].id == leg.id })
    and every stretch in told.route() { retold.legs[stretch.first] == told.legs[stretch.first] }
}
