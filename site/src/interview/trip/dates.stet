// The dates that move when another is entered.
part of trip

// Most legs end on the day they begin, so an arrival's date follows until it's set apart.
pub fn Trip.set_due_out(edit self, leg_id: Int, entered: Stamp) {
  booked_index = @find_leg(leg_id) else return
  var due_in = copy @legs[booked_index].due_in
  due_in.go_with(@legs[booked_index].due_out, entered)
  @rebook(booked_index, entered, due_in)
}

// Entering the departure's own day doesn't set an arrival apart.
pub fn Trip.set_due_in(edit self, leg_id: Int, entered: Stamp) {
  booked_index = @find_leg(leg_id) else return
  due_out = @legs[booked_index].due_out
  @rebook(
    booked_index,
    due_out,
    if entered.date == due_out.date { Stamp { ..entered, source: none } } else { entered },
  )
}

fn Trip.rebook(edit self, booked_index: BookedIndex, due_out: Stamp, due_in: Stamp) {
  require booked_index < @legs.size
  spec from_here = Source.booked(old @legs[booked_index].id)
  claim @legs.size == old @legs.size and @receipts == old @receipts
  claim @legs[booked_index].due_out == due_out and @legs[booked_index].due_in == due_in

  // No date that was filled in from this leg's booking is left behind.
  claim every leg in @legs {
    [leg.left, leg.gave_up].all(real => real.source != from_here or real.date == due_out.date)
      and [leg.arrived, leg.rejoined].all(
        real => real.source != from_here or real.date == due_in.date
      )
  }

  // No other real date moves, and no real time does.
  claim every i, leg in @legs {
    leg.stops == old @legs[i].stops and every k, before in real_stamps(old @legs[i]) {
      real_stamps(leg)[k] == Stamp {
        ..before,
        date: if before.source == from_here { real_stamps(leg)[k].date } else { before.date },
      }
    }
  }

  id = @legs[booked_index].id
  (@legs[booked_index].due_out, @legs[booked_index].due_in) = (due_out, due_in)
  for edit leg in @legs {
    leg.left.follow(due_out, id)
    leg.gave_up.follow(due_out, id)
    leg.arrived.follow(due_in, id)
    leg.rejoined.follow(due_in, id)
  }
}

spec fn real_stamps(leg: LegAnswers) -> [Stamp] {
  [leg.left, leg.gave_up, leg.arrived, leg.rejoined]
}

pub fn LegAnswers.set_left(edit self, entered: Stamp) {
  claim @left == entered
  claim if old @arrived.source == :typed { @arrived == old @arrived }
  claim if old @rejoined.source == :typed { @rejoined == old @rejoined }

  if @arrived.time is none { @arrived.go_with(@left, entered) }
  if @rejoined.time is none { @rejoined.go_with(@left, entered) }
  @left = entered
}

pub fn StopAnswers.set_arrived(edit self, entered: Stamp) {
  claim @arrived == entered
  claim if old @left.source == :typed { @left == old @left }

  if @left.time is none { @left.go_with(@arrived, entered) }
  @arrived = entered
}
