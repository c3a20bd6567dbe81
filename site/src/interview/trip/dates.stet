// The rules for dates that the page fills in, and for when it may move one.
part of trip

// A change that a date may have to move with. `was` is the changed answer's day until now.
type Change =
  | booking(leg_id: Int)               // That leg's booked times, for any real date.
  | booked_departure(was: time.Date?)  // A leg's booked departure, for its booked arrival.
  | time_before(was: time.Date?)       // A real time, for the next one on that leg or at that stop.
  | skip_end                           // The place that's skipped to, for the arrival there.
  | receipt_stop(was: time.Date?)      // A receipt's stop, for when it was paid.

// No date is moved unless this allows it.
fn may_move(stamp: Stamp, change: Change) -> Bool {
  if stamp.tie == :pinned { return false }
  match change {
    :booking(leg_id) => stamp.tie == :to_booking(leg_id)
    :booked_departure(was) => stamp.date == was
    :time_before(was) => stamp.time is none and stamp.date == was
    :skip_end => stamp.time is none
    :receipt_stop(was) => stamp.time is none and (stamp.date is none or stamp.date == was)
  }
}

// A date that goes to another answer's day is loose from then on.
fn go_with(edit stamp: Stamp, change: Change, day: time.Date?) {
  if may_move(stamp, change) and stamp.date != day { (stamp.date, stamp.tie) = (day, none) }
}

// In these four, `due` is one of the booked times of the leg with this id.
fn tie_to(edit stamp: Stamp, due: Stamp, leg_id: Int) {
  (stamp.date, stamp.tie) = (due.date, :to_booking(leg_id))
}

fn fill_in_if_blank(edit stamp: Stamp, due: Stamp, leg_id: Int) {
  if stamp.date is none { tie_to(edit stamp, due, leg_id) }
}

fn follow(edit stamp: Stamp, due: Stamp, leg_id: Int) {
  if may_move(stamp, :booking(leg_id)) { stamp.date = due.date }
}

// A filled-in date that's already right for the new place needn't move, so it follows that place's
// booking even if it has a time.
fn follow_new_skip_end(edit rejoined: Stamp, due: Stamp, leg_id: Int) {
  is_already_right = rejoined.tie is some(:to_booking(_)) and rejoined.date == due.date
  if is_already_right or may_move(rejoined, :skip_end) { tie_to(edit rejoined, due, leg_id) }
}

// Most legs end on the day they begin, so a booked arrival goes with its departure until it's
// pinned.
pub fn Trip.set_due_out(edit self, leg_id: Int, entered: Stamp) {
  booked_index = @find_leg(leg_id) else return
  var due_in = copy @legs[booked_index].due_in
  go_with(edit due_in, :booked_departure(@legs[booked_index].due_out.date), entered.date)
  @rebook(booked_index, entered, due_in)
}

// Only another day pins a booked arrival. On its departure's own day, it's loose even if it's
// typed.
pub fn Trip.set_due_in(edit self, leg_id: Int, entered: Stamp) {
  booked_index = @find_leg(leg_id) else return
  due_out = @legs[booked_index].due_out
  tie = if entered.date == due_out.date { none } else { entered.tie }
  @rebook(booked_index, due_out, Stamp { ..entered, tie })
}

fn Trip.rebook(edit self, booked_index: BookedIndex, due_out: Stamp, due_in: Stamp) {
  require booked_index < @legs.size
  spec from_here = Tie.to_booking(old @legs[booked_index].id)
  claim @legs.size == old @legs.size and @receipts == old @receipts
  claim @legs[booked_index].due_out == due_out and @legs[booked_index].due_in == due_in

  // No date that was filled in from this leg's booking is left behind.
  claim every leg in @legs {
    [leg.left, leg.gave_up].all(real => real.tie != from_here or real.date == due_out.date)
      and [leg.arrived, leg.rejoined].all(real => real.tie != from_here or real.date == due_in.date)
  }

  // No other real date moves, and no real time does.
  claim every i, leg in @legs {
    leg.stops == old @legs[i].stops and every k, before in real_stamps(old @legs[i]) {
      real_stamps(leg)[k] == Stamp {
        ..before,
        date: if before.tie == from_here { real_stamps(leg)[k].date } else { before.date },
      }
    }
  }

  id = @legs[booked_index].id
  (@legs[booked_index].due_out, @legs[booked_index].due_in) = (due_out, due_in)
  for edit leg in @legs {
    follow(edit leg.left, due_out, id)
    follow(edit leg.gave_up, due_out, id)
    follow(edit leg.arrived, due_in, id)
    follow(edit leg.rejoined, due_in, id)
  }
}

spec fn real_stamps(leg: LegAnswers) -> [Stamp] {
  [leg.left, leg.gave_up, leg.arrived, leg.rejoined]
}

pub fn LegAnswers.set_left(edit self, entered: Stamp) {
  claim @left == entered
  claim if old @arrived.tie == :pinned { @arrived == old @arrived }
  claim if old @rejoined.tie == :pinned { @rejoined == old @rejoined }

  go_with(edit @arrived, :time_before(@left.date), entered.date)
  go_with(edit @rejoined, :time_before(@left.date), entered.date)
  @left = entered
}

pub fn StopAnswers.set_arrived(edit self, entered: Stamp) {
  claim @arrived == entered
  claim if old @left.tie == :pinned { @left == old @left }

  go_with(edit @left, :time_before(@arrived.date), entered.date)
  @arrived = entered
}
