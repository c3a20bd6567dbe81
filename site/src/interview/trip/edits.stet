// Adds and removes legs and stops, and changes what became of a leg.
part of trip

// A new leg starts where and on the day that the one before it ends.
pub fn Trip.insert_leg(edit self, wanted: BookedIndex) {
  booked_index = min(wanted, @legs.size)
  var leg = LegAnswers { id: @new_id() }
  if @legs.get(booked_index - 1) is some(before) {
    day = Stamp { date: before.due_in.date }
    (leg.from, leg.due_out, leg.due_in) = (before.to, day, day)
  }

  // The next leg's link was an answer about another pair of legs.
  if booked_index < @legs.size {
    leg.to = @legs[booked_index].from
    @legs[booked_index].link = :unsure
  }

  @legs.insert(booked_index, leg)
}

pub fn Trip.remove_leg(edit self, id: Int) {
  booked_index = @find_leg(id) else return
  if @legs.size == 1 { return }

  removed = @legs.remove(booked_index)
  if @legs.get(booked_index)?.link != :together { return }

  // If the removed leg began a booking that goes on, the next leg begins it now.
  if booked_index == 0 or removed.link != :together {
    @legs[booked_index].link = removed.link
    if not removed.reference.is_blank() { @legs[booked_index].reference = removed.reference }
  }
}

// A skip goes as far as was said before, or else past just the next stop.
pub fn Trip.set_course(edit self, leg_id: Int, course: Course) {
  booked_index = @find_leg(leg_id) else return
  last = @last_skipped(booked_index) else (booked_index + 1)
  match course {
    :went_on => @legs[booked_index].course = :went_on
    :skipped => if last < @legs.size { @skip_to(leg_id, @legs[last].id) }
    :gave_up => @legs[booked_index].give_up()
  }
}

pub fn Trip.skip_to(edit self, leg_id: Int, last_id: Int?) {
  (some(booked_index), some(last)) = (@find_leg(leg_id), @find_leg(last_id)) else return
  (due_in, id) = (@legs[last].due_in, @legs[last].id)
  edit leg = @legs[booked_index]
  if leg.skipped_to != id { follow_new_skip_end(edit leg.rejoined, due_in, id) }
  (leg.course, leg.skipped_to) = (:skipped, last_id)
}

// A new stop begins on the day that the traveler left the place before it.
pub fn Trip.add_stop(edit self, leg_id: Int) {
  booked_index = @find_leg(leg_id) else return
  day = Stamp { date: (@legs[booked_index].stops.last()?.left else @legs[booked_index].left).date }
  id = @new_id()
  @legs[booked_index].stops.push(StopAnswers { id, arrived: day, left: day })
}

pub fn LegAnswers.set_fate(edit self, fate: Fate) {
  // It may fill in a blank date, and changes no other answer.
  claim self == LegAnswers { ..old self, fate, left: @left, arrived: @arrived }
  claim is_kept_or_filled_in(old @left, @left) and is_kept_or_filled_in(old @arrived, @arrived)

  @fate = fate
  if not fate.is_disrupted() { return }
  fill_in_if_blank(edit @left, @due_out, @id)
  fill_in_if_blank(edit @arrived, @due_in, @id)
}

fn LegAnswers.give_up(edit self) {
  // It may fill in a blank date, and changes no other answer.
  claim self == LegAnswers { ..old self, course: :gave_up, gave_up: @gave_up }
  claim is_kept_or_filled_in(old @gave_up, @gave_up)

  @course = :gave_up
  fill_in_if_blank(edit @gave_up, @due_out, @id)
}

spec fn is_kept_or_filled_in(before: Stamp, after: Stamp) -> Bool {
  after == before
    or (before.date is none and after == Stamp { ..before, date: after.date, tie: after.tie })
}
