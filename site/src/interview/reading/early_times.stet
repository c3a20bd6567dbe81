// The rule for real times that are well before a leg's booked departure. Such a time often has the
// date that was filled in for it, where the next day was meant.
part of reading

const max_minutes_early = 60

type EarlyRule = ignore | refuse | ask

// A carrier may move a traveler to an earlier service, and any booking may be given up early. But
// nobody misses a leg and then goes on ahead of it.
table early_rule(fate: Fate, keeps_booking: Bool) -> EarlyRule {
  :unanswered or :on_time | _    => :ignore
  :missed                 | true => :refuse
  _                       | _    => :ask
}

// A field shows only its first problem, so the order of these checks decides what's said.
fn Reading.check_real_times(edit self, given: LegAnswers, leg: Leg) {
  claim @legs == old @legs and @booked == old @booked
  claim if @problems.is_empty() {
    old @problems.is_empty() and is_in_order(@legs.last()?.arrived, leg.left)
  }

  claim if @problems.is_empty() { is_vouched_for(leg, given.confirmed) }

  match early_rule(leg.fate, leg.keeps_booking()) {
    :ignore => @check_order(given, leg)
    :refuse => {
      @refuse_if_early(given.id, :left, leg.left, leg)
      @refuse_if_early(given.id, :arrived, leg.arrived, leg)
      @check_order(given, leg)
      for position, stop in leg.stops {
        @refuse_if_early(given.stops[position].id, :arrived, stop.arrived, leg)
        @refuse_if_early(given.stops[position].id, :left, stop.left, leg)
      }
    }
    :ask => {
      @check_order(given, leg)
      @ask_if_early(given, leg)
    }
  }
}

fn Reading.refuse_if_early(edit self, id: Int, field: Field, time: When?, leg: Leg) {
  if is_early(time, leg) {
    @report(id, field, "This is well before the booked departure. Was it the next day?")
  }
}

fn Reading.ask_if_early(edit self, given: LegAnswers, leg: Leg) {
  // Times that can't be right aren't offered for confirming.
  if (@mistake_in(given.id, end_of_wait(leg)) else @mistake_in(given.id, :arrived)) is not none {
    return
  }

  confirmed = if given.confirmed?.due_out == leg.due_out.instant() { given.confirmed } else { none }
  for (field, asked, vouched) in [
    (end_of_wait(leg), first_time(leg), confirmed?.first_time),
    (Field.arrived, AskedTime { time: leg.arrived }, confirmed?.arrived),
  ] {
    if is_early(asked.time, leg) and asked.time?.instant() != vouched {
      question = "{asked.subject} is well before the booked departure. Is the date right, or was it the next day?"
      @report(given.id, field, question, can_confirm: true)
    }
  }
}

// `subject` is what the question calls the time, below the field where it's asked.
data AskedTime { time: When?, subject: Text = "This" }

// When the traveler left or gave up. While that's blank, the first time that's known at an unbooked
// stop is asked about in its place.
fn first_time(leg: Leg) -> AskedTime {
  if leg.left is not none { return AskedTime { time: leg.left } }
  at_stops = leg.stops.filter_map(stop => stop.arrived else stop.left)
  AskedTime { time: at_stops.first(), subject: "Your first stop" }
}

// `shown` is the leg as the traveler saw it, which another tab may have changed since.
pub fn confirm_dates(edit given: LegAnswers, shown: Leg) {
  given.confirmed = Confirmed {
    due_out: shown.due_out.instant(),
    first_time: first_time(shown).time?.instant(),
    arrived: shown.arrived?.instant(),
  }
}

fn is_early(time: When?, leg: Leg) -> Bool {
  time is some(known) and elapsed(known, leg.due_out) > max_minutes_early
}

// This is what the claims say of early times. It has its own figures, so that it shares no slip
// with the code.
spec fn is_vouched_for(leg: Leg, confirmed: Confirmed?) -> Bool {
  due_out = leg.due_out.instant()
  is_same_booking = confirmed?.due_out == due_out
  leg.fate is :unanswered | :on_time
    or ((if leg.left is some(left) and left.instant() < due_out - 60 {
      is_same_booking and confirmed?.first_time == left.instant()
    })
      and (if leg.arrived is some(arrived) and arrived.instant() < due_out - 60 {
        is_same_booking and confirmed?.arrived == arrived.instant()
      }))
}
