import ../rules/journey { Fate, Link }
import ./samples { Sample }
import ./stamps { stamp }
import ./trip { place }
import ./via_amsterdam { at, disrupt, stop_in }

fn owed(answers: Trip) -> List<(Text, Int)>? {
  settled = try read_trip(answers).settle(answers)
  settled.claims.map(made => (made.carrier, settled.owed_in(made)))
}

fn faulty_fields(change: fn(edit Trip)) -> List<Field> {
  var answers = Sample.nine_hours.trip()
  change(edit answers)
  expect owed(answers) is none
  read_trip(answers).problems.map(problem => problem.field)
}

test "the samples come to what was worked out by hand" {
  expect owed(Sample.nine_hours.trip())
    == some([("Thistle Air", 250_00 + 14_50), ("Northlight", 600_00 + 41_80 + 180_00)])
  expect owed(Sample.two_tickets.trip()) == some([("Atlas Blue", 250_00 + 22_00)])
  expect owed(Sample.clock_change.trip()) == some([("Prairie Jet", 26_40)])
}

test "two spellings of a carrier get one claim" {
  var answers = Sample.nine_hours.trip()
  answers.legs[1].carrier = " thistle  AIR"
  expect owed(answers) == some([("Thistle Air", 1086_30)])
}

test "a missing arrival holds back only what depends on it" {
  var answers = Sample.nine_hours.trip()
  answers.legs[2].arrived.time = none
  expect owed(answers) == some([("Thistle Air", 264_50), ("Northlight", 221_80)])
}

test "a blank trip has answers missing, but no mistakes" {
  problems = read_trip(Trip {}).problems
  expect problems.size == 5 and problems.all(problem => problem.mistake is none)
}

test "times that contradict each other stop the claims" {
  expect faulty_fields(it => it.legs[0].due_in = stamp("2026-11-12 10:00")) == [:due_in]
  expect faulty_fields(it => it.legs[1].due_out = stamp("2026-11-12 11:29")) == [:due_out]
  expect faulty_fields(it => it.legs[2].left = stamp("2026-11-12 05:20")) == [:left]
  expect faulty_fields(it => it.legs[2].left = stamp("2026-11-12 21:59")) == [:left]
  expect faulty_fields(it => it.legs[0].left = stamp("2026-11-12 00:10")) == [:left]
  expect faulty_fields(it => it.legs[2].arrived = stamp("2026-11-13 00:19")) == [:arrived]
  expect faulty_fields(it => {
    it.legs[1].arrived = stamp("2026-11-12 22:16")
    it.legs[2].fate = :on_time
  }) == [:fate]
}

test "a leg that can't be read is never skipped in silence" {
  expect faulty_fields(it => it.legs[1].to.zone = "Nowhere/Atlantis") == [:to]
  expect faulty_fields(it => it.legs[1].due_out.time = none) == [:due_out]
}

test "a leg that starts in another city stops the claims, however it was bought" {
  // Madrid is on Amsterdam's clocks, and Lisbon's leave all of the times in order.
  (start, link) = (each("Madrid", "Lisbon"), each(Link.together, Link.separate, Link.unsure))
  expect faulty_fields(it => (it.legs[1].from, it.legs[1].link) = (place(start), link)) == [:from]
}

test "a missed leg from Tokyo isn't charged to a delay into Amsterdam" {
  expect faulty_fields(it => {
    it.remove_leg(2)
    (it.legs[1].from, it.legs[1].link) = (place("Tokyo Haneda"), :together)
  }) == [:from]
}

test "removing a middle leg leaves a gap" {
  expect faulty_fields(it => it.remove_leg(2)) == [:from]
}

fn owed_after_changing(end: Place, start: Place) -> List<(Text, Int)>? {
  var answers = Sample.two_tickets.trip()
  (answers.legs[0].to, answers.legs[1].from) = (end, start)
  owed(answers)
}

test "a change of station within a city is no gap, and nor is another spelling" {
  usual: List<(Text, Int)> = [("Atlas Blue", 272_00)]
  expect owed_after_changing(place("Paris Orly"), place("Paris Gare du Nord")) == usual
  expect owed_after_changing(place("Frankfurt"), place(" fra")) == usual
}

test "two listed cities are a gap even if they're in one zone" {
  (end, start) = each(("Frankfurt", "Munich"), ("Paris Orly", "Nice"), ("Naples", "Rome"))
  expect faulty_fields(it => (it.legs[0].to, it.legs[1].from) = (place(end), place(start)))
    == [:from]
}

test "a place that isn't listed is judged by its clocks" {
  (frankfurt, mainz) = (place("Frankfurt"), Place { name: "Mainz", zone: "Europe/Paris" })
  mistaken = Place { ..mainz, zone: "Europe/London" }
  expect owed_after_changing(frankfurt, mainz) == some([("Atlas Blue", 272_00)])
  expect owed_after_changing(frankfurt, mistaken) is none
  expect owed_after_changing(mistaken, frankfurt) is none
  expect owed_after_changing(mainz, mistaken) is none
}

test "any one blank in the booked journey stops the claims" {
  expect faulty_fields(it => it.legs[1].carrier = " ") == [:carrier]
  expect faulty_fields(it => it.legs[1].from.name = " ") == [:from]
  expect faulty_fields(it => it.legs[2].to.name = "") == [:to]
  expect faulty_fields(it => it.legs[2].due_in.date = none) == [:due_in]
}

test "a real time that can't be placed is a mistake, and isn't taken for a blank" {
  written = each("2027-03-14 02:30", "2027-11-07 01:30", "2126-11-13 08:25")
  expect faulty_fields(it => it.legs[2].arrived = stamp(written)) == [:arrived]
}

test "a contradiction is caught across the times that are missing" {
  expect faulty_fields(it => {
    it.legs[0].left = stamp("2026-11-13 05:21")
    (it.legs[0].arrived.time, it.legs[1].fate) = (none, :unanswered)
  }) == [:left]

  expect faulty_fields(it => {
    it.legs[1].arrived = stamp("2026-11-13 13:26")
    it.legs[2].left.time = none
  }) == [:arrived]
}

// The leg was due out at 09:00.
fn may_leave(fate: Fate, written: Str) -> Bool {
  var answers = Sample.nine_hours.trip()
  (answers.legs[0].fate, answers.legs[0].left) = (fate, stamp("2026-11-12 {written}"))
  owed(answers) is not none
}

test may_leave {
  :delayed, "08:00"  => true
  :delayed, "07:59"  => false
  :bumped, "07:59"   => false
  :missed, "07:59"   => false
  :canceled, "08:00" => true
  :canceled, "07:59" => false
  :canceled, "05:00" => false
}

// The problems after a change to a trip whose first leg was replaced by one from 05:00 to 07:30,
// as the traveler has confirmed. Each says whether it can be confirmed in its turn.
fn after_confirming(change: fn(edit LegAnswers)) -> List<(Field, Bool)> {
  var answers = Sample.nine_hours.trip()
  disrupt(edit answers.legs[0], :canceled, "05:00", "07:30")
  shown = read_trip(answers).legs[0]
  confirm_dates(edit answers.legs[0], shown)
  change(edit answers.legs[0])
  read_trip(answers).problems.map(problem => (problem.field, problem.can_confirm))
}

test "a confirmation holds just for the times that were confirmed" {
  expect after_confirming(it => it.reason = :weather) == []
  expect after_confirming(it => it.arrived = at("09:00")) == []
  expect after_confirming(it => it.arrived = at("08:59")) == [(:arrived, true)]
  expect after_confirming(it => it.left = at("05:01")) == [(:left, true)]
  expect after_confirming(it => it.left = at("2026-11-11 05:00")) == [(:left, true)]
  expect after_confirming(it => (it.left, it.arrived) = (at(""), at("07:31"))) == [(:arrived, true)]
  expect after_confirming(it => it.due_out = at("09:30")) == [(:left, true), (:arrived, true)]
}

test "a confirmation excuses no contradiction, and no leg that was missed" {
  expect after_confirming(it => it.left = at("06:31")) == [(:arrived, false)]
  expect after_confirming(it => it.fate = :missed) == [(:left, false), (:arrived, false)]
  fate = each(Fate.delayed, Fate.bumped)
  expect after_confirming(it => it.fate = fate) == []
}

test "times that are left over from an earlier answer earn nothing" {
  var answers = Sample.nine_hours.trip()
  answers.legs[1].fate = each(Fate.on_time, Fate.unanswered)
  expect owed(answers) == some([("Thistle Air", 264_50)])
  expect not read_trip(answers).legs[1].is_late()
}

// Over the date line, the traveler is kept waiting at noon on 10 May twice.
test "one receipt that's filed under two carriers' waits is in one claim" {
  first = LegAnswers {
    id: 1,
    carrier: "Kea",
    from: place("Auckland"),
    to: place("Honolulu"),
    due_out: stamp("2026-05-10 11:00"),
    due_in: stamp("2026-05-09 22:00"),
    fate: :delayed,
    left: stamp("2026-05-10 13:00"),
    arrived: stamp("2026-05-10 00:00"),
  }

  second = LegAnswers {
    ..first,
    id: 2,
    carrier: "Nene",
    from: place("Honolulu"),
    to: place("Seattle"),
    due_in: stamp("2026-05-10 20:00"),
    arrived: stamp("2026-05-10 22:00"),
  }

  lunch = ReceiptAnswers { id: 3, amount: 18_00, leg_id: 1, paid: stamp("2026-05-10 12:00") }
  var answers = Trip {
    legs: [first, second],
    receipts: [lunch, ReceiptAnswers { ..lunch, id: 4, leg_id: 2 }],
  }

  expect owed(answers) == some([("Kea", 18_00)])
  answers.receipts[1].amount = 19_00
  expect owed(answers) == some([("Kea", 18_00), ("Nene", 19_00)])
}

// The first leg left Edinburgh at 12:10 and arrived at 13:40, on the clocks of both these stops.
fn stops_out_of_order(times: Str) -> List<Field> {
  [first_in, first_out, second_in, second_out] =
    times.split(',').list() else panic("two stops have four times")
  var answers = Sample.nine_hours.trip()
  _ = stop_in(edit answers, 0, "Dublin", first_in, first_out)
  _ = stop_in(edit answers, 0, "Bristol", second_in, second_out)
  read_trip(answers).problems.map(problem => problem.field)
}

test stops_out_of_order {
  "12:10,12:10,13:40,13:40" => []
  ",,,"                     => []
  "12:09,12:30,13:00,13:10" => [:arrived]
  "12:31,12:30,13:00,13:10" => [:left]
  "12:20,12:30,12:29,13:10" => [:arrived]
  "12:20,,,12:19"           => [:left]
  "12:20,12:30,13:00,13:41" => [:arrived]
  "13:41,,,"                => [:arrived]
}

test "a stop's times are checked across its leg's blanks" {
  expect faulty_fields(it => {
    it.legs[0].arrived.time = none
    _ = stop_in(edit it, 0, "Bristol", "13:00", "18:51")
  }) == [:left]

  expect faulty_fields(it => {
    (it.legs[0].fate, it.legs[0].left.time) = (:missed, none)
    _ = stop_in(edit it, 0, "Bristol", "07:59", "13:00")
  }) == [:arrived]
}

test "a missed leg's own time is called early first, and its stop's is called out of order first" {
  var answers = Sample.nine_hours.trip()
  disrupt(edit answers.legs[0], :missed, "07:00", "07:30")
  bristol = stop_in(edit answers, 0, "Bristol", "06:00", "07:10")
  found = read_trip(answers)
  early = "This is well before the booked departure. Was it the next day?"
  expect found.mistake_in(1, :arrived) == early and found.mistake_in(bristol, :left) == early
  expect found.mistake_in(bristol, :arrived)?.contains("before you left the last place") == true
}

test "while the departure is blank, an early stop on the way is confirmed in its place" {
  var answers = Sample.nine_hours.trip()
  answers.legs[0].fate = each(Fate.delayed, Fate.canceled, Fate.bumped)
  answers.legs[0].left.time = none
  _ = stop_in(edit answers, 0, "Bristol", "07:59", "13:00")
  asked = read_trip(answers)
  expect owed(answers) is none and asked.dates_to_confirm(1) == 1
  expect asked.mistake_in(1, :left)?.starts_with("Your first stop is well before") == true
  confirm_dates(edit answers.legs[0], asked.legs[0])
  expect owed(answers) is not none
  answers.legs[0].stops[0].arrived = at("07:58")
  expect owed(answers) is none
}
