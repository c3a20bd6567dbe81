// The sample passenger charter. It's made up, and is no country's law.
import json { Json }

// Money is counted in US cents.
pub type Cents = Int where 0 <= it <= 100_000_000

// The minutes that it takes to change, on one booking and between two.
pub const change_together = 45
pub const change_separately = 90

// The guarantee is only for travelers who booked this many minutes between two legs.
pub const guaranteed_layover = 180

// A forced wait earns meals from this many minutes on, and more for each period that it runs into.
pub const meal_wait = 120
pub const meal_period = 240
pub const meal_allowance = 30_00

// A forced wait earns lodging from this many minutes on, for each night in it.
pub const lodging_wait = 360
pub const night_allowance = 180_00

// Delays are announced ahead, so a purchase counts from this many minutes before the booked time.
pub const notice_period = 120

// A leg that's only delayed has to be waited for this many minutes before giving up earns anything.
pub const wait_before_giving_up = 180

// The charter's one optional article, by which a carrier also answers for a connection to a
// separate booking, and one booking gets as long to change as two do.
pub data Charter { has_guarantee: Bool = false }

pub table Band | minutes: Int | amount: Cents {
  short        | 180          | 250_00
  long         | 360          | 400_00
  severe       | 540          | 600_00
}

pub fn compensation_for(minutes_late: Int) -> Cents {
  claim (result == 0) == (minutes_late < 180)
  claim (result == 250_00) == (180 <= minutes_late < 360)
  claim (result == 400_00) == (360 <= minutes_late < 540)
  claim (result == 600_00) == (540 <= minutes_late)

  Band.all.last_where(band => minutes_late >= band.minutes)?.amount else 0
}

// How much of a delay's cost a carrier bears.
pub type Liability =
  | full         // Compensation, meals and lodging.
  | unconfirmed  // Meals and lodging, and compensation too if the reason turns out to be its own.
  | care_only    // Meals and lodging.
  | nothing

pub table Reason  | label: Str                      | phrase: Str                       | liability: Liability {
  unknown         | "No reason, or I don't know"    | "no known reason"                 | :unconfirmed
  technical       | "Technical fault"               | "a technical fault"               | :full
  crew            | "Crew shortage"                 | "a crew shortage"                 | :full
  operations      | "Late incoming service"         | "a late incoming service"         | :full
  own_strike      | "Strike by its own staff"       | "a strike by the carrier's staff" | :full
  weather         | "Weather"                       | "the weather"                     | :care_only
  traffic_control | "Traffic control"               | "traffic control"                 | :care_only
  security        | "Security or medical emergency" | "an emergency"                    | :care_only
  other_strike    | "Strike by someone else"        | "an outside strike"               | :care_only
}

pub Reason is Json
