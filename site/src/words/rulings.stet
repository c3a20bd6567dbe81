// Says what the charter allows at a stop, and why a receipt is or isn't claimed.
import ../rules/claims { Settlement }
import ../rules/journey { Stop }
import ../rules/receipts { Refusal, Ruling, answerable_at }
import ../rules/waits { Expense, forced_wait }
import ./figures { money, span }
import ./story { deciding_fact_at }

pub fn explain_ruling(ruling: Ruling, settled: Settlement) -> Text {
  match ruling.verdict {
    :covered(source, _) if ruling.is_capped() =>
      "{settled.legs[source].carrier}, up to the allowance"
    :covered(source, _) => settled.legs[source].carrier
    :refused(:nobody_answers) if deciding_fact_at(settled, ruling.receipt.stop) is some(fact) =>
      "Not known until you say {fact}"
    :refused(refusal) => explain_refusal(refusal, ruling.receipt.kind)
  }
}

table explain_refusal(refusal: Refusal, kind: Expense) -> Str {
  :duplicate          | _        => "Nobody: it has the same sum and time as an earlier receipt"
  :not_care           | _        => "Nobody: the charter covers only meals and lodging"
  :undated            | _        => "Not known until you say where and when you paid"
  :stop_removed       | _        => "Nobody: its stop was removed"
  :stop_never_reached | _        => "Nobody: you never reached this stop"
  :stop_unfinished    | _        => "Not known until its stop has a place and both times"
  :wait_unknown       | _        => "Not known until you say when you came and went"
  :nobody_answers     | _        => "Nobody: no carrier answers for this wait"
  :outside_wait       | _        => "Nobody: it wasn't paid during the wait"
  :wait_too_short     | :lodging => "Nobody: you weren't held up overnight there"
  :wait_too_short     | _        => "Nobody: the wait was too short for meals"
  :no_rate            | _        => "Held back until you give its exchange rate"
  :allowance_spent    | _        => "Nobody: earlier receipts used up the allowance"
}

// Returns none if the traveler wasn't held up at this stop.
pub fn explain_allowance(settled: Settlement, stop: Stop) -> Text? {
  wait = try forced_wait(settled.legs, stop)
  if wait.minutes() == 0 { return none }

  held = "Held up {span(wait.minutes())}"
  (meals, lodging) = (wait.allowance(:meal), wait.allowance(:lodging))
  if meals == 0 { return "{held}, which is too short for meals." }
  if deciding_fact_at(settled, stop) is some(fact) {
    return "{held}. Who answers depends on {fact}."
  }

  source = answerable_at(settled.legs, stop, settled.terms)
    else return "{held}, but no carrier answers for it."
  for_lodging = if lodging > 0 { " and {money(lodging)} for lodging" } else { "" }
  "{held}. {settled.legs[source].carrier} owes up to {money(meals)} for meals{for_lodging}."
}
