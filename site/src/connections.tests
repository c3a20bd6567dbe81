// Who answers for a broken connection, as the page shows it. The trips and sums are the owner's.
import test_tabs { BrowserTab, css }
import ./driving { go_to, open_trip }
import ./interview/trip { ReceiptAnswers, Trip }
import ./interview/via_amsterdam { at, booked_on_at, disrupt }
import ./rules/journey { Link }

with test_tabs

// Each claim's carrier, and then its sum.
fn claims_shown(tab: BrowserTab) -> List<Text> {
  go_to(tab, "Claims")
  tab.texts(css(".claim h2, .claim .owed"))
}

fn missed_after_long_layover(arrived: Str) -> Trip {
  var answers = booked_on_at("16:00", "18:15")
  disrupt(edit answers.legs[0], :delayed, "12:00", arrived, reason: :technical)
  disrupt(edit answers.legs[1], :missed, "2026-11-13 07:00", "2026-11-13 09:15")
  answers.save_receipt(ReceiptAnswers {
    id: 0,
    kind: :lodging,
    amount: 140_00,
    leg_id: 2,
    paid: at("20:00"),
  })

  Trip { ..answers, has_guarantee: true }
}

test "the guarantee passes a delay on, however the legs were bought" {
  var answers = missed_after_long_layover("15:00")
  answers.legs[1].link = each(Link.together, Link.separate, Link.unsure)
  tab = open_trip(answers, "findings")
  expect tab.texts(css(".verdict h2"))
    == ["You reached Rome 15 h late. It goes back to Thistle's 3 h 30 min delay into Amsterdam."]
  expect tab.has_text(css("h4:has(.badge)"), "Thistle")
  expect tab.count(css(".line-travel.decisive")) == 2
  expect tab.texts(css(".chain p"))[1]
    == "You had 1 h to change, and the charter allows 1 h 30 min. So missing it was a knock-on effect of the leg from Edinburgh. Rerouted, you reached Rome 15 h late."
  expect claims_shown(tab) == ["Thistle", "$740"]
  expect tab.count(css(".facts")) == 0
}

test "one booking has no claim with the guarantee off, or with 90 minutes left" {
  (arrived, is_switched_off) = each(("15:00", true), ("14:30", false))
  tab = open_trip(missed_after_long_layover(arrived), "findings")
  if is_switched_off { tab.click("Apply the connection guarantee") }
  expect tab.has_text(css(".verdict h2"), "the missed departure in Amsterdam")
  expect not tab.screen().contains("absorbed")
  expect claims_shown(tab) == []
}
