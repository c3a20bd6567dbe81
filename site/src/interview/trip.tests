import ./samples { Sample }

test "every sample is the same after it's saved and read back" {
  for sample in Sample.all {
    expect json.try_decode<Trip>(json.encode(sample.trip())) == sample.trip()
  }
}

test "a trip that was saved without a serial is still read" {
  written = json.encode(Sample.nine_hours.trip()).replace(`,"serial":0`, "")
  expect not written.contains("serial")
  expect json.try_decode<Trip>(written) == Sample.nine_hours.trip()
}

test "a trip that was saved before it could skip, stop or give up is read as it was" {
  blank = json.encode(Stamp {})
  added = `,"stops":[],"course":"went_on","rejoined":` + blank + `,"gave_up":` + blank
  for sample in Sample.all {
    written = json.encode(sample.trip()).replace(added, "")
    for field in ["stop", "course", "skipped_to", "rejoined", "gave_up", "fare"] {
      expect not written.contains(field)
    }

    expect json.try_decode<Trip>(written) == sample.trip()
  }
}

test "a receipt that was saved before it had a currency is in dollars" {
  written = `{"receipts":[{"id":4,"what":"Tea","kind":"meal","amount":1450,"has_copy":true}]}`
  expect json.decode<Trip>(written).receipts[0].price() == :dollars(14_50)
}

test "a date's tie is saved under the names that earlier trips have" {
  (tie, written) = each<(Tie?, Text)>(
    (none, `{"pass":"unchosen"}`),
    (some(:pinned), `{"pass":"unchosen","source":"typed"}`),
    (some(:to_booking(7)), `{"pass":"unchosen","source":{"booked":7}}`),
  )
  expect json.encode(Stamp { tie }) == written and json.decode<Stamp>(written) == Stamp { tie }
}

test "a confirmation is saved under the names that earlier trips have" {
  (confirmed, written) =
    (Confirmed { due_out: 3, first_time: 1, arrived: 2 }, `{"due_out":3,"left":1,"arrived":2}`)
  expect json.encode(confirmed) == written and json.decode<Confirmed>(written) == confirmed
}

test "a sum and a rate are saved to their last digit" {
  foreign = Foreign { currency: "XAU", sum: 0.001, decimals: 3, rate: 999_999_994.99999999 }
  answers = Trip { receipts: [ReceiptAnswers { id: 2, foreign }] }
  expect json.try_decode<Trip>(json.encode(answers)) == answers
}

test "a renamed place keeps only a zone that was chosen by hand" {
  expect place("Denver").renamed("Phoenix").zone == "America/Phoenix"
  expect place("Denver").renamed("Tucson").zone == ""
  by_hand = Place { name: "Tuscon", zone: "America/Phoenix" }
  expect by_hand.renamed("Tucson").zone == "America/Phoenix"
  expect by_hand.renamed("Denver").zone == "America/Denver"
}
