// Journeys to try the page with. Their travelers and carriers are made up.
import ./stamps { Stamp, stamp }
import ./trip { LegAnswers, ReceiptAnswers, Trip, place }

pub table Sample | title: Str                      | blurb: Str {
  nine_hours     | "Nine hours late"               | "Two delays, a missed connection and a rerouting. The shorter delay did the damage."
  two_tickets    | "Two tickets, one missed train" | "A late flight, a train that was bought separately, and a hotel bill in between."
  clock_change   | "The night the clocks changed"  | "It looks like less than three hours. It wasn't, and nobody said why."
}

pub fn Sample.trip(self) -> Trip {
  match self {
    :nine_hours => nine_hours()
    :two_tickets => two_tickets()
    :clock_change => clock_change()
  }
}

fn nine_hours() -> Trip {
  legs: List<LegAnswers> = [
    LegAnswers {
      id: 1,
      carrier: "Thistle Air",
      service: "TH 208",
      reference: "K7Q2LM",
      from: place("Edinburgh"),
      to: place("Amsterdam"),
      due_out: stamp("2026-11-12 09:00"),
      due_in: stamp("2026-11-12 11:30"),
      fate: :delayed,
      reason: :crew,
      left: stamp("2026-11-12 12:10"),
      arrived: stamp("2026-11-12 14:40"),
    },
    LegAnswers {
      id: 2,
      carrier: "Northlight",
      service: "NL 503",
      reference: "ZX94RB",
      link: :separate,
      from: place("Amsterdam"),
      to: place("Reykjavík"),
      due_out: stamp("2026-11-12 18:30"),
      due_in: stamp("2026-11-12 20:45"),
      fate: :delayed,
      reason: :technical,
      left: stamp("2026-11-12 19:50"),
      arrived: stamp("2026-11-12 22:00"),
    },
    LegAnswers {
      id: 3,
      carrier: "Meridian",
      service: "MD 615",
      link: :together,
      from: place("Reykjavík"),
      to: place("New York JFK"),
      due_out: stamp("2026-11-12 22:15"),
      due_in: stamp("2026-11-12 23:25"),
      fate: :missed,
      replacement: "MD 631 via Boston",
      left: stamp("2026-11-13 05:20"),
      arrived: stamp("2026-11-13 08:25"),
    },
  ]

  receipts: List<ReceiptAnswers> = [
    ReceiptAnswers {
      id: 4,
      what: "Breakfast",
      amount: 14_50,
      leg_id: 1,
      paid: stamp("2026-11-12 10:05"),
    },
    ReceiptAnswers {
      id: 5,
      what: "Coffee and cake",
      amount: 9_20,
      leg_id: 2,
      paid: stamp("2026-11-12 19:00"),
    },
    ReceiptAnswers {
      id: 6,
      what: "Late dinner",
      amount: 41_80,
      leg_id: 3,
      paid: stamp("2026-11-12 22:40"),
    },
    ReceiptAnswers {
      id: 7,
      what: "Airport hotel",
      kind: :lodging,
      amount: 212_00,
      leg_id: 3,
      paid: stamp("2026-11-12 23:50"),
    },
  ]

  Trip { traveler: "Robin Adair", legs, receipts, last_id: 7 }
}

fn two_tickets() -> Trip {
  legs: List<LegAnswers> = [
    LegAnswers {
      id: 1,
      carrier: "Atlas Blue",
      service: "AB 77",
      reference: "PL30VD",
      from: place("Lisbon"),
      to: place("Frankfurt"),
      due_out: stamp("2026-09-18 11:10"),
      due_in: stamp("2026-09-18 15:20"),
      fate: :delayed,
      reason: :operations,
      left: stamp("2026-09-18 15:05"),
      arrived: stamp("2026-09-18 19:10"),
    },
    LegAnswers {
      id: 2,
      carrier: "Danube Rail",
      service: "DR 229",
      reference: "8841-207",
      link: :separate,
      from: place("Frankfurt"),
      to: place("Vienna"),
      due_out: stamp("2026-09-18 18:50"),
      due_in: stamp("2026-09-19 01:15"),
      fate: :missed,
      replacement: "DR 21",
      left: stamp("2026-09-19 06:20"),
      arrived: stamp("2026-09-19 12:45"),
    },
  ]

  receipts: List<ReceiptAnswers> = [
    ReceiptAnswers {
      id: 3,
      what: "Lunch",
      amount: 22_00,
      leg_id: 1,
      paid: stamp("2026-09-18 12:45"),
    },
    ReceiptAnswers {
      id: 4,
      what: "Dinner",
      amount: 34_50,
      leg_id: 2,
      paid: stamp("2026-09-18 20:15"),
    },
    ReceiptAnswers {
      id: 5,
      what: "Station hotel",
      kind: :lodging,
      amount: 129_00,
      leg_id: 2,
      paid: stamp("2026-09-18 21:30"),
    },
  ]

  Trip { traveler: "Noor Haddad", legs, receipts, last_id: 5 }
}

fn clock_change() -> Trip {
  legs: List<LegAnswers> = [
    LegAnswers {
      id: 1,
      carrier: "Pacific Tern",
      service: "PT 940",
      from: place("Seattle"),
      to: place("Denver"),
      due_out: stamp("2026-10-31 12:30"),
      due_in: stamp("2026-10-31 16:15"),
      fate: :delayed,
      reason: :weather,
      left: stamp("2026-10-31 13:25"),
      arrived: stamp("2026-10-31 17:05"),
    },
    LegAnswers {
      id: 2,
      carrier: "Prairie Jet",
      service: "PJ 112",
      link: :together,
      from: place("Denver"),
      to: place("Chicago O'Hare"),
      due_out: stamp("2026-10-31 19:50"),
      due_in: stamp("2026-10-31 23:20"),
      fate: :canceled,
      replacement: "PJ 118",
      left: stamp("2026-10-31 23:10"),
      arrived: Stamp { ..stamp("2026-11-01 01:40"), pass: :second },
    },
  ]

  receipts: List<ReceiptAnswers> = [
    ReceiptAnswers {
      id: 3,
      what: "Dinner",
      amount: 26_40,
      leg_id: 2,
      paid: stamp("2026-10-31 20:30"),
      has_copy: false,
    },
  ]

  Trip { traveler: "Sam Okafor", legs, receipts, last_id: 3 }
}
