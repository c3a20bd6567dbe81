# Reviews

## 8 January 2027, at c54ebe3

One bug was found. No wrong sum was found for a trip that the page accepts.

### What was tried

All of it was on the released page, in Chromium.

- 1,200 generated trips, against a model written from README.md and the charter. They had up to five
  legs, ten zones, changes of the clocks, every fate, skips, unbooked stops, giving up, the guarantee
  and foreign receipts, with times at the edges of the rules. Every carrier's total matched. With
  answers then blanked or made "Not sure", nothing panicked, and no carrier was asked for more.
- Sums, rates and fares at their limits and oddly written, and saved receipts after a reload. Dollars
  were also typed in German and French browsers. Dates and times were typed key by key.
- Two tabs, removing and undoing twice, replacing a trip, a saved trip that's cut short, a letter of
  three pages, widths from 320 to 1366, and 12 legs with 200 receipts, which open in half a second.

The cases below use the trip in TICKET.md, on 12 November 2026. On one booking, Thistle is due from
Edinburgh at 09:00 to Amsterdam at 11:30, and Meridian from there at 13:00 to Rome at 15:15. "The
overnight trip" is that ticket's delay and missed connection, for which Thistle owes $600.

### Bugs

**1. A traveler who's moved to an earlier flight after an overbooking gets no claim against anyone.**

- Input: Thistle is "Overbooked", and the traveler is put on its earlier flight, from 07:30 to 10:00.
  Meridian is then canceled for a crew shortage, and they go from 22:00 to 00:15 on the 13th.
- Right answer: Meridian owes $600, for 540 minutes, perhaps once the early date is confirmed. The
  times are true, none contradicts another, and there's no gap. Neither the charter nor README.md
  rules out an early replacement, and README.md says that a sound journey has no problems.
- What the page did: there are no findings and no claims, only "Leg 1, when you left: This is well
  before the booked departure. Was it the next day?" Nothing lets the traveler say that it's right.
  They get the $600 only by giving a false answer, such as that Thistle was "Canceled", which offers
  "The date is right". "Delayed" with the same times is refused too.
- reading.tests expects that only a canceled leg's early replacement can be confirmed. But the ticket
  that brought in confirming didn't ask for the others to be refused, and README.md doesn't say so.

### For the owner to decide

Each was seen, may be deliberate, and could hurt a traveler. The worst is first.

1. **Should a point that may mark thousands be queried?** On the overnight trip, a hotel that's printed
   as IDR 850.000, at 0.0000625, is claimed as $0.05 and not $53.13, with no warning. The ticket says
   to enter a sum as printed, and many countries print it so. "850,000" is refused as unclear.
2. **Should Save warn that another tab has changed the receipt?** Open a $20 meal for editing, correct
   it to $120 in a second tab, then add a description in the first and save. It's $20 again in both,
   with no notice. A rate that was given in the second tab is lost in the same way.
3. **Should one paper in two currencies be caught?** A dinner at 19:00 in Amsterdam that's entered as
   $28.04, and again as EUR 25.90 at 1.0825, is claimed twice, for $656.08 in all. README.md says so,
   but the page doesn't, and anyone who converted by hand before this ticket could do it.
4. **Should two real receipts with one sum and minute both count?** Of two $12 meals at 19:00 with
   different descriptions, one is claimed. The charter says so.
5. **Should a rate that's upside down be queried?** JPY 1,500 at 150, which is yen per dollar, is
   claimed as $150, "capped from $225,000". EUR 25.90 at 0.9238 is claimed as $23.93, and not $28.04.
6. **Should a sum that's owed on either answer be demanded?** Book Meridian from 16:00 to 18:15 as
   "Not sure". Thistle arrives at 17:30 for a technical fault, Meridian is missed, and Rome is reached
   at 00:15. The page demands $0, while saying "$400 in all if they were, and $400 if they weren't".
   Likewise, giving up on a canceled leg with the time blank holds back the $250 that any time earns.
7. **Should an unlisted place be trusted?** A missed leg from Dakar after a late one into Reykjavík
   earns $600 with no warning. And a place that shares a listed name, such as Perth in Scotland, is
   given the listed one's zone, and can't be given another until it's renamed.
8. **Should the receipts fit a tablet that's held sideways?** At 1024 pixels wide, "Who pays" is cut
   off, and Edit and Remove are out of sight until the table is scrolled. It still scrolls at 1180.

## 8 January 2027, second review, at 02ef5e8

Two more bugs were found: a fare can be lost, and one sentence of the findings can be false. The code
hasn't changed since the review above, so its bug and its questions still stand.

### What was tried

This review looked at the words, and at changing answers. All of it was on the released page, in Chromium.

- 700 generated trips, with 519 letters. The findings, claims, letters and totals agreed on every sum.
  Each "Not sure" was then answered both ways. The page had asked whenever that changed a sum, and its
  two totals came true unless it had said that they depend on other facts.
- About 9,400 random presses and entries in two tabs, with the trip sometimes replaced. Nothing
  panicked. A tab showed the same answers and sums as a fresh load, all 705 times that it was compared.
- Back, reloading and closing the tab while typing, double clicks, Japanese input, and full storage.
- All 489 zones that can be chosen by hand, against Chromium's own, in January and July 2025.
- Browsers in five other locales and zones, and copying, downloading and printing a letter in dark mode.

The cases use the same two legs as the review above, on 12 November 2026 unless another day is given.

### Bugs

**1. A fare that's been typed is lost on Back, a reload or closing the tab, and the old one is claimed.**

- Input: Thistle is canceled for a technical fault, and the traveler gives up at 13:00, with an unused
  fare of $310. From Claims they open "What happened", and type 410 over the fare. With the cursor
  still in that field, they go Back in the browser.
- Right answer: Thistle owes $660. The page showed 410 in the field, and that step has no Save. A time
  or a booking reference that's typed in the same way is kept.
- What the page did: it claims $560, with a refund of $310, and gives no notice. The field says 310.00
  again. A reload or closing the tab loses it too. A first fare is lost in the same way: press
  "Answer" beside the question about it, type 310 and go Back, and the claim is still $250, though the
  page does then ask again. Tab, Enter, "Next" and the steps' own tabs all keep the fare.

**2. After an early arrival, the findings say that the clocks changed the wrong way.** No sum is affected.

- Input: the only leg is Thistle's, booked for 25 October 2026 and canceled. Its replacement runs from
  18:00 to 20:30 on the 24th, and both dates are confirmed.
- Right answer: the clocks went back, as they did in Amsterdam that night.
- What the page did: "you reached Amsterdam 16 h early. The clocks went forward meanwhile, so it looks
  like 15 h early."

### For the owner to decide

Each was seen, may be deliberate, and could hurt a traveler. The worst is first.

1. **Should correcting a booked date move or query the real dates that the page filled in?** Book
   Thistle alone on the 13th by mistake. Say that a technical fault delayed it, and type only the times,
   09:20 and 11:50. There's no claim. Correct the booked date to the 12th, and the page demands $600
   for 1,460 minutes, with no warning, for a flight that was 20 minutes late.
2. **Should a traveler be able to give up at a stop that wasn't booked?** After missing Meridian, they're
   flown to Lisbon, pay $140 for a hotel, and give up there the next day. "Went on" claims the hotel,
   but no compensation or fare, and keeps asking when they reached Rome. "Gave up" claims those two,
   but says "you never reached this stop" of the hotel, and its letter says that they gave up in
   Amsterdam. README.md doesn't list this among the limits.
3. **Should starting a trip keep the guarantee's switch?** Turn it on in "The charter" on the first
   screen, and press "Start with my trip". It's off again, with no notice.
4. **Should a letter name the booking whose fare it asks for?** Book Meridian separately, from 16:00 to
   18:15, with the guarantee on. Thistle arrives at 17:30, and the traveler gives up in Amsterdam. The
   letter asks Thistle to refund Meridian's fare, but gives only Thistle's own reference.
5. **Should removing a leg that was just inserted bring back "One booking"?** On the overnight trip,
   insert a leg before leg 2 and remove it. The answer is now "Not sure", and the $600 is $0 until
   it's given again. The page does ask.
6. **Should a refused hotel mention the six hours?** Someone who's held up from 23:00 to 04:59 is told
   "you weren't held up overnight there". The refusal is right, but it's because the wait was too short.
