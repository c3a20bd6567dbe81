# What My Delayed Trip Owes

A web page that interviews you about a disrupted journey, works out which delay mattered, and writes
a claim to each carrier that should answer for it. It has no server, and keeps one trip in your
browser. Its passenger charter is made up, so it isn't legal advice.

Open one of the three sample trips, or go through the steps with your own:

1. **Booked.** Enter each leg in local time, and say which legs were bought together.
2. **What happened.** Say what became of each leg, when you really left and arrived, and why.
   If you skipped a stop, made another or gave up, say that too.
3. **Receipts.** Add meals and lodging in the currency that you paid, and see who pays for each.
4. **Findings.** See the booked and the real journey on one clock, and what each delay led to.
5. **Claims.** Get a letter for each carrier, with any facts that are still needed.

"The charter", at the top of the page, has the rules in words. It also has the switch for the one
optional article, a guarantee for connections with three hours or more booked, which starts off.

It's written in Stet, whose pages are experimental. It needs Node 22.15 or later, and some tests
need Chromium.

    stet run --watch    # serves the page
    stet test           # runs the tests
    stet prove          # proves the claims
    stet release        # writes the site to site/dist

## Who answers for a broken connection

The first row that fits applies. "Booked" is the layover on the tickets, and "left" is the time from
the real arrival to the minute that the next leg was due out.

| The next leg was | On one booking | On separate bookings |
|-|-|-|
| delayed or overbooked | its own carrier | its own carrier |
| canceled, and the traveler came in at or before the minute it was due out | its own carrier | its own carrier |
| canceled, and they came in later | whoever answers for the late leg | its own carrier |
| missed, with under 45 minutes booked, and they came in at or before that minute | its own carrier, as sold too tight | nobody |
| missed, with the guarantee on, three hours or more booked and under 90 minutes left | whoever answers for the late leg | whoever answers for the late leg |
| missed, with under 45 minutes left | whoever answers for the late leg | nobody |
| missed otherwise | nobody | nobody |

While the answer turns on a missing arrival or on "Not sure", nobody is charged for that leg, and
the page asks. Nobody answers for a late leg that skipped past the end of its booking.

## When the journey didn't go as booked

A delayed, canceled, overbooked or missed leg has three more answers, for those who need them.

**Skipping booked stops.** The traveler names the later booked place that they went to, and when they
reached it. On one booking, that stretch is judged as one leg with the first one's carrier: it's late
against the booked arrival there, and the next connection is judged as usual.

**Stops that weren't booked.** Each is a wait of its own, from arrival to departure, with the usual
thresholds and allowances. Whoever answers for the leg repays the receipts that were paid within it.
It changes no compensation or blame. Times out of order are a contradiction, and a blank holds back
only that stop's receipts.

**Giving up.** The traveler took neither this leg nor any later one. The time that they stopped
waiting ends the wait. It can't be before they came in, and needs confirming if it's over 60 minutes
before the booked departure. Counting the minutes from that departure, whoever answers for the leg owes:

| The leg was | Receipts | The booking's unused fare | Compensation, if the reason allows |
|-|-|-|-|
| delayed, and given up within 179 minutes | yes | no | no |
| delayed, and given up from 180 minutes on | yes | yes | by the usual bands |
| canceled, overbooked or missed | yes | yes | by the usual bands, and at least $250 |

If the same trouble made an earlier booking late too, only the larger compensation is paid.

The fare is saved as it's typed. While what was last typed isn't a sum from $0 to $1,000,000, the fare
counts as blank, and the field keeps that text and says how to write one.

**Skipping past the end of a booking** counts as giving that booking up at the minute they left.
Nobody answers for that stretch's stops or its late arrival, even under the guarantee. While this
turns on "Not sure", only the receipts from before they left are demanded for it, and the page asks.

Nothing is asked about what happened on a leg that was skipped, or comes after giving up. What was
said of it is kept, and counts again if that's undone. A receipt at a stop that's never reached, or
is removed, stays listed and unpaid until it's moved.

## Correcting a date

The page fills in a leg's real dates from the booked ones: for leaving, arriving, arriving after a skip
and giving up. Each follows its booked date until the traveler changes it. An arrival that has no time
yet goes with a departure on the same day, and once it has been moved that way it stays.

No other real date moves with a booked one. So those that were typed stay, as do those of receipts, of
unbooked stops, and of trips that were saved before the page kept track of this.

## Receipts in other currencies

A receipt's currency is any three letters from A to Z, in either case, and starts as USD. In any other:

- **The sum** is entered as printed. It's above zero, a billion at most, and has up to two decimals.
  It can have three only in BHD, JOD, KWD, LYD, OMR or TND. In any other currency the form refuses
  three digits after the point, and says to leave out a point that marks thousands. A receipt that's
  already saved that way keeps its worth, but the form won't save it again until it's corrected.
- **The rate** is the receipt's own, in dollars for one unit. It's above zero, with up to eight
  decimals and no commas. Choosing a currency fills in the rate of the last listed receipt that has
  one in that currency, or else a blank.
- **Its worth** is the sum times the rate, to the nearest cent, with half a cent going up. If that's
  under $0.01 or over $1,000,000, the receipt can't be saved.
- **A blank rate** can be saved. That receipt is held back, and the page asks for the rate.
- **A dollar entry and a foreign one are one receipt** if they have the same worth, to the cent, and
  the same date and local time, whatever their stops. An entry with a blank rate has no worth to match
  yet, and entries in two different foreign currencies never match each other.

Allowances, claims and totals are in dollars. The list, the claim and the letter show the code and the
printed sum beside the dollars, and the letter gives the rate too.

## Limits

- **Someone who really traveled on a filled-in date has to type it again** if they correct the booked one.
- **A rate is taken on the traveler's word.**
- **A repeat in dollars that's even a cent off isn't caught,** as when a card's rate differs from the
  one that was entered.
- **Fares are in dollars.**
- **The unused fare is taken on the traveler's word.**
- **The way home isn't covered,** for someone who gave up along the way.
- **An award is held back whole while it isn't sure that its booking ended there,** even if some of
  it is owed on either answer. The page shows what each answer would give.
- **A place that isn't listed is trusted on its clocks,** so a leg from Dakar can follow one into
  Reykjavík.

## The rules that it keeps

The proofs are about the functions in site/src/rules and site/src/interview. They don't rule out a
panic. They have their own copy of the charter's figures, as do the tests' plain models, so a change
to the charter has to be made there too.

Every rule below has the same two gaps, which are only tested:
- **Reading the answers.** That's the carriers, each time in its own place's zone, whether a leg
  skipped stops, the unbooked stops, and where and when each receipt was paid. The proofs take these
  as given.
- **Showing the result,** on the page and in the letters.

**Delays are exact elapsed minutes, across time zones and midnight.**
- Proved: given two clock readings and their offsets from UTC, the minutes between them are exact.
  Compensation goes by exactly the minutes that a booking ended late, or the minutes from the booked
  departure to giving up.
- Only tested: finding a place's zone, and its offset on that date. Each listed place is compared
  with a table written by hand, on every day of 2025, and a few in other years. A time that the
  clocks skipped is refused, and one that came twice is asked about.

**No receipt appears in two claims.**
- Proved: no two claims share a receipt, and every payable receipt is in its carrier's claim. Of the
  entries that have the same currency, printed sum, date and local time, one at most is paid, whatever
  their rates and stops.
- Proved: a foreign receipt isn't paid along with a dollar entry for its worth, at the same date and
  local time. That goes for every rate that it was entered with.
- Not caught: one paper that's entered twice with another sum or time, or in two foreign currencies.

**A receipt's worth is exact to the cent, and it's never claimed for more.**
- Proved: its worth is the sum times the rate, to the nearest cent, with half a cent going up, whenever
  that's from $0.01 to $1,000,000. No receipt is claimed for more, and no foreign one without a rate.
- Proved: a sum that's read as having three decimals is accepted only in the six currencies above.
- Only tested: reading the code, sum and rate that were typed, the form's refusals, filling in a rate,
  asking for a blank one, and that an older trip's receipts are read as dollars.

**Currencies and rates change no compensation, refund or allowance.**
- Proved: whatever the receipts' sums, currencies and rates, each carrier owes the same compensation
  and refunds, and each stop has the same allowances. The same receipts qualify too, though a sum or
  a rate can change which of them are paid, and how much.

**A connection missed between separate bookings isn't charged to the first carrier, unless the
charter allows it.**
- Proved: unless the guarantee is on and the bookings were at least three hours apart, no
  compensation, refund or receipt for the missed leg is charged to anyone, and nothing after it is
  charged to a leg before it. That goes for "Not sure" too.
- Proved: blame is traced back through every connection that the delay broke and the charter
  protects, and through no other.
- Only tested: adding or removing a leg never joins two bookings.

**Who answers doesn't depend on a label or a guess.**
- Proved: on one booking, if a leg was due out before the traveler came in, it doesn't matter whether
  they call it canceled or missed. The same carriers owe the same compensation and refunds, and the
  same receipts qualify, under the same allowances.
- Only tested: that the claims' totals are then the same too.
- Proved: a missed connection that's protected on separate bookings is protected on one, and the
  same carrier answers for it.
- Proved: a carrier that answers for a leg while some arrivals are missing, or some bookings are
  "Not sure", still answers for it, whatever those turn out to be.

**The delay that mattered is the one that reached the end.**
- Proved: it's found by going back from the end through every connection that a late arrival broke,
  and no further. So it stops at one that was sold too tight. "Not sure" counts as separate bookings
  here. If a carrier answers for the late end, its leg is the one that's named.
- Proved: a leg is named when, and only when, the journey is known to have ended late or been given
  up, and no arrival that's needed to trace that back is missing. Filling in the other arrivals
  doesn't change which leg it is.

**The journey is judged as it really went.**
- Proved: on one booking, a stretch that skips stops is judged as one leg with its times would be.
  The same carriers owe the same compensation and refunds, and the same receipts qualify, under the
  same allowances.
- Only tested: that the claims' totals are then the same too.
- Proved: what's said to have happened on a leg that's skipped, or comes after giving up, doesn't
  change which legs are judged, or their fates, reasons and fares.
- Only tested: that it changes no claim and no question.
- Proved: unbooked stops change no compensation, nor who answers for any leg.
- Proved: after a skip past the end of a booking, neither that leg nor an earlier one is charged for
  the stops on the way, the late arrival or anything later. The same holds while that turns on
  "Not sure", and the skip then earns no compensation or refund either.

**The traveler gets what the charter owes, and no more.**
- Proved: compensation is earned in two ways only: a booking ends three hours late or more, or it's
  given up at a known time, as the table above allows. Either way, a carrier has to answer for it,
  with no reason that excuses it. It's then in that carrier's claim.
- Proved: one trouble is compensated once, with the largest sum that it earns. That sum is left open
  when, and only when, the reason isn't known, or it isn't sure that a late booking ended there.
- Proved: an unused fare is refunded when, and only when, that table says so. It's refunded once, in
  full, by whoever answers for the leg.
- Proved: a receipt is paid only if the charter covers it, and by the carrier that answers for the
  wait. A covered receipt is paid in full, unless it lacks a rate, repeats one that's already claimed,
  or its stop's allowance runs out. A stop's receipts stay within that allowance.
- Proved: each carrier has one claim at most. A total is its confirmed compensation, its refunds and
  its receipts, and the claims together ask for each payable cent of the receipts once.
- Only tested: that two spellings are one carrier, that receipts draw on an allowance in the order
  they're listed, and the reason that's given for a refusal.

**No claim is made from a journey that isn't in order.**
- Proved: claims are worked out when, and only when, the page finds no problem with the journey. They
  then rest on every leg of the route, with its booking, fate, reason and fare as they were answered.
  The same goes for each receipt's sum, currency, rate and kind, and for the guarantee's switch.
- Proved: in such a journey, no leg arrives before it leaves, and none leaves or is given up before
  the one ahead of it has arrived. Each time at an unbooked stop is in order with the times next to
  it. All of this holds where both times are known.
- Proved: no claim is made while a delayed, canceled, overbooked or missed leg is said to have left or
  arrived over 60 minutes before its booked departure, unless the traveler confirmed those very times.
  The same goes for the time entered under "Gave up the trip".
- Only tested: which early times can be confirmed, and that a confirmation is asked for, is saved, and
  lets the claims through. So is asking about an early stop while the departure is blank.
- Only tested: catching gaps, contradictions across a blank time, and the other mistakes.
- Only tested: that a sound journey has no problems.

**The traveler's corrections count.**
- Proved: when a leg's booked times are replaced, every real date that's marked as filled in from them
  follows. No other real date moves, and nor does any receipt's or unbooked stop's.
- Proved: entering when they left doesn't move an arrival that's marked as typed, and entering when
  they reached an unbooked stop doesn't move such a departure from it.
- Only tested: marking each date as typed or filled in, keeping that after a reload, and that each
  booked field replaces its time in that way.
- Only tested: a booked arrival that's typed as another day outlasts a change of its departure. A
  typed date also outlasts a change of the place that's skipped to, or of a receipt's stop.
- Only tested: each text field outside a dialog saves at every key, so an old fare is never claimed.

**One answer doesn't wipe out another.**
- Proved: changing what became of a leg, or giving it up, may fill in a blank date, and changes no
  other answer of that leg's.
- Only tested: undoing a skip, or giving up, brings the earlier answers back, also after a reload.
- Only tested: a booking keeps its reference when a leg is removed, and a receipt keeps its own date
  when it's moved. A dialog that's left open changes nothing once another tab has opened a new trip.
- Not caught: if two tabs edit one receipt, the later Save replaces all of the earlier one.

Everything else is only tested, including which facts are still needed. site/src/model.tests
compares generated trips with a plain model of the charter, from the answers to the letters. They
have receipts in three currencies, the guarantee, "Not sure", every fate and reason, skips, unbooked
stops, giving up, missing times and rates, five zones and a change of the clocks.
site/src/open_answers.tests checks that the questions about bookings lead to every claim that's
owed, and that a missing fact never has the page say that no carrier answers for a delay when one
does. site/src/connections.tests reads the owner's cases of broken connections back from the page,
and skipped.tests, given_up.tests, currencies.tests, corrections.tests and views/unbooked_stops.tests
do that for their own.

## What it decides, where the brief is silent

- Each booking is judged where it ends, so one trip can earn compensation from two carriers.
- A rerouting is one stretch, from the stop where it began to that leg's booked destination, or the
  later one that it skipped to. On one booking, whoever answers for it answers for all of its lateness.
- While the time of giving up is blank, its compensation is held back whole, even the $250 that any
  time would earn. The fare is still refunded, unless the leg was only delayed.
- If giving up and an earlier late booking earn the same sum, it's claimed for giving up.
- A skip is past the end of its booking if any leg that it skips was bought separately, even if
  another is "Not sure". Leaving on it over 60 minutes early can be confirmed, as giving up can.
- A leg that's skipped, or comes after giving up, still needs its booked places, times and carrier.
- A booked arrival that's entered for its departure's own day goes with that departure, even if it was
  typed. One that's typed as another day stays.
- If another place is skipped to once the arrival has a time, its filled-in date stays. It follows the
  new place's booked date if that's the same day, and otherwise the one that it was filled in from.
- If the leg that was skipped to is removed, every claim is held back until the traveler chooses again.
- An unbooked stop's missing place or time zone is a blank, like a missing time.
- A receipt whose stop was removed is asked about. One at a stop that was never reached isn't.
- A missing fact holds back only what depends on it. Times that contradict each other, or a gap in
  the booked journey, hold back every claim until they're put right.
- If a canceled, overbooked or delayed leg's replacement leaves or arrives more than 60 minutes before
  the booked departure, the page asks whether the date is right, and holds back every claim until it's
  confirmed or corrected. A confirmation is saved with the trip, and holds only for the times that were
  confirmed. One press confirms both dates, and changing the booked departure asks again. If the
  replacement's times can't be right, the page says that first. While the departure is blank, the
  first time at an unbooked stop is asked about in its place.
- On a missed leg, such an early time is refused, can't be confirmed, and holds back every claim until
  it's corrected. It can be confirmed only if the traveler gave up, or skipped past the end of the
  booking, or isn't sure whether they did.
- A connection with under 45 minutes booked was sold too tight even if an early arrival left more.
- A missing arrival is asked for, and never worked out from the times around it.
- A layover is never said to have absorbed a delay if the next leg was missed.
- A gap is a blank place, booked time or carrier, or a leg that starts in another city than the one
  where the leg before it ended. Changing airports or stations within a city is no gap.
- A delay passes through a "Not sure" connection only if it would on either answer.
- Two spellings are one carrier if they differ only in capitals and spaces.
- Of two matching receipts, the one that's claimed is the first that the charter covers. So a hotel
  that's paid in part as a meal has to be corrected, and not entered again.
- A paper that's entered with several rates matches a dollar entry for its worth at any of them.
- A receipt with a blank rate uses none of its allowance. If something else keeps it from being paid,
  the list gives that reason. Its rate is asked for either way, unless its stop was never reached.
- A printed sum keeps the decimals that it was typed with. It may be typed as 25,90 or 1,850,000, but
  8,125 could be meant either way, and is refused.
- Changing a receipt's currency keeps its sum. Typing the same code again keeps its rate too.
- Dollars are US dollars, and years run from 2000 to 2099.
- Zones come from Stet's copy of the tz database, so a later change to a country's clocks needs a
  new build. A place that isn't in places.csv is given its zone by hand.

## The code

| In site/src | What it has |
|-|-|
| rules/ | The charter, the clock, blame, compensation, refunds, prices, receipts and claims |
| interview/ | The traveler's answers, the samples, and reading answers as a journey |
| words/ | The findings, the missing facts and the letters, as text |
| views/ | The screens, whose styles are in site/styles |
| saved.stet, steps.stet | The saved trip, and the current step |

It uses Stet's look, icons, tabs, dialogs, toasts, tooltips, combobox and data table. It leaves out
extra/sortable, since legs are ordered by their times, and dragging one would only make those
contradict each other. It leaves out uploads, since there's no server to send a receipt's photo to.
A currency is a plain field and not a combobox, since the page has no list of currencies to suggest.
A claim's few items are a plain list and not a data table, since they read as a bill with no headings.
