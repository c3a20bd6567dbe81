# What My Delayed Trip Owes

This web page is for someone whose journey went wrong. It asks what they booked and what really
happened, works out which delay mattered, and writes a claim to each carrier that should answer for
it. It has no server, and keeps one trip in the browser. Its passenger charter is made up, so it
isn't legal advice.

## Running it

The page is written in Stet, whose pages are experimental. It needs Node 22.15 or later, and some
tests need Chromium.

    stet run --watch    # serves the page, and prints its address
    stet test           # runs the tests
    stet prove          # proves the claims
    stet release        # writes the site to site/dist

## A trip to try

The first screen has three sample trips. To enter this one instead, press "Start with my trip".
Times are local, and are on 12 November 2026 unless a day is given.

1. In **Booked**, enter a leg from Edinburgh at 09:00 to Amsterdam at 11:30, with the carrier
   Thistle and the booking reference TH1. Add the next leg, from there at 13:00 to Rome at 15:15,
   with Meridian. Choose "One booking".
2. In **What happened**, say that the first leg was "Delayed" by a "Technical fault", and that you
   left at 12:00 and reached Amsterdam at 14:30. For the second, choose "I missed it". You left on
   13 November at 07:00, and reached Rome at 09:15.
3. In **Receipts**, add $140 for "Lodging" in Amsterdam, where you checked in at 21:00.

**Findings** says that you reached Rome 18 hours late, because of Thistle's delay. **Claims** has a
letter that asks Thistle for **$740**, which is $600 in compensation and $140 for the hotel.

## The rules

"The charter", at the top of the page, has the charter's own words. The rules below also give what
the page decides where the brief is silent.

Each part ends with what is proved, and whatever it doesn't call proved is only tested. The proofs
don't rule out a panic, and they stop short of both ends of the page. Reading the carriers, time
zones, skips, stops and receipts' times from the answers is only tested, and so is showing the
result on the page and in the letters.

### Time and compensation

A delay is the exact minutes that passed, across time zones and midnight. A time that the clocks
skipped is refused, and one that came twice is asked about. Years run from 2000 to 2099.

Each booking is judged where it ends, so two carriers can owe compensation for one trip. It's $250
from three hours late, $400 from six and $600 from nine. Weather, traffic control, emergencies and
other people's strikes excuse it, but nothing excuses overbooking. It's left open while the reason
isn't known, or while it isn't sure that a late booking ended there. One trouble is compensated
once, with the largest sum that it earns, and a tie goes to giving up.

Each carrier gets one claim, and names that differ only in capitals and spaces are one carrier. A
claim's total is its confirmed compensation, its refunds and its receipts.

**Proved:** the minutes between two clock readings are exact, given their offsets from UTC.
Compensation is claimed from the carrier that answers for it when, and only when, these rules or
those for giving up say so. Each carrier has one claim at most, and its total adds up.

**Only tested:** finding a zone and its offset, breaking a tie, and matching carriers' names.

### Who answers for a leg

A carrier answers for its own delayed or overbooked leg, and for canceling the first one. For a
later leg that's canceled or missed, the first row that fits applies. "Booked" is the layover on the
tickets, and "left" is the time from the real arrival to the minute that the next leg was due out.
The guarantee is an optional article, which is off until it's switched on in "The charter".

| The next leg was | On one booking | On separate bookings |
|-|-|-|
| canceled, and the traveler came in at or before the minute it was due out | its own carrier | its own carrier |
| canceled, and they came in later | whoever answers for the late leg | its own carrier |
| missed, with under 45 minutes booked, and they came in at or before that minute, however early | its own carrier, as sold too tight | nobody |
| missed, with the guarantee on, three hours or more booked and under 90 minutes left | whoever answers for the late leg | whoever answers for the late leg |
| missed, with under 45 minutes left | whoever answers for the late leg | nobody |
| missed otherwise | nobody | nobody |

While the answer turns on a missing arrival or on "Not sure", nobody is charged for that leg, and
the page asks. Adding or removing a leg never joins two bookings.

The findings name the delay that mattered, by going back from a late or abandoned end through each
connection that a late arrival broke. They count "Not sure" as separate bookings, stop at a
connection that was sold too tight, and name no leg while an arrival that they need is missing. They
never say that a layover absorbed a delay if the next leg was missed.

**Proved:**
- Blame passes through the connections that the table protects, and no others. After an unprotected
  miss between bookings, nothing for that leg is charged to anyone, and nothing later to a leg
  before it.
- A miss that's protected on separate bookings is protected on one, with the same carrier answering.
- On one booking, a leg that was due out before the traveler came in earns the same compensation,
  refunds and allowances, for the same receipts, whether they call it canceled or missed.
- Filling in an arrival or a "Not sure" never lets off a carrier that already answers for a leg.
- The delay that mattered is found as described, and more arrivals don't change it. If a carrier
  answers for the late end, its leg is the one that's named.

**Only tested:** that canceled and missed give the same totals too, the findings' words, and editing
legs.

### Skipping stops, making others and giving up

A rerouting is one stretch, from where it began to that leg's booked destination. On one booking,
whoever answers for it answers for all of its lateness. The traveler can also say one of these:

- **They skipped to a later booked place.** On one booking, that's judged as one leg with the first
  one's carrier, against the booked arrival there, and the next connection is judged as usual. If
  that leg is removed, every claim waits until they choose again.
- **They made a stop that wasn't booked.** It's a wait of its own, from arrival to departure, and
  whoever answers for the leg repays its receipts. It changes no compensation or blame.
- **They gave up,** and took neither this leg nor any later one. Their wait ends when they stopped
  waiting. Counting from the booked departure, whoever answers for the leg owes this:

| The leg was | Receipts | The booking's unused fare | Compensation, if the reason allows |
|-|-|-|-|
| delayed, and given up within 179 minutes | yes | no | no |
| delayed, and given up from 180 minutes on | yes | yes | by the usual bands |
| canceled, overbooked or missed | yes | yes | by the usual bands, and at least $250 |

While the time of giving up is blank, all of that compensation is held back, and so is the fare of a
leg that was only delayed. A fare that isn't a sum from $0 to $1,000,000 counts as blank, and its
field keeps the text and says how to write one.

A skip over any leg that was bought separately counts as giving up the first booking at the minute
they left. Nobody answers for that stretch's stops, its late arrival or what that leads to, even
under the guarantee. While this turns on "Not sure", only the receipts from before they left are
demanded for it.

A leg that's skipped, or comes after giving up, still needs its booked places, times and carrier.
What was said to have happened on it is kept, but counts only if the skip or the giving up is
undone.

**Proved:**
- A skip on one booking earns the same compensation, refunds and allowances as one leg would, for
  the same receipts. A skip past the end of a booking, or one that may be, is charged no further
  than is said above.
- Unbooked stops change no compensation or blame.
- A fare is refunded once and in full, when and only when the table says so.
- What's said of a leg that wasn't taken doesn't change which legs are judged, or their fates,
  reasons and fares.

**Only tested:** that a skip gives the same totals too, that a leg that wasn't taken changes no
claim or question, reading the fare, and undoing.

### Receipts

Whoever answers for a wait repays its meals and lodging, whatever the reason. A wait begins at the
booked departure, or on arrival if that was later. From two hours it allows $30 of meals for each
four hours begun, and from six hours it allows $180 of lodging for each night that's still waited
out at 03:00. A receipt counts if it was paid while the traveler was at that stop, and no earlier
than two hours before a booked departure. Receipts draw on an allowance in the order they're listed.
One whose stop was removed or never reached stays listed and unpaid until it's moved, and the page
asks about it only if the stop was removed.

**Currencies.** Claims are in US dollars, with any foreign sum shown beside them, and its rate in
the letter. A receipt's currency starts as USD, and can be any three letters from A to Z, in either
case. Changing it keeps the sum.
- A foreign sum is entered as printed, and keeps its decimals. It's above zero and a billion at
  most. It may be typed as 25,90 or 1,850,000, but 8,125 could be meant either way, and is refused.
- Only BHD, JOD, KWD, LYD, OMR and TND can have three decimals, and the others have up to two. A
  receipt that was saved with three in another currency keeps its worth, but can't be saved again
  until it's corrected.
- Each receipt has its own rate, in dollars for one unit. It's above zero, with up to eight decimals
  and no commas. Choosing another currency fills in the last listed rate in that one, or else a
  blank.
- A receipt is worth its sum times its rate, to the nearest cent, with half a cent going up. That
  has to be from $0.01 to $1,000,000.
- A receipt with a blank rate is held back, and uses no allowance. The list gives any other reason
  for not paying it first, and its rate is asked for unless its stop was never reached.

**Repeats.** Two entries with the same date and local time are one receipt, whatever their stops, if
they have the same currency and sum, or if one is in dollars for exactly the other's worth. A paper
that's entered with several rates has the worth of each, and a blank rate gives it none. The first
entry that the charter covers is the one that's claimed, so a hotel that's paid in part as a meal
has to be corrected, and not entered again.

**Proved:**
- No receipt is in two claims, no repeat is paid, and the claims ask for each payable cent once.
- A receipt is paid only if the charter covers it, by the carrier that answers for the wait, and
  within the allowance. A covered one is paid in full unless it lacks a rate, is a repeat or
  exhausts that.
- Its worth is exact to the cent, and it's never claimed for more. A sum that's read as having three
  decimals is accepted only in those six currencies.
- Sums, currencies and rates change no compensation, refund or allowance, nor which receipts
  qualify.

**Only tested:** reading what's typed, the form's other refusals, filling in and asking for a rate,
the order of drawing on an allowance, the reason that's given for a refusal, and that an older
trip's receipts are read as dollars.

### Missing and mistaken answers

A missing fact about what happened holds back only what depends on it, and the page asks for it. So
a blank time, place or zone at an unbooked stop holds back only that stop's receipts. A missing
arrival is never worked out from the times around it.

These hold back every claim until they're put right:
- **A gap in the booked journey.** That's a blank place, time or carrier, or a leg that starts in
  another city than the last one ended in. Changing airports or stations within a city is no gap.
- **Times that are out of order,** such as giving up before coming in.
- **An early time,** which is a real time over 60 minutes before a disrupted leg's booked departure.
  On a missed leg it's refused, unless the traveler gave up, or did or may have skipped past the end
  of the booking. Otherwise the page asks whether the date is right, once the leg's times are in
  order. It asks about leaving or giving up, and about arriving. While the departure is blank, it
  asks about the first time at an unbooked stop instead. One press confirms both dates. The
  confirmation is saved, and holds only for those very times and that booked departure.

**Proved:** claims are worked out when, and only when, the page finds no problem. They then rest on
every leg of the route, with its booking, fate, reason and fare as answered, and on each receipt's
kind and price and the guarantee's switch. In such a journey, neighboring times are in order where
both are known, and no early departure, arrival or giving up is unconfirmed.

**Only tested:** which facts are asked for, catching gaps and contradictions across a blank, which
early times can be confirmed, asking about an early stop, and that a sound journey has no problems.

### Changing an answer

- A typed date stays. The one exception is a booked arrival on its departure's own day, which goes
  with that departure.
- The page fills in the dates of leaving, arriving and giving up from the booked ones, and each
  follows its booked date until the traveler changes it. No other real date moves with a booking,
  and nor do those of a trip that was saved before the page kept track of this.
- Until it has a time, an untyped arrival goes with a departure on the same day, and then no longer
  follows the booking. In the same way, leaving an unbooked stop goes with reaching it, and a
  receipt goes to the day of the stop that it's moved to.
- If another place is skipped to, an untyped arrival with no time takes that place's booked date.
  With a time, it stays. If it was filled in, it then follows the new place's date if that's the
  same day, and otherwise the one that it came from.

Changing what became of a leg, or giving it up, may fill in a blank date, and wipes out no other
answer. A booking keeps its reference when a leg is removed. Each text field outside a dialog is
saved at every key, and a dialog that's left open changes nothing once another tab has opened a new
trip.

**Proved:** when a leg's booked times are replaced, each real date that's marked as filled in from
them follows, and no other moves. Entering when they left, or reached an unbooked stop, doesn't move
the next date if that's marked as typed. Changing a leg's fate, or giving it up, changes no more
than is said above.

**Only tested:** marking a date as typed or filled in, that each booked field replaces its time in
that way, and the rest of this part.

## Limits

- Fares are in dollars, and the way home isn't covered for someone who gave up.
- Fares and rates are taken on the traveler's word, so a rate that's upside down isn't queried.
- A repeat isn't caught if it has another time or sum, even by a cent, or is in a second foreign
  currency.
- An award is held back whole while it isn't sure that its booking ended there, even if some of it
  is owed on either answer. The page shows what each answer would give.
- Nobody can give up at an unbooked stop, so they claim either its receipts, or their compensation
  and fare.
- A place that isn't in places.csv is given its zone by hand and trusted on its clocks, so a leg
  from Dakar can follow one into Reykjavík. A listed name, such as Perth, always gets the listed
  zone.
- Zones come from Stet's copy of the tz database, so a later change to a country's clocks needs a
  new build.
- Someone who really traveled on a filled-in date has to type it again if they correct the booked
  one.
- In Chromium, the old date stands while one is partly erased.
- If two tabs edit one receipt, the later Save replaces all of the earlier one.
- Starting a trip turns the guarantee off.
- Inserting a leg and removing it leaves the next booking "Not sure".
- After an early arrival across a change of the clocks, the findings name the wrong direction. No
  sum changes.
- A letter that asks for a separate booking's fare doesn't give that booking's reference.
- A hotel that's refused for a wait under six hours is said not to be overnight.
- At 1024 pixels wide, a receipt's Edit and Remove have to be scrolled to.

## The code

| In site/src | What it has |
|-|-|
| rules/ | The charter, blame, compensation, refunds, receipts, claims, and what rides on "Not sure" |
| rules/promises/ | The proofs about broken connections, detours and currencies that span several rules |
| interview/ | The saved answers, the rules for changing them, and reading them as a journey |
| words/ | The findings, the missing facts and the letters, as text |
| views/ | The screens, whose styles are in site/styles |
| saved.stet, steps.stet | The saved trip, and the current step |

model.tests compares generated trips with a plain model of the charter, from the answers to the
letters. open_answers.tests checks that the questions lead to every claim that's owed. The other
tests beside them read worked cases back from the page. The proofs and the models have their own
copies of the charter's figures, so a change to the charter has to be made there too.

The page uses Stet's look, icons, tabs, dialogs, toasts, tooltips, combobox and data table. It
leaves out extra/sortable, since legs are ordered by their times, and uploads, since there's no
server to send a photo to. A currency is a plain field, since there's no list of them to suggest,
and a claim's few items are a plain list, since they read as a bill with no headings.
