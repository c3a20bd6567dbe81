// The charter in words. Its figures come from the same constants that the rules use.
import icons { Icon }
import widgets/dialog
import ../rules/charter { Band }
import ../saved
import ../words/figures { money, span }

pub view CharterSheet(on.close) {
  <dialog.Sheet
    side={:right}
    class="charter"
    aria-label="The Sample Passenger Charter"
    on.close={on.close()}
  >
    <div class="row">
      <h2>"The Sample Passenger Charter"</h2>
      <button class="ghost icon end" aria-label="Close" on.click={on.close()}>
        <Icon name={icons.x}/>
      </button>
    </div>
    <p class="muted">
      "It's made up, and binds no real carrier. Your real rights depend on where you traveled."
    </p>
    <ol class="articles">
      <CompensationArticles/>
      <ConnectionArticles/>
      <CareArticles/>
      <RouteArticles/>
    </ol>
  </dialog.Sheet>
}

view CompensationArticles() {
  <li>
    <h3>"Compensation"</h3>
    <p>
      "A delay is the minutes that passed between the booked and the real arrival, at the end of each booking."
    </p>
    <dl class="bands">
      for band in Band.all {
        <div><dt>"From {span(band.minutes)}"</dt><dd>{money(band.amount)}</dd></div>
      }
    </dl>
  </li>
  <li>
    <h3>"Reasons"</h3>
    <p>
      "A carrier compensates for technical faults, crew shortages, late incoming services, its own strikes and overbooking. "
      "It doesn't for weather, traffic control, emergencies or other people's strikes. While the reason isn't known, compensation stays open."
    </p>
  </li>
}

view ConnectionArticles() {
  <li>
    <h3>"Connections on one booking"</h3>
    <p>
      "If a late leg leaves you under {span(charter.change_together)} before the next is due out, and you miss that, "
      "the carrier that began the delay answers for it and for the rerouting. "
      "But if the booking itself allowed under {span(charter.change_together)}, the onward carrier answers, "
      "so long as you came in at or before the minute that its leg was due out."
    </p>
    <p>
      "A canceled leg counts as missed if you came in after it was due out, whatever the reason for canceling it. "
      "Any other leg that's delayed, canceled or overbooked is its own carrier's."
    </p>
  </li>
  <li>
    <h3>"Separate bookings"</h3>
    <p>
      "A connection between separate bookings is at your own risk, unless the guarantee applies. "
      "A canceled leg that was booked separately is its own carrier's, however late you came in."
    </p>
  </li>
  <li>
    <h3>"The connection guarantee"</h3>
    <GuaranteeSwitch/>
  </li>
}

view CareArticles() {
  <li>
    <h3>"Meals and lodging"</h3>
    <p>
      "Whatever its reason, the carrier that answers for a wait of {span(charter.meal_wait)} or more repays meals, "
      "up to {money(charter.meal_allowance)} for each {span(charter.meal_period)} begun. "
      "From {span(charter.lodging_wait)} it also repays lodging, up to {money(charter.night_allowance)} for each night that you're still waiting at 03:00. "
      "A wait begins at the booked departure, or when you came in if that was later."
    </p>
  </li>
  <li>
    <h3>"Receipts"</h3>
    <p>
      "A receipt counts if you paid while you were at the stop, and no more than {span(charter.notice_period)} before the booked departure. "
      "It's claimed once, from one carrier. Two with the same currency, sum and time are one receipt. "
      "So are one in dollars and one in another currency, if they have the same worth, to the cent, "
      "and the same date and local time, whatever their stops."
    </p>
  </li>
  <li>
    <h3>"Other currencies"</h3>
    <p>
      "A receipt in another currency is worth its printed sum times its own rate, in US dollars for one unit, "
      "to the nearest cent, with half a cent going up. It's held back until it has a rate. "
      "Allowances, fares and claims are in dollars."
    </p>
  </li>
}

view RouteArticles() {
  <li>
    <h3>"Stops that weren't booked"</h3>
    <p>
      "Each is a wait of its own, from arrival to departure, with the usual allowances. "
      "Whoever answers for that leg repays the receipts that were paid within it. "
      "These stops change no compensation or blame."
    </p>
  </li>
  <li>
    <h3>"Giving up"</h3>
    <p>
      "If you take neither a disrupted leg nor any later one, your wait ends when you give up. "
      "Whoever answers for that leg repays receipts as usual, and refunds that booking's unused fare, whatever the reason. "
      "Where the reason allows, it also compensates for the minutes from the leg's booked departure to giving up, "
      "by the usual bands but at least {money(Band.short.amount)}."
    </p>
    <p>
      "If the leg was only delayed, and you give up under {span(charter.wait_before_giving_up)} after it was due out, only receipts are owed. "
      "If the same trouble made an earlier booking late too, only the larger compensation is paid. "
      "The way home isn't covered."
    </p>
  </li>
  <li>
    <h3>"Skipping booked stops"</h3>
    <p>
      "If you go to a later place on the same booking instead, lateness is measured against the booked arrival there. "
      "Whoever answers for the disrupted leg answers for that, and the next connection is judged as usual."
    </p>
    <p>
      "Skipping past the end of a booking counts as giving it up at the minute you left. "
      "Nobody answers for that stretch's stops or its late arrival, even under the guarantee. "
      "Legs that you travel afterward are judged as usual."
    </p>
  </li>
}

pub view GuaranteeSwitch() {
  <div class="guarantee">
    <label>
      <input
        type="checkbox"
        role="switch"
        checked={saved.answers.has_guarantee}
        on.change={saved.change(it => it.has_guarantee = checked)}
      />
      "Apply the connection guarantee"
    </label>
    <p>
      "This optional article protects a missed connection, on one booking or between two, "
      "if the legs were booked at least {span(charter.guaranteed_layover)} apart "
      "and a late leg leaves you under {span(charter.change_separately)} to change. "
      "The delay is compensated once, where it was longest."
    </p>
  </div>
}
