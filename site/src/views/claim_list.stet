// The last step shows a claim for each carrier, and the facts that are still needed.
import ../rules/claims { Claim, Settlement }
import ../saved
import ../steps
import ../words/facts { Fact, still_needed }
import ../words/figures { as_printed, from_departure, in_dollars, money }
import ../words/letter { write_letter }
import ./letter_dialog { LetterDialog }

pub view ClaimsStep(settled: Settlement) {
  needed = still_needed(saved.answers, settled)
  loose = needed.filter(fact => not settled.claims.any(made => made.carrier == fact.carrier))

  <section class="board summary">
    <Total settled={settled}/>
    <label>
      "Your name, for the letters"
      <input
        autocomplete="name"
        value={saved.answers.traveler}
        on.input={saved.change(it => it.traveler = copy value)}
      />
    </label>
  </section>
  if settled.claims.is_empty() {
    <p class="ticket">
      "On these answers, the charter gives you no claim. The findings say why, leg by leg."
    </p>
  } else {
    <div class="claims">
      for made in settled.claims {
        <ClaimCard
          settled={settled}
          made={made}
          needed={needed.filter(fact => fact.carrier == made.carrier)}
        />
      }
    </div>
  }
  if not loose.is_empty() { <Facts needed={loose}/> }
}

// The sum of all the claims, on the flaps of a departure board.
pub view Total(settled: Settlement) {
  <div class="total">
    <p class="eyebrow">"You can claim"</p>
    <div class="flaps" role="img" aria-label={money(settled.owed())}>
      for i, symbol in money(settled.owed()).bytes key i { <span>"{Char(symbol)}"</span> }
    </div>
    if settled.unconfirmed() > 0 {
      <p class="maybe">"and {money(settled.unconfirmed())} more if the facts bear it out"</p>
    }
  </div>
}

view ClaimCard(settled: Settlement, made: Claim, needed: List<Fact>) {
  var is_reading = false

  <article class="ticket claim" aria-label="Claim against {made.carrier}">
    <header>
      <h2>{made.carrier}</h2><strong class="owed end">{money(settled.owed_in(made))}</strong>
    </header>
    <Items settled={settled} made={made}/>
    if not needed.is_empty() { <Facts needed={needed}/> }
    <button class="primary" on.click={@is_reading = true}>
      "Read the letter to {made.carrier}"
    </button>
  </article>
  if @is_reading {
    <LetterDialog
      carrier={made.carrier}
      letter={write_letter(saved.answers, settled, made)}
      on.close={@is_reading = false}
    />
  }
}

view Items(settled: Settlement, made: Claim) {
  <ul class="items">
    for award in made.awards key award.source {
      leg = settled.legs[award.end]
      <li class.unconfirmed={not award.is_confirmed}>
        <div>
          if award.is_confirmed { "Compensation" } else { "Compensation, not counted yet" }
          if leg.gives_up_booking() {
            <small>"Given up in {leg.from}, {from_departure(award.minutes_late)}"</small>
          } else {
            <small>"{award.minutes_late} minutes late into {leg.to}"</small>
          }
        </div>
        <b>{money(award.amount)}</b>
      </li>
    }
    for refund in made.refunds key refund.end {
      <li>
        <div>"Refund"<small>"The unused fare from {settled.legs[refund.end].from}"</small></div>
        <b>{money(refund.amount)}</b>
      </li>
    }
    for position in made.receipts {
      ruling = settled.rulings[position]
      <li>
        <div>
          {ruling.receipt.what}
          <small>
            {ruling.receipt.kind.label}
            if ruling.receipt.stop.place(settled.legs) is some(place) { " in {place}" }
            if ruling.receipt.price is :foreign(paid) {
              ", "<span class="printed">{as_printed(paid)}</span>
            }
            if ruling.is_capped() and in_dollars(ruling.receipt.price) is some(worth) {
              ", capped from {worth}"
            }
          </small>
        </div>
        <b>{money(ruling.amount())}</b>
      </li>
    }
  </ul>
}

view Facts(needed: List<Fact>) {
  fn answer(fact: Fact) {
    if fact.booked_index is some(booked_index) {
      steps.go_to_leg(fact.step, booked_index)
    } else {
      steps.go_to(fact.step)
    }
  }

  <section class="facts">
    <h3>"Facts still needed"</h3>
    <ul class="to-do">
      for i, fact in needed key i {
        <li>
          <p><b>{fact.question}</b><small>{fact.why}</small></p>
          <button class="small" aria-label="Answer: {fact.question}" on.click={answer(fact)}>
            "Answer"
          </button>
        </li>
      }
    </ul>
  </section>
}
