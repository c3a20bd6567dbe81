// The second step asks what became of each leg, and what reason was given.
import ../interview/trip { LegAnswers }
import ../rules/charter { Reason }
import ../rules/journey { Fate, Leg, time_to_change }
import ../saved
import ../words/figures
import ./inputs { Choice, StampField }
import ./unbooked_stops { UnbookedStops }

const fates: List<Fate> = [:on_time, :delayed, :canceled, :bumped, :missed]

pub table fate_label(fate: Fate) -> Str {
  :unanswered => "Not answered"
  :on_time    => "On time"
  :delayed    => "Delayed"
  :canceled   => "Canceled"
  :bumped     => "Overbooked"
  :missed     => "I missed it"
}

pub view HappenedStep() {
  for position, leg in saved.answers.legs {
    // allow(old-index): The position is only shown. Each handler finds its leg by id.
    <Outcome leg={leg} position={position}/>
  }
}

view Outcome(leg: LegAnswers, position: Size) {
  <article class="ticket" id="leg-{position + 1}" aria-label="Leg {position + 1}" tabindex="-1">
    <Recap given={leg} position={position}/>
    <fieldset class="stamp-field">
      <legend>"What became of this leg?"</legend>
      <div class="choices">
        for fate in fates {
          <Choice
            is_chosen={leg.fate == fate}
            on.click={saved.change_leg(leg.id, it => it.set_fate(fate))}
          >
            {fate_label(fate)}
          </Choice>
        }
      </div>
      if saved.journey.mistake_in(leg.id, :fate) is some(message) {
        <p class="mistake" role="alert">{message}</p>
      }
    </fieldset>
    if leg.fate.is_disrupted() {
      <Explanation leg={leg}/>
      <RealTimes leg={leg}/>
      <ConfirmDates id={leg.id} position={position}/>
      <UnbookedStops leg={leg}/>
    }
  </article>
}

// Reminds the traveler of what was booked, and of how things stood when they reached this stop.
view Recap(given: LegAnswers, position: Size) {
  legs = saved.journey.legs

  <header>
    if legs.get(position) is some(leg) {
      <h3>"{leg.from} → {leg.to}"</h3>
      if leg.minutes_late() is some(minutes) {
        <span class="badge end" class.warning={minutes > 0} class.success={minutes <= 0}>
          {figures.lateness(minutes)}
        </span>
      }
      <p class="schedule muted">
        "{leg.carrier} {given.service} · booked {figures.day(leg.due_out)} {figures.hour(leg.due_out)}"
        " to {figures.day(leg.due_in)} {figures.hour(leg.due_in)}"
      </p>
      if legs.get(position - 1) is some(inbound) and standing(inbound, leg) is some(sentence) {
        <p class="standing">{sentence}</p>
      }
    } else {
      <h3>"Leg {position + 1}"</h3>
      <p class="schedule muted">"The booked journey isn't filled in this far."</p>
    }
  </header>
}

fn standing(inbound: Leg, onward: Leg) -> Text? {
  minutes = try time_to_change(inbound, onward)
  side = if minutes < 0 { "after" } else { "before" }
  "You reached {inbound.to} {figures.span(minutes)} {side} this leg was due to leave."
}

view Explanation(leg: LegAnswers) {
  <div class="pair">
    if leg.fate is :delayed | :canceled {
      <label class="reason">
        "What reason were you given?"
        <select value={leg.reason} on.change={saved.change_leg(leg.id, it => it.reason = value)}>
          for reason in Reason.all { <option value={reason.name}>{reason.label}</option> }
        </select>
      </label>
    }
    if leg.fate.is_rerouted() {
      <label>
        "How were you rerouted?"
        <input
          placeholder="Optional, such as “via Boston”"
          value={leg.replacement}
          on.input={saved.change_leg(leg.id, it => it.replacement = copy value)}
        />
      </label>
    }
  </div>
}

view RealTimes(leg: LegAnswers) {
  <div class="pair">
    <div class="from">
      <StampField
        label="When you left {leg.from.label()}"
        stamp={leg.left}
        zone={leg.from.zone}
        mistake={saved.journey.mistake_in(leg.id, :left)}
        on.change={saved.change_leg(leg.id, it => it.set_left(value))}
      />
    </div>
    <div class="to">
      <StampField
        label="When you reached {leg.to.label()}"
        stamp={leg.arrived}
        zone={leg.to.zone}
        mistake={saved.journey.mistake_in(leg.id, :arrived)}
        on.change={saved.change_leg(leg.id, it => it.arrived = value)}
      />
    </div>
  </div>
}

// One press answers for the departure and the arrival, if both are asked about.
view ConfirmDates(id: Int, position: Size) {
  fn confirm(shown: Leg) {
    Window.focus("leg-{position + 1}")
    saved.change_leg(id, it => it.confirm_dates(shown))
  }

  count = saved.journey.dates_to_confirm(id)

  if count > 0 and saved.journey.legs.get(position) is some(leg) {
    <div class="choices">
      <button on.click={confirm(leg)}>
        if count == 1 { "The date is right" } else { "Both dates are right" }
      </button>
    </div>
  }
}
