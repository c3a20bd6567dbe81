// The second step asks what became of each leg, and what reason was given.
import editing { Draft }
import ../interview/reading { confirm_dates }
import ../interview/stamps { Stamp }
import ../interview/trip { Course, LegAnswers, Place, route_index_of }
import ../rules/charter { Cents, Reason }
import ../rules/journey { BookedIndex, Fate, Leg, RouteIndex, time_to_change }
import ../saved
import ../steps
import ../words/figures
import ./inputs { Choice, Dollars, StampField }
import ./unbooked_stops { UnbookedStops }

type Fare = Dollars where 0 <= it <= 1_000_000, "Enter a sum from 0 to 1000000."

const fates: List<Fate> = [:on_time, :delayed, :canceled, :bumped, :missed]

pub table fate_label(fate: Fate) -> Str {
  :unanswered => "Not answered"
  :on_time    => "On time"
  :delayed    => "Delayed"
  :canceled   => "Canceled"
  :bumped     => "Overbooked"
  :missed     => "I missed it"
}

pub view HappenedStep() {
  route = saved.answers.route()

  for booked_index, leg in saved.answers.legs {
    route_index = route_index_of(route, booked_index)
    <article
      class="ticket"
      id={steps.leg_anchor(booked_index)}
      aria-label="Leg {booked_index + 1}"
      tabindex="-1"
    >
      <Recap given={leg} booked_index={booked_index} route_index={route_index}/>
      if route_index is some(on_route) {
        // allow(old-index): The number is only shown. Each handler finds its leg by id.
        <Outcome leg={leg} booked_index={booked_index} route_index={on_route}/>
      } else {
        <p class="standing">"You didn't take this leg, so there's nothing to answer."</p>
      }
    </article>
  }
}

view Outcome(leg: LegAnswers, booked_index: BookedIndex, route_index: RouteIndex) {
  <fieldset class="stamp-field">
    <legend>"What became of this leg?"</legend>
    <div class="choices">
      for fate in fates {
        <Choice
          is_chosen={leg.fate == fate}
          on.click={saved.change_leg(leg.id, it => it.set_fate(fate))}
        >
          {fate_label(fate)}
        </Choice>
      }
    </div>
    if saved.journey.mistake_in(leg.id, :fate) is some(message) {
      <p class="mistake" role="alert">{message}</p>
    }
  </fieldset>
  if leg.fate.is_disrupted() {
    <Explanation leg={leg}/>
    <CourseChoice leg={leg}/>
    match leg.course {
      :went_on => <RealTimes
        leg={leg}
        end={leg.to}
        arrived={leg.arrived}
        on.arrive={saved.change_leg(leg.id, it => it.arrived = value)}
      />
      :skipped => <Skipping leg={leg} booked_index={booked_index} route_index={route_index}/>
      :gave_up => <GivingUp leg={leg}/>
    }
    <ConfirmDates id={leg.id} booked_index={booked_index} route_index={route_index}/>
    if leg.makes_its_stops() { <UnbookedStops leg={leg}/> }
  }
}

// Reminds the traveler of what was booked, and of how things stood when they reached this stop.
view Recap(given: LegAnswers, booked_index: BookedIndex, route_index: RouteIndex?) {
  legs = saved.journey.legs

  <header>
    if saved.journey.booked.get(booked_index) is some(leg) {
      <h3>"{leg.from} → {leg.to}"</h3>
      if route_index is some(on_route) and legs.get(on_route)?.minutes_late() is some(minutes) {
        <span class="badge end" class.warning={minutes > 0} class.success={minutes <= 0}>
          {figures.lateness(minutes)}
          if not legs[on_route].skipped.is_empty() { " into {legs[on_route].to}" }
        </span>
      }
      <p class="schedule muted">
        "{leg.carrier} {given.service} · booked {figures.day(leg.due_out)} {figures.hour(leg.due_out)}"
        " to {figures.day(leg.due_in)} {figures.hour(leg.due_in)}"
      </p>
      if route_index is some(on_route)
          and legs.get(on_route - 1) is some(inbound)
          and standing(inbound, leg) is some(sentence) {
        <p class="standing">{sentence}</p>
      }
    } else {
      <h3>"Leg {booked_index + 1}"</h3>
      <p class="schedule muted">"The booked journey isn't filled in this far."</p>
    }
  </header>
}

fn standing(inbound: Leg, onward: Leg) -> Text? {
  minutes = try time_to_change(inbound, onward)
  side = if minutes < 0 { "after" } else { "before" }
  "You reached {inbound.to} {figures.span(minutes)} {side} this leg was due to leave."
}

view Explanation(leg: LegAnswers) {
  <div class="pair">
    if leg.fate is :delayed | :canceled {
      <label class="reason">
        "What reason were you given?"
        <select value={leg.reason} on.change={saved.change_leg(leg.id, it => it.reason = value)}>
          for reason in Reason.all { <option value={reason.name}>{reason.label}</option> }
        </select>
      </label>
    }
    if leg.fate.is_rerouted() and not leg.is_given_up() {
      <label>
        "How were you rerouted?"
        <input
          placeholder="Optional, such as “via Boston”"
          value={leg.replacement}
          on.input={saved.change_leg(leg.id, it => it.replacement = copy value)}
        />
      </label>
    }
  </div>
}

table course_label(course: Course) -> Str {
  :went_on => "Went on to the next stop"
  :skipped => "Skipped a booked stop"
  :gave_up => "Gave up the trip"
}

view CourseChoice(leg: LegAnswers) {
  is_last = saved.answers.legs.last()?.id == leg.id

  <fieldset class="stamp-field course">
    <legend>"What did you do then?"</legend>
    <div class="choices">
      for course in Course.all {
        if course == :skipped and is_last and not leg.is_skipping() { continue }
        <Choice
          is_chosen={leg.course == course}
          on.click={saved.change(it => it.set_course(leg.id, course))}
        >
          {course_label(course)}
        </Choice>
      }
    </div>
  </fieldset>
}

view Skipping(leg: LegAnswers, booked_index: BookedIndex, route_index: RouteIndex) {
  <div class="pair">
    <label>
      "Where did you go instead?"
      <select value={leg.skipped_to} on.change={saved.change(it => it.skip_to(leg.id, value))}>
        for later, other in saved.answers.legs {
          if later > booked_index {
            <option value="{other.id}">"{other.to.label()} (end of leg {later + 1})"</option>
          }
        }
      </select>
    </label>
    if saved.journey.legs.get(route_index)?.keeps_booking() == false { <FareField leg={leg}/> }
  </div>
  if saved.answers.last_skipped(booked_index) is some(last) {
    <RealTimes
      leg={leg}
      end={saved.answers.legs[last].to}
      arrived={leg.rejoined}
      on.arrive={saved.change_leg(leg.id, it => it.rejoined = value)}
    />
  } else if saved.journey.mistake_in(leg.id, :skipped_to) is some(message) {
    <p class="mistake" role="alert">{message}</p>
  }
}

view GivingUp(leg: LegAnswers) {
  <div class="pair">
    <StampField
      label="When you stopped waiting"
      stamp={leg.gave_up}
      zone={leg.from.zone}
      mistake={saved.journey.mistake_in(leg.id, :gave_up)}
      on.change={saved.change_leg(leg.id, it => it.gave_up = value)}
    />
    <FareField leg={leg}/>
  </div>
}

fn saved_fare(leg: LegAnswers) -> Draft<Fare?> {
  var draft = Draft<Fare?>.blank()
  if leg.fare is some(cents) { draft.set(Fare.of(Dollars.units(cents))) }
  if leg.mistyped_fare is some(typed) { editing.enter_invalid(edit draft, typed) }
  draft
}

// A draft reads a sum in the traveler's language, and still has the text if that isn't one.
view FareField(leg: LegAnswers) {
  var draft = saved_fare(leg)
  live cents: Cents? = if @draft.value() is some(sum) { sum.units } else { none }
  live mistyped: Text? = if @cents is none and not @draft.text().is_blank() {
    @draft.text()
  } else {
    none
  }

  task follow_other_tabs {
    restart on leg.fare, leg.mistyped_fare

    if (leg.fare, leg.mistyped_fare) != (@cents, @mistyped) { @draft = saved_fare(leg) }
  }

  fn save() {
    entered = (@cents, copy @mistyped)
    saved.change_leg(leg.id, it => (it.fare, it.mistyped_fare) = entered)
  }

  <div class="fare" class.mistaken={@mistyped is not none}>
    <label>
      "This booking's unused fare, in US dollars"
      <input inputmode="decimal" value={edit @draft} on.input={save()}/>
    </label>
    if @mistyped is not none {
      <p class="mistake" role="alert">
        "Enter a sum such as 410.50, from 0 to 1000000. Until then, the fare counts as blank."
      </p>
    }
  </div>
}

view RealTimes(leg: LegAnswers, end: Place, arrived: Stamp, on.arrive: Stamp) {
  <div class="pair">
    <div class="from">
      <StampField
        label="When you left {leg.from.label()}"
        stamp={leg.left}
        zone={leg.from.zone}
        mistake={saved.journey.mistake_in(leg.id, :left)}
        on.change={saved.change_leg(leg.id, it => it.set_left(value))}
      />
    </div>
    <div class="to">
      <StampField
        label="When you reached {end.label()}"
        stamp={arrived}
        zone={end.zone}
        mistake={saved.journey.mistake_in(leg.id, :arrived)}
        on.change={on.arrive(value)}
      />
    </div>
  </div>
}

// One press answers for the departure and the arrival, if both are asked about.
view ConfirmDates(id: Int, booked_index: BookedIndex, route_index: RouteIndex) {
  fn confirm(shown: Leg) {
    Window.focus(steps.leg_anchor(booked_index))
    saved.change_leg(id, it => confirm_dates(edit it, shown))
  }

  count = saved.journey.dates_to_confirm(id)

  if count > 0 and saved.journey.legs.get(route_index) is some(leg) {
    <div class="choices">
      <button on.click={confirm(leg)}>
        if count == 1 { "The date is right" } else { "Both dates are right" }
      </button>
    </div>
  }
}
