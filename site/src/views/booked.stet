// The first step asks for the journey as it was booked.
import icons { Icon }
import widgets/dialog
import ../interview/trip { LegAnswers }
import ../rules/clock { elapsed }
import ../rules/journey { BookedIndex, Link, booked_layover }
import ../saved
import ../steps
import ../words/figures
import ./inputs { Choice, PlaceField, StampField }

pub view BookedStep() {
  for booked_index, leg in saved.answers.legs {
    if booked_index > 0 { <Connection leg={leg} booked_index={booked_index}/> }
    // allow(old-index): The number is only shown. Each handler finds its leg by id.
    <BookedLeg leg={leg} booked_index={booked_index}/>
  }
  <button class="add" on.click={saved.change(it => it.insert_leg(it.legs.size))}>
    <Icon name={icons.plus}/>"Add the next leg"
  </button>
}

action remove_leg(id: Int) {
  skip if running

  serial = saved.answers.serial
  detail = "Its times and what happened to it will be forgotten."
  if await dialog.confirm(
    "Remove this leg?",
    detail: detail,
    accept: "Remove",
    is_destructive: true,
  ) {
    saved.change_if_still_open(serial, it => it.remove_leg(id))
  }
}

view BookedLeg(leg: LegAnswers, booked_index: BookedIndex) {
  <article
    class="ticket"
    tabindex="-1"
    id={steps.leg_anchor(booked_index)}
    aria-label="Leg {booked_index + 1}"
  >
    <LegHeader id={leg.id} booked_index={booked_index}/>
    <div class="pair">
      <div class="stack from">
        <PlaceField
          label="From"
          place={leg.from}
          on.change={saved.change_leg(leg.id, it => it.from = copy value)}
        />
        // The field itself asks for a zone that's missing.
        if leg.from.has_zone() and saved.journey.mistake_in(leg.id, :from) is some(message) {
          <p class="mistake" role="alert">{message}</p>
        }
        <StampField
          label="Due to leave"
          stamp={leg.due_out}
          zone={leg.from.zone}
          mistake={saved.journey.mistake_in(leg.id, :due_out)}
          on.change={saved.change(it => it.set_due_out(leg.id, value))}
        />
      </div>
      <div class="stack to">
        <PlaceField
          label="To"
          place={leg.to}
          on.change={saved.change_leg(leg.id, it => it.to = copy value)}
        />
        <StampField
          label="Due to arrive"
          stamp={leg.due_in}
          zone={leg.to.zone}
          mistake={saved.journey.mistake_in(leg.id, :due_in)}
          on.change={saved.change(it => it.set_due_in(leg.id, value))}
        />
      </div>
    </div>
    <CarrierFields leg={leg} starts_booking={booked_index == 0 or leg.link != :together}/>
  </article>
}

view LegHeader(id: Int, booked_index: BookedIndex) {
  number = booked_index + 1

  <header>
    <h3>"Leg {number}"</h3>
    if saved.journey.booked.get(booked_index) is some(leg)
        and elapsed(leg.due_out, leg.due_in) > 0 {
      <span class="muted length">
        "{figures.span(elapsed(leg.due_out, leg.due_in))} · "
        "{figures.offset(leg.due_out)} to {figures.offset(leg.due_in)}"
      </span>
    }
    <button
      class="ghost icon small end"
      aria-label="Insert a leg before leg {number}"
      data-tip="Insert a leg before this one"
      on.click={saved.change(it => if it.find_leg(id) is some(current) { it.insert_leg(current) })}
    >
      <Icon name={icons.between_horizontal_start}/>
    </button>
    if saved.answers.legs.size > 1 {
      <button
        class="ghost icon small"
        aria-label="Remove leg {number}"
        data-tip="Remove this leg"
        on.click={remove_leg(id)}
      >
        <Icon name={icons.trash_2}/>
      </button>
    }
  </header>
}

view CarrierFields(leg: LegAnswers, starts_booking: Bool) {
  <div class="stub">
    <label class="carrier">
      "Carrier"
      <input
        value={leg.carrier}
        on.input={saved.change_leg(leg.id, it => it.carrier = copy value)}
      />
    </label>
    <label>
      "Flight or train number"
      <input
        placeholder="Optional"
        value={leg.service}
        on.input={saved.change_leg(leg.id, it => it.service = copy value)}
      />
    </label>
    if starts_booking {
      <label class="reference">
        "Booking reference"
        <input
          placeholder="If you have it"
          value={leg.reference}
          on.input={saved.change_leg(leg.id, it => it.reference = copy value)}
        />
      </label>
    }
  </div>
}

table link_label(link: Link) -> Str {
  :together => "One booking"
  :separate => "Bought separately"
  :unsure   => "Not sure"
}

view Connection(leg: LegAnswers, booked_index: BookedIndex) {
  legs = saved.journey.booked

  <fieldset class="connection link-{leg.link.name}" id="link-{booked_index + 1}">
    <legend>"How did you buy legs {booked_index} and {booked_index + 1}?"</legend>
    <div class="choices">
      for link in Link.all {
        <Choice
          is_chosen={leg.link == link}
          on.click={saved.change_leg(leg.id, it => it.link = link)}
        >
          {link_label(link)}
        </Choice>
      }
      if legs.get(booked_index - 1) is some(inbound) and legs.get(booked_index) is some(onward) {
        layover = booked_layover(inbound, onward)
        if layover >= 0 {
          <small class="muted">"{figures.span(layover)} between them"</small>
        }
      }
    </div>
  </fieldset>
}
