// The fields that the interview asks its questions with.
import widgets/combobox
import ../interview/places
import ../interview/stamps { Pass, Stamp }
import ../interview/trip { Place }

pub type Dollars = Decimal(2)

pub view PlaceField(label: Str, place: Place, on.change: Place) {
  <div class="place-field">
    <label>
      {label}
      <combobox.Combobox
        placeholder="City or airport code"
        text={place.name}
        options={places.suggestions(place.name)}
        mode={:auto_highlight}
        no_options=""
        on.input={on.change(place.renamed(value))}
        on.pick={on.change(trip.place(value.name))}
      >
        view row(known) {
          <span><b class="code">{known.code}</b>" {known.name}"</span>
        }
      </combobox.Combobox>
    </label>
    if not place.name.is_blank() and places.named(place.name) is none {
      <label class="zone">
        "Pick a suggestion, or give this place's time zone"
        <select value={place.zone} on.change={on.change(Place { ..place, zone: value })}>
          <option value="">"A city with the same clocks…"</option>
          for zone in places.zones {
            <option value={zone}>"{places.zone_city(zone)} ({zone})"</option>
          }
        </select>
      </label>
    }
  </div>
}

pub view StampField(label: Str, stamp: Stamp, zone: Str, mistake: Text?, on.change: Stamp) {
  <fieldset class="stamp-field" class.mistaken={mistake is not none}>
    <legend>{label}</legend>
    <div class="stamp-inputs">
      <input
        type="date"
        aria-label="{label}, date"
        max="9999-12-31"
        value={stamp.date}
        on.input={on.change(stamp.with_typed_date(value))}
      />
      <input
        type="time"
        aria-label="{label}, time"
        value={stamp.time}
        on.input={on.change(Stamp { ..stamp, time: value, pass: :unchosen })}
      />
    </div>
    if mistake is some(message) { <p class="mistake" role="alert">{message}</p> }
    if stamp.is_repeated(zone) {
      <select
        aria-label="{label}, before or after the clocks went back"
        value={stamp.pass}
        on.change={on.change(Stamp { ..stamp, pass: value })}
      >
        <option value={Pass.unchosen.name}>"Which was it?"</option>
        <option value={Pass.first.name}>"Before the clocks went back"</option>
        <option value={Pass.second.name}>"After the clocks went back"</option>
      </select>
    }
  </fieldset>
}

// One of a row of answers, of which the chosen one stays pressed.
pub view Choice(is_chosen: Bool, children: view(), ...button) {
  <button type="button" class="choice" aria-pressed={is_chosen} ...>children()</button>
}
