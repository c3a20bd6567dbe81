// The dialog that adds a receipt or changes one. Nothing is kept until it's saved.
import widgets/dialog
import ../interview/reading
import ../interview/trip { ReceiptAnswers }
import ../rules/waits { Expense }
import ../saved
import ./inputs { Choice, Dollars, StampField }

type Price = Dollars where 0 < it <= 1_000_000, "Enter a sum from 0.01 to 1000000."

pub view ReceiptForm(receipt: ReceiptAnswers, on.close) {
  var serial = saved.answers.serial
  var draft = receipt
  var price = Price.of(Dollars.units(receipt.amount))
  live zone = saved.answers.zone_at(@draft.filed_at())
  live mistake = reading.mistake_in_stamp(@draft.paid, @zone)

  fn save() {
    entered = @price else return
    finished = ReceiptAnswers { ..@draft, amount: entered.units }
    saved.change_if_still_open(@serial, it => it.save_receipt(finished))
    on.close()
  }

  <dialog.AlertDialog role="dialog" aria-label="Receipt" on.close={on.close()}>
    <form class="receipt-form" on.submit={save()}>
      <h2>"Receipt"</h2>
      <div class="choices" role="group" aria-label="Kind of expense">
        for kind in Expense.all {
          <Choice is_chosen={@draft.kind == kind} on.click={@draft.kind = kind}>
            {kind.label}
          </Choice>
        }
      </div>
      <label>
        "Amount in US dollars"
        <input inputmode="decimal" required autofocus value={edit @price}/>
      </label>
      <label>"What it was for" <input placeholder="Optional" value={edit @draft.what}/></label>
      <StopField
        filed_at={@draft.filed_at()}
        on.change={@draft = saved.answers.filed_under(@draft, value)}
      />
      <StampField
        label={if @draft.kind == :lodging { "When you checked in" } else { "When you paid" }}
        stamp={@draft.paid}
        zone={@zone}
        mistake={@mistake}
        on.change={@draft.paid = value}
      />
      <label><input type="checkbox" checked={edit @draft.has_copy}/>"I have a copy to send"</label>
      <footer>
        <button type="button" on.click={on.close()}>"Cancel"</button>
        <button class="primary" disabled={@mistake is not none}>"Save"</button>
      </footer>
    </form>
  </dialog.AlertDialog>
}

view StopField(filed_at: Int?, on.change: Int?) {
  live chosen = if saved.answers.place_at(filed_at) is none { none } else { filed_at }

  <label>
    "Where you were waiting"
    <select value={@chosen} on.change={on.change(value)}>
      <option value="">"Not sure"</option>
      for position, leg in saved.answers.legs {
        <StopOption
          id={leg.id}
          label="{leg.from.label()} (before leg {position + 1})"
          filed_at={filed_at}
        />
        for i, stop in leg.stops {
          <StopOption
            id={stop.id}
            label="{stop.place.label()} (stop {i + 1} on leg {position + 1})"
            filed_at={filed_at}
          />
        }
      }
    </select>
  </label>
}

// A stop that was never reached is listed only for a receipt that's already there.
view StopOption(id: Int, label: Text, filed_at: Int?) {
  if saved.answers.find_stop(id) != :never_reached {
    <option value="{id}">{label}</option>
  } else if id == filed_at {
    <option value="{id}">"{label}, never reached"</option>
  }
}
