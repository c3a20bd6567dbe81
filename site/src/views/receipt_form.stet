// The dialog that adds a receipt or changes one. Nothing is kept until it's saved.
import widgets/dialog
import ../interview/reading
import ../interview/trip { ReceiptAnswers }
import ../interview/typed_prices { PriceMistake, read_currency, read_foreign }
import ../rules/prices { Currency, usd }
import ../rules/waits { Expense }
import ../saved
import ../words/figures { rate_digits, sum_digits }
import ./inputs { Choice, Dollars, StampField }

type DollarSum = Dollars where 0 < it <= 1_000_000, "Enter a sum from 0.01 to 1000000."

// What's in the fields. `currency` is the last whole code, which stands while another is half
// typed.
data TypedPrice { currency: Currency = usd, code: Text = usd, sum: Text, rate: Text = "" }

fn typed_price(receipt: ReceiptAnswers) -> TypedPrice {
  paid = receipt.foreign else return TypedPrice {
    sum: if receipt.amount == 0 { "" } else { Dollars.units(receipt.amount).text() },
  }

  TypedPrice {
    currency: paid.currency,
    code: paid.currency,
    sum: sum_digits(paid),
    rate: paid.rate.map(rate_digits) else "",
  }
}

pub view ReceiptForm(receipt: ReceiptAnswers, on.close) {
  var serial = saved.answers.serial
  var draft = receipt
  var price = typed_price(receipt)
  var refusal: PriceMistake? = none
  live zone = saved.answers.zone_at(@draft.filed_at())
  live mistake = reading.mistake_in_stamp(@draft.paid, @zone)

  fn save_dollars(sum: DollarSum) {
    save(ReceiptAnswers { ..@draft, amount: sum.units, foreign: none })
  }

  fn save_foreign(currency: Currency) {
    foreign = read_foreign(currency, @price.sum, @price.rate) catch wrong {
      @refusal = wrong
      return
    }

    save(ReceiptAnswers { ..@draft, amount: 0, foreign })
  }

  fn save(finished: ReceiptAnswers) {
    saved.change_if_still_open(@serial, it => it.save_receipt(finished))
    on.close()
  }

  <dialog.AlertDialog role="dialog" aria-label="Receipt" on.close={on.close()}>
    <form
      class="receipt-form"
      on.submit={match read_currency(@price.code) {
        none => @refusal = :currency
        some(currency) if currency != usd => save_foreign(currency)
        // allow(unchecked-edit): `form` only reads the sum. Save replaces the whole receipt.
        some(_) => save_dollars(form)
      }}
    >
      <h2>"Receipt"</h2>
      <div class="choices" role="group" aria-label="Kind of expense">
        for kind in Expense.all {
          <Choice is_chosen={@draft.kind == kind} on.click={@draft.kind = kind}>
            {kind.label}
          </Choice>
        }
      </div>
      <PriceFields price={edit @price} on.input={@refusal = none}/>
      if @refusal is some(wrong) { <p class="mistake" role="alert">{wrong.message}</p> }
      <label>"What it was for" <input placeholder="Optional" value={edit @draft.what}/></label>
      <StopField
        filed_at={@draft.filed_at()}
        on.change={@draft = saved.answers.filed_under(@draft, value)}
      />
      <StampField
        label={if @draft.kind == :lodging { "When you checked in" } else { "When you paid" }}
        stamp={@draft.paid}
        zone={@zone}
        mistake={@mistake}
        on.change={@draft.paid = value}
      />
      <label><input type="checkbox" checked={edit @draft.has_copy}/>"I have a copy to send"</label>
      <footer>
        <button type="button" on.click={on.close()}>"Cancel"</button>
        <button class="primary" disabled={@mistake is not none}>"Save"</button>
      </footer>
    </form>
  </dialog.AlertDialog>
}

// A phone's number pad may have a comma and no point, which a rate and three decimals both need.
view PriceFields(edit price: TypedPrice, ...div) {
  var has_chosen = false

  fn choose_currency() {
    chosen = read_currency(@price.code) else return
    if chosen == @price.currency { return }
    @price.rate = saved.answers.last_rate(chosen).map(rate_digits) else ""
    (@price.currency, @has_chosen) = (chosen, true)
  }

  <div class="price" ...>
    <label class="currency">
      "Currency"
      <input
        autocapitalize="characters"
        spellcheck="false"
        value={edit @price.code}
        on.input={choose_currency()}
      />
    </label>
    // The key takes away a complaint that was made of the sum in another currency.
    <label key={@price.currency}>
      if @price.currency == usd { "Amount in US dollars" } else { "Amount in {@price.currency}" }
      <input
        name="sum"
        inputmode={if @price.currency == usd { "decimal" } else { "text" }}
        required
        autofocus={not @has_chosen}
        value={edit @price.sum}
      />
    </label>
    if @price.currency != usd {
      <label class="rate">
        "Rate, in US dollars for 1 {@price.currency}"
        <input placeholder="Blank if you don't know yet" value={edit @price.rate}/>
      </label>
    }
  </div>
}

view StopField(filed_at: Int?, on.change: Int?) {
  live chosen = if saved.answers.place_at(filed_at) is none { none } else { filed_at }

  <label>
    "Where you were waiting"
    <select value={@chosen} on.change={on.change(value)}>
      <option value="">"Not sure"</option>
      for booked_index, leg in saved.answers.legs {
        <StopOption
          id={leg.id}
          label="{leg.from.label()} (before leg {booked_index + 1})"
          filed_at={filed_at}
        />
        for i, stop in leg.stops {
          <StopOption
            id={stop.id}
            label="{stop.place.label()} (stop {i + 1} on leg {booked_index + 1})"
            filed_at={filed_at}
          />
        }
      }
    </select>
  </label>
}

// A stop that was never reached is listed only for a receipt that's already there.
view StopOption(id: Int, label: Text, filed_at: Int?) {
  if saved.answers.find_stop(id) != :never_reached {
    <option value="{id}">{label}</option>
  } else if id == filed_at {
    <option value="{id}">"{label}, never reached"</option>
  }
}
