// The third step lists the receipts, each with who pays for it.
import fields
import icons { Icon }
import extra/data_table { column }
import ../interview/trip { ReceiptAnswers, Trip }
import ../rules/claims { Settlement }
import ../rules/journey { stops_along }
import ../saved
import ../words/figures { as_printed, in_dollars, money }
import ../words/rulings { explain_allowance, explain_ruling }
import ./receipt_form { ReceiptForm }

data Row {
  id: Int,
  what: Text,
  whereabouts: Text,
  printed: Text,
  paid: Text,
  claimed: Text,
  payer: Text,
}

Row is fields.Fields

fn row_for(answers: Trip, position: Size, settlement: Settlement?) -> Row {
  receipt = answers.receipts[position]
  var row = Row {
    id: receipt.id,
    what: receipt.title(),
    whereabouts: "",
    printed: receipt.foreign.map(as_printed) else "",
    paid: in_dollars(receipt.price()) else "",
    claimed: "–",
    payer: "Not known until the journey is in order",
  }

  settled = settlement else return row
  ruling = settled.rulings[position]
  row.payer = explain_ruling(ruling, settled)
  if ruling.amount() > 0 { row.claimed = money(ruling.amount()) }
  if answers.place_at(receipt.filed_at()) is some(place) and ruling.receipt.paid is some(paid) {
    row.whereabouts = "{place.label()}, {figures.hour(paid)}"
  }

  row
}

pub view ReceiptsStep() {
  var open: ReceiptAnswers? = none

  if saved.settlement is some(settled) { <Allowances settled={settled}/> }
  <div class="ticket receipts" tabindex="-1">
    <ReceiptTable
      on.open={@open = saved.answers.receipts.first_where(receipt => receipt.id == value)}
    />
  </div>
  <button class="add" on.click={@open = saved.answers.blank_receipt()}>
    <Icon name={icons.plus}/>"Add a receipt"
  </button>
  if @open is some(receipt) {
    <ReceiptForm key={receipt.id} receipt={receipt} on.close={@open = none}/>
  }
}

view Allowances(settled: Settlement) {
  <dl class="allowances">
    for i, stop in stops_along(settled.legs) key i {
      sentence = explain_allowance(settled, stop) else continue
      <div><dt>{stop.place(settled.legs) else ""}</dt><dd>{sentence}</dd></div>
    }
  </dl>
}

view ReceiptTable(on.open: Int) {
  live rows =
    List.filled_by(saved.answers.receipts.size, at => row_for(saved.answers, at, saved.settlement))
  live paid_width: data_table.Width = if @rows.all(row => row.printed.is_empty()) {
    96
  } else {
    136
  }

  live columns = [
    column("what", "Receipt", sortable: false),
    column("paid", "Paid", sortable: false, width: @paid_width, numeric: true, cell_class: "paid"),
    column("claimed", "Claimed", sortable: false, width: 104, numeric: true, cell_class: "claimed"),
    column("payer", "Who pays", sortable: false, width: 220, cell_class: "payer"),
    data_table.actions_column("Actions", width: 88),
  ]
  live table = data_table.table(@rows, row => "{row.id}", @columns, is_paged: false)

  <data_table.Table
    table={@table}
    label="Receipts"
    empty="No receipts yet. You can claim compensation without any."
  >
    view cell(row, field) {
      match field {
        "what" => <div class="what">
          <b>{row.what}</b><small class="muted">{row.whereabouts}</small>
        </div>
        "paid" if not row.printed.is_empty() => <div class="converted">
          <span>{row.printed}</span>
          if not row.paid.is_empty() { <small class="muted">{row.paid}</small> }
        </div>
        "paid" | "claimed" | "payer" => "{@table.cell_text(row, field)}"
        else => <div class="row-buttons">
          <button class="ghost icon small" aria-label="Edit {row.what}" on.click={on.open(row.id)}>
            <Icon name={icons.pencil}/>
          </button>
          <button
            class="ghost icon small"
            aria-label="Remove {row.what}"
            on.click={saved.remove_receipt(row.id)}
          >
            <Icon name={icons.trash_2}/>
          </button>
        </div>
      }
    }
  </data_table.Table>
}
