// Files each receipt at a stop, and finds that stop again.
part of trip

// The leg that leaves the stop with this id, or that made that stop on its way.
fn Trip.leg_through(self, id: Int?) -> BookedIndex? {
  @legs.find_where(leg => leg.id == id or leg.stops.any(stop => stop.id == id))
}

// Where the stop with this id lies on the route.
pub fn Trip.find_stop(self, id: Int?) -> Stop {
  if id is none { return :unknown }
  booked_index = @leg_through(id) else return :removed
  route_index = route_index_of(@route(), booked_index) else return :never_reached
  position =
    @legs[booked_index].stops.find_where(stop => stop.id == id) else return :booked(route_index)
  if @legs[booked_index].makes_its_stops() {
    :unbooked(route_index, position)
  } else {
    :never_reached
  }
}

pub fn Trip.place_at(self, id: Int?) -> Place? {
  leg = @legs[try @leg_through(id)]
  leg.stops.first_where(stop => stop.id == id)?.place else leg.from
}

// This is "" if there's no such stop.
pub fn Trip.zone_at(self, id: Int?) -> Text { @place_at(id)?.zone else "" }

// A receipt to fill in, which starts at the first stop where something went wrong.
pub fn Trip.blank_receipt(self) -> ReceiptAnswers {
  disrupted = @legs.first_where(leg => leg.fate.is_disrupted())?.id
  @filed_under(ReceiptAnswers { id: 0 }, disrupted)
}

// Moves a receipt to a stop, and to that stop's day unless it has a time or a date of its own.
pub fn Trip.filed_under(self, receipt: ReceiptAnswers, id: Int?) -> ReceiptAnswers {
  leg_id = @leg_through(id).map(booked_index => @legs[booked_index].id)
  var filed = ReceiptAnswers { ..receipt, leg_id, stop_id: if id == leg_id { none } else { id } }
  if @day_of(id) is some(day) {
    go_with(edit filed.paid, :receipt_stop(@day_of(receipt.filed_at())), day)
  }

  filed
}

fn Trip.day_of(self, id: Int?) -> time.Date? {
  leg = @legs[try @leg_through(id)]
  (leg.stops.first_where(stop => stop.id == id)?.arrived else leg.due_out).date
}

// The rate of the last listed receipt that has one in this currency.
pub fn Trip.last_rate(self, currency: Currency) -> Rate? {
  @receipts
    .filter_map(receipt => receipt.foreign)
    .last_where(paid => paid.currency == currency and paid.rate is not none)?.rate
}

// Replaces the receipt that has this one's id, or else adds it under a new id.
pub fn Trip.save_receipt(edit self, receipt: ReceiptAnswers) {
  if @receipts.find_where(other => other.id == receipt.id) is some(position) {
    @receipts[position] = receipt
  } else {
    id = @new_id()
    @receipts.push(ReceiptAnswers { ..receipt, id })
  }
}
