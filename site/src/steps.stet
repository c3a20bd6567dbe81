// The interview's steps. The current one is in the address, so Back and a reload both work.
import router
import ./rules/journey { BookedIndex }

pub table Step | label: Str      | heading: Str                     | hint: Str {
  booked       | "Booked"        | "What did you book?"             | "Enter each leg as your tickets show it, in local time. Leave out the trip home."
  happened     | "What happened" | "What happened at each stop?"    | "Use the local clock at each place, and skip whatever you don't know yet."
  receipts     | "Receipts"      | "What did the waiting cost you?" | "Add your meals and lodging. Each receipt goes to the one carrier that caused that wait."
  findings     | "Findings"      | "Which delay mattered?"          | "Each delay is followed through your connections, and each booking is judged where it ends."
  claims       | "Claims"        | "What your trip owes"            | "There's one claim for each carrier that answers for something under the sample charter."
}

// This is none before the interview has begun.
pub live current = Step.from_name(router.query("step") else "")

// `target` is the id of an element in that step, to show and to focus.
pub fn go_to(step: Step, target: Str? = none) {
  if @current != step { router.push("?step={step.name}") }
  if target is some(id) { Window.focus(id) }
  Window.scroll_to(target else "top")
}

pub fn go_to_leg(step: Step, booked_index: BookedIndex) {
  go_to(step, target: leg_anchor(booked_index))
}

// The id of a leg's card, in each step that has one.
pub fn leg_anchor(booked_index: BookedIndex) -> HtmlName { "leg-{booked_index + 1}" }
