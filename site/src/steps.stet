// The interview's steps. The current one is in the address, so Back and a reload both work.
import router

pub table Step | label: Str      | heading: Str                     | hint: Str {
  booked       | "Booked"        | "What did you book?"             | "Enter each leg as your tickets show it, in local time. Leave out the trip home."
  happened     | "What happened" | "What happened at each stop?"    | "Use the local clock at each place, and skip whatever you don't know yet."
  receipts     | "Receipts"      | "What did the waiting cost you?" | "Add your meals and lodging. Each receipt goes to the one carrier that caused that wait."
}

// This is none before the interview has begun.
pub live current = Step.from_name(router.query("step") else "")

pub fn go_to(step: Step) {
  if @current != step { router.push("?step={step.name}") }
  Window.scroll_to("top")
}
