// The first screen: what the page does, a journey that it has worked out, and the ways in.
import icons { Icon }
import widgets/dialog
import ../interview/reading { read_trip }
import ../interview/samples { Sample }
import ../interview/trip { Trip }
import ../saved
import ../steps { Step }
import ../words/figures { money }
import ./chart { Chart }

// A blank trip or an untouched sample can be replaced without asking.
live has_own_work = is_own_work(saved.answers)

fn is_own_work(answers: Trip) -> Bool {
  plain = Trip { ..answers, has_guarantee: false, serial: 0 }
  plain != Trip {} and Sample.all.all(sample => sample.trip() != plain)
}

action open_trip(answers: Trip, step: Step) {
  skip if running

  if @has_own_work {
    detail = "This page keeps one trip at a time."
    if not await dialog.confirm(
      "Replace the trip you've entered?",
      detail: detail,
      accept: "Replace",
      is_destructive: true,
    ) {
      return
    }
  }

  saved.replace_trip(answers)
  steps.go_to(step)
}

pub view Welcome() {
  <main class="welcome">
    <section class="hero">
      <div>
        <h1>"You got there late. " <em>"Who answers for it?"</em></h1>
        <p>
          "Go through your journey leg by leg. See which delay really mattered, "
          "and leave with a claim for each carrier, meals and lodging included."
        </p>
        <div class="row">
          if @has_own_work {
            <button class="start" on.click={steps.go_to(:booked)}>
              "Continue my trip"<Icon name={icons.arrow_right}/>
            </button>
            <button class="ghost" on.click={open_trip(Trip {}, :booked)}>"Start a new trip"</button>
          } else {
            <button class="start" on.click={open_trip(Trip {}, :booked)}>
              "Start with my trip"<Icon name={icons.arrow_right}/>
            </button>
          }
        </div>
      </div>
      <Showcase answers={Sample.nine_hours.trip()}/>
    </section>
    <section class="samples">
      <h2>"Or open someone else's bad day"</h2>
      for sample in Sample.all { <SampleCard sample={sample}/> }
    </section>
  </main>
}

view Showcase(answers: Trip) {
  journey = read_trip(answers)
  settled = journey.settle(answers) else return

  <div class="showcase">
    <p class="eyebrow">"An example"</p>
    <Chart answers={answers} journey={journey}/>
    <ul>
      for made in settled.claims {
        <li>"{made.carrier} owes " <b>{money(settled.owed_in(made))}</b></li>
      }
    </ul>
  </div>
}

view SampleCard(sample: Sample) {
  legs = sample.trip().legs

  <button
    class="plain ticket"
    aria-label={sample.title}
    on.click={open_trip(sample.trip(), :findings)}
  >
    <b>{sample.title}</b>
    <span class="muted">{sample.blurb}</span>
    <span class="stub">"{legs[0].from.name} → {legs[legs.size - 1].to.name}"</span>
  </button>
}
